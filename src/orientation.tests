const a1 = Well { row: 0, column: 0 }

fn control(own_reading: Reading?, opposite_reading: Reading?) -> Control {
  Control { position: a1, own_reading, opposite_reading }
}

test "controls that fit only as recorded confirm the plate" {
  expect judge([control(0.05, 0.6)], [control(1.2, 0.4)], 3, 0.05) == :confirmed
}

test "controls that fit only when turned show a reversed plate" {
  expect judge([control(each<Reading?>(0.6, none), 0.05)], [control(0.4, 1.2)], 3, 0.05)
    == :doubted(:reversed)
}

test "a symmetric layout confirms nothing" {
  blanks = [control(0.05, 0.06), control(0.06, 0.05)]
  expect judge(blanks, [control(1.2, 1.1), control(1.1, 1.2)], 3, 0.05) == :doubted(:ambiguous)
}

test "the other way around has to fail clearly" {
  expect judge([control(0.1, 0.1)], [control(1, 0.2)], 3, 0.05) == :doubted(:ambiguous)
  expect judge([control(0.1, 0.1)], [control(1, 0.199999)], 3, 0.05) == :confirmed
  expect judge([control(0.1, none)], [control(1, 0.1)], 3, 0.05) == :doubted(:ambiguous)
}

test "the ratio is exact, and one bad control is enough" {
  blank = control(0.1, 1)
  dim = control(0.299999, 1)
  expect judge([blank], [control(0.3, 1)], 3, 0.05) == :confirmed
  expect judge([blank], [control(5, 1), dim], 3, 0.05) == :doubted(:too_close(blank, dim))
  expect judge([blank], [control(5, 1), control(none, 1)], 3, 0.05) == :doubted(:unread(a1))
}

test "noise around zero isn't a bright control" {
  expect judge([control(-0.002, 1)], [control(0.001, 1)], 3, 0.05) is :doubted(:too_close(_, _))
  expect judge([control(0, 0)], [control(0, 0)], 3, 0.05) is :doubted(:too_close(_, _))
  expect judge([control(-0.002, 1)], [control(0.9, 1)], 3, 0.05) == :confirmed
}

test "every bright control has to reach the least reading, and the first that doesn't is named" {
  (blank, enough) = (control(0, 1), control(0.05, 1))
  (dim, dimmer) = (control(0.049999, 1), control(0.001, 1))
  expect judge([blank], [enough], 3, 0.05) == :confirmed
  expect judge([blank], [enough, dim, dimmer], 3, 0.05) == :doubted(:too_dim(dim, 0.05))
  expect judge([blank], [enough, dim, dimmer], 3, 0.001) == :confirmed
}

test "the least reading plays no part in ruling out a turn, and hides no other doubt" {
  expect judge([control(0, 0)], [control(each<Reading?>(1, 0.001), 0.001)], 3, 0.05)
    == :doubted(:ambiguous)
  expect judge([control(1, 0)], [control(1, 0.001)], 3, 0.05) == :doubted(:reversed)
}

test "both kinds of control are needed" {
  expect judge([], [control(1, 0)], 3, 0.05) == :doubted(:too_few_controls)
  expect judge([control(0, 1)], [], 3, 0.05) == :doubted(:too_few_controls)
}

test "a confirmed plate would be held if it had gone in the other way" {
  levels: List<Reading?> = [none, -0.1, 0, 0.1, 0.25, 1]
  controls = levels.flat_map(own => levels.map(opposite => control(own, opposite)))
  for blank in controls {
    for bright in controls {
      if judge([blank], [bright], 3, 0.05) is not :confirmed { continue }
      expect judge([turn(blank)], [turn(bright)], 3, 0.05) == :doubted(:reversed)
    }
  }
}

fn turn(original: Control) -> Control { control(original.opposite_reading, original.own_reading) }

// Controls in one row, which all read `own_reading`, with these readings opposite them.
fn controls_in(row: Int, own_reading: Reading, opposite: [Reading?]) -> List<Control> {
  List.filled_by(opposite.size, column => {
    Control { position: Well { row, column }, own_reading, opposite_reading: opposite[column] }
  })
}

test "a lone control is enough for its kind, but not for the other" {
  (blank, bright) = (controls_in(0, 0.05, [0.05]), controls_in(1, 1, [1]))
  expect judge(blank, controls_in(1, 1, [0.05, 1, 0.05]), 3, 0.05) == :confirmed
  expect judge(blank, controls_in(1, 1, [0.05, 1]), 3, 0.05) == :doubted(:ambiguous)
  expect judge(controls_in(0, 0.05, [1, 0.05, 1]), bright, 3, 0.05) == :confirmed
  expect judge(controls_in(0, 0.05, [1, none]), bright, 3, 0.05) == :doubted(:ambiguous)
}

test "a reversed plate with two or more of each control is held, whatever one of them reads" {
  // The real controls are in the opposite wells, and samples that look like them are in their
  // place.
  var real_blanks = List<Reading?>.filled(each(2, 3), 0.05)
  var real_brights = List<Reading?>.filled(each(2, 3), 1)
  failed = each(0..real_blanks.size + real_brights.size)
  value = each<Reading?>(none, -1, 0, 0.05, 0.6, 1, 50)
  if failed < real_blanks.size {
    real_blanks[failed] = value
  } else {
    real_brights[failed - real_blanks.size] = value
  }

  expect judge(controls_in(0, 0.05, real_blanks), controls_in(1, 1, real_brights), 3, 0.05)
    == :doubted(:ambiguous)
}

// Marks the first `count` as excluded.
fn excluding(count: Int, take controls: List<Control>) -> List<Control> {
  for at in 0..count { controls[at].is_excluded = true }
  controls
}

fn good_blanks(count: Int) -> List<Control> {
  controls_in(0, 0.05, List<Reading?>.filled(count, 1))
}

fn good_brights(count: Int) -> List<Control> {
  controls_in(1, 1, List<Reading?>.filled(count, 0.05))
}

test "an excluded control may read anything, or nothing" {
  var blanks = excluding(1, good_blanks(3)), brights = excluding(2, good_brights(6))
  blanks[0].own_reading = each<Reading?>(none, 5)
  brights[0].own_reading = each<Reading?>(none, 0)
  expect judge(blanks, brights, 3, 0.05) == :confirmed

  // Nor is it ever the one that's blamed.
  expect judge(blanks, brights, 3, 2) == :doubted(:too_dim(brights[2], 2))
  expect judge(blanks, brights, 30, 0.05) == :doubted(:too_close(blanks[1], brights[2]))
}

test "excluding over a third comes before any other doubt, and the blanks come first" {
  brights = excluding(2, good_brights(5))
  expect judge(good_blanks(each(0, 3)), brights, 3, 0.05)
    == :doubted(:too_many_excluded(:bright, 2, 5))
  expect judge(excluding(1, good_blanks(1)), brights, 3, 0.05)
    == :doubted(:too_many_excluded(:blank, 1, 1))
}

test "a control opposite an exclusion has to pass, but can't help to rule out a turn" {
  var blanks = good_blanks(2)
  blanks[0].is_opposite_excluded = true
  expect judge(blanks, good_brights(2), 3, 0.05) == :doubted(:ambiguous)
  blanks[0].own_reading = 1
  expect judge(blanks, good_brights(2), 3, 0.05) is :doubted(:too_close(_, _))
}

test "a turn is shown only by the controls that remain, and takes one of each kind" {
  var blanks = controls_in(0, 1, [1, 0.05])
  brights = controls_in(1, 1, [1])
  blanks[0].is_opposite_excluded = true
  expect judge(blanks, brights, 3, 0.05) == :doubted(:reversed)
  expect judge(blanks[..1], brights, 3, 0.05) is :doubted(:too_close(_, _))

  // Those that remain now fit both ways.
  blanks[1].own_reading = 0.05
  expect judge(blanks, brights, 3, 0.05) == :doubted(:too_close(blanks[0], brights[0]))
}
