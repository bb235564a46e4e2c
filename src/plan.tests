import random
import ./inventory { Listing }
import ./model { Lab }
import ./reading { Reading }

const layout = """
  plate,wells,role,name
  lib,A1,blank,
  lib,A2,bright,
  lib,A3,variant,WT
  lib,B1,variant,A12V/L45P
  lib,B2,variant,G7S

  """

const transfers = "from_plate,from_wells,to_plate,to_wells\nlib,all,p,all\nlib,A3,p,B2\n"

// A plate that was read the right way around, as names and contents.
const good_read: List<(Text, Text)> = [
  ("A1.csv", "0.05"),
  ("A2.csv", "1.2"),
  ("A3.csv", "0.7"),
  ("B1.csv", "0.3"),
  ("B2.csv", "0.05"),
  ("B3.csv", "0.04"),
]

fn inventory_of(disk: Map<Text, Text>) -> Inventory {
  Inventory.of(Listing { files: disk.keys() }, none, (_, _) => false)
}

// Plans for `good_read` with these files added or replaced.
fn outcome(
  changed: [(Text, Text)] = [],
  layout_text: Str = layout,
  more_transfers: Str = "",
) -> Outcome {
  records = Records.parse("plate,wells\nlib,6\np,6\n", layout_text, transfers + more_transfers)
  disk = Map.of(good_read + changed, ((name, text)) => ("results/p/{name}", text))
  criteria = Criteria { column: "reading", ratio: 3, min_bright: 0.05 }
  for_plate(records, inventory_of(disk).chosen.plates[0], criteria, path => copy disk[path].bytes)
}

test "a confirmed plate's wells get their labels" {
  :confirmed(placements) = outcome() else panic("the plate is confirmed")
  expect placements.map(placed => placed.label)
    == [:blank, :bright, :variant("WT"), :variant("A12V_L45P"), :mixture, none]
}

test "a reversed plate is held" {
  turned: List<(Text, Text)> = [("A1.csv", "0.04"), ("A2.csv", "0.05"), ("B2.csv", "1.2")]
  expect outcome(turned) == :held(:doubted(:reversed))
}

test "a control that something else went into is no control" {
  expect outcome(more_transfers: "lib,A3,p,A1") == :held(:doubted(:too_few_controls))
}

test "a control's files have to agree" {
  expect outcome([("A2.png", "7"), ("A2.txt", "1.20"), ("A2.raw.csv", "?")]) is :confirmed(_)
  expect outcome([("A2.txt", "1.3")]) == :held(:doubted(:unread(Well { row: 0, column: 1 })))
}

test "files that don't fit the plate hold it" {
  expect outcome([("C1.csv", "1")]) == :held(:off_the_plate(Well { row: 2, column: 0 }))
  expect outcome([("A03.csv", "1")])
    == :read_twice(Duplicate { first: "results/p/A03.csv", second: "results/p/A3.csv" }, [])
}

test "a name may take up to 255 bytes" {
  room = 255 - "@p@A3.csv".size
  expect outcome(layout_text: layout.replace("WT", "x".repeat(room))) is :confirmed(_)
  expect outcome(layout_text: layout.replace("WT", "x".repeat(room + 1)))
    == :held(:name_too_long(Well { row: 0, column: 2 }))
}

// Four 6-well plates are interleaved into one of 24 wells, which are numbered row by row.
type Place = Int where 0 <= it < 24

fn place_name(place: Int) -> Text { "{["A", "B", "C", "D"][place / 6]}{place % 6 + 1}" }

// A bench that knows nothing of the program: each well's starting materials, by name.
fn model_wells(spills: [(Place, Place)]) -> List<List<Text>> {
  var wells = List.filled_by(24, place => {
    (row, column) = (place / 6, place % 6)
    source = row % 2 * 2 + column % 2
    material: Text = match row / 2 * 3 + column / 2 {
      0 => "blank {source}"
      1 => "bright {source}"
      well => "V{source}{well}"
    }

    List.filled(1, material)
  })

  for (from, to) in spills {
    for material in copy wells[from] { wells[to].push_unique(material) }
  }

  wells
}

fn interleaved_records(spills: [(Place, Place)], loaded: Str) -> Records {
  var plates = "plate,wells,loaded\nbig,24,{loaded}\n", contents = "plate,wells,role,name\n"
  var moves = "from_plate,from_wells,to_plate,to_wells\n"
  for source, corner in ["A1", "A2", "B1", "B2"] {
    plates += "s{source},6,\n"
    contents += "s{source},A1,blank,\ns{source},A2,bright,\n"
    for at, well in ["A3", "B1", "B2", "B3"] {
      contents += "s{source},{well},variant,V{source}{at + 2}\n"
    }

    moves += "s{source},all,big,quadrant {corner}\n"
  }

  for (from, to) in spills {
    if from != to { moves += "big,{place_name(from)},big,{place_name(to)}\n" }
  }

  Records.parse(plates, contents, moves)
}

fn check_interleaved(
  spills: [(Place, Place)],
  activity: [u8],
  is_turned: Bool,
  is_recorded_turned: Bool,
) -> Plan {
  var disk = Map<Text, Text>(), expected = Map<Text, Text>()
  for place, materials in model_wells(spills) {
    (prefix, value): (Text, Int) = match materials {
      [only] if only.starts_with("blank") => ("controls/blank", 10)
      [only] if only.starts_with("bright") => ("controls/bright", 200)
      [only] => ("variants/{only}/{only}", Int(activity[place]))
      else => ("mixtures/mixture", Int(activity[place]))
    }

    name = "{place_name(if is_turned { 23 - place } else { place })}.csv"
    disk["results/big/{name}"] = "{value}"
    expected["results/big/{name}"] = "renamed/{prefix}@big@{name}"
  }

  records = interleaved_records(spills, if is_recorded_turned { "backward" } else { "forward" })
  criteria = Criteria { column: "reading", ratio: 3, min_bright: 0.05 }
  planned = make(records, inventory_of(disk), criteria, path => copy disk[path].bytes)
  if is_turned != is_recorded_turned {
    expect planned.held_count() == 1 and planned.moves().is_empty()
  } else if planned.plates[0].outcome is :held(hold) {
    // The samples opposite the controls may happen to look like them.
    expect hold == :doubted(:ambiguous) and planned.moves().is_empty()
  } else {
    expect Map.of(planned.moves(), move => (move.from, move.to)) == expected
  }

  planned
}

test "whichever way a plate went in, each file gets the label of its liquid, or none" (
  spills: List<(Place, Place)>,
  activity: [u8; 24],
  is_turned: Bool,
  is_recorded_turned: Bool,
) {
  // More than three could leave no clean control, and then every plate would be held.
  _ = check_interleaved(spills.first_items(3), activity, is_turned, is_recorded_turned)
}

test "a plate is held if the samples opposite its controls look like them" {
  activity = List.filled_by(24, place => u8(if place is 16 | 17 | 22 | 23 { 10 } else { 200 }))
  expect check_interleaved([], activity, each(false, true), each(false, true)).held_count() == 1
}

fn check_against_model(lab: Lab) -> Plan {
  records =
    Records.parse(lab.plates_text(), lab.layout_text(), lab.transfers_text(), lab.excluded_text())
  var disk = lab.original_files()
  criteria = Criteria {
    column: "od",
    ratio: if lab.ratio == 2 { 2 } else { 3 },
    min_bright: Reading.units(lab.min_bright * 1_000_000),
  }

  planned = make(records, inventory_of(disk), criteria, path => copy disk[path].bytes)
  held = planned.plates.filter(entry => entry.outcome is :held(_)).map(entry => entry.found.name)
  expect held == lab.held_names()

  for move in planned.moves() {
    contents = disk.swap_remove(move.from) else panic("{move.from} isn't there to move")
    disk[move.to] = contents
  }

  expect disk == lab.renamed_files()

  // Whatever the rule says, working controls never let a plate through the wrong way around.
  for tray in lab.trays {
    if tray.do_controls_work and tray.is_turned != tray.is_recorded_turned {
      expect not disk.any((path, _) => path.contains("@{tray.name}@"))
    }
  }

  planned
}

// Plates of one size, among others that have a quarter as many wells.
fn lab_around(shape: (Int, Int), seed: Int) -> Lab {
  var rng = random.new(seed)
  Lab.generate(
    edit rng,
    model.shapes.filter(other => other == shape or shape == (other.0 * 2, other.1 * 2)),
  )
}

test "a generated experiment's plan is the model's" (seed: Int) {
  set_time_limit(120s)
  var rng = random.new(seed)
  allowed = model.shapes.first_items(rng.between(2, model.shapes.size))
  _ = check_against_model(Lab.generate(edit rng, allowed))
}

test "generated experiments reach each label, and a hold, on every size of plate" {
  set_time_limit(120s)
  shape = each(model.shapes)
  wanted: List<Text> = [
    "backward", "blank", "bright", "excluded", "excluded_mixture", "forward", "held", "mixture",
    "unlabeled", "variant",
  ]
  var seen = Set<Text>()
  for seed in 0..300 {
    if seen.size == wanted.size { break }
    lab = lab_around(shape, seed)
    for entry in check_against_model(lab).plates {
      tray =
        lab.trays.first_where(drawn => drawn.name == entry.found.name) else panic("it was read")
      if (tray.rows, tray.columns) != shape { continue }
      :confirmed(placements) = entry.outcome else {
        seen.add("held")
        continue
      }

      seen.add(if tray.is_turned { "backward" } else { "forward" })
      for placed in placements {
        seen.add(match placed.label {
          none => "unlabeled"
          some(:variant(_)) => "variant"
          some(label) => "{label}"
        })
      }
    }
  }

  expect seen.keys().sorted() == wanted
}

test "a reversed plate whose controls worked is held, whichever wells are excluded" {
  set_time_limit(120s)
  kind = each("liquid", "reading")

  // The wells opposite the controls look just like them.
  contents =
    "plate,wells,role,name\np,A1:A3,blank,\np,A4,bright,\np,B1:B2,bright,\np,C1:C4,variant,WT\n"
  values = "0.05 0.05 0.05 1 1 1 1 1 1 0.05 0.05 0.05".words().list()
  wells = "A1 A2 A3 A4 B1 B2 B3 B4 C1 C2 C3 C4".words().list()
  disk = Map.of(
    List.filled_by(12, at => at),
    at => (Text("results/p/{wells[at]}.csv"), Text(values[at])),
  )
  files = inventory_of(disk)
  criteria = Criteria { column: "reading", ratio: 3, min_bright: 0.05 }
  for chosen in 0..4096 {
    var excluded = "plate,wells,kind,reason\n"
    for at, well in wells {
      if ((chosen >> at) & 1) == 1 { excluded += "p,{well},{kind},bad\n" }
    }

    records = Records.parse("plate,wells\np,12\n", contents, transfers.lines()[0], excluded)
    expect make(records, files, criteria, path => copy disk[path].bytes).held_count() == 1
  }
}
