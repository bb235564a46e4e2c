// What the commands print.
import printf
import ./controls
import ./geometry { Spot, Well }
import ./inventory { Duplicate, ResultFile }
import ./names
import ./orientation { Control, Doubt }
import ./plan { Hold, Placement, Plan, Undo }
import ./plate { Plate }
import ./reading { Reading }
import ./records { Records, excluded_file, plates_file, transfers_file }

// Names come from files and sheets, so they mustn't be able to steer the terminal.
fn printable(lines: [Text]) -> Text {
  lines.map(line => printf.replace_control_chars(line) + "\n").join("")
}

fn describe_sample(records: Records, origin: Spot) -> Text {
  "{records.sample(origin)} from {origin}"
}

pub fn trail(plate: Plate, position: Well) -> Text {
  records = plate.records
  spot = plate.spot_at(position)
  found = records.bench.trail(spot)
  var lines = List<Text>()
  if plate.loaded is :backward {
    lines.push(
      "{plate.name} is recorded as loaded backward, so the reader's {position} is its {spot.well}"
    )
  }

  match found.samples {
    [] => lines.push("{spot} holds no recorded sample")
    [only] => lines.push("{spot} holds {describe_sample(records, only)}")
    else => {
      lines.push("{spot} holds a mixture of {found.samples.size} samples")
      for origin in found.samples { lines.push("  {describe_sample(records, origin)}") }
    }
  }

  for at in found.steps {
    step = records.bench.transfers[at]
    lines.push("{transfers_file}, line {records.transfer_lines[at]}: {step.from} -> {step.to}")
  }

  for row in records.exclusions {
    if row.applies_to(Spot { plate: plate.name, well: position }, found.upstream) {
      lines.push("{excluded_file}, line {row.line}: {row.reason}")
    }
  }

  printable(lines)
}

// Shows the folders that the plan makes, then the files that it leaves out, and last the plates,
// where they won't scroll out of sight.
pub fn overview(records: Records, planned: Plan) -> Text {
  var folders = Map<Text, List<Text>>(), restored = List<Text>(), left = List<Text>()
  var verdicts = List<Text>()
  for entry in planned.plates {
    for move in entry.moves() {
      if move.to.starts_with("{names.results_folder}/") {
        restored.push("{move.to} <- {move.from}")
      }
    }

    match entry.outcome {
      :held(hold) => verdicts.push(held_line(entry.found.name, describe_hold(hold)))
      :read_twice(duplicate, set_aside) => {
        verdicts.push(held_line(entry.found.name, describe_duplicate(duplicate)))
        for file in set_aside {
          folders.get_or_insert(names.held_folder, [])
            .push(describe_move(file, file.origin.held_path()))
        }
      }
      :confirmed(placements) => {
        plate = Plate.find(records, entry.found.name) else panic("an unlisted plate is held")
        verdicts.push(confirmed_line(plate))
        for placed in placements {
          target = placed.file.target(placed.label)
          if placed.label is none {
            left.push("{target} (no recorded sample)")
          } else {
            folders.get_or_insert(names.parent_of(target), [])
              .push(describe_placement(records, placed))
          }
        }
      }
    }
  }

  for path in planned.strays { left.push("{path} (not a plate's result file)") }

  var lines = List<Text>()
  for folder in folders.keys().sorted() { lines += section("{folder}/", folders[folder]) }
  lines += section("Back to the reader's names:", restored)
  lines += section(
    "Extra names left by an interrupted run, which rename drops:",
    planned.leftovers.map(leftover => "{leftover.path} (the same file as {leftover.kept})"),
  )
  lines += section("Not labeled:", left)
  lines += section("Plates:", verdicts)
  printable(lines)
}

fn section(title: Str, items: [Text]) -> List<Text> {
  if items.is_empty() { return [] }
  var lines: List<Text> = [title]
  for item in items { lines.push("  {item}") }
  lines + [""]
}

fn describe_placement(records: Records, placed: Placement) -> Text {
  source = match placed.content {
    :single(origin) => "from {origin}"
    :mixture(a, b) => "includes {describe_sample(records, a)} and {describe_sample(records, b)}"
    :empty | :reagent => panic("a well with no sample has no label")
  }

  reason = if placed.excluded_by is some(at) {
    "; excluded: {records.exclusions[at].reason}"
  } else {
    ""
  }

  "{describe_move(placed.file, placed.file.target(placed.label))} ({source}{reason})"
}

// The file's new name, and where it's moved from, unless it's there already.
fn describe_move(file: ResultFile, target: Str) -> Text {
  name = target.cut_last('/').1 else panic("a target is in a folder")
  if target == file.path { name } else { "{name} <- {file.path}" }
}

fn confirmed_line(plate: Plate) -> Text {
  line = "{plate.name}: confirmed as loaded {plate.loaded.name}"
  excluded = controls.excluded_count(plate)
  if excluded == 0 { return line }
  "{line}, with {excluded.with_noun("control", "controls")} excluded"
}

fn held_line(plate_name: Str, reason: Str) -> Text { "{plate_name}: HELD FOR REVIEW. {reason}" }

fn describe_duplicate(duplicate: Duplicate) -> Text {
  "{duplicate.first} and {duplicate.second} are for the same well. Was it read twice?"
}

fn describe_hold(hold: Hold) -> Text {
  match hold {
    :unlisted => "It isn't in {plates_file}."
    :off_the_plate(well) => "It has a result for {well}, but no such well."
    :name_too_long(well) => "The new name for {well} would be too long for a file."
    :doubted(doubt) => describe_doubt(doubt)
  }
}

fn describe_doubt(doubt: Doubt) -> Text {
  match doubt {
    :too_many_excluded(kind, excluded, total) =>
      "Too many of its {kind.name} controls are excluded: {excluded} of {total}."
    :too_few_controls => "It needs at least one blank and one bright control that aren't mixed."
    :reversed => "Its controls show it turned 180 degrees from what {plates_file} says."
    :ambiguous => "Its controls fit, but the opposite wells don't rule out a reversed plate."
    :unread(well) => "There's no clear reading for the control at {well}."
    :too_close(blank, bright) => "Its controls fit neither way: blank {describe_control(blank)}, bright {describe_control(bright)}."
    :too_dim(bright, needed) => "Its bright control at {describe_control(bright)}, and needs at least {describe_reading(needed)}."
  }
}

fn describe_control(control: Control) -> Text {
  value = control.own_reading else panic("only controls that were read are compared")
  "{control.position} reads {describe_reading(value)}"
}

fn describe_reading(value: Reading) -> Text { value.text().without_trailing_zeros() }

pub fn preview_summary(planned: Plan) -> Text {
  "{tally(planned.moves().size, "to rename", planned.held_count())} Nothing was changed.\n"
}

pub fn rename_summary(planned: Plan) -> Text {
  "{tally(planned.moves().size, "renamed", planned.held_count())}\n"
}

pub fn undone(planned: Undo) -> Text {
  held = section(
    "Plates:",
    planned.held.map(((name, duplicate)) => held_line(name, describe_duplicate(duplicate))),
  )
  printable(held + [tally(planned.moves.size, "restored", planned.held.size)])
}

fn tally(files: Int, verb: Str, held: Int) -> Text {
  "{files.with_noun("file", "files")} {verb}, {held.with_noun("plate", "plates")} held."
}
