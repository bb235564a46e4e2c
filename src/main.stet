import cli
import io
import system
import ./controls { Criteria }
import ./experiment { Experiment }
import ./geometry { Well }
import ./inventory { ResultFile, sort_by_plate }
import ./names
import ./orientation { MinBright, Ratio }
import ./plan { Plan }
import ./plate { Plate }
import ./records { Records }
import ./report
import ./room

// Renames a plate reader's results from well positions to enzyme variants.
type Command =
  | preview(folder: cli.File, Options)                // show the folders that rename would make
  | rename(folder: cli.File, Options)                 // rename the results of each confirmed plate
  | undo(folder: cli.File, UndoOptions)               // give every result its original name back
  | trace(folder: cli.File, plate: Text, well: Text)  // show where a well's liquid came from

data Options {
  column: Text = "reading",      // the column of a result file that has the reading
  min_ratio: Ratio = 3,          // how many times as bright as a blank a bright control must be
  min_bright: MinBright = 0.05,  // the least that a bright control must read
  plate: Text?,                  // work on this plate alone
}

data UndoOptions {
  plate: Text?,  // work on this plate alone
}

Command is cli.Cli
Options is cli.Cli { column as "--column NAME", plate as "--plate NAME" }
UndoOptions is cli.Cli { plate as "--plate NAME" }

fn Options.criteria(self) -> Criteria {
  Criteria { column: @column, ratio: @min_ratio, min_bright: @min_bright }
}

data NoSuchWell { plate: Text, well: Text }

NoSuchWell is Shown {
  fn text(self) -> Text { "the records have no plate {@plate} with a well {@well}" }
}

const exit_done: u8 = 0
const exit_held: u8 = 1
const exit_failed: u8 = 2

// No file is written or replaced, and a rename keeps the file's plate and position.
claim never uses files except [
  files.read,
  io.Folder.open_to_edit,
  io.Folder.lock,
  io.Folder.make_folders,
  io.Folder.rename_new,
  io.Folder.remove_folder_if_empty,
  io.Folder.sync_tree,
  Experiment.drop_leftover,
]

claim before io.Folder.rename_new(_, from, to, _, _) {
  names.origin_of(from) is not none and names.origin_of(to) == names.origin_of(from)
}

// A file is only ever moved to its own well's label, to the held folder, or back to the reader's
// name for it.
claim before io.Folder.rename_new(_, _, to, _, _) {
  names.is_neutral(to)
    or any Experiment.records returned records { plan.is_rightly_labeled(records, to) }
}

// No file gets a label until its own plate's controls have been read, and have confirmed it.
claim before io.Folder.rename_new(_, _, to, _, _) {
  names.is_neutral(to) or is_of_confirmed_plate(to)
}

spec fn is_of_confirmed_plate(path: Str) -> Bool {
  any Experiment.records returned records {
    any make_plan(_, _, criteria, _) returned planned {
      any entry in planned.plates {
        entry.found.has_result(path) and plan.was_confirmed(records, entry.found, criteria)
      }
    }
  }
}

// With --plate, no other plate's result is moved, or loses one of its names.
claim before io.Folder.rename_new(_, from, _, _, _) { was_asked_for(from) }
claim before io.Folder.remove(_, path, _) { was_asked_for(path) }

spec fn was_asked_for(path: Str) -> Bool {
  any cli.read<Command>(_, _, _, _, _) returned command { command.may_move(path) }
}

spec fn Command.may_move(self, path: Str) -> Bool {
  match self {
    :rename(_, options) => names.is_chosen(path, options.plate)
    :undo(_, options) => names.is_chosen(path, options.plate)
    :preview(_, _) | :trace(_, _, _) => false
  }
}

fn make_plan(opened: Experiment, records: Records, criteria: Criteria, plate_name: Text?) -> Plan {
  inventory = opened.inventory(plate_name)
  planned = plan.make(records, inventory, criteria, path => opened.read(path))
  room.check(inventory, planned.moves(), path => opened.exists(path))
  planned
}

// What a command has to print, and how many plates it held.
data Answer { text: Text, held_count: Int = 0 }

fn preview(folder: Path, options: Options) -> Answer {
  claim never uses files except [files.read, io.Folder.lock]

  opened = Experiment.open_to_read(folder)
  records = opened.records()
  planned = make_plan(opened, records, options.criteria(), options.plate)
  Answer {
    text: report.overview(records, planned) + report.preview_summary(planned),
    held_count: planned.held_count(),
  }
}

fn rename(folder: Path, options: Options) -> Answer {
  // The harm: a result is left under a label that the records don't support. This starts from all
  // the results that were found, whatever the plan leaves out.
  claim before Experiment.apply(_, leftovers, moves) {
    last Experiment.records returned records
      and last sort_by_plate returned whole
      and every file: ResultFile {
        if whole.has(file) { plan.leaves_no_wrong_label(records, file, leftovers, moves) }
      }
  }

  // That lets off all of the held folder. On the plan's own plates, a file there with any name but
  // its held one, such as renamed/held/WT@p@A02.csv, is moved too.
  claim before Experiment.apply(_, _, moves) {
    last Experiment.records returned records
      and last make_plan returned planned
      and every entry in planned.plates { plan.moves_all_unsupported(records, entry.found, moves) }
  }

  opened = Experiment.open_to_edit(folder)
  records = opened.records()
  planned = make_plan(opened, records, options.criteria(), options.plate)
  moves = planned.moves()

  // These steps carry the plan's claims over to the rules on rename_new, above.
  prove last Experiment.records returned parsed and identical(parsed, records)
  prove every move in moves {
    names.is_neutral(move.to) or plan.is_rightly_labeled(records, move.to)
  }

  prove every move in moves {
    names.is_neutral(move.to)
      or any Experiment.records returned parsed { plan.is_rightly_labeled(parsed, move.to) }
  }

  prove every move in moves {
    names.is_neutral(move.to) or any entry in planned.plates {
      entry.found.has_result(move.to) and entry.outcome is :confirmed(_)
    }
  }

  prove every move in moves { names.is_neutral(move.to) or is_of_confirmed_plate(move.to) }
  prove every move in moves { names.is_chosen(move.from, options.plate) }

  opened.apply(planned.leftovers, moves)
  Answer {
    text: report.overview(records, planned) + report.rename_summary(planned),
    held_count: planned.held_count(),
  }
}

fn undo(folder: Path, options: UndoOptions) -> Answer {
  opened = Experiment.open_to_edit(folder)
  inventory = opened.inventory(options.plate)
  planned = plan.undo(inventory)
  room.check(inventory, planned.moves, path => opened.exists(path))
  opened.apply(inventory.leftovers, planned.moves)
  Answer { text: report.undone(planned), held_count: planned.held.size }
}

fn trace_well(folder: Path, plate_name: Str, well_name: Str) -> Answer {
  records = Experiment.open_to_read(folder).records()
  unknown = NoSuchWell { plate: plate_name, well: well_name }
  plate = Plate.find(records, plate_name) else fail unknown
  well = Well.parse(well_name) else fail unknown
  if not plate.format.has(well) { fail unknown }
  Answer { text: report.trail(plate, well) }
}

fn perform(command: Command) -> Answer {
  // The experiment is locked only in here, so no other run waits for whoever reads the output.
  claim never uses Stdout

  match command {
    :preview(folder, options) => preview(folder.path(), options)
    :rename(folder, options) => rename(folder.path(), options)
    :undo(folder, options) => undo(folder.path(), options)
    :trace(folder, plate_name, well_name) => trace_well(folder.path(), plate_name, well_name)
  }
}

pub fn main() -> u8 {
  command = cli.read<Command>("wellname") catch e { return cli.report(e) }
  {
    answer = perform(command)
    io.with_stdout(add => add(answer.text))
    if answer.held_count > 0 { exit_held } else { exit_done }
  } catch e {
    io.report(exit_failed, "wellname: {system.unquoted_line("{e}")}")
  }
}
