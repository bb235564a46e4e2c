import cli
import io
import system
import ./experiment { Experiment }
import ./plate { Spot, Well }
import ./report

// Renames a plate reader's results from well positions to enzyme variants.
type Command =
  | trace(folder: cli.File, plate: Text, well: Text)  // show where a well's liquid came from

Command is cli.Cli

data NoSuchWell { plate: Text, well: Text }

NoSuchWell is Shown {
  fn text(self) -> Text { "the records have no plate {@plate} with a well {@well}" }
}

const exit_done: u8 = 0
const exit_failed: u8 = 2

fn trace_well(folder: Path, plate_name: Str, well_name: Str) -> u8 {
  run = Experiment.open_to_read(folder).records()
  unknown = NoSuchWell { plate: plate_name, well: well_name }
  found = run.plates.get(plate_name) else fail unknown
  well = Well.parse(well_name) else fail unknown
  if not found.format.has(well) { fail unknown }
  io.write_stdout(report.trail(run, Spot { plate: plate_name, well }))
  exit_done
}

fn perform(command: Command) -> u8 {
  match command {
    :trace(folder, plate_name, well_name) => trace_well(folder.path(), plate_name, well_name)
  }
}

fn main() -> u8 {
  command = cli.read<Command>("wellname") catch e { return cli.report(e) }
  perform(command) catch e {
    io.report(exit_failed, "wellname: {system.unquoted_line("{e}")}")
  }
}
