// Helpers for the tests that run the real main on a simulated machine.
import server/scenarios { CommandResult, main_host, read_file, run_command, write_file }
import /src/main
import /src/names

pub const no_transfers = "from_plate,from_wells,to_plate,to_wells\n"

// Runs the scene in an experiment that has these records, in the folder run/.
pub fn with_records(
  plates_text: Str,
  layout_text: Str,
  transfers_text: Str,
  results: [(Str, [u8])] = [],
  scene: fn(),
) {
  sheets: [(Str, [u8])] = [
    ("run/plates.csv", plates_text),
    ("run/layout.csv", layout_text),
    ("run/transfers.csv", transfers_text),
  ]

  scenarios.run(main.main, autostart: false, files: sheets + results, scene)
}

// Takes readings such as "A01=0.05 A02=1".
pub fn write_read(plate_name: Str, readings: Str) {
  for word in readings.words() {
    (well, some(value)) = word.cut('=') else panic("{word} has no reading")
    write_file("run/results/{plate_name}/{well}.csv", "{value}\n")
  }
}

pub fn write_exclusions(rows: Str) {
  write_file("run/excluded.csv", "plate,wells,kind,reason\n{rows}")
}

// Every result's path, below the experiment's folder.
pub fn result_paths() -> List<Text> {
  paths = main_host().edit_disk(disk => disk.files.keys())
  paths
    .filter_map(path => Text(try path.strip_prefix("run/")))
    .filter(path => path.has('/'))
    .sorted()
}

pub fn results_on_disk() -> Map<Text, Text> {
  Map.of(result_paths(), path => (path, read_file("run/{path}") else panic("{path} was listed")))
}

pub fn origin_at(path: Str) -> names.Origin {
  names.origin_of(path) else panic("{path} has lost its origin")
}

// Returns the files as they'd be if someone did just what this preview says.
pub fn follow_preview(shown: Str, take files: Map<Text, Text>) -> Map<Text, Text> {
  var folder = ""
  for line in shown.lines() {
    if not line.starts_with("  ") {
      folder = if line.ends_with("/") { line } else { "" }
    }

    (name, some(source)) = line.trim().cut_text(" <- ") else continue
    contents = files.swap_remove(source.cut(' ').0) else panic("there's no {source}")
    files["{folder}{name}"] = contents
  }

  files
}

pub fn traced_exclusions(place: Str) -> List<Text> {
  traced = run_command("trace run {place}")
  expect traced.exit_code == 0
  traced.stdout.lines().filter_map(line => Text(try line.strip_prefix("excluded.csv, ")))
}

pub fn failure(message: Str) -> CommandResult {
  CommandResult { exit_code: 2, stderr: "wellname: {message}\n" }
}

pub fn wrong_label(path: Str) -> Text { "{path} has a wrong label. Run rename without --plate" }

pub fn expect_refusal(message: Str, options: Str = "") {
  before = results_on_disk()
  expect run_command("preview run {options}") == failure(message)
  expect run_command("rename run {options}") == failure(message) and results_on_disk() == before
}

pub fn unread(well: Str) -> Text { "There's no clear reading for the control at {well}." }

// Both preview and rename have to list just this plate, hold it, and move nothing.
pub fn expect_held(plate_name: Str, reason: Str, options: Str = "") {
  before = results_on_disk()
  listing = "Plates:\n  {plate_name}: HELD FOR REVIEW. {reason}\n"
  expect run_command("preview run {options}") == CommandResult {
    exit_code: 1,
    stdout: "{listing}\n0 files to rename, 1 plate held. Nothing was changed.\n",
  }

  expect run_command("rename run {options}")
    == CommandResult { exit_code: 1, stdout: "{listing}\n0 files renamed, 1 plate held.\n" }
  expect results_on_disk() == before
}
