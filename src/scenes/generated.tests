// The commands, compared with src/model.tests on generated experiments.
import random
import server/scenarios {
  CommandResult, main_host, read_file, remove_file, run_command, write_file,
}
import /src/main
import /src/model { Lab }
import /src/names
import ./helpers {
  failure, follow_preview, origin_at, result_paths, results_on_disk, traced_exclusions, wrong_label,
}

// A generated experiment on the disk, and the source of the changes that are made to it.
data Trial { lab: Lab, rng: random.Rng, read_twice: Set<Text> = Set() }

// The results have the reader's names, or else were renamed, and this share of them read again.
type Start = original | renamed(F64)

fn write_records(lab: Lab) {
  write_file("run/plates.csv", lab.plates_text())
  write_file("run/layout.csv", lab.layout_text())
  write_file("run/transfers.csv", lab.transfers_text())
  write_file("run/excluded.csv", lab.excluded_text())
}

fn shares_variant_folder(files: Map<Text, Text>) -> Bool {
  files.keys()
    .filter(path => path.starts_with("renamed/variants/"))
    .group_by(path => names.parent_of(path))
    .any((_, paths) => Set.of(paths.map(path => origin_at(path).plate)).size > 1)
}

fn Trial.write_second_reads(edit self, share: F64) {
  for path, _ in @lab.original_files() {
    if @rng.chance(share) and read_file("run/{path}") is none {
      write_file("run/{path}", "1")
      @read_twice.add(origin_at(path).plate)
    }
  }
}

// `shares_folder` asks for plates that could get in each other's way, which few experiments have.
fn with_trial(
  seed: Int,
  start: Start,
  ignores_case: Bool,
  shares_folder: Bool = false,
  scene: fn(edit Trial),
) {
  var rng = random.new(seed)
  var lab = Lab.generate(edit rng, model.shapes.first_items(3))
  while shares_folder and not shares_variant_folder(lab.renamed_files()) {
    lab = Lab.generate(edit rng, model.shapes.first_items(3))
  }

  files = if start is :original { lab.original_files() } else { lab.renamed_files() }
  var trial = Trial { lab, rng }
  scenarios.run(main.main, autostart: false, () => {
    main_host().edit_disk(disk => { disk.ignores_case = ignores_case })
    for path, contents in files { write_file("run/{path}", contents) }
    if start is :renamed(share) { trial.write_second_reads(share) }
    scene(edit trial)
  })
}

// Corrects the records on the disk in each way, one after another.
fn Trial.after_each_correction(edit self, check: fn(edit Trial)) {
  for correction in model.Correction.all {
    @lab.correct(edit @rng, correction)
    write_records(@lab)
    check(edit self)
  }
}

// Where each file belongs after a rename.
fn Trial.expected_files(self, before: Map<Text, Text>) -> Map<Text, Text> {
  var files = @lab.renamed_files()
  files.retain((path, _) => not @read_twice.has(origin_at(path).plate))
  true_paths = @lab.true_paths()
  for path, contents in before {
    origin = origin_at(path)
    if not @read_twice.has(origin.plate) { continue }
    stays = path.starts_with("results/") or true_paths.has(path)
    files[if stays { path } else { "renamed/held/held@{origin.plate}@{origin.file}" }] = contents
  }

  files
}

fn wrongly_labeled(lab: Lab) -> List<Text> {
  true_paths = lab.true_paths()
  result_paths()
    .filter(path => not path.starts_with("results/") and not path.starts_with("renamed/held/held@"))
    .filter(path => not true_paths.has(path))
}

fn preview_and_rename(lab: Lab) {
  arguments = "run {lab.options()}"
  (before, expected, held) = (results_on_disk(), lab.renamed_files(), lab.held_names())

  shown = run_command("preview {arguments}")
  expect results_on_disk() == before
  expect shown.exit_code == if held.is_empty() { 0 } else { 1 }
  lines = shown.stdout.lines()
  expect lines.filter(line => line.contains("HELD")).map(line => Text(line.trim().cut(':').0))
    == held
  expect lines[lines.size - 1].starts_with(
    "{expected.count((path, _) => not before.has(path))} file"
  )

  rows = lab.excluding_rows_by_path()
  for path, _ in expected {
    name = path.strip_prefix("renamed/excluded/") else continue
    first = rows[origin_at(path).original_path()][0]
    expect lines.any(
      line => line.starts_with("  {name} ") and line.ends_with("; excluded: reason {first})")
    )
  }

  expect run_command("rename {arguments}") == CommandResult {
    exit_code: shown.exit_code,
    stdout: shown.stdout.replace("to rename", "renamed").replace(" Nothing was changed.", ""),
  }

  after = results_on_disk()
  expect after == follow_preview(shown.stdout, before)
  expect after == expected
}

fn check_generated_experiment(seed: Int, ignores_case: Bool) {
  with_trial(seed, :original, ignores_case, (edit trial) => {
    write_records(trial.lab)
    preview_and_rename(trial.lab)
    trial.after_each_correction((edit corrected) => preview_and_rename(corrected.lab))
    expect run_command("undo run").exit_code == 0
    expect results_on_disk() == trial.lab.original_files()
  })
}

test "on generated experiments, rename does what the preview showed, and undo takes it back" (
  seed: Int,
  ignores_case: Bool,
) with scenarios {
  set_time_limit(120s)
  check_generated_experiment(seed, ignores_case)
}

// A slow test may get as few as four inputs, and their plates might all be held.
test "on generated experiments with fixed seeds, the same holds" with scenarios {
  set_time_limit(120s)
  seed = each(0..30)
  check_generated_experiment(seed, seed % 2 == 0)
}

fn rename_beside_second_reads(trial: Trial) {
  before = results_on_disk()
  shown = run_command("preview run {trial.lab.options()}").stdout
  expect run_command("rename run {trial.lab.options()}").exit_code <= 1
  expect wrongly_labeled(trial.lab) == []
  after = results_on_disk()
  expect after == trial.expected_files(before)
  expect after == follow_preview(shown, before)
}

test "after a rename, every label is true, and a second read has only the wrong ones held"
    with scenarios {
  set_time_limit(120s)
  seed = each(0..30)
  with_trial(seed, :renamed(0.1), ignores_case: seed % 2 == 0, (edit trial) => {
    trial.after_each_correction((edit corrected) => rename_beside_second_reads(corrected))
  })
}

// One plate's results as they are in `after`, and the others' as they were `before`.
fn change_one_plate(
  plate_name: Str,
  before: Map<Text, Text>,
  after: Map<Text, Text>,
) -> Map<Text, Text> {
  var files = copy before
  files.retain((path, _) => origin_at(path).plate != plate_name)
  for path, contents in after {
    if origin_at(path).plate == plate_name { files[path] = contents }
  }

  files
}

// Moves the other plates' wrongly labeled results to the held folder. Until the last has gone,
// --plate has to refuse, and name one of them.
fn expect_refusals_until_held(lab: Lab, plate_name: Str, edit rng: random.Rng) {
  var wrong = wrongly_labeled(lab).filter(path => origin_at(path).plate != plate_name)
  rng.shuffle(edit wrong)
  for at, path in wrong {
    before = results_on_disk()
    if at == 0 or at == wrong.size - 1 {
      for command in ["preview", "rename"] {
        refused = run_command("{command} run {lab.options()} --plate {plate_name}")
        expect wrong[at..].any(named => refused == failure(wrong_label(named)))
        expect results_on_disk() == before
      }
    }

    origin = origin_at(path)
    remove_file("run/{path}")
    write_file("run/renamed/held/held@{origin.plate}@{origin.file}", before[path])
  }
}

fn rename_one_plate(edit trial: Trial) {
  paths = result_paths()
  name = origin_at(paths[trial.rng.below(paths.size)]).plate
  expect_refusals_until_held(trial.lab, name, edit trial.rng)
  before = results_on_disk()
  expected = change_one_plate(name, before, trial.expected_files(before))
  is_held = trial.read_twice.has(name) or trial.lab.held_names().has(name)

  arguments = "run {trial.lab.options()} --plate {name}"
  shown = run_command("preview {arguments}")
  expect run_command("rename {arguments}").exit_code == shown.exit_code
  expect results_on_disk() == follow_preview(shown.stdout, before)
  expect shown.exit_code == (if is_held { 1 } else { 0 }) and results_on_disk() == expected
  expect wrongly_labeled(trial.lab) == []
}

test "on generated experiments, --plate gives its plate the usual names, and moves no other"
    with scenarios {
  set_time_limit(120s)
  seed = each(0..60)
  ignores_case = seed % 2 == 0
  with_trial(seed, :renamed(0.03), ignores_case, shares_folder: seed >= 20, (edit trial) => {
    trial.after_each_correction(rename_one_plate)
    for name in Set.of(result_paths().map(path => origin_at(path).plate)) {
      before = results_on_disk()
      exit_code = run_command("undo run --plate {name}").exit_code
      if trial.read_twice.has(name) {
        expect exit_code == 1 and results_on_disk() == before
      } else {
        expect exit_code == 0
        expect results_on_disk() == change_one_plate(name, before, trial.lab.original_files())
      }
    }
  })
}

test "on generated experiments, trace gives each row that excludes a result" with scenarios {
  set_time_limit(120s)
  var rng = random.new(each(0..20))
  lab = Lab.generate(edit rng, model.shapes.first_items(2))
  scenarios.run(main.main, autostart: false, () => {
    write_records(lab)
    for path, rows in lab.excluding_rows_by_path() {
      origin = origin_at(path)
      expect traced_exclusions("{origin.plate} {origin.file.cut('.').0}")
        == rows.map(at => Text("line {at + 2}: reason {at}"))
    }
  })
}
