// Files and folders that have a name which a move needs.
import server/scenarios { main_host, remove_file, run_command, write_file }
import ./experiments { layout, renamed_paths, with_experiment }
import ./helpers { failure, follow_preview, result_paths, results_on_disk }

fn remove_plate_folder() {
  remove_file("run/results/assay/B03.csv")
  main_host().edit_disk(disk => { _ = disk.folders.swap_remove("run/results/assay") })
}

// Puts a file at or below `path`, unless the name is taken. Returns whether it did.
fn plant(path: Str, below: Str, ignores_case: Bool) -> Bool {
  for existing in result_paths() {
    start = existing.first_bytes(path.size)
    is_same = start == path or (ignores_case and start.equals_no_case_ascii(path))
    if is_same and (existing.size == path.size or below.is_empty()) { return false }
  }

  write_file("run/{path}{below}", "9")
  true
}

test "a file or a folder that's in the way stops the preview and the rename alike" with scenarios {
  (obstacle, below) = each(
    ("renamed/variants", ""),
    ("renamed/variants/WT", ""),
    ("renamed/variants/WT/WT@assay@A03.csv", "/notes.txt"),
  )
  with_experiment(() => {
    write_file("run/{obstacle}{below}", "")
    before = result_paths()
    refusal = failure("results/assay/A03.csv can't be renamed, since {obstacle} is in the way")
    expect run_command("preview run") == refusal
    expect run_command("rename run") == refusal and result_paths() == before
  })
}

test "on a disk that ignores case, a name in another case is in the way too" with scenarios {
  (command, obstacle, layout_text, moved) = each(
    ("undo", "results/ASSAY/B01.csv", layout, renamed_paths[3]),
    ("undo --plate assay", "results/ASSAY/B01.csv", layout, renamed_paths[3]),
    ("rename", "renamed/variants/k9r", layout.replace("WT", "K9R"), renamed_paths[4]),
    ("rename", "renamed/variants/WT/.DS_Store", layout.replace("WT", "wt"), renamed_paths[4]),
  )
  with_experiment(() => {
    main_host().edit_disk(disk => { disk.ignores_case = true })
    _ = run_command("rename run")
    if command.starts_with("undo") { remove_plate_folder() }
    write_file("run/{obstacle}", "9")
    write_file("run/layout.csv", layout_text)
    before = result_paths()
    expect run_command("{command} run")
      == failure("{moved} can't be renamed, since {obstacle} is in the way")
    expect result_paths() == before
  })
}

test "whatever is near a name that it needs, rename does what it showed, or else moves nothing"
    with scenarios {
  set_time_limit(120s)
  ignores_case = each(false, true)
  is_correction = each(false, true)
  (parent, name) = each(
    ("renamed", "variants"),
    ("renamed/variants", "wt"),
    ("renamed/variants/wt", "wt@assay@A03.csv"),
    ("results", "assay"),
    ("results/assay", "A03.csv"),
  )
  spelled = each(Text(name), name.upper_ascii())
  below = each("", "/.DS_Store", "/notes.txt")
  with_experiment(() => {
    main_host().edit_disk(disk => { disk.ignores_case = ignores_case })
    if is_correction { _ = run_command("rename run") }
    write_file("run/layout.csv", layout.replace("WT", "wt"))
    if not plant("{parent}/{spelled}", below, ignores_case) { return }

    before = results_on_disk()
    shown = run_command("preview run")
    expect run_command("rename run").exit_code == shown.exit_code
    expect results_on_disk() == follow_preview(shown.stdout, before)
    if shown.exit_code == 2 {
      expect shown.stderr.ends_with("is in the way\n") and (ignores_case or spelled == name)
    } else {
      expect run_command("preview run").stdout.contains("\n0 files to rename")
    }

    renamed = results_on_disk()
    undone = run_command("undo run")
    expect undone.exit_code == 0 or results_on_disk() == renamed
  })
}
