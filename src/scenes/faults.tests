// Commands that are cut off, or that run at the same time.
import server/scenarios { check_concurrent, main_host, read_file, run_command, write_file }
import ./experiments { layout, renamed_paths, with_experiment }
import ./helpers { origin_at, result_paths }

// The original path and the contents of every result. A power cut during a rename may leave a file
// under both of its names, and then it's listed once.
fn results_by_origin() -> List<(Text, Text?)> {
  var found = List<(Text, Text?)>()
  for path in result_paths() {
    found.push_unique((origin_at(path).original_path(), read_file("run/{path}")))
  }

  found.sorted_by(result => result.0[..])
}

test "whatever fails, no result is lost, and a second run finishes the work" with scenarios {
  set_time_limit(120s)
  (first, second) = each(("rename", "rename"), ("rename", "undo"), ("undo", "undo"))
  with_experiment(() => {
    (original_paths, before) = (result_paths(), results_by_origin())
    if first == "undo" { _ = run_command("rename run") }
    interrupted = simulate(() => run_command("{first} run"))
    expect results_by_origin() == before
    if interrupted.exit_code != 0 or second != first {
      expect run_command("{second} run").exit_code == 0
    }

    scenarios.power_loss()
    expect result_paths() == if second == "undo" { original_paths } else { renamed_paths }
    expect results_by_origin() == before
  })
}

test "a correction that's cut off is finished too, on a network disk that ignores case"
    with scenarios {
  set_time_limit(120s)
  with_experiment(() => {
    main_host().edit_disk(disk => {
      disk.ignores_case = true
      disk.supports_new_renames = false  // Each rename is then a link and a removal.
    })

    before = results_by_origin()
    _ = run_command("rename run")
    write_file("run/layout.csv", layout.replace("WT", "wt").replace("A12V/L45P", "K9R"))
    _ = simulate(() => run_command("rename run"))
    expect results_by_origin() == before

    expect run_command("rename run").exit_code == 0
    expect run_command("preview run").stdout.contains("\n0 files to rename, 0 plates held.")
    expect result_paths()
      == renamed_paths.map(path => path.replace("WT", "wt").replace("A12V_L45P", "K9R"))
    expect results_by_origin() == before
  })
}

test "two commands at once act as if one ran after the other" with scenarios {
  set_time_limit(120s)
  first = each("rename run", "undo run", "preview run")
  second = each("rename run", "undo run", "preview run")
  with_experiment(() => check_concurrent(first, second))
}
