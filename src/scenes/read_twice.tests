// Plates that were read twice, and the held folder.
import server/scenarios { CommandResult, main_host, read_file, run_command, write_file }
import ./experiments {
  plates, renamed_paths, small_layout, spare_layout, transfers, with_experiment, with_two_plates,
}
import ./helpers {
  expect_refusal, no_transfers, result_paths, results_on_disk, with_records, write_exclusions,
  write_read,
}

const wrong_path = "renamed/variants/G7S/G7S@p@B01.csv"
const held_path = "renamed/held/held@p@B01.csv"

// A plate that was renamed, and whose records now show that its B01 was a mixture.
fn with_corrected_plate(b01_path: Str, scene: fn()) {
  corrected = no_transfers + "p,B3,p,B1\n"
  with_records("plate,wells\np,6\n", small_layout + "p,B1,variant,G7S\n", corrected, () => {
    write_file("run/renamed/controls/blank@p@A01.csv", "0.05\n")
    write_file("run/renamed/controls/bright@p@A02.csv", "1\n")
    write_file("run/renamed/variants/K9R/K9R@p@B02.csv", "0.1\n")
    write_file("run/renamed/variants/WT/WT@p@B03.csv", "0.9\n")
    write_file("run/{b01_path}", "0.7\n")
    scene()
  })
}

fn write_second_read() {
  write_read("p", "A01=0.06 A02=1.1 B01=0.8 B02=0.12 B03=0.95")
}

test "a second read of a plate neither replaces nor joins the first" with scenarios {
  with_experiment(() => {
    _ = run_command("rename run")
    write_file("run/results/assay/A03.csv", "0.8")
    held = run_command("rename run")
    expect held.exit_code == 1 and held.stdout.contains("Was it read twice?")
    expect run_command("undo run").exit_code == 1
    expect result_paths() == (renamed_paths + ["results/assay/A03.csv"]).sorted()
    expect read_file("run/renamed/variants/WT/WT@assay@A03.csv") == "0.7"
  })
}

test "a copy with the same bytes isn't taken for a leftover" with scenarios {
  with_experiment(() => {
    _ = run_command("rename run")
    write_file("run/results/assay/A03.csv", "0.7")
    expect run_command("rename run").exit_code == 1
    expect result_paths().size == renamed_paths.size + 1
  })
}

test "a plate that was read twice but never renamed doesn't trouble undo" with scenarios {
  with_experiment(() => {
    write_file("run/results/assay/A3.csv", "0.8")
    expect run_command("undo run") == CommandResult { stdout: "0 files restored, 0 plates held.\n" }
  })
}

test "on a plate that was read twice, a file with a wrong label is held" with scenarios {
  with_corrected_plate(wrong_path, () => {
    write_second_read()
    before = results_on_disk()
    expect run_command("rename run") == CommandResult {
      exit_code: 1,
      stdout: """
        renamed/held/
          held@p@B01.csv <- renamed/variants/G7S/G7S@p@B01.csv

        Plates:
          p: HELD FOR REVIEW. renamed/controls/blank@p@A01.csv and results/p/A01.csv are for the same well. Was it read twice?

        1 file renamed, 1 plate held.

        """,
    }

    expected = Map.of(before.keys(), path => (path.replace(wrong_path, held_path), before[path]))
    expect results_on_disk() == expected
    again = run_command("rename run")
    expect again.stdout.starts_with("renamed/held/\n  held@p@B01.csv\n\nPlates:")
    expect again.exit_code == 1 and again.stdout.ends_with("\n0 files renamed, 1 plate held.\n")
    expect run_command("undo run").exit_code == 1 and results_on_disk() == expected
  })
}

test "on a plate that was read twice, a file whose place an exclusion changes is held"
    with scenarios {
  with_records("plate,wells\np,12\n", spare_layout, no_transfers, () => {
    write_exclusions("p,C3,liquid,no enzyme\np,B1,liquid,wrong sequence\n")
    write_read("p", "A01=0.06")
    write_file("run/renamed/controls/blank@p@A01.csv", "0.05\n")
    write_file("run/renamed/variants/WT/WT@p@B01.csv", "0.6\n")
    write_file("run/renamed/excluded/excluded@p@B02.csv", "2.9\n")
    write_file("run/renamed/excluded/excluded@p@C03.csv", "0.05\n")
    expect run_command("rename run") == CommandResult {
      exit_code: 1,
      stdout: """
        renamed/held/
          held@p@B01.csv <- renamed/variants/WT/WT@p@B01.csv
          held@p@B02.csv <- renamed/excluded/excluded@p@B02.csv

        Plates:
          p: HELD FOR REVIEW. renamed/controls/blank@p@A01.csv and results/p/A01.csv are for the same well. Was it read twice?

        2 files renamed, 1 plate held.

        """,
    }
  })
}

test "the held folder is shown among the others, by the preview too" with scenarios {
  with_experiment(() => {
    write_file("run/plates.csv", plates + "other,6\n")
    write_file("run/transfers.csv", transfers + "lib,all,other,all\n")
    write_read("other", "A01=0.05 A02=1 A03=0.7 B02=0.05 B03=0.05")
    _ = run_command("rename run")
    write_file("run/results/assay/A01.csv", "0.04")
    write_file("run/transfers.csv", transfers + "lib,all,other,all\nlib,B1,assay,A3\n")
    held = run_command("{each("preview", "rename")} run")
    expect held.exit_code == 1 and held.stdout.contains("""
        bright@other@A02.csv (from lib A02)

      renamed/held/
        held@assay@A03.csv <- renamed/variants/WT/WT@assay@A03.csv

      renamed/variants/G7S/
      """)
  })
}

test "a file is held even while its folder is spelled anew for another plate" with scenarios {
  with_records("plate,wells\np,6\nq,6\n", small_layout, no_transfers + "p,all,q,all\n", () => {
    main_host().edit_disk(disk => { disk.ignores_case = each(false, true) })
    for name in ["p", "q"] { write_read(name, "A01=0.05 A02=1 B02=0.1 B03=0.9") }
    _ = run_command("rename run")
    write_read("p", "B03=0.95")
    write_file("run/layout.csv", small_layout.replace("WT", "wt"))
    expect run_command("rename run").stdout.ends_with("\n2 files renamed, 1 plate held.\n")
    expect result_paths().filter(path => path.ends_with("B03.csv"))
      == ["renamed/held/held@p@B03.csv", "renamed/variants/wt/wt@q@B03.csv", "results/p/B03.csv"]
    expect read_file("run/results/p/B03.csv") == "0.95\n"
  })
}

test "once only one read is left, a held file is like any other" with scenarios {
  with_corrected_plate(held_path, () => {
    expect run_command("rename run") == CommandResult {
      stdout: """
        renamed/controls/
          blank@p@A01.csv (from p A01)
          bright@p@A02.csv (from p A02)

        renamed/mixtures/
          mixture@p@B01.csv <- renamed/held/held@p@B01.csv (includes G7S from p B01 and WT from p B03)

        renamed/variants/K9R/
          K9R@p@B02.csv (from p B02)

        renamed/variants/WT/
          WT@p@B03.csv (from p B03)

        Plates:
          p: confirmed as loaded forward

        1 file renamed, 0 plates held.

        """,
    }
  })
}

test "a file that's put in the held folder by hand gets its held name, unless --plate leaves it out"
    with scenarios {
  with_two_plates(() => {
    write_file("run/renamed/held/WT@p@A02.csv", "0.6\n")
    write_file("run/renamed/held/K9R@q@A02.csv", "0.3\n")
    write_read("q", "A02=0.4")
    expect run_command("rename run --plate q") == CommandResult {
      exit_code: 1,
      stdout: """
        renamed/held/
          held@q@A02.csv <- renamed/held/K9R@q@A02.csv

        Plates:
          q: HELD FOR REVIEW. renamed/held/K9R@q@A02.csv and results/q/A02.csv are for the same well. Was it read twice?

        1 file renamed, 1 plate held.

        """,
    }
  })
}

test "a plate's only two files can't both be held" with scenarios {
  (first, second) = ("renamed/variants/K9R/K9R@q@A02.csv", "renamed/variants/WT/WT@q@A02.csv")
  with_two_plates(() => {
    write_file("run/{first}", "0.3\n")
    write_file("run/{second}", "0.4\n")
    expect_refusal("{first} and {second} can't both be renamed to renamed/held/held@q@A02.csv")
  })
}

test "if two files need one held name, nothing is moved" with scenarios {
  other = "renamed/variants/WT/WT@p@B01.csv"
  (second, message) = each(
    (other, Text("{wrong_path} and {other} can't both be renamed to {held_path}")),
    (held_path, Text("{wrong_path} can't be renamed, since {held_path} is in the way")),
  )
  with_corrected_plate(wrong_path, () => {
    write_file("run/renamed/variants/G7S/G7S@p@A03.csv", "0.3")  // This one's held name is free.
    write_file("run/{second}", "0.8")
    expect_refusal(message)
  })
}

test "held names that differ only by case are one name, just on a disk that ignores case"
    with scenarios {
  ignores_case = each(false, true)
  other = "renamed/variants/WT/WT@p@b01.csv"
  with_corrected_plate(wrong_path, () => {
    main_host().edit_disk(disk => { disk.ignores_case = ignores_case })
    write_file("run/{other}", "0.8")
    if ignores_case {
      expect_refusal(
        "{wrong_path} and {other} can't both be renamed to renamed/held/held@p@b01.csv"
      )
    } else {
      expect run_command("rename run").stdout.ends_with("\n2 files renamed, 1 plate held.\n")
    }
  })
}

test "on a disk that ignores case, a held folder in another case is in the way" with scenarios {
  misspelled = held_path.replace("held/", "HELD/")
  with_corrected_plate(misspelled, () => {
    main_host().edit_disk(disk => { disk.ignores_case = true })
    write_second_read()
    expect_refusal("{misspelled} can't be renamed, since {misspelled} is in the way")
  })
}

test "a held name may take up to 255 bytes" with scenarios {
  size = each(255, 256)
  long_path = "renamed/variants/WT/WT@p@B01.{"x".repeat(size - "held@p@B01.".size)}"
  with_corrected_plate(wrong_path, () => {
    write_second_read()
    write_file("run/{long_path}", "")
    if size == 255 {
      expect run_command("rename run").stdout.ends_with("\n2 files renamed, 1 plate held.\n")
    } else {
      expect_refusal("{long_path} can't be renamed, since its new name would be too long")
    }
  })
}

test "a move to the held folder that's cut off is finished too, on a network disk" with scenarios {
  set_time_limit(120s)
  with_corrected_plate(wrong_path, () => {
    main_host().edit_disk(disk => { disk.supports_new_renames = false })
    write_second_read()
    before = results_on_disk()
    _ = simulate(() => run_command("rename run"))
    expect run_command("rename run").exit_code == 1
    expect results_on_disk()
      == Map.of(before.keys(), path => (path.replace(wrong_path, held_path), before[path]))
  })
}
