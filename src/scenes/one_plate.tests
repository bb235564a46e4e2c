// The option --plate.
import server/scenarios { CommandResult, check_concurrent, main_host, run_command, write_file }
import ./experiments { facing_layout, plates, with_two_plates }
import ./helpers {
  expect_refusal, failure, follow_preview, no_transfers, result_paths, results_on_disk,
  with_records, write_exclusions, write_read, wrong_label,
}

const screen_plates = "plate,wells,loaded\nlib,6,\np,6,\np2,6,\nq,6,\n"

// Copies the library to each plate that has a read.
fn with_copies(library: Str, reads: [(Str, Str)], scene: fn()) {
  copies = no_transfers + reads.map(((name, _)) => Text("lib,all,{name},all\n")).join("")
  with_records(screen_plates, library, copies, () => {
    for (name, readings) in reads { write_read(name, readings) }
    scene()
  })
}

const screen_layout = """
  plate,wells,role,name
  lib,A1,blank,
  lib,B3,bright,
  lib,A2,variant,WT
  lib,B1,variant,K9R

  """

// Three copies of one library. The plate q went in backward.
fn with_screen(scene: fn()) {
  reads = [
    ("p", "A01=0.05 A02=0.6 A03=0.04 B01=0.4 B03=1"),
    ("p2", "A01=0.05 A02=0.6 B01=0.4 B03=1"),
    ("q", "A01=1 A03=0.4 B02=0.6 B03=0.05"),
  ]
  with_copies(screen_layout, reads, () => {
    write_exclusions("p2,B1,reading,bubble\n")
    write_file("run/results/log.txt", "lamp on\n")
    write_file("run/results/p/notes.txt", "first\n")
    write_file("run/results/p2/notes.txt", "second\n")
    scene()
  })
}

const library_layout = facing_layout.replace("\np,", "\nlib,")

// Two copies of one library, both renamed. The controls of q are only 5 times apart.
fn with_renamed_copies(scene: fn()) {
  reads = [
    ("p", "A01=0.1 B01=0.1 A03=2 B03=2 A02=0.3 B02=0.4"),
    ("q", "A01=0.1 B01=0.1 A03=0.5 B03=0.5 A02=0.3 B02=0.4"),
  ]
  with_copies(library_layout, reads, () => {
    expect run_command("rename run").exit_code == 0
    scene()
  })
}

test "--plate lists, counts and moves one plate, whose hold alone sets the exit code"
    with scenarios {
  listing = """
    renamed/controls/
      blank@p@A01.csv <- results/p/A01.csv (from lib A01)
      bright@p@B03.csv <- results/p/B03.csv (from lib B03)

    renamed/variants/K9R/
      K9R@p@B01.csv <- results/p/B01.csv (from lib B01)

    renamed/variants/WT/
      WT@p@A02.csv <- results/p/A02.csv (from lib A02)

    Not labeled:
      results/p/A03.csv (no recorded sample)
      results/p/notes.txt (not a plate's result file)

    Plates:
      p: confirmed as loaded forward

    """
  with_screen(() => {
    before = results_on_disk()
    expect run_command("preview run --plate p") == CommandResult {
      stdout: "{listing}\n4 files to rename, 0 plates held. Nothing was changed.\n",
    }

    expect run_command("rename run --plate p")
      == CommandResult { stdout: "{listing}\n4 files renamed, 0 plates held.\n" }
    expect run_command("rename run --plate q") == CommandResult {
      exit_code: 1,
      stdout: """
        Plates:
          q: HELD FOR REVIEW. Its controls show it turned 180 degrees from what plates.csv says.

        0 files renamed, 1 plate held.

        """,
    }

    expect results_on_disk() == follow_preview(listing, before)
    expect run_command("rename run --plate p2 --min-ratio 21").exit_code == 1
    expect run_command("rename run --plate p2 --min-ratio 5") == CommandResult {
      stdout: """
        renamed/controls/
          blank@p2@A01.csv <- results/p2/A01.csv (from lib A01)
          bright@p2@B03.csv <- results/p2/B03.csv (from lib B03)

        renamed/excluded/
          excluded@p2@B01.csv <- results/p2/B01.csv (from lib B01; excluded: bubble)

        renamed/variants/WT/
          WT@p2@A02.csv <- results/p2/A02.csv (from lib A02)

        Not labeled:
          results/p2/notes.txt (not a plate's result file)

        Plates:
          p2: confirmed as loaded forward

        4 files renamed, 0 plates held.

        """,
    }
  })
}

test "undo --plate restores one plate, whatever the records say" with scenarios {
  with_screen(() => {
    _ = run_command("rename run")
    write_file("run/plates.csv", screen_plates.replace("q,6", "q,7"))
    expect run_command("undo run --plate P") == failure("there are no results for plate P")
    expect run_command("undo run --plate p")
      == CommandResult { stdout: "4 files restored, 0 plates held.\n" }
    write_file("run/plates.csv", screen_plates)
    expect run_command("preview run") == CommandResult {
      exit_code: 1,
      stdout: """
        renamed/controls/
          blank@p@A01.csv <- results/p/A01.csv (from lib A01)
          bright@p@B03.csv <- results/p/B03.csv (from lib B03)
          blank@p2@A01.csv (from lib A01)
          bright@p2@B03.csv (from lib B03)

        renamed/excluded/
          excluded@p2@B01.csv (from lib B01; excluded: bubble)

        renamed/variants/K9R/
          K9R@p@B01.csv <- results/p/B01.csv (from lib B01)

        renamed/variants/WT/
          WT@p@A02.csv <- results/p/A02.csv (from lib A02)
          WT@p2@A02.csv (from lib A02)

        Not labeled:
          results/p/A03.csv (no recorded sample)
          results/log.txt (not a plate's result file)
          results/p/notes.txt (not a plate's result file)
          results/p2/notes.txt (not a plate's result file)

        Plates:
          p: confirmed as loaded forward
          p2: confirmed as loaded forward
          q: HELD FOR REVIEW. Its controls show it turned 180 degrees from what plates.csv says.

        4 files to rename, 1 plate held. Nothing was changed.

        """,
    }
  })
}

test "--plate needs the exact name of a plate that has results" with scenarios {
  name = each("lib", "P", "p/", "2", "nowhere", "")
  with_screen(() => {
    main_host().edit_disk(disk => { disk.ignores_case = each(false, true) })
    write_file("run/results/lib/notes.txt", "")
    expect_refusal("there are no results for plate {name}", "--plate={name}")
  })
}

test "before the first plate is read, --plate finds no results" with scenarios {
  with_records(screen_plates, screen_layout, no_transfers, () => {
    expect_refusal("there are no results for plate p", "--plate p")
  })
}

test "with --plate, a plate that isn't in plates.csv is held, and loses its labels" with scenarios {
  with_screen(() => {
    write_file("run/renamed/variants/WT/WT@r@A02.csv", "0.6")
    expect run_command("rename run --plate r") == CommandResult {
      exit_code: 1,
      stdout: """
        Back to the reader's names:
          results/r/A02.csv <- renamed/variants/WT/WT@r@A02.csv

        Plates:
          r: HELD FOR REVIEW. It isn't in plates.csv.

        1 file renamed, 1 plate held.

        """,
    }
  })
}

test "with --plate, a second read holds only its own plate" with scenarios {
  command = each("rename", "undo")
  with_screen(() => {
    _ = run_command("rename run")
    write_read("p2", "A01=0.06")
    before = results_on_disk()
    expect run_command("{command} run --plate p2").exit_code == 1 and results_on_disk() == before
    write_file("run/layout.csv", screen_layout.replace("WT", "G7S"))
    wrong = "renamed/variants/WT/WT@p2@A02.csv"
    expect_refusal(wrong_label(wrong), "--plate p")
    if command == "rename" { expect run_command("rename run").exit_code == 1 }
    expect run_command("{command} run --plate p").exit_code == 0
    expect result_paths().filter(path => path.contains("WT") or path.contains("held"))
      == [if command == "rename" { "renamed/held/held@p2@A02.csv" } else { wrong }]
  })
}

test "--plate doesn't check another plate's controls" with scenarios {
  with_renamed_copies(() => {
    write_exclusions("p,A2,reading,bubble\n")
    expect run_command("rename run --plate p --min-ratio 10") == CommandResult {
      stdout: """
        renamed/controls/
          blank@p@A01.csv (from lib A01)
          bright@p@A03.csv (from lib A03)
          blank@p@B01.csv (from lib B01)
          bright@p@B03.csv (from lib B03)

        renamed/excluded/
          excluded@p@A02.csv <- renamed/variants/WT/WT@p@A02.csv (from lib A02; excluded: bubble)

        renamed/variants/K9R/
          K9R@p@B02.csv (from lib B02)

        Plates:
          p: confirmed as loaded forward

        1 file renamed, 0 plates held.

        """,
    }
  })
}

test "a mistake in another plate's records stops --plate too" with scenarios {
  with_screen(() => {
    write_file("run/plates.csv", screen_plates.replace("q,6", "q,7"))
    before = results_on_disk()
    refused = run_command("{each("preview", "rename")} run --plate {each("p", "lib")}")
    expect refused.exit_code == 2 and refused.stderr.contains("plates.csv, line 5")
    expect refused.stdout == "" and results_on_disk() == before
  })
}

test "a file that --plate doesn't list stops just the plates whose way it's in" with scenarios {
  with_screen(() => {
    write_file("run/renamed/excluded", "")
    expect_refusal(
      "results/p2/B01.csv can't be renamed, since renamed/excluded is in the way",
      "--plate p2",
    )
    expect run_command("rename run --plate p").exit_code == 0
  })
}

test "a file that has the name of the controls' folder stops --plate" with scenarios {
  with_two_plates(() => {
    write_read("p", "A01=1 B03=0.05")
    write_file("run/renamed/controls", "not a folder\n")
    expect_refusal(
      "results/p/A01.csv can't be renamed, since renamed/controls is in the way",
      "--plate p",
    )
  })
}

test "another plate's wrong label stops --plate, until a plain rename mends it" with scenarios {
  wild_type = "renamed/variants/WT/WT@q@A02.csv"
  changes: List<(Text, Text, Text)> = [
    ("layout", library_layout.replace("WT", "A12V"), wild_type),
    ("excluded", "plate,wells,kind,reason\nlib,A2,liquid,no growth\n", wild_type),
    ("plates", screen_plates.replace("q,6,", "q,6,backward"), "renamed/controls/blank@q@A01.csv"),
  ]
  (sheet, contents, path) = each(changes)
  with_renamed_copies(() => {
    write_file("run/{sheet}.csv", contents)
    expect_refusal(wrong_label(path), "--plate p")
    _ = run_command("rename run")
    expect run_command("rename run --plate p").exit_code == 0
  })
}

test "any label that the records don't give another plate's well stops --plate" with scenarios {
  path = each(
    "renamed/excluded/excluded@q@A02.png",
    "renamed/mixtures/mixture@q@A02.png",
    "renamed/variants/K9R/WT@q@A02.png",
    "renamed/variants/WT/WT@q@C02.csv",
    "renamed/variants/WT/WT@unlisted@A02.csv",
    "renamed/held-over/held@q@A02.png",
  )
  with_renamed_copies(() => {
    write_file("run/{path}", "1")
    expect_refusal(wrong_label(path), "--plate p {each("", "--min-ratio 100")}")
    expect_refusal("there are no results for plate lib", "--plate lib")
    expect run_command("undo run --plate p").exit_code == 0 and result_paths().has(path)
    write_exclusions("q,A2,reading,\n")
    expect_refusal("excluded.csv, line 2: an exclusion needs a reason", "--plate p")
  })
}

test "--plate puts no file in a folder that another plate keeps in the wrong case" with scenarios {
  ignores_case = each(false, true)
  with_screen(() => {
    main_host().edit_disk(disk => { disk.ignores_case = ignores_case })
    _ = run_command("rename run --plate p2")
    write_file("run/layout.csv", screen_layout.replace("WT", "wt"))
    expect_refusal(wrong_label("renamed/variants/WT/WT@p2@A02.csv"), "--plate p")
    _ = run_command("rename run")
    expect result_paths().has("renamed/variants/wt/wt@p@A02.csv")
  })
}

test "another plate's file in results/ or renamed/held/ stops nothing" with scenarios {
  path = each(
    "results/q/A02.csv",
    "results/unlisted/A02.csv",
    "renamed/held/held@unlisted@A02.csv",
    "renamed/held/K9R@q@A02.csv",
  )
  with_renamed_copies(() => {
    write_file("run/{path}", "1")
    before = results_on_disk()
    expect run_command("rename run --plate p").exit_code == 0 and results_on_disk() == before
  })
}

test "commands for different plates can run at once" with scenarios {
  set_time_limit(120s)
  with_screen(() => {
    _ = run_command("rename run --plate p")
    check_concurrent("undo run --plate p", "rename run --plate p2")
  })
}
