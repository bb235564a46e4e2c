// Each command's main job, on a simulated machine. The files in scenes/ run the real main too, and
// each has the tests of one subject.
import server/scenarios {
  CommandResult, main_host, read_file, remove_file, run_command, write_file,
}
import ./scenes/experiments { layout, plates, renamed_paths, with_experiment }
import ./scenes/helpers { failure, result_paths, with_records, write_read }

test "preview shows the folders by variant" with scenarios {
  with_experiment(() => {
    write_file("run/results/assay/notes.txt", "")
    write_file("run/results/assay/._A01.csv", "")
    write_file("run/results/.DS_Store", "")
    expect run_command("preview run") == CommandResult {
      stdout: """
        renamed/controls/
          blank@assay@A01.csv <- results/assay/A01.csv (from lib A01)
          bright@assay@A02.csv <- results/assay/A02.csv (from lib A02)

        renamed/mixtures/
          mixture@assay@B02.csv <- results/assay/B02.csv (includes G7S from lib B02 and WT from lib A03)

        renamed/variants/A12V_L45P/
          A12V_L45P@assay@B01.csv <- results/assay/B01.csv (from lib B01)

        renamed/variants/WT/
          WT@assay@A03.csv <- results/assay/A03.csv (from lib A03)

        Not labeled:
          results/assay/B03.csv (no recorded sample)
          results/assay/notes.txt (not a plate's result file)

        Plates:
          assay: confirmed as loaded forward

        5 files to rename, 0 plates held. Nothing was changed.

        """,
    }
  })
}

test "rename does what the preview showed, and only once" with scenarios {
  with_experiment(() => {
    before = result_paths()
    shown = run_command("preview run").stdout
    expect result_paths() == before
    expect run_command("rename run") == CommandResult {
      stdout: shown.replace("to rename", "renamed").replace(" Nothing was changed.", ""),
    }

    expect result_paths() == renamed_paths
    expect read_file("run/renamed/variants/WT/WT@assay@A03.csv") == "0.7"
    expect run_command("rename run").stdout.ends_with("0 files renamed, 0 plates held.\n")
    expect result_paths() == renamed_paths
  })
}

test "corrected records correct the names" with scenarios {
  with_experiment(() => {
    before = result_paths()
    _ = run_command("rename run")
    write_file("run/layout.csv", layout.replace("WT", "K9R"))
    expect run_command("rename run").stdout.ends_with("1 file renamed, 0 plates held.\n")
    expect read_file("run/renamed/variants/K9R/K9R@assay@A03.csv") == "0.7"
    expect not main_host().edit_disk(disk => disk.is_folder("run/renamed/variants/WT"))

    // Once the controls no longer confirm the plate, none of its labels can be trusted.
    write_file(
      "run/layout.csv",
      layout.replace("A1,blank", "B3,blank").replace("A2,bright", "A1,bright"),
    )
    held = run_command("rename run")
    expect held.exit_code == 1 and held.stdout.starts_with("Back to the reader's names:\n")
    expect result_paths() == before
  })
}

test "a variant's case can be corrected, on a disk that ignores case" with scenarios {
  with_experiment(() => {
    main_host().edit_disk(disk => { disk.ignores_case = true })
    _ = run_command("rename run")
    write_file("run/layout.csv", layout.replace("WT", "wt"))
    expect run_command("rename run").stdout.ends_with("1 file renamed, 0 plates held.\n")
    expect result_paths() == renamed_paths.map(path => path.replace("WT", "wt"))
    expect run_command("rename run").stdout.ends_with("0 files renamed, 0 plates held.\n")
  })
}

test "a name with an impossible plate in it is left alone" with scenarios {
  stray = "renamed/x@{each("", ".", "..", ".hidden")}@A01.csv"
  with_experiment(() => {
    write_file("run/{stray}", "1")
    before = result_paths()
    expect run_command("rename run").stdout.contains("{stray} (not a plate's result file)")
    expect result_paths() == (renamed_paths + [stray]).sorted()
    expect run_command("undo run").exit_code == 0 and result_paths() == before
  })
}

test "undo restores the reader's names without the records" with scenarios {
  with_experiment(() => {
    before = result_paths()
    _ = run_command("rename run")
    for name in ["plates", "layout", "transfers"] { remove_file("run/{name}.csv") }
    expect run_command("undo run") == CommandResult { stdout: "5 files restored, 0 plates held.\n" }
    expect result_paths() == before
    expect read_file("run/results/assay/A03.csv") == "0.7"
    expect not main_host().edit_disk(disk => disk.is_folder("run/renamed"))
    expect run_command("undo .") == failure("\"results\": no such file or folder")
  })
}

test "trace shows a well's samples and the transfers that brought them" with scenarios {
  with_experiment(() => {
    expect run_command("trace run assay a3") == CommandResult {
      stdout: "assay A03 holds WT from lib A03\ntransfers.csv, line 2: lib A03 -> assay A03\n",
    }

    expect run_command("trace run assay A1").stdout.starts_with("assay A01 holds blank control")
    expect run_command("trace run assay A2").stdout.starts_with("assay A02 holds bright control")
    expect run_command("trace run assay B3").stdout == "assay B03 holds no recorded sample\n"
    expect run_command("trace run assay B2").stdout == """
      assay B02 holds a mixture of 2 samples
        WT from lib A03
        G7S from lib B02
      transfers.csv, line 2: lib B02 -> assay B02
      transfers.csv, line 3: lib A03 -> assay B02

      """
  })
}

test "four interleaved plates are renamed and traced, and lose their labels once they're held"
    with scenarios {
  sizes = "plate,wells,loaded\nlib,6,\na,6,\nb,6,\nc,6,\nd,6,\np,24,\n"
  contents = """
    plate,wells,role,name
    a,A1,blank,
    b,A1,blank,
    c,B3,bright,
    d,B3,bright,
    a,A2,variant,WT
    b,B1,variant,A12V/L45P
    lib,A1,variant,K9R
    lib,A2:A3,variant,WT
    lib,B1,reagent,substrate

    """
  logged = """
    from_plate,from_wells,to_plate,to_wells
    lib,A1,c,A2
    lib,A2,d,A2
    lib,A3,d,A2
    a,all,p,quadrant A1
    b,all,p,quadrant A2
    c,all,p,quadrant B1
    d,all,p,quadrant B2
    lib,B1,p,all

    """
  with_records(sizes, contents, logged, () => {
    write_read("p", "A01=0.05 A02=0.05 A03=0.6 A04=0.04 B03=0.3 B04=0.7 C02=0.9 D05=1 D06=1")
    write_file("run/results/p/A03.png", "picture\n")
    expect run_command("rename run") == CommandResult {
      stdout: """
        renamed/controls/
          blank@p@A01.csv <- results/p/A01.csv (from a A01)
          blank@p@A02.csv <- results/p/A02.csv (from b A01)
          bright@p@D05.csv <- results/p/D05.csv (from c B03)
          bright@p@D06.csv <- results/p/D06.csv (from d B03)

        renamed/mixtures/
          mixture@p@B04.csv <- results/p/B04.csv (includes WT from lib A02 and WT from lib A03)

        renamed/variants/A12V_L45P/
          A12V_L45P@p@C02.csv <- results/p/C02.csv (from b B01)

        renamed/variants/K9R/
          K9R@p@B03.csv <- results/p/B03.csv (from lib A01)

        renamed/variants/WT/
          WT@p@A03.csv <- results/p/A03.csv (from a A02)
          WT@p@A03.png <- results/p/A03.png (from a A02)

        Not labeled:
          results/p/A04.csv (no recorded sample)

        Plates:
          p: confirmed as loaded forward

        9 files renamed, 0 plates held.

        """,
    }

    expect run_command("trace run p b3") == CommandResult {
      stdout: """
        p B03 holds K9R from lib A01
        transfers.csv, line 2: lib A01 -> c A02
        transfers.csv, line 7: c A02 -> p B03

        """,
    }

    write_file("run/plates.csv", sizes.replace("p,24,", "p,24,backward"))
    expect run_command("rename run") == CommandResult {
      exit_code: 1,
      stdout: """
        Back to the reader's names:
          results/p/A01.csv <- renamed/controls/blank@p@A01.csv
          results/p/A02.csv <- renamed/controls/blank@p@A02.csv
          results/p/A03.csv <- renamed/variants/WT/WT@p@A03.csv
          results/p/A03.png <- renamed/variants/WT/WT@p@A03.png
          results/p/B03.csv <- renamed/variants/K9R/K9R@p@B03.csv
          results/p/B04.csv <- renamed/mixtures/mixture@p@B04.csv
          results/p/C02.csv <- renamed/variants/A12V_L45P/A12V_L45P@p@C02.csv
          results/p/D05.csv <- renamed/controls/bright@p@D05.csv
          results/p/D06.csv <- renamed/controls/bright@p@D06.csv

        Plates:
          p: HELD FOR REVIEW. Its controls show it turned 180 degrees from what plates.csv says.

        9 files renamed, 1 plate held.

        """,
    }
  })
}

test "wrong arguments and records exit with 2" with scenarios {
  with_experiment(() => {
    expect run_command("trace run assay C1")
      == failure("the records have no plate assay with a well C1")
    expect run_command("trace run x A1") == failure("the records have no plate x with a well A1")
    expect run_command("trace nowhere assay A1") == failure("\"nowhere\": no such file or folder")
    expect run_command("").exit_code == 2
    write_file("run/plates.csv", plates + "lib,96\n")
    expect run_command("trace run assay A1")
      == failure("plates.csv, line 4: plate lib is listed twice")
  })
}
