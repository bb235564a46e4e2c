// Which controls confirm the way that a plate was loaded, and which hold it.
import server/scenarios { CommandResult, remove_file, run_command, write_file }
import ./experiments { plates, small_layout, with_experiment }
import ./helpers { expect_held, no_transfers, result_paths, unread, with_records, write_read }

const backward_plates = "plate,wells,loaded\nlib,6,\nassay,6,backward\n"

const paired_layout = """
  plate,wells,role,name
  p,A1:A2,blank,
  p,A3:A4,bright,
  p,C1:C2,variant,WT
  p,C3:C4,variant,D30N

  """

test "preview says why a plate is held, and exits with 1" with scenarios {
  with_experiment(() => {
    expect_held(
      "assay",
      "Its controls fit neither way: blank A01 reads 0.05, bright A02 reads 1.2.",
      "--min-ratio 24.01",
    )
    expect_held("assay", unread("A02"), "--column od405")
    remove_file("run/results/assay/B03.csv")
    expect_held(
      "assay",
      "Its controls fit, but the opposite wells don't rule out a reversed plate.",
    )
    write_file("run/results/assay/C01.csv", "1")
    expect_held("assay", "It has a result for C01, but no such well.")
    write_file("run/plates.csv", "plate,wells\nlib,6\n")
    write_file("run/transfers.csv", "from_plate,from_wells,to_plate,to_wells\n")
    expect_held("assay", "It isn't in plates.csv.")
    expect run_command("preview run --min-ratio 1").exit_code == 2
  })
}

test "each plate is held for its own reason" with scenarios {
  var contents = "plate,wells,role,name\n"
  for name in ["q", "r", "s", "t"] { contents += "{name},A1,bright,\n{name},B3,blank,\n" }
  contents += "r,A2,variant,WT\n"
  with_records("plate,wells\nq,6\nr,6\ns,6\nt,6\n", contents, no_transfers + "r,A2,r,B3\n", () => {
    write_read("p", "A01=1")
    write_read("q", "A01=1 B03=0.05 C01=0.5")
    write_read("r", "A01=1 B03=0.05")
    write_read("s", "A01=0.299999 B03=0.1")
    write_read("t", "A01=1 B03=0.05")
    write_file("run/results/t/A01.txt", "1.1\n")
    expect run_command("preview run") == CommandResult {
      exit_code: 1,
      stdout: """
        Plates:
          p: HELD FOR REVIEW. It isn't in plates.csv.
          q: HELD FOR REVIEW. It has a result for C01, but no such well.
          r: HELD FOR REVIEW. It needs at least one blank and one bright control that aren't mixed.
          s: HELD FOR REVIEW. Its controls fit neither way: blank B03 reads 0.1, bright A01 reads 0.299999.
          t: HELD FOR REVIEW. There's no clear reading for the control at A01.

        0 files to rename, 5 plates held. Nothing was changed.

        """,
    }
  })
}

test "a reversed plate is held until it's recorded as loaded backward" with scenarios {
  with_experiment(() => {
    // Saying so isn't enough, while the controls say otherwise.
    reason = "Its controls show it turned 180 degrees from what plates.csv says."
    write_file("run/plates.csv", backward_plates)
    expect_held("assay", reason)

    for (well, value) in [("A01", "0.04"), ("A02", "0.06"), ("B02", "1.2"), ("B03", "0.05")] {
      write_file("run/results/assay/{well}.csv", value)
    }

    write_file("run/plates.csv", plates)
    expect_held("assay", reason)

    write_file("run/plates.csv", backward_plates)
    expect run_command("rename run").stdout.contains("assay: confirmed as loaded backward")
    expect result_paths() == [
      "renamed/controls/blank@assay@B03.csv",
      "renamed/controls/bright@assay@B02.csv",
      "renamed/mixtures/mixture@assay@A02.csv",
      "renamed/variants/A12V_L45P/A12V_L45P@assay@A03.csv",
      "renamed/variants/WT/WT@assay@B01.csv",
      "results/assay/A01.csv",
    ]

    expect run_command("trace run assay B1").stdout == """
      assay is recorded as loaded backward, so the reader's B01 is its A03
      assay A03 holds WT from lib A03
      transfers.csv, line 2: lib A03 -> assay A03

      """
  })
}

test "one dead bright control, or one dirty blank, doesn't confirm a reversed plate"
    with scenarios {
  both_layouts =
    paired_layout + paired_layout.trim_prefix("plate,wells,role,name").replace("p,", "q,")
  with_records("plate,wells\np,12\nq,12\n", both_layouts, no_transfers, () => {
    write_read("p", "A01=0.05 A02=0.05 A03=1 A04=1 C01=0.05 C02=1 C03=0.05 C04=0.05")
    write_read("q", "A01=0.05 A02=0.05 A03=1 A04=1 C01=1 C02=1 C03=0.05 C04=0.9")
    expect run_command("rename run") == CommandResult {
      exit_code: 1,
      stdout: """
        Plates:
          p: HELD FOR REVIEW. Its controls fit, but the opposite wells don't rule out a reversed plate.
          q: HELD FOR REVIEW. Its controls fit, but the opposite wells don't rule out a reversed plate.

        0 files renamed, 2 plates held.

        """,
    }
  })
}

test "two opposite wells of each kind rule out a turn" with scenarios {
  with_records("plate,wells\np,12\n", paired_layout, no_transfers, () => {
    write_read("p", "A01=0.05 A02=0.05 A03=1 A04=1 C01=0.05 C02=0.09 C03=0.05 C04=0.05")
    expect run_command("preview run") == CommandResult {
      stdout: """
        renamed/controls/
          blank@p@A01.csv <- results/p/A01.csv (from p A01)
          blank@p@A02.csv <- results/p/A02.csv (from p A02)
          bright@p@A03.csv <- results/p/A03.csv (from p A03)
          bright@p@A04.csv <- results/p/A04.csv (from p A04)

        renamed/variants/D30N/
          D30N@p@C03.csv <- results/p/C03.csv (from p C03)
          D30N@p@C04.csv <- results/p/C04.csv (from p C04)

        renamed/variants/WT/
          WT@p@C01.csv <- results/p/C01.csv (from p C01)
          WT@p@C02.csv <- results/p/C02.csv (from p C02)

        Plates:
          p: confirmed as loaded forward

        8 files to rename, 0 plates held. Nothing was changed.

        """,
    }
  })
}

test "README.md's layout settles which way a plate went in, with no help from the samples"
    with scenarios {
  controls = "plate,wells,role,name\np,A1:B1,blank,\np,G12:H12,bright,\n"
  with_records("plate,wells\np,96\n", controls, no_transfers, () => {
    write_read("p", "A01=0.05 B01=0.05 G12=1 H12=1")
    expect run_command("preview run").stdout.contains("p: confirmed as loaded forward")
    write_read("p", "A01=1 B01=1 G12=0.05 H12=0.05")
    expect run_command("preview run").stdout.contains("Its controls show it turned 180 degrees")
  })
}

test "noise doesn't confirm a plate" with scenarios {
  with_records("plate,wells\np,6\n", small_layout, no_transfers, () => {
    write_read("p", "A01=0 A02=0.001 B02=0 B03=0.002")
    expect_held("p", "Its bright control at A02 reads 0.001, and needs at least 0.05.")
    expect run_command("preview run --min-bright 0.001") == CommandResult {
      stdout: """
        renamed/controls/
          blank@p@A01.csv <- results/p/A01.csv (from p A01)
          bright@p@A02.csv <- results/p/A02.csv (from p A02)

        renamed/variants/K9R/
          K9R@p@B02.csv <- results/p/B02.csv (from p B02)

        renamed/variants/WT/
          WT@p@B03.csv <- results/p/B03.csv (from p B03)

        Plates:
          p: confirmed as loaded forward

        4 files to rename, 0 plates held. Nothing was changed.

        """,
    }
  })
}

test "--min-bright is above zero, with six places at most" with scenarios {
  with_experiment(() => {
    expect_held(
      "assay",
      "Its bright control at A02 reads 1.2, and needs at least 100.",
      "--min-bright 100.0",
    )
    expect run_command("preview run --min-bright 0.000001").exit_code == 0
    before = result_paths()
    for command in ["preview", "rename"] {
      for value in ["0", "-1", "0.0000001", "0.0500001", "0,05", "nan", "x"] {
        expect run_command("{command} run --min-bright {value}").exit_code == 2
      }
    }

    expect result_paths() == before
  })
}

test "the dim control that's named is the first by the reader's row, and then column"
    with scenarios {
  controls = "plate,wells,role,name\np,A1:A2,bright,\np,B1,bright,\np,C2,blank,\n"
  with_records("plate,wells,loaded\np,12,backward\n", controls, no_transfers, () => {
    write_read("p", "A01=0 A02=0 A03=0 B01=0 B04=0.04 C02=0 C03=0.01 C04=0.02")
    expect run_command("preview run").stdout.contains("at B04 reads 0.04, and needs at least 0.05.")
  })
}
