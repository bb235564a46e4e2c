// Bad wells, and the rows of excluded.csv that name them.
import server/scenarios { CommandResult, read_file, remove_file, run_command, write_file }
import ./experiments { plates, spare_layout, transfers, with_experiment }
import ./helpers {
  expect_refusal, no_transfers, result_paths, results_on_disk, traced_exclusions, with_records,
  write_exclusions, write_read,
}

fn with_spare_controls(scene: fn()) {
  with_records("plate,wells\np,12\n", spare_layout, no_transfers, () => {
    write_read("p", "A01=0.05 A02=0.05 A03=0.05 B01=0.6 B02=2.9 C02=1 C03=0.05 C04=1")
    scene()
  })
}

// A plate that was loaded backward, and filled from a library with a bad culture and a bad buffer.
fn with_bad_library(scene: fn()) {
  contents = """
    plate,wells,role,name
    p,A1:A3,blank,
    p,C2:C4,bright,
    lib,A1,variant,K9R
    lib,A2,variant,WT
    lib,B1,reagent,

    """
  logged = """
    from_plate,from_wells,to_plate,to_wells,volume
    lib,A1,p,B1,5
    lib,A2,p,B2,5
    lib,A1,p,B2,0
    lib,B1,lib,A2,5
    lib,A2,p,B3,5
    lib,A1,p,A4,5
    lib,A2,p,A4,5
    lib,B1,p,C1,5

    """
  with_records("plate,wells,loaded\nlib,6,\np,12,backward\n", contents, logged, () => {
    write_exclusions("""
      lib,B1,liquid,old buffer
      p,A1,reading,overflow
      lib,A1,liquid,no growth
      lib,A2,reading,bubble

      """)
    write_read("p", "A01=OVRFLW A02=1 A03=1 A04=0.05 B02=0.3 B03=0.6 B04=0.05")
    write_read("p", "C01=0.2 C02=0.05 C03=0.05 C04=0.05")
    scene()
  })
}

test "as exclusions come and go, rename puts every file right" with scenarios {
  with_spare_controls(() => {
    before = results_on_disk()
    write_exclusions("p,C3,liquid,no enzyme\np,B2,reading,bubble\n")
    expect run_command("rename run") == CommandResult {
      stdout: """
        renamed/controls/
          blank@p@A01.csv <- results/p/A01.csv (from p A01)
          blank@p@A02.csv <- results/p/A02.csv (from p A02)
          blank@p@A03.csv <- results/p/A03.csv (from p A03)
          bright@p@C02.csv <- results/p/C02.csv (from p C02)
          bright@p@C04.csv <- results/p/C04.csv (from p C04)

        renamed/excluded/
          excluded@p@B02.csv <- results/p/B02.csv (from p B02; excluded: bubble)
          excluded@p@C03.csv <- results/p/C03.csv (from p C03; excluded: no enzyme)

        renamed/variants/WT/
          WT@p@B01.csv <- results/p/B01.csv (from p B01)

        Plates:
          p: confirmed as loaded forward, with 1 control excluded

        8 files renamed, 0 plates held.

        """,
    }

    write_exclusions("p,C3,liquid,no enzyme\np,A2,reading,scratch\np,B1,liquid,wrong sequence\n")
    expect run_command("rename run") == CommandResult {
      stdout: """
        renamed/controls/
          blank@p@A01.csv (from p A01)
          blank@p@A03.csv (from p A03)
          bright@p@C02.csv (from p C02)
          bright@p@C04.csv (from p C04)

        renamed/excluded/
          excluded@p@A02.csv <- renamed/controls/blank@p@A02.csv (from p A02; excluded: scratch)
          excluded@p@B01.csv <- renamed/variants/WT/WT@p@B01.csv (from p B01; excluded: wrong sequence)
          excluded@p@C03.csv (from p C03; excluded: no enzyme)

        renamed/variants/K9R/
          K9R@p@B02.csv <- renamed/excluded/excluded@p@B02.csv (from p B02)

        Plates:
          p: confirmed as loaded forward, with 2 controls excluded

        3 files renamed, 0 plates held.

        """,
    }

    write_exclusions("p,C3,liquid,no enzyme\np,B1,reading,\n")
    expect_refusal("excluded.csv, line 3: an exclusion needs a reason")
    expect run_command("undo run") == CommandResult { stdout: "8 files restored, 0 plates held.\n" }
    expect results_on_disk() == before
  })
}

test "on a backward plate, liquid goes by its own wells and a reading by the reader's"
    with scenarios {
  with_bad_library(() => {
    expect run_command("preview run") == CommandResult {
      stdout: """
        renamed/controls/
          bright@p@A02.csv <- results/p/A02.csv (from p C03)
          bright@p@A03.csv <- results/p/A03.csv (from p C02)
          blank@p@C02.csv <- results/p/C02.csv (from p A03)
          blank@p@C03.csv <- results/p/C03.csv (from p A02)
          blank@p@C04.csv <- results/p/C04.csv (from p A01)

        renamed/excluded/
          excluded@p@A01.csv <- results/p/A01.csv (from p C04; excluded: overflow)
          excluded@p@B02.csv <- results/p/B02.csv (from lib A02; excluded: old buffer)
          excluded@p@B04.csv <- results/p/B04.csv (from lib A01; excluded: no growth)
          mixture@p@C01.csv <- results/p/C01.csv (includes K9R from lib A01 and WT from lib A02; excluded: old buffer)

        renamed/variants/WT/
          WT@p@B03.csv <- results/p/B03.csv (from lib A02)

        Not labeled:
          results/p/A04.csv (no recorded sample)

        Plates:
          p: confirmed as loaded backward, with 1 control excluded

        10 files to rename, 0 plates held. Nothing was changed.

        """,
    }
  })
}

test "a bad well spoils all that's downstream, even if it was empty" with scenarios {
  with_experiment(() => {
    write_file("run/plates.csv", plates + "mid,6\n")
    write_file(
      "run/transfers.csv",
      transfers + "lib,A3,mid,A1\nmid,A1:A2,lib,A1:A2\nlib,A2,assay,B1\n",
    )
    write_exclusions("mid,A2,liquid,mold\n")
    expect run_command("rename run").exit_code == 0
    expect result_paths().filter(path => path.starts_with("renamed/excluded/"))
      == ["renamed/excluded/mixture@assay@B01.csv"]
  })
}

test "trace ends with the rows that exclude a result" with scenarios {
  with_bad_library(() => {
    expect run_command("trace run p C01") == CommandResult {
      stdout: """
        p is recorded as loaded backward, so the reader's C01 is its A04
        p A04 holds a mixture of 2 samples
          K9R from lib A01
          WT from lib A02
        transfers.csv, line 7: lib A01 -> p A04
        transfers.csv, line 8: lib A02 -> p A04
        excluded.csv, line 2: old buffer
        excluded.csv, line 4: no growth

        """,
    }

    expect traced_exclusions("p A01") == ["line 3: overflow"]
    expect traced_exclusions("p C04") == []
    expect traced_exclusions("p A04") == ["line 2: old buffer"]  // It has no sample.
    expect traced_exclusions("p B03") == []  // It was drawn before the buffer went in.
  })
}

test "trace gives overlapping rows once each, and a reason can't steer the terminal"
    with scenarios {
  with_bad_library(() => {
    write_exclusions("p,all,reading,lamp\n\nlib,all,liquid,warm\nlib,A1,liquid,warm\n")
    expect traced_exclusions("p C01") == ["line 2: lamp", "line 4: warm", "line 5: warm"]
    write_exclusions("p,C1,reading,\"a\u{1b}[2J\nb\"\n")
    [line] = traced_exclusions("p C01") else panic("one row applies")
    expect line.ends_with("b") and not line.contains("\u{1b}")
  })
}

test "exclusions neither hide a turn nor settle one, and too many hold a plate" with scenarios {
  contents = """
    plate,wells,role,name
    p,A1:A3,blank,
    p,C2:C4,bright,
    q,A1:A2,blank,
    q,C3:C4,bright,
    r,A1:A2,blank,
    r,A3:A4,bright,
    r,C1:C4,variant,WT

    """
  with_records("plate,wells\np,12\nq,12\nr,12\n", contents, no_transfers, () => {
    write_exclusions("p,C3,liquid,no enzyme\nq,C3,liquid,no enzyme\nr,C1,reading,bubble\n")
    write_read("p", "A01=1 A02=0.05 A03=1 C02=0.05 C03=0.05 C04=0.05")
    write_read("q", "A01=0.05 A02=0.05 C03=0.05 C04=1")
    write_read("r", "A01=0.05 A02=0.05 A03=1 A04=1 C01=0.5 C02=0.5 C03=0.5 C04=0.5")
    expect run_command("rename run") == CommandResult {
      exit_code: 1,
      stdout: """
        Plates:
          p: HELD FOR REVIEW. Its controls show it turned 180 degrees from what plates.csv says.
          q: HELD FOR REVIEW. Too many of its bright controls are excluded: 1 of 2.
          r: HELD FOR REVIEW. Its controls fit, but the opposite wells don't rule out a reversed plate.

        0 files renamed, 3 plates held.

        """,
    }
  })
}

test "excluded controls are counted by well, and a mixed one isn't a control" with scenarios {
  with_spare_controls(() => {
    write_exclusions("p,C3,liquid,no enzyme\np,C3,reading,bubble\np,A2,reading,scratch\n")
    remove_file("run/results/p/A02.csv")
    for extension in ["png", "txt"] { write_file("run/results/p/C03.{extension}", "7") }
    expect run_command("preview run").stdout.contains("forward, with 2 controls excluded\n")
    write_file("run/transfers.csv", no_transfers + "p,B1,p,A2\n")
    expect run_command("preview run").stdout.contains("forward, with 1 control excluded\n")
    write_file("run/transfers.csv", no_transfers + "p,B1,p,A1\n")
    expect run_command("preview run").stdout
      .contains("Too many of its blank controls are excluded: 1 of 2.")
  })
}

test "README.md's layout with spares survives losing any one control" with scenarios {
  lost = each("A01", "B01", "C01", "F12", "G12", "H12")
  controls = "plate,wells,role,name\np,A1:C1,blank,\np,F12:H12,bright,\n"
  with_records("plate,wells\np,96\n", controls, no_transfers, () => {
    write_exclusions("p,{lost},{each("liquid", "reading")},failed\n")
    write_read("p", "A01=0.05 B01=0.05 C01=0.05 F12=1 G12=1 H12=1 {lost}=OVRFLW")
    expect run_command("preview run").stdout.contains("loaded forward, with 1 control excluded")
    write_read("p", "A01=1 B01=1 C01=1 F12=0.05 G12=0.05 H12=0.05 {lost}=OVRFLW")
    expect run_command("preview run").stdout.contains("Its controls show it turned 180 degrees")
  })
}

test "an excluded.csv that can't be read stops every command but undo" with scenarios {
  with_experiment(() => {
    before = result_paths()
    _ = run_command("rename run")
    write_file(each("run/excluded.csv", "run/excluded.csv/.inside"), [u8(0xff)])
    for command in ["preview run", "rename run", "trace run assay A1"] {
      refused = run_command(command)
      expect refused.exit_code == 2 and refused.stderr.contains("excluded.csv")
    }

    expect run_command("undo run").exit_code == 0
    expect before.all(path => read_file("run/{path}") is not none)
  })
}
