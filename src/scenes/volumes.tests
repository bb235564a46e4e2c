// Transfers that failed, which a dispenser logs with a volume of zero.
import server/scenarios { CommandResult, run_command }
import ./experiments { facing_layout }
import ./helpers { expect_refusal, failure, with_records, write_read }

// Only these transfers could have put anything in the well A2.
fn with_empty_well(logged: Str, scene: fn()) {
  with_records("plate,wells\np,6\n", facing_layout.replace("p,A2,variant,WT\n", ""), logged, () => {
    write_read("p", "A01=0.01 A02=0.5 A03=2 B01=0.01 B02=0.5 B03=2")
    scene()
  })
}

test "a transfer of nothing gives no well a name, and isn't traced" with scenarios {
  contents = """
    plate,wells,role,name
    p,A1,blank,
    p,A2,bright,
    lib,A1,variant,G7S
    lib,A2,variant,K9R
    lib,A3,variant,WT

    """
  logged = """
    from_plate,from_wells,to_plate,to_wells,volume
    lib,A1,mid,A1,0
    mid,A1,p,B1,5
    lib,A2,p,B2,0.5 µl
    lib,A1,p,B3,0.0 µl
    lib,A3,p,B3,

    """
  with_records("plate,wells\nlib,6\nmid,6\np,6\n", contents, logged, () => {
    write_read("p", "A01=0.05 A02=1 B01=0.04 B02=0.1 B03=0.9")
    expect run_command("preview run") == CommandResult {
      stdout: """
        renamed/controls/
          blank@p@A01.csv <- results/p/A01.csv (from p A01)
          bright@p@A02.csv <- results/p/A02.csv (from p A02)

        renamed/variants/K9R/
          K9R@p@B02.csv <- results/p/B02.csv (from lib A02)

        renamed/variants/WT/
          WT@p@B03.csv <- results/p/B03.csv (from lib A03)

        Not labeled:
          results/p/B01.csv (no recorded sample)

        Plates:
          p: confirmed as loaded forward

        4 files to rename, 0 plates held. Nothing was changed.

        """,
    }

    expect run_command("trace run p B3") == CommandResult {
      stdout: "p B03 holds WT from lib A03\ntransfers.csv, line 6: lib A03 -> p B03\n",
    }

    expect run_command("trace run p B1")
      == CommandResult { stdout: "p B01 holds no recorded sample\n" }
  })
}

test "a volume of 0EU gives an empty well no name" with scenarios {
  logged = """
    from_plate,from_wells,to_plate,to_wells,volume,Volume left
    p,B2,p,A2,0EU,50
    p,B2,p,A2,0eq,50
    p,B2,p,A2,0.00E+00,50

    """
  with_empty_well(logged, () => {
    expect run_command("rename run") == CommandResult {
      stdout: """
        renamed/controls/
          blank@p@A01.csv <- results/p/A01.csv (from p A01)
          bright@p@A03.csv <- results/p/A03.csv (from p A03)
          blank@p@B01.csv <- results/p/B01.csv (from p B01)
          bright@p@B03.csv <- results/p/B03.csv (from p B03)

        renamed/variants/K9R/
          K9R@p@B02.csv <- results/p/B02.csv (from p B02)

        Not labeled:
          results/p/A02.csv (no recorded sample)

        Plates:
          p: confirmed as loaded forward

        5 files renamed, 0 plates held.

        """,
    }
  })
}

test "a column of volumes under another name is refused" with scenarios {
  with_empty_well("from_plate,from_wells,to_plate,to_wells,Volume (µl)\np,B2,p,A2,0\n", () => {
    message = "transfers.csv, line 1: the column of volumes has to be named volume"
    expect_refusal(message)
    expect run_command("trace run p A2") == failure(message)
  })
}
