// These tests run the real main on a simulated machine.
import server/scenarios { CommandResult, run_command, write_file }

const plates = "plate,wells\nlib,6\nassay,6\n"

const layout = """
  plate,wells,role,name
  lib,A1,blank,
  lib,A2,bright,
  lib,A3,variant,WT
  lib,B1,variant,A12V/L45P
  lib,B2,variant,G7S

  """

// Leaves B02 with a mixture, and B03 empty.
const transfers = "from_plate,from_wells,to_plate,to_wells\nlib,all,assay,all\nlib,A3,assay,B2\n"

fn with_experiment(scene: fn()) {
  files: [(Str, [u8])] = [
    ("run/plates.csv", plates),
    ("run/layout.csv", layout),
    ("run/transfers.csv", transfers),
  ]

  scenarios.run(main, autostart: false, files: files, scene)
}

fn failure(message: Str) -> CommandResult {
  CommandResult { exit_code: 2, stderr: "wellname: {message}\n" }
}

test "trace shows a well's samples and the transfers that brought them" with scenarios {
  with_experiment(() => {
    expect run_command("trace run assay a3") == CommandResult {
      stdout: "assay A03 holds WT from lib A03\ntransfers.csv, line 2: lib A03 -> assay A03\n",
    }

    expect run_command("trace run assay B3").stdout == "assay B03 holds no recorded sample\n"
    expect run_command("trace run assay B2").stdout == """
      assay B02 holds a mixture of 2 samples
        WT from lib A03
        G7S from lib B02
      transfers.csv, line 2: lib B02 -> assay B02
      transfers.csv, line 3: lib A03 -> assay B02

      """
  })
}

test "wrong arguments and records exit with 2" with scenarios {
  with_experiment(() => {
    expect run_command("trace run assay C1")
      == failure("the records have no plate assay with a well C1")
    expect run_command("trace run x A1") == failure("the records have no plate x with a well A1")
    expect run_command("trace nowhere assay A1") == failure("\"nowhere\": no such file or folder")
    expect run_command("").exit_code == 2
    write_file("run/plates.csv", plates + "lib,96\n")
    expect run_command("trace run assay A1")
      == failure("plates.csv, line 4: plate lib is listed twice")
  })
}
