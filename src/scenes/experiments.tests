// The experiments that more than one file of tests starts from.
import server/scenarios
import ./helpers { no_transfers, with_records }

pub const plates = "plate,wells\nlib,6\nassay,6\n"

pub const layout = """
  plate,wells,role,name
  lib,A1,blank,
  lib,A2,bright,
  lib,A3,variant,WT
  lib,B1,variant,A12V/L45P
  lib,B2,variant,G7S

  """

// Leaves B02 with a mixture, and B03 empty.
pub const transfers =
  "from_plate,from_wells,to_plate,to_wells\nlib,all,assay,all\nlib,A3,assay,B2\n"

// A library that was copied to the plate assay, which went in forward.
pub fn with_experiment(scene: fn()) {
  results: [(Str, [u8])] = [
    ("run/results/assay/A01.csv", "0.05"),
    ("run/results/assay/A02.csv", "time,reading\n0,0.1\n60,1.2\n"),
    ("run/results/assay/A03.csv", "0.7"),
    ("run/results/assay/B01.csv", "0.3"),
    ("run/results/assay/B02.csv", "0.06"),
    ("run/results/assay/B03.csv", "0.04"),
  ]

  with_records(plates, layout, transfers, results, scene)
}

// Where rename puts that plate's results.
pub const renamed_paths: List<Text> = [
  "renamed/controls/blank@assay@A01.csv",
  "renamed/controls/bright@assay@A02.csv",
  "renamed/mixtures/mixture@assay@B02.csv",
  "renamed/variants/A12V_L45P/A12V_L45P@assay@B01.csv",
  "renamed/variants/WT/WT@assay@A03.csv",
  "results/assay/B03.csv",
]

// For a plate of 6 wells, with one control of each kind.
pub const small_layout = """
  plate,wells,role,name
  p,A1,blank,
  p,A2,bright,
  p,B2,variant,K9R
  p,B3,variant,WT

  """

// For a plate of 6 wells, whose blanks are opposite its bright controls.
pub const facing_layout = """
  plate,wells,role,name
  p,A1:B1,blank,
  p,A3:B3,bright,
  p,A2,variant,WT
  p,B2,variant,K9R

  """

// For a plate of 12 wells, which can lose a control of each kind.
pub const spare_layout = """
  plate,wells,role,name
  p,A1:A3,blank,
  p,C2:C4,bright,
  p,B1,variant,WT
  p,B2,variant,K9R

  """

// The plates p and q, of 6 wells each, with no results yet.
pub fn with_two_plates(scene: fn()) {
  contents = """
    plate,wells,role,name
    p,A1,bright,
    p,B3,blank,
    q,A1,bright,
    q,B3,blank,
    q,A2,variant,G7S

    """
  with_records("plate,wells\np,6\nq,6\n", contents, no_transfers, scene)
}
