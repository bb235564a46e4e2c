const origin = Origin { plate: "assay1", file: "b3.Raw.CSV" }

test "each label has its folder, and keeps the reader's name as it was" {
  expect origin.original_path() == "results/assay1/b3.Raw.CSV"
  expect origin.labeled_path(:variant("A12V")) == "renamed/variants/A12V/A12V@assay1@b3.Raw.CSV"
  expect origin.labeled_path(:blank) == "renamed/controls/blank@assay1@b3.Raw.CSV"
  expect origin.labeled_path(:bright) == "renamed/controls/bright@assay1@b3.Raw.CSV"
  expect origin.labeled_path(:mixture) == "renamed/mixtures/mixture@assay1@b3.Raw.CSV"
  expect origin.held_path() == "renamed/held/held@assay1@b3.Raw.CSV"
}

test "a file's name gives its position and extension" {
  expect origin.position() == Well { row: 1, column: 2 }
  expect origin.extension() == "raw.csv"
  expect Origin { ..origin, file: each("notes.txt", "B03_copy.csv", "") }.position() is none
}

test "other paths have no origin" {
  path = each("results/A01.csv", "results/a/b/A01.csv", "renamed/a@A01.csv", "other/a/A01.csv", "")
  expect origin_of(path) is none
}

test "variants are spelled as file systems allow" {
  expect file_safe("A12V/L45P") == "A12V_L45P"
  expect file_safe("W45*") == "W45_"
  expect file_safe(`a/\:*?"<>|@b`) == "a__________b"
  expect file_safe("..") == "__"
  expect file_safe("p.Δ5-9 v2\n") == "p.Δ5-9 v2_"
}

test "any variant's path leads back to the origin" (variant: Text) {
  expect origin_of(origin.labeled_path(:variant(file_safe(variant)))) == origin
}
