test "renamed and original files are grouped by plate, in order of position" {
  found = sort_by_plate(
    ["results/q/A1.csv", "results/p/A10.csv", "renamed/x/x@p@A2.csv", "results/p/notes.txt"],
    ["results/p/A3.csv"],
  )
  expect found.plates.map(group => group.files.map(file => file.path))
    == [["renamed/x/x@p@A2.csv", "results/p/A10.csv"], ["results/q/A1.csv"]]
  expect found.strays == ["results/p/A3.csv", "results/p/notes.txt"]
}

test "two files of one kind for a position are duplicates" {
  second = each("results/p/A1.CSV", "renamed/x/x@p@A01.csv")
  expect sort_by_plate(["results/p/A01.csv", second], []).plates[0].duplicate() is not none
  expect sort_by_plate(["results/p/A01.csv", "results/p/A01.png"], []).plates[0].duplicate() is none
}

test "one plate's strays are those at any depth below its own folder" {
  listing = Listing {
    files: [
      "results/p/A1.csv", "results/p/old/A1.csv", "results/p2/x", "results/p.txt", "renamed/x@p@x",
    ],
    links: ["results/p/link", "results/P/link"],
  }

  expect Inventory.of(listing, "p", (_, _) => false).chosen.strays
    == ["results/p/link", "results/p/old/A1.csv"]
}
