import ./inventory { Inventory }

const layout = """
  plate,wells,role,name
  lib,A1,blank,
  lib,A2,bright,
  lib,A3,variant,WT
  lib,B1,variant,A12V/L45P
  lib,B2,variant,G7S

  """

const transfers = "from_plate,from_wells,to_plate,to_wells\nlib,all,p,all\nlib,A3,p,B2\n"

// A plate that was read the right way around, as names and contents.
const good_read: List<(Text, Text)> = [
  ("A1.csv", "0.05"),
  ("A2.csv", "1.2"),
  ("A3.csv", "0.7"),
  ("B1.csv", "0.3"),
  ("B2.csv", "0.05"),
  ("B3.csv", "0.04"),
]

// Plans for `good_read` with these files added or replaced.
fn outcome(
  changed: [(Text, Text)] = [],
  layout_text: Str = layout,
  more_transfers: Str = "",
) -> Outcome {
  run = Records.parse("plate,wells\nlib,6\np,6\n", layout_text, transfers + more_transfers)
  disk = Map.of(good_read + changed, ((name, text)) => ("results/p/{name}", text))
  criteria = Criteria { column: "reading", ratio: 3 }
  for_plate(run, Inventory.of(disk.keys(), []).plates[0], criteria, path => copy disk[path].bytes)
}

test "a confirmed plate's wells get their labels" {
  :confirmed(placements) = outcome() else panic("the plate is confirmed")
  expect placements.map(placed => placed.label)
    == [:blank, :bright, :variant("WT"), :variant("A12V_L45P"), :mixture, none]
}

test "a reversed plate is held" {
  turned: List<(Text, Text)> = [("A1.csv", "0.04"), ("A2.csv", "0.05"), ("B2.csv", "1.2")]
  expect outcome(turned) == :held(:doubted(:reversed))
}

test "a control that something else went into is no control" {
  expect outcome(more_transfers: "lib,A3,p,A1") == :held(:doubted(:too_few_controls))
}

test "a control's files have to agree" {
  expect outcome([("A2.png", "7"), ("A2.txt", "1.20"), ("A2.raw.csv", "?")]) is :confirmed(_)
  expect outcome([("A2.txt", "1.3")]) == :held(:doubted(:unread(Well { row: 0, column: 1 })))
}

test "files that don't fit the plate hold it" {
  expect outcome([("C1.csv", "1")]) == :held(:off_the_plate(Well { row: 2, column: 0 }))
  expect outcome([("A03.csv", "1")]) == :held(:read_twice("results/p/A03.csv", "results/p/A3.csv"))
}

test "a name may take up to 255 bytes" {
  room = 255 - "@p@A3.csv".size
  expect outcome(layout_text: layout.replace("WT", "x".repeat(room))) is :confirmed(_)
  expect outcome(layout_text: layout.replace("WT", "x".repeat(room + 1)))
    == :held(:name_too_long(Well { row: 0, column: 2 }))
}
