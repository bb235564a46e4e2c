test "a well's name may be padded, and in either case" {
  expect Well.parse(each("B3", "B03", "b003")) == Well { row: 1, column: 2 }
  expect Well.parse("Z1") == Well { row: 25, column: 0 }
  expect Well.parse("AF48") == Well { row: 31, column: 47 }
}

test "what no plate has isn't a well" {
  name = each("", "A", "7", "A0", "A49", "AG1", "BA1", "A-1", "A+1", "A1 ", "Å1", "A1B")
  expect Well.parse(name) is none
  expect Well.parse("A99999999999999999999") is none
}

test "every well's name reads back" {
  for row in 0..32 {
    for column in 0..48 {
      well = Well { row, column }
      expect Well.parse("{well}") == well
    }
  }
}

test "turning a plate swaps its corners" {
  expect "{Format.wells_96.opposite(Well { row: 0, column: 0 })}" == "H12"
  expect "{Format.wells_384.opposite(Well { row: 1, column: 22 })}" == "O02"
}

test "plates are known by their number of wells" {
  expect Format.with_well_count(384) == :wells_384
  expect Format.with_well_count(100) is none
}

test "each size of plate ends at its standard corner" {
  corners = [6, 12, 24, 48, 96, 384, 1536].filter_map(count => {
    "{(try Format.with_well_count(count)).opposite(Well { row: 0, column: 0 })}"
  })

  expect corners == ["B03", "C04", "D06", "F08", "H12", "P24", "AF48"]
}
