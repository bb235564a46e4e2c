fn region(text: Str, format: Format) -> Region {
  Region.parse(text, format) else panic("the test names a real region")
}

// Returns pairs such as "A01>B02".
fn pairs(source: Region, target: Region) -> List<Text> {
  (pair_wells(source, target) else []).map(((from, to)) => "{from}>{to}")
}

test "a small plate lands on every second row and column" {
  small = region("all", :wells_96)
  for (corner, first, second, last) in [
    ("A1", "A01>A01", "A02>A03", "H12>O23"),
    ("A2", "A01>A02", "A02>A04", "H12>O24"),
    ("B1", "A01>B01", "A02>B03", "H12>P23"),
    ("B2", "A01>B02", "A02>B04", "H12>P24"),
  ] {
    found = pairs(small, region("Quadrant {corner}", :wells_384))
    expect found.size == 96 and found[0] == first and found[1] == second and found[95] == last
  }
}

test "four quadrants fill each well of a plate exactly once" {
  format = each(Format.all)
  filled = ["A1", "A2", "B1", "B2"].flat_map(corner => region("quadrant {corner}", format).wells())
  expect filled.sorted() == region("all", format).wells()
  expect filled.size == format.well_count()
}

test "a quadrant reaches an odd last row or column" {
  expect "{region("quadrant A2", :wells_12).wells()}" == "[A02, A04, C02, C04]"
  expect "{region("quadrant B2", :wells_12).wells()}" == "[B02, B04]"
  expect "{region("quadrant B1", :wells_6).wells()}" == "[B01, B03]"
}

test "one well fills a block, and a block fills one of its own shape" {
  target = region("C4:D4", :wells_96)
  expect pairs(region("A1", :wells_6), target) == ["A01>C04", "A01>D04"]
  expect pairs(region("A1:B1", :wells_6), target) == ["A01>C04", "B01>D04"]
  expect pair_wells(region("A1:A2", :wells_6), target) is none
  expect pair_wells(target, region("A1", :wells_6)) is none
}

test "a region has to be on the plate" {
  text = each("I1", "A13", "A1:I1", "B2:A3", "B2:C1", "A1:", "quadrant C1", "quadrant 1", "")
  expect Region.parse(text, :wells_96) is none
}
