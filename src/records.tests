import ./geometry { Well }

const plates = "plate,wells\nlib,96\nassay,384\n"
const layout = "plate,wells,role,name\nlib,A1,variant,WT\nlib,B1:B2,blank,\nlib,H12,reagent,ONPG\n"
const transfers = "from_plate,from_wells,to_plate,to_wells\n"

fn spot(plate_name: Str, well: Str) -> Spot {
  Spot { plate: plate_name, well: Well.parse(well) else panic("the test names a real well") }
}

// Returns the message for records that have these rows added.
fn mistake(plate_row: Str = "", layout_row: Str = "", transfer_row: Str = "") -> Text {
  _ = Records.parse(plates + plate_row, layout + layout_row, transfers + transfer_row) catch e {
    return "{e}"
  }

  "accepted"
}

test "a partly filled plate is stamped into a quadrant, and gets a reagent" {
  rows = "lib,all,assay,quadrant B2\nlib,H12,assay,A1:D2\n"
  records = Records.parse(plates, layout, transfers + rows)
  expect records.bench.content(spot("assay", "B2")) == :single(spot("lib", "A1"))
  expect records.bench.content(spot("assay", "D4")) == :single(spot("lib", "B2"))
  expect records.bench.content(spot("assay", "A1")) == :reagent
  expect records.bench.content(spot("assay", "B4")) == :empty
  expect records.sample(spot("lib", "A1")) == :variant("WT")
  expect records.sample(spot("lib", "B2")) == :blank
}

test "a sample that's added to a quadrant of 12 wells mixes with what's in row C" {
  records = Records.parse(
    plates + "small,12\n",
    layout + "small,C3,variant,G7S\n",
    transfers + "lib,A1,small,quadrant A1\n",
  )
  expect records.bench.content(spot("small", "C3"))
    == :mixture(spot("small", "C3"), spot("lib", "A1"))
}

test "a spreadsheet's export is read as it comes" {
  exported = "\u{feff}Note; Wells ;Plate\r\n;;\r\nx;96; lib\u{a0}\r\n"
  expect Records.parse(exported, layout, transfers).plates.keys() == ["lib"]
}

test "a damaged sheet is refused" {
  expect Records.parse("", layout, transfers) fails Mistake { file: "plates.csv", line: 1, .. }
  expect Records.parse(plates, "plate,wells,name\n", transfers) fails Mistake {
    message: "there's no column named role",
    ..,
  }

  expect mistake(layout_row: "lib,C1,variant,A12V,L45P").starts_with("layout.csv, line 5: ")
}

test "mistakes in the plates" {
  expect Records.parse("plate,wells,loaded\nlib,96,sideways\n", layout, transfers) fails Mistake {
    message: "a plate is loaded forward or backward",
    ..,
  }

  expect mistake("LIB,96") == "plates.csv, line 4: plate LIB is listed twice"
  expect mistake("x,{each("100", "", "many")}").ends_with("96, 384 or 1536 wells")
  expect mistake("{each("", "..", "a/b", "a@b")},96").contains("can't be a plate's name")
}

test "mistakes in the layout" {
  for (row, message) in [
    ("lob,A2,blank,", "plate \"lob\" isn't in plates.csv"),
    ("lib,I1,blank,", "the 96-well plate lib has no wells \"I1\""),
    ("lib,A01,variant,WT", "lib A01 is listed twice"),
    ("lib,H11:H12,blank,", "lib H12 is listed twice"),
    ("lib,A2,variant,", "a variant needs a name"),
    ("lib,A2,enzyme,x", "the role must be variant, blank, bright or reagent"),
    ("lib,A2,variant,wt", "variants WT and wt would share a folder"),
  ] {
    expect mistake(layout_row: row) == "layout.csv, line 5: {message}"
  }

  expect mistake(layout_row: "lib,A2,variant,A/B\nlib,A3,variant,A_B").contains("share a folder")
  expect mistake(layout_row: "lib,A2,Variant,WT") == "accepted"
}

test "mistakes in the transfers" {
  for (row, message) in [
    ("lib,all,assay,all", "8 x 12 wells don't fit 16 x 24 wells"),
    ("lib,A1:A3,lib,A2:A4", "lib A02 is both drawn from and filled"),
    ("lib,C5,assay,A1", "nothing is recorded in lib C5 yet. Are the transfers in order?"),
    ("lib,A1,assay,Q1", "the 384-well plate assay has no wells \"Q1\""),
  ] {
    expect mistake(transfer_row: row) == "transfers.csv, line 2: {message}"
  }
}

// What's said of these rows, each of which ends with a volume.
fn verdict_on(rows: [Text]) -> Text {
  _ = Records.parse(
    plates,
    layout,
    transfers.replace("\n", ",Volume\n") + rows.join("\n"),
  ) catch e {
    return "{e}"
  }

  "accepted"
}

test "a zero row is checked like any other, and supplies only the wells that it would have filled" {
  expect verdict_on(["lib,A1:A2,assay,A1:A2,0", "assay,A1,assay,B1,5", "assay,B1,assay,C1,5"])
    == "accepted"
  expect verdict_on(["lib,A1:A2,assay,A1:A2,0", "assay,A2,assay,B1,5"])
    .contains("line 3: nothing is")
  expect verdict_on(["lib,C5,assay,A1,0"]).contains("line 2: nothing is recorded")
}

test "no volume changes whether the records are accepted" (drawn: List<(u8, u8, Bool)>) {
  regions: List<Text> = ["A1", "A2", "A3", "A1:A2", "A2:A3", "H12", "I1"]
  var logged = List<Text>(), plain = List<Text>()
  for (from, to, has_failed) in drawn {
    cells = "lib,{regions[Int(from) % regions.size]},lib,{regions[Int(to) % regions.size]}"
    logged.push("{cells},{if has_failed { 0 } else { 5 }}")
    plain.push("{cells},")
  }

  expect verdict_on(logged) == verdict_on(plain)
}

test "a column whose name has volume in it is obeyed or refused, and never ignored" {
  (prefix, suffix) = (each("", " ", "Actual ", "sub", "µl_"), each("", " ", "s", " (µl)", "_nL"))
  name = prefix + each("volume", "Volume", "VOLUME") + suffix
  logged = "{name},{transfers}{each("", "0,lib,A1,assay,A1\n")}".replace(",", each(",", ";"))
  if prefix.is_blank() and suffix.is_blank() {
    expect Records.parse(plates, layout, logged).bench.transfers.is_empty()
  } else {
    expect Records.parse(plates, layout, logged) fails Mistake {
      file: "transfers.csv",
      line: 1,
      message: "the column of volumes has to be named volume",
    }
  }
}

test "beside a volume column, or in another sheet, such a column is ignored" {
  logged = "Volume left,Volume,{transfers}50,0,lib,A1,assay,A1\n0,5,lib,A1,assay,A2\n"
  records = Records.parse("plate,wells,Well volume\nlib,96,300\nassay,384,80\n", layout, logged)
  expect records.bench.transfers.map(transfer => transfer.to) == [spot("assay", "A2")]
}

test "mistakes in the exclusions" {
  (row, message) = each(
    ("lob,A1,liquid,x", "plate \"lob\" isn't in plates.csv"),
    ("lib,I1,reading,x", "the 96-well plate lib has no wells \"I1\""),
    ("lib,,liquid,x", "the 96-well plate lib has no wells \"\""),
    ("lib,A1,bubble,x", "the kind must be liquid or reading"),
    ("lib,A1,,x", "the kind must be liquid or reading"),
    ("lib,A1,liquid, ", "an exclusion needs a reason"),
  )
  excluded = "plate,wells,kind,reason\nlib,all,Liquid,old\nlib,A1,READING,bubble\n{row}\n"
  _ = Records.parse(plates, layout, transfers, excluded) catch e {
    expect "{e}" == "excluded.csv, line 4: {message}"
    return
  }

  panic("the row was accepted")
}

test "a sheet of exclusions needs its header, but no rows" {
  expect Records.parse(plates, layout, transfers, "Reason;Kind;Wells;Plate\n").exclusions.is_empty()
  expect Records.parse(plates, layout, transfers, each("", "plate,wells,kind\n")) fails Mistake {
    file: "excluded.csv",
    line: 1,
    ..,
  }
}
