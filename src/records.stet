// The lab's records of an experiment: its plates, what they started with, and the transfers.
import unicode
import ./names
import ./plate { Format, Spot, Well }
import ./region { Region }
import ./sheet { Row }
import ./tracing { Bench, Transfer }

pub const plates_file = "plates.csv"
pub const layout_file = "layout.csv"
pub const transfers_file = "transfers.csv"

// Which way the plate went into the reader. The controls have to confirm either.
pub type Loading = forward | backward

pub data Plate { format: Format, loaded: Loading }

// The well that the reader saw at this position.
pub fn Plate.well_at(self, position: Well) -> Well {
  match @loaded {
    :forward => position
    :backward => @format.opposite(position)
  }
}

pub type Sample = variant(Text) | blank | bright

pub Sample is Shown {
  fn text(self) -> Text {
    match self {
      :variant(name) => name
      :blank => "blank control"
      :bright => "bright control"
    }
  }
}

pub type Records {
  pub readonly plates: Map<Text, Plate>,
  pub readonly samples: Map<Spot, Sample>,
  pub readonly bench: Bench,
  // The line of transfers.csv for each of the bench's transfers.
  pub readonly transfer_lines: List<Int> = [],
}

// Takes the text of each of the three files.
pub fn Records.parse(plates_text: Str, layout_text: Str, transfers_text: Str) -> Records {
  plates = parse_plates(plates_text)
  layout = parse_layout(layout_text, plates)
  bench = Bench.new(Set.of(layout.samples.keys()), layout.reagents)
  var records = Records { plates, samples: layout.samples, bench }
  columns: [Str] = ["from_plate", "from_wells", "to_plate", "to_wells"]
  for row in sheet.rows(transfers_file, transfers_text, columns) { records.add_transfers(row) }
  records
}

pub fn Records.sample(self, origin: Spot) -> Sample {
  @samples.get(origin) else panic("the bench only has the layout's samples")
}

fn parse_plates(text: Str) -> Map<Text, Plate> {
  var plates = Map<Text, Plate>(), keys = Set<Text>()
  for row in sheet.rows(plates_file, text, ["plate", "wells"]) {
    name = row.cell("plate")
    if name.is_empty() or names.file_safe(name) != name {
      fail row.mistake("\"{name}\" can't be a plate's name, since it also names a folder")
    }

    if not keys.add(unicode.name_key(name)) { fail row.mistake("plate {name} is listed twice") }
    format = Format.with_well_count(row.cell("wells").to_int() else 0)
      else fail row.mistake("a plate has 6, 12, 24, 48, 96, 384 or 1536 wells")
    loaded: Loading = match row.cell("loaded").lower_ascii() {
      "" | "forward" => :forward
      "backward" => :backward
      else => fail row.mistake("a plate is loaded forward or backward")
    }

    plates[name] = Plate { format, loaded }
  }

  plates
}

data Layout { samples: Map<Spot, Sample> = Map(), reagents: Set<Spot> = Set() }

fn parse_layout(text: Str, plates: Map<Text, Plate>) -> Layout {
  var layout = Layout {}, variants_by_folder = Map<Text, Text>()
  for row in sheet.rows(layout_file, text, ["plate", "wells", "role", "name"]) {
    sample = parse_role(row)
    if sample is some(:variant(name)) {
      // Many disks ignore case, so wt and WT would share a folder too.
      first = variants_by_folder.get_or_insert(unicode.name_key(names.file_safe(name)), name)
      if first != name {
        fail row.mistake("variants {first} and {name} would share a folder")
      }
    }

    for well in parse_region(row, "plate", "wells", plates).wells() {
      spot = Spot { plate: row.cell("plate"), well }
      if layout.samples.has(spot) or layout.reagents.has(spot) {
        fail row.mistake("{spot} is listed twice")
      }

      if sample is some(held) { layout.samples[spot] = held } else { layout.reagents.add(spot) }
    }
  }

  layout
}

// Returns none for a reagent.
fn parse_role(row: Row) -> Sample? {
  name = row.cell("name")
  match row.cell("role").lower_ascii() {
    "variant" if name.is_empty() => fail row.mistake("a variant needs a name")
    "variant" => :variant(name)
    "blank" => :blank
    "bright" => :bright
    "reagent" => none
    else => fail row.mistake("the role must be variant, blank, bright or reagent")
  }
}

fn parse_region(
  row: Row,
  plate_column: Str,
  wells_column: Str,
  plates: Map<Text, Plate>,
) -> Region {
  name = row.cell(plate_column)
  wells = row.cell(wells_column)
  found = plates.get(name) else fail row.mistake("plate \"{name}\" isn't in {plates_file}")
  Region.parse(wells, found.format) else fail row.mistake(
    "the {found.format.well_count()}-well plate {name} has no wells \"{wells}\""
  )
}

fn Records.add_transfers(edit self, row: Row) {
  source = parse_region(row, "from_plate", "from_wells", @plates)
  target = parse_region(row, "to_plate", "to_wells", @plates)
  pairs = region.pair_wells(source, target)
    else fail row.mistake("{source.shape()} wells don't fit {target.shape()} wells")
  transfers = pairs.map(((from, to)) => Transfer {
    from: Spot { plate: row.cell("from_plate"), well: from },
    to: Spot { plate: row.cell("to_plate"), well: to },
  })

  // What such a well passes on would depend on an order that the row doesn't give.
  sources = Set.of(transfers.map(transfer => transfer.from))
  if transfers.first_where(transfer => sources.has(transfer.to)) is some(overlap) {
    fail row.mistake("{overlap.to} is both drawn from and filled")
  }

  // Nobody pipettes from nothing, so some liquid is unrecorded, and it could hide a mixture.
  if sources.all(spot => @bench.content(spot) is :empty) {
    place = "{row.cell("from_plate")} {row.cell("from_wells")}"
    fail row.mistake("nothing is recorded in {place} yet. Are the transfers in order?")
  }

  for transfer in transfers {
    @bench.pour(transfer)
    @transfer_lines.push(row.line)
  }
}
