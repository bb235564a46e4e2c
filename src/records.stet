// The lab's records of an experiment: its plates, what they started with, and the transfers.
import unicode
import ./exclusion { Exclusion, Kind }
import ./geometry { Format, Spot, Well }
import ./names
import ./region { Region }
import ./sheet { Mistake, Row }
import ./tracing { Bench, Transfer }
import ./volume

pub const plates_file = "plates.csv"
pub const layout_file = "layout.csv"
pub const transfers_file = "transfers.csv"
pub const excluded_file = "excluded.csv"

const layout_columns: [Str] = ["plate", "wells", "role", "name"]
const transfer_columns: [Str] = ["from_plate", "from_wells", "to_plate", "to_wells"]
const excluded_columns: [Str] = ["plate", "wells", "kind", "reason"]

// Which way the plate went into the reader. The controls have to confirm either.
pub type Loading = forward | backward

// What plates.csv says of a plate.
pub data Setup { format: Format, loaded: Loading }

pub type Sample = variant(Text) | blank | bright

pub Sample is Shown {
  fn text(self) -> Text {
    match self {
      :variant(name) => name
      :blank => "blank control"
      :bright => "bright control"
    }
  }
}

pub type Records {
  pub readonly plates: Map<Text, Setup>,
  pub readonly samples: Map<Spot, Sample>,
  pub readonly bench: Bench,
  // The line of transfers.csv for each of the bench's transfers.
  pub readonly transfer_lines: List<Int> = [],
  pub readonly exclusions: List<Exclusion>,
  // The reader's positions whose readings are bad, each with the index of its first exclusion.
  pub readonly bad_readings: Map<Spot, Int>,
}
  claim every spot: Spot { @bench.samples.has(spot) == @samples.has(spot) }
  claim exclusion.is_index(@bench.bad_origins, @exclusions, :liquid)
  claim exclusion.is_index(@bad_readings, @exclusions, :reading)

// Takes the text of each file. An experiment needn't have the last.
pub fn Records.parse(
  plates_text: Str,
  layout_text: Str,
  transfers_text: Str,
  excluded_text: Str? = none,
) -> Records {
  // The samples are exactly those that the layout's rows place.
  claim if succeeds and sheet.rows(layout_file, layout_text, layout_columns) returns rows {
    lists_samples(result.samples, rows, result.plates)
  }

  // The transfers that are traced are exactly those that the rows ask for, apart from any of
  // nothing.
  claim if succeeds and sheet.rows(transfers_file, transfers_text, transfer_columns) returns rows {
    lists_transfers(result.bench.transfers, rows, result.plates)
  }

  // The exclusions are those of the rows, in order. Without the file, there are none.
  claim if succeeds and excluded_text is none { result.exclusions.is_empty() }
  claim if succeeds
      and excluded_text is some(text)
      and sheet.rows(excluded_file, text, excluded_columns) returns rows {
    lists_exclusions(result.exclusions, rows, result.plates)
  }

  plates = parse_plates(plates_text)
  layout = parse_layout(sheet.rows(layout_file, layout_text, layout_columns), plates)
  exclusions: List<Exclusion> = if excluded_text is some(text) {
    parse_exclusions(sheet.rows(excluded_file, text, excluded_columns), plates)
  } else {
    []
  }

  bad_origins = exclusion.first_rows(exclusions, :liquid)
  bad_readings = exclusion.first_rows(exclusions, :reading)
  bench = Bench.new(Set.of(layout.samples.keys()), layout.reagents, bad_origins)
  var records = Records { plates, samples: layout.samples, bench, exclusions, bad_readings }
  check_volume_column(sheet.columns(transfers_file, transfers_text, transfer_columns))
  rows = sheet.rows(transfers_file, transfers_text, transfer_columns)
  var missed = Set<Spot>()
  spec start = records
  for at, row in rows {
    invariant lists_transfers(records.bench.transfers, rows[..at], start.plates)

    transfers = parse_transfers(row, records.plates)
    records.check_sources(row, transfers, edit missed)
    if not moves_nothing(row) { records.add_transfers(transfers, row.line) }
  }

  records
}

// Whether a row of the layout is about this well.
spec fn covers(row: Row, plates: Map<Text, Setup>, spot: Spot) -> Bool {
  spot.plate == row.cell("plate")
    and parse_region(row, "plate", "wells", plates) returns wells
    and wells.has(spot.well)
}

spec fn places(row: Row, plates: Map<Text, Setup>, spot: Spot, sample: Sample) -> Bool {
  covers(row, plates, spot) and parse_role(row) returns some(role) and role == sample
}

spec fn lists_samples(samples: Map<Spot, Sample>, rows: [Row], plates: Map<Text, Setup>) -> Bool {
  every spot: Spot {
    every sample: Sample {
      (samples.get(spot) == sample) == any row in rows { places(row, plates, spot, sample) }
    }
  }
}

spec fn asks_for(row: Row, plates: Map<Text, Setup>, transfer: Transfer) -> Bool {
  transfer.from.plate == row.cell("from_plate")
    and transfer.to.plate == row.cell("to_plate")
    and parse_region(row, "from_plate", "from_wells", plates) returns source
    and parse_region(row, "to_plate", "to_wells", plates) returns target
    and region.joins(source, target, transfer.from.well, transfer.to.well)
}

spec fn lists_transfers(transfers: [Transfer], rows: [Row], plates: Map<Text, Setup>) -> Bool {
  every transfer: Transfer {
    transfers.has(transfer)
      == any row in rows { not moves_nothing(row) and asks_for(row, plates, transfer) }
  }
}

spec fn lists_exclusions(exclusions: [Exclusion], rows: [Row], plates: Map<Text, Setup>) -> Bool {
  exclusions.size == rows.size and every at, row in rows {
    exclusions[at].plate == row.cell("plate")
      and Kind.from_name(row.cell("kind").lower_ascii()) == exclusions[at].kind
      and parse_region(row, "plate", "wells", plates) returns wells
      and exclusions[at].wells == wells
  }
}

pub fn Records.sample(self, origin: Spot) -> Sample {
  @samples.get(origin) else panic("the bench only has the layout's samples")
}

fn parse_plates(text: Str) -> Map<Text, Setup> {
  var plates = Map<Text, Setup>(), keys = Set<Text>()
  for row in sheet.rows(plates_file, text, ["plate", "wells"]) {
    name = row.cell("plate")
    if name.is_empty() or names.file_safe(name) != name {
      fail row.mistake("\"{name}\" can't be a plate's name, since it also names a folder")
    }

    if not keys.add(unicode.name_key(name)) { fail row.mistake("plate {name} is listed twice") }
    format = Format.with_well_count(row.cell("wells").to_int() else 0)
      else fail row.mistake("a plate has 6, 12, 24, 48, 96, 384 or 1536 wells")
    loaded: Loading = match row.cell("loaded").lower_ascii() {
      "" | "forward" => :forward
      "backward" => :backward
      else => fail row.mistake("a plate is loaded forward or backward")
    }

    plates[name] = Setup { format, loaded }
  }

  plates
}

data Layout { samples: Map<Spot, Sample> = Map(), reagents: Set<Spot> = Set() }

fn parse_layout(rows: [Row], plates: Map<Text, Setup>) -> Layout {
  claim if succeeds { lists_samples(result.samples, rows, plates) }

  var layout = Layout {}, variants_by_folder = Map<Text, Text>()
  for at, row in rows {
    invariant lists_samples(layout.samples, rows[..at], plates)

    sample = parse_role(row)
    if sample is some(:variant(name)) {
      // Many disks ignore case, so wt and WT would share a folder too.
      first = variants_by_folder.get_or_insert(unicode.name_key(names.file_safe(name)), name)
      if first != name {
        fail row.mistake("variants {first} and {name} would share a folder")
      }
    }

    layout.fill(row, parse_region(row, "plate", "wells", plates).wells(), sample)
  }

  layout
}

// With no sample, the wells hold a reagent.
fn Layout.fill(edit self, row: Row, wells: [Well], sample: Sample?) {
  claim if succeeds {
    is_filled(old @samples, @samples, row.cell("plate"), wells, sample)
  }

  for at, well in wells {
    invariant is_filled(old @samples, @samples, row.cell("plate"), wells[..at], sample)

    spot = Spot { plate: row.cell("plate"), well }
    if @samples.has(spot) or @reagents.has(spot) { fail row.mistake("{spot} is listed twice") }
    if sample is some(held) { @samples[spot] = held } else { @reagents.add(spot) }
  }
}

// Whether these wells had no sample and now have this one, while no other well has changed.
spec fn is_filled(
  was: Map<Spot, Sample>,
  now: Map<Spot, Sample>,
  plate_name: Str,
  wells: [Well],
  sample: Sample?,
) -> Bool {
  every spot: Spot {
    if spot.plate == plate_name and wells.has(spot.well) {
      not was.has(spot) and now.get(spot) == sample
    } else {
      now.get(spot) == was.get(spot)
    }
  }
}

// Returns none for a reagent.
fn parse_role(row: Row) -> Sample? {
  name = row.cell("name")
  match row.cell("role").lower_ascii() {
    "variant" if name.is_empty() => fail row.mistake("a variant needs a name")
    "variant" => :variant(name)
    "blank" => :blank
    "bright" => :bright
    "reagent" => none
    else => fail row.mistake("the role must be variant, blank, bright or reagent")
  }
}

fn parse_region(
  row: Row,
  plate_column: Str,
  wells_column: Str,
  plates: Map<Text, Setup>,
) -> Region {
  claim if succeeds {
    plates.get(row.cell(plate_column)) is some(setup)
      and Region.parse(row.cell(wells_column), setup.format) == result
  }

  name = row.cell(plate_column)
  wells = row.cell(wells_column)
  setup = plates.get(name) else fail row.mistake("plate \"{name}\" isn't in {plates_file}")
  Region.parse(wells, setup.format) else fail row.mistake(
    "the {setup.format.well_count()}-well plate {name} has no wells \"{wells}\""
  )
}

fn parse_transfers(row: Row, plates: Map<Text, Setup>) -> List<Transfer> {
  claim if succeeds {
    every transfer: Transfer { result.has(transfer) == asks_for(row, plates, transfer) }
  }

  source = parse_region(row, "from_plate", "from_wells", plates)
  target = parse_region(row, "to_plate", "to_wells", plates)
  pairs = region.pair_wells(source, target)
    else fail row.mistake("{source.shape()} wells don't fit {target.shape()} wells")
  prove every transfer: Transfer {
    if asks_for(row, plates, transfer) { pairs.has((transfer.from.well, transfer.to.well)) }
  }

  pairs.map(((from, to)) => Transfer {
    from: Spot { plate: row.cell("from_plate"), well: from },
    to: Spot { plate: row.cell("to_plate"), well: to },
  })
}

fn parse_exclusions(rows: [Row], plates: Map<Text, Setup>) -> List<Exclusion> {
  claim if succeeds { lists_exclusions(result, rows, plates) }

  rows.map(row => parse_exclusion(row, plates))
}

fn parse_exclusion(row: Row, plates: Map<Text, Setup>) -> Exclusion {
  wells = parse_region(row, "plate", "wells", plates)
  kind = Kind.from_name(row.cell("kind").lower_ascii())
    else fail row.mistake("the kind must be liquid or reading")
  reason = row.cell("reason")
  if reason.is_empty() { fail row.mistake("an exclusion needs a reason") }
  Exclusion { plate: row.cell("plate"), wells, kind, reason, line: row.line }
}

// A dispenser logs a transfer that failed with a volume of zero.
fn moves_nothing(row: Row) -> Bool { volume.is_zero(row.cell("volume")) }

// Under a name such as "Volume (µl)" the volumes would be ignored, and failed transfers would
// count.
fn check_volume_column(columns: [Text]) {
  if not columns.has("volume") and columns.any(name => name.contains("volume")) {
    message = "the column of volumes has to be named volume"
    fail Mistake { file: transfers_file, line: 1, message }
  }
}

// `missed` has the wells that would have had liquid from a transfer that failed, directly or not,
// and gains this row's. They don't count as empty, so a failure doesn't make a mistake of later
// rows.
fn Records.check_sources(self, row: Row, transfers: [Transfer], edit missed: Set<Spot>) {
  // What such a well passes on would depend on an order that the row doesn't give.
  sources = Set.of(transfers.map(transfer => transfer.from))
  if transfers.first_where(transfer => sources.has(transfer.to)) is some(overlap) {
    fail row.mistake("{overlap.to} is both drawn from and filled")
  }

  // Nobody pipettes from nothing, so some liquid is unrecorded, and it could hide a mixture.
  if sources.all(spot => @bench.content(spot) is :empty and not missed.has(spot)) {
    place = "{row.cell("from_plate")} {row.cell("from_wells")}"
    fail row.mistake("nothing is recorded in {place} yet. Are the transfers in order?")
  }

  has_failed = moves_nothing(row)
  for transfer in transfers {
    is_lost = has_failed and @bench.content(transfer.from) is not :empty
    if is_lost or missed.has(transfer.from) { missed.add(transfer.to) }
  }
}

fn Records.add_transfers(edit self, transfers: [Transfer], line: Int) {
  claim identical(@plates, old @plates) and identical(@samples, old @samples)

  // A row's transfers come after all the earlier ones.
  claim @bench.transfers == old @bench.transfers + transfers

  for transfer in transfers {
    @bench.pour(transfer)
    @transfer_lines.push(line)
  }
}
