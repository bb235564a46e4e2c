// Decides each result's label. It depends only on the records and on where the file came from, and
// not on its present name, so a second run finishes or corrects the first.
import ./inventory { Inventory, Leftover, Move, PlateFiles, ResultFile }
import ./names { Label }
import ./orientation { Control, Doubt, Ratio }
import ./plate { Format, Spot, Well }
import ./reading { Reading }
import ./records { Plate, Records }
import ./region { Region }
import ./tracing { Content }

// The longest file name that common file systems take.
const max_name_bytes = 255

pub data Criteria { column: Text, ratio: Ratio }

// Why a plate is held for review.
pub type Hold =
  | read_twice(Text, Text)
  | unlisted
  | off_the_plate(Well)
  | doubted(Doubt)
  | name_too_long(Well)

pub data Placement { file: ResultFile, content: Content, label: Label? }

pub type Outcome = confirmed(List<Placement>) | held(Hold)

pub data PlatePlan { found: PlateFiles, outcome: Outcome }

pub data Plan { plates: List<PlatePlan>, strays: List<Text>, leftovers: List<Leftover> }

// `read_file` returns the contents of the file at a path.
pub fn make<E>(
  run: Records,
  files: Inventory,
  criteria: Criteria,
  read_file: fn(Str) -> List<u8> fails E,
) -> Plan {
  plates = files.plates.map(found => PlatePlan {
    found,
    outcome: for_plate(run, found, criteria, read_file),
  })

  Plan { plates, strays: files.strays, leftovers: files.leftovers }
}

pub fn Plan.moves(self) -> List<Move> { @plates.flat_map(planned => planned.moves()) }

pub fn Plan.held_count(self) -> Int { @plates.count(planned => planned.outcome is :held(_)) }

// A held plate's files lose any labels that they were given before.
pub fn PlatePlan.moves(self) -> List<Move> {
  claim if @outcome is :held(_) {
    every move in result {
      names.origin_of(move.from) is some(origin) and move.to == origin.original_path()
    }
  }

  match @outcome {
    :confirmed(placements) => placements.filter_map(placed => placed.file.move(placed.label))
    :held(:read_twice(_, _)) => []
    :held(_) => @found.files.filter_map(file => file.move(none))
  }
}

// Gives every file its original name back, which needs no records. It skips the renamed plates that
// were read twice.
pub data Undo { moves: List<Move> = [], held: List<(Text, Hold)> = [] }

pub fn undo(files: Inventory) -> Undo {
  var planned = Undo {}
  for found in files.plates {
    moves = found.files.filter_map(file => file.move(none))
    if not moves.is_empty() and found.duplicate() is some((first, second)) {
      planned.held.push((found.name, :read_twice(first, second)))
    } else {
      planned.moves += moves
    }
  }

  planned
}

fn for_plate<E>(
  run: Records,
  found: PlateFiles,
  criteria: Criteria,
  read_file: fn(Str) -> List<u8> fails E,
) -> Outcome {
  if found.duplicate() is some((first, second)) { return :held(:read_twice(first, second)) }
  listed = run.plates.get(found.name) else return :held(:unlisted)
  for file in found.files {
    if not listed.format.has(file.position) { return :held(:off_the_plate(file.position)) }
  }

  by_position = found.files.group_by(file => file.position)
  var blanks = List<Control>(), brights = List<Control>()
  for position in Region.whole(listed.format).wells() {
    label = label_for(run, Spot { plate: found.name, well: listed.well_at(position) })
    if label is not some(:blank | :bright) { continue }
    opposite = listed.format.opposite(position)
    control = Control {
      position,
      expected: reading_in(by_position.get(position) else [], criteria.column, read_file),
      turned: reading_in(by_position.get(opposite) else [], criteria.column, read_file),
    }

    if label is some(:blank) { blanks.push(control) } else { brights.push(control) }
  }

  decide(run, listed, found, blanks, brights, criteria.ratio)
}

// A well with several files has a reading only if those that give one agree.
fn reading_in<E>(
  files: [ResultFile],
  column: Str,
  read_file: fn(Str) -> List<u8> fails E,
) -> Reading? {
  var values = List<Reading>()
  for file in files {
    if not reading.is_text_extension(file.origin.extension()) { continue }
    if reading.parse(read_file(file.path), column) is some(value) { values.push_unique(value) }
  }

  if values is [only] { only } else { none }
}

fn decide(
  run: Records,
  listed: Plate,
  found: PlateFiles,
  blanks: [Control],
  brights: [Control],
  ratio: Ratio,
) -> Outcome {
  claim if result is :confirmed(_) {
    orientation.controls_pass(blanks, brights, ratio)
      and not orientation.could_be_reversed(blanks, brights, ratio)
  }

  // Each file of a confirmed plate gets the label of the well that the reader saw there.
  claim if result is :confirmed(placed) {
    placed.size == found.files.size and every at, file in found.files {
      placed[at].file == file
        and placed[at].label
          == label_for(run, Spot { plate: found.name, well: listed.well_at(file.position) })
    }
  }

  if orientation.judge(blanks, brights, ratio) is :doubted(doubt) { return :held(:doubted(doubt)) }
  placements = found.files.map(file => {
    spot = Spot { plate: found.name, well: listed.well_at(file.position) }
    Placement { file, content: run.bench.content(spot), label: label_for(run, spot) }
  })

  for placed in placements {
    (_, name) = placed.file.target(placed.label).cut_last('/')
    if name is some(text) and text.size > max_name_bytes {
      return :held(:name_too_long(placed.file.position))
    }
  }

  :confirmed(placements)
}

spec fn holds(run: Records, spot: Spot, sample: Spot) -> Bool {
  run.bench.samples.has(sample) and tracing.reaches(run.bench.transfers, sample, spot)
}

// Returns none for a well with no sample in it.
fn label_for(run: Records, spot: Spot) -> Label? {
  claim (result is none) == every sample in run.bench.samples { not holds(run, spot, sample) }

  // A well that two samples went into is a mixture, and no other is.
  claim (result is some(:mixture)) == any a in run.bench.samples {
    any b in run.bench.samples { a != b and holds(run, spot, a) and holds(run, spot, b) }
  }

  // No variant's name goes on another's result.
  claim if result is some(:variant(name)) {
    every sample in run.bench.samples {
      if holds(run, spot, sample) {
        run.samples.get(sample) is some(:variant(variant)) and name == names.file_safe(variant)
      }
    }
  }

  match run.bench.content(spot) {
    :empty | :reagent => none
    :mixture(_, _) => :mixture
    :single(origin) => match run.sample(origin) {
      :variant(name) => :variant(names.file_safe(name))
      :blank => :blank
      :bright => :bright
    }
  }
}
