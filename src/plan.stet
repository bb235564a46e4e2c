// Decides where each result belongs. On a plate that was read once, that depends on the records,
// the controls and where the file came from, so a second run finishes or corrects the first. After
// a second read the file's present name matters too, since a right label stays and no new one is
// given.
import ./controls { Criteria }
import ./geometry { Well }
import ./inventory { Duplicate, Inventory, Leftover, PlateFiles, ResultFile }
import ./labels
import ./measuring
import ./moving { Move }
import ./names { Label }
import ./orientation { Doubt }
import ./plate { Plate }
import ./records { Records }
import ./tracing { Content }

// Why a plate that was read once is held for review.
pub type Hold = unlisted | off_the_plate(Well) | doubted(Doubt) | name_too_long(Well)

pub data Placement {
  file: ResultFile,
  content: Content,
  label: Label?,
  excluded_by: Int?,  // the index of the first exclusion that applies
}

pub type Outcome =
  | confirmed(List<Placement>)
  // The plate's files go back to the reader's names.
  | held(Hold)
  // The plate is held too, but the other read may have those names. So the files that aren't
  // rightly named are set aside in the held folder, and the rest stay where they are.
  | read_twice(duplicate: Duplicate, set_aside: List<ResultFile>)

pub data PlatePlan { found: PlateFiles, outcome: Outcome }

pub data Plan { plates: List<PlatePlan>, strays: List<Text>, leftovers: List<Leftover> }

// Whether `path` bears the label of the well that the reader saw at its plate and position.
pub spec fn is_rightly_labeled(records: Records, path: Str) -> Bool {
  opaque

  names.origin_of(path) is some(origin)
    and origin.position() is some(position)
    and Plate.find(records, origin.plate) is some(plate)
    and any label: Label? {
      labels.fits_result(plate, position, label) and names.bears(path, label)
    }
}

// The records give a result just one name, so it can't depend on which plates a run deals with.
pub proof fn has_one_right_name(records: Records, a: Str, b: Str) {
  require is_rightly_labeled(records, a), is_rightly_labeled(records, b)
  require names.origin_of(a) == names.origin_of(b)

  claim a == b
}

// Whether the path says nothing about its well, or else the truth.
pub spec fn is_supported(records: Records, path: Str) -> Bool {
  names.is_neutral(path) or is_rightly_labeled(records, path)
}

// The harm: an excluded result sits among the good ones, or a good one among the excluded.
pub proof fn keeps_excluded_apart(
  records: Records,
  path: Str,
  origin: names.Origin,
  position: Well,
) {
  require is_supported(records, path),
    names.origin_of(path) == origin,
    origin.position() == position

  spec is_excluded = Plate.find(records, origin.plate) is some(plate) and plate.excludes(position)
  claim if path.starts_with("renamed/excluded/") { is_excluded }
  claim if is_excluded {
    not path.starts_with("renamed/variants/")
      and not path.starts_with("renamed/controls/")
      and not path.starts_with("renamed/mixtures/")
  }

  if is_excluded { names.is_outside_good_folders(path) }
}

pub spec fn moves_all_unsupported(records: Records, found: PlateFiles, moves: [Move]) -> Bool {
  every file in found.files { is_supported(records, file.path) or is_moved(file, moves) }
}

// A file in the held folder has no label, whatever its name.
pub spec fn has_wrong_label(records: Records, file: ResultFile) -> Bool {
  not is_supported(records, file.path) and not file.path.starts_with("renamed/held/")
}

pub spec fn leaves_no_wrong_label(
  records: Records,
  file: ResultFile,
  leftovers: [Leftover],
  moves: [Move],
) -> Bool {
  if has_wrong_label(records, file) {
    is_moved(file, moves) or any leftover in leftovers { leftover.path == file.path }
  }
}

// Whether each file has one placement, with its well's label.
spec fn places_all(records: Records, found: PlateFiles, placed: [Placement]) -> Bool {
  plate = Plate.find(records, found.name) else return false
  placed.size == found.files.size and every at, file in found.files {
    placed[at].file == file and labels.fits_result(plate, file.position, placed[at].label)
  }
}

// Whether only this plate's files are set aside, and the rest of them are right where they are.
spec fn sets_aside_unsupported(
  records: Records,
  found: PlateFiles,
  set_aside: [ResultFile],
) -> Bool {
  (every file in set_aside { found.files.has(file) })
    and every file in found.files { set_aside.has(file) or is_supported(records, file.path) }
}

// Whether the plate's control files were opened, and their readings confirm how it was loaded.
pub spec fn was_confirmed(records: Records, found: PlateFiles, criteria: Criteria) -> Bool {
  Plate.find(records, found.name) is some(plate)
    and any measuring.measure(_, column, _) returned measured {
      column == criteria.column
        and controls.is_complete(plate, found, measured)
        and controls.confirm(plate, measured, criteria)
    }
}

pub data WrongLabel { path: Text }

pub WrongLabel is Shown {
  fn text(self) -> Text { "{@path} has a wrong label. Run rename without --plate" }
}

// No plan moves these plates' files, so a wrong label among them would stay.
fn check_left_out(records: Records, left_out: [PlateFiles]) {
  claim if succeeds {
    every found in left_out {
      every file in found.files { not has_wrong_label(records, file) }
    }
  }

  for found in left_out {
    for file in found.files {
      if is_mislabeled(records, file) { fail WrongLabel { path: file.path } }
    }
  }
}

// `read_file` returns the contents of the file at a path.
pub fn make<E>(
  records: Records,
  inventory: Inventory,
  criteria: Criteria,
  read_file: fn(Str) -> List<u8> fails E,
) -> Plan {
  claim if succeeds {
    result.plates.map(planned => planned.found) == inventory.chosen.plates
  }

  claim if succeeds {
    every planned in result.plates {
      if planned.outcome is :confirmed(placed) {
        was_confirmed(records, planned.found, criteria)
          and places_all(records, planned.found, placed)
      }
    }
  }

  claim if succeeds {
    every planned in result.plates {
      every move: Move {
        if planned.allows(move) {
          is_supported(records, move.to) and names.is_from(move.from, planned.found.name)
        }
      }
    }
  }

  claim if succeeds {
    every planned in result.plates {
      if planned.outcome is :read_twice(_, set_aside) {
        sets_aside_unsupported(records, planned.found, set_aside)
      }
    }
  }

  claim if succeeds {
    result.leftovers == inventory.leftovers and every found in inventory.left_out.plates {
      every file in found.files { not has_wrong_label(records, file) }
    }
  }

  check_left_out(records, inventory.left_out.plates)
  var plates = List<PlatePlan>()
  for found in inventory.chosen.plates {
    plates.push(PlatePlan { found, outcome: for_plate(records, found, criteria, read_file) })
  }

  Plan { plates, strays: inventory.chosen.strays, leftovers: inventory.leftovers }
}

// Whether the move takes a file to the label that was decided for it, or else takes its label off.
spec fn PlatePlan.allows(self, move: Move) -> Bool {
  match @outcome {
    :confirmed(placements) => any placed in placements {
      move.from == placed.file.path and names.bears(move.to, placed.label)
    }
    :read_twice(_, set_aside) => names.is_held_name(move.to)
      and any file in set_aside { move.from == file.path }
    :held(_) => names.bears(move.to, none) and any file in @found.files { move.from == file.path }
  }
}

// Whether these moves leave no file under the wrong label.
spec fn PlatePlan.is_carried_out_by(self, moves: [Move]) -> Bool {
  match @outcome {
    :confirmed(placements) => every placed in placements {
      names.bears(placed.file.path, placed.label) or is_moved(placed.file, moves)
    }
    :read_twice(_, set_aside) => every file in set_aside {
      names.is_held_name(file.path) or is_moved(file, moves)
    }
    :held(_) => every file in @found.files { names.bears(file.path, none) or is_moved(file, moves) }
  }
}

spec fn is_moved(file: ResultFile, moves: [Move]) -> Bool {
  any move in moves { move.from == file.path }
}

pub fn Plan.moves(self) -> List<Move> {
  claim every move in result {
    any planned in @plates { planned.allows(move) }
  }

  claim every planned in @plates { planned.is_carried_out_by(result) }

  @plates.flat_map(planned => planned.moves())
}

pub fn Plan.held_count(self) -> Int {
  @plates.count(planned => planned.outcome is not :confirmed(_))
}

pub fn PlatePlan.moves(self) -> List<Move> {
  claim if @outcome is :held(_) {
    every move in result {
      names.origin_of(move.from) is some(origin) and move.to == origin.original_path()
    }
  }

  claim every move in result { @allows(move) }

  claim @is_carried_out_by(result)

  match @outcome {
    :confirmed(placements) =>
      placements.filter_map(placed => moving.to_label(placed.file, placed.label))
    :read_twice(_, set_aside) => set_aside.filter_map(file => moving.to_held_name(file))
    :held(_) => @found.files.filter_map(file => moving.to_label(file, none))
  }
}

// Whether the file has a label that the records don't give its well.
fn is_mislabeled(records: Records, file: ResultFile) -> Bool {
  claim if has_wrong_label(records, file) { result }

  if moving.to_label(file, none) is none or names.is_in_held_folder(file.path) { return false }
  plate = Plate.find(records, file.origin.plate) else return true
  if not plate.format.has(file.position) { return true }
  moving.to_label(file, labels.label_result(plate, file.position)) is not none
}

// Gives every file its original name back, which needs no records. It skips the renamed plates that
// were read twice.
pub data Undo { moves: List<Move> = [], held: List<(Text, Duplicate)> = [] }

pub fn undo(inventory: Inventory) -> Undo {
  claim every move in result.moves { names.bears(move.to, none) }
  claim every move in result.moves {
    any found in inventory.chosen.plates { names.is_from(move.from, found.name) }
  }

  var planned = Undo {}
  for found in inventory.chosen.plates {
    moves = found.files.filter_map(file => moving.to_label(file, none))
    if not moves.is_empty() and found.duplicate() is some(duplicate) {
      planned.held.push((found.name, duplicate))
    } else {
      planned.moves += moves
    }
  }

  planned
}

fn for_plate<E>(
  records: Records,
  found: PlateFiles,
  criteria: Criteria,
  read_file: fn(Str) -> List<u8> fails E,
) -> Outcome {
  claim if succeeds and result is :confirmed(placed) { places_all(records, found, placed) }

  claim if succeeds and result is :confirmed(_) { was_confirmed(records, found, criteria) }

  claim if succeeds and result is :read_twice(_, set_aside) {
    sets_aside_unsupported(records, found, set_aside)
  }

  // No plate is held without cause.
  claim if succeeds and result is :read_twice(_, _) { found.duplicate() is not none }
  claim if succeeds and result is :held(hold) {
    match hold {
      :unlisted => not records.plates.has(found.name)
      :off_the_plate(well) => records.plates.get(found.name) is some(known)
        and not known.format.has(well)
        and any file in found.files { file.position == well }
      :doubted(_) => Plate.find(records, found.name) is some(plate)
        and any measuring.measure(_, column, _) returned measured {
          column == criteria.column
            and controls.is_complete(plate, found, measured)
            and not controls.confirm(plate, measured, criteria)
        }
      :name_too_long(_) => names.is_too_long returned true
    }
  }

  if found.duplicate() is some(duplicate) {
    // A file that's in the held folder stays there while the plate has two reads.
    set_aside =
      found.files.filter(file => names.is_in_held_folder(file.path) or is_mislabeled(records, file))
    return :read_twice(duplicate, set_aside)
  }

  plate = Plate.find(records, found.name) else return :held(:unlisted)
  for file in found.files {
    if not plate.format.has(file.position) { return :held(:off_the_plate(file.position)) }
  }

  verdict = controls.check(plate, found, criteria, read_file)
  if verdict is :doubted(doubt) { return :held(:doubted(doubt)) }
  place(plate, found)
}

fn place(plate: Plate, found: PlateFiles) -> Outcome {
  proved require plate.name == found.name
  proved require every file in found.files { plate.format.has(file.position) }

  claim if result is :confirmed(placed) { places_all(plate.records, found, placed) }

  placements = found.files.map(file => Placement {
    file,
    content: plate.records.bench.content(plate.spot_at(file.position)),
    label: labels.label_result(plate, file.position),
    excluded_by: plate.first_exclusion(file.position),
  })

  for placed in placements {
    if names.is_too_long(placed.file.target(placed.label)) {
      return :held(:name_too_long(placed.file.position))
    }
  }

  :confirmed(placements)
}
