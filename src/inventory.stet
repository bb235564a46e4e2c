// Sorts the files of an experiment by where they came from, whether or not they've been renamed.
import unicode
import ./geometry { Well }
import ./names { Label, Origin }

pub type ResultFile {
  pub readonly path: Text,
  pub readonly origin: Origin,
  pub readonly position: Well,
}
  claim names.origin_of(@path) == @origin and @origin.position() == @position

pub fn ResultFile.at(path: Str) -> ResultFile? {
  origin = try names.origin_of(path)

  // The reader's name for such a file would be hidden, or not in a plate's folder at all.
  if origin.plate.is_empty() or origin.plate.starts_with(".") { return none }
  ResultFile { path, origin, position: try origin.position() }
}

// A rename. Only this module can make one, and none loses the file's plate or position.
pub type Move { pub readonly from: Text, pub readonly to: Text }
  claim names.origin_of(@from) is not none and names.origin_of(@to) == names.origin_of(@from)

// With no label, a file belongs under the reader's name for it.
pub fn ResultFile.target(self, label: Label?) -> Text {
  claim names.origin_of(result) == @origin and names.bears(result, label)

  if label is some(given) { @origin.labeled_path(given) } else { @origin.original_path() }
}

// Returns none if the file is there already.
pub fn ResultFile.move(self, label: Label?) -> Move? {
  claim match result {
    some(move) => move.from == @path and names.bears(move.to, label)
    none => names.bears(@path, label)
  }

  to = @target(label)
  if to == @path { none } else { Move { from: @path, to } }
}

// A disk that ignores case takes the folder wt for WT, and keeps the old spelling. So the files in
// such a folder go back to the reader's names first, and it's removed before they move on. One
// that's to be held goes straight there, since a second read may have its name. Returns those first
// moves, and then the rest.
pub fn split_respellings(moves: [Move]) -> (List<Move>, List<Move>) {
  claim every move in result.0 { names.bears(move.to, none) or moves.has(move) }
  claim every onward in result.1 {
    any move in moves { move.to == onward.to }
  }

  claim every early in result.0 {
    any move in moves { move.from == early.from }
  }

  targets = Map.of(moves, move => (folder_key(move.to), names.parent_of(move.to)))
  var first = List<Move>(), rest = List<Move>()
  for move in moves {
    is_respelled = move.from.starts_with(names.renamed_folder)
      and targets.get(folder_key(move.from)) is some(target)
      and target != names.parent_of(move.from)
    if is_respelled and names.parent_of(move.to) == names.held_folder {
      first.push(move)
    } else if is_respelled {
      origin = names.origin_of(move.from) else panic("only results are moved")
      original = origin.original_path()
      first.push(Move { from: move.from, to: original })
      if move.to != original { rest.push(Move { from: original, to: move.to }) }
    } else {
      rest.push(move)
    }
  }

  (first, rest)
}

fn folder_key(path: Str) -> Text { unicode.name_key(names.parent_of(path)) }

// The results of one plate, in order of position.
pub type PlateFiles { pub readonly name: Text, pub readonly files: List<ResultFile> }
  claim every file in @files { file.origin.plate == @name }

// Whether one of the files has the origin that this path spells out.
pub spec fn PlateFiles.has_result(self, path: Str) -> Bool {
  any file in @files { names.origin_of(path) == file.origin }
}

// Finds two files of one kind for the same position. The plate was then read twice, perhaps once
// each way around, and moving any of its files could blend the two.
pub fn PlateFiles.duplicate(self) -> (Text, Text)? {
  var seen = Map<(Well, Text), Text>()
  for file in @files {
    first = seen.get_or_insert((file.position, file.origin.extension()), file.path)
    if first != file.path { return (first, file.path) }
  }

  none
}

// A second name for the file at `kept`. A rename that's cut off leaves one on some disks.
pub type Leftover { pub readonly path: Text, pub readonly kept: Text }
  claim @path != @kept and names.origin_of(@path) == names.origin_of(@kept)

pub data Inventory {
  plates: List<PlateFiles>,
  strays: List<Text>,  // the files and links that aren't results
  folders: List<Text> = [],
  hidden: List<Text> = [],
  leftovers: List<Leftover> = [],
  // What `narrow` left out, which can still be in the way.
  other_plates: List<PlateFiles> = [],
  other_strays: List<Text> = [],
}

// `others` are links and the like, which are never results.
pub fn Inventory.of(files: [Text], others: [Text]) -> Inventory {
  // A plate has all of its results, so none is kept from the check of its controls.
  claim every found in result.plates {
    every path in files {
      if ResultFile.at(path) is some(file) and file.origin.plate == found.name {
        found.files.has(file)
      }
    }
  }

  var by_plate = Map<Text, List<ResultFile>>(), strays = copy others
  for at, path in files {
    invariant every seen in files[..at] {
      if ResultFile.at(seen) is some(file) {
        by_plate.get(file.origin.plate) is some(found) and found.has(file)
      }
    }

    invariant every name, found in by_plate {
      every file in found { file.origin.plate == name }
    }

    if ResultFile.at(path) is some(file) {
      by_plate.get_or_insert(file.origin.plate, []).push(file)
    } else {
      strays.push(path)
    }
  }

  var plates = List<PlateFiles>()
  for name, found in by_plate {
    invariant every group in plates {
      by_plate.get(group.name) is some(own) and every file in own { group.files.has(file) }
    }

    in_order = found.sorted_by(file => (file.position, file.origin.file[..], file.path[..]))
    plates.push(PlateFiles { name, files: in_order })
  }

  Inventory { plates: plates.sorted_by(found => found.name[..]), strays: strays.sorted() }
}

pub spec fn Inventory.has(self, file: ResultFile) -> Bool {
  any found in @plates { found.files.has(file) }
}

pub spec fn Inventory.accounts_for(self, file: ResultFile) -> Bool {
  @has(file)
    or (any found in @other_plates { found.files.has(file) })
    or any leftover in @leftovers { leftover.path == file.path }
}

pub spec fn Inventory.has_only(self, plate_name: Str) -> Bool {
  (every found in @plates { found.name == plate_name })
    and every leftover in @leftovers { names.is_from(leftover.path, plate_name) }
}

pub data NoResults { plate: Text }

pub NoResults is Shown {
  fn text(self) -> Text { "there are no results for plate {@plate}" }
}

// Keeps one plate's results, and the strays in its folder.
pub fn Inventory.narrow(edit self, plate_name: Str) {
  claim succeeds == any found in old @plates { found.name == plate_name }

  // The plate keeps all of its results, so it's judged as it would be among the others.
  claim if succeeds {
    @plates == (old @plates).filter(found => found.name == plate_name)
  }

  claim every file: ResultFile {
    if (old self).accounts_for(file) { @accounts_for(file) }
  }

  if not @plates.any(found => found.name == plate_name) { fail NoResults { plate: plate_name } }
  folder = "{names.results_folder}/{plate_name}/"
  @other_strays += @strays.filter(path => not path.starts_with(folder))
  @other_plates += @plates.filter(found => found.name != plate_name)
  @strays.retain(path => path.starts_with(folder))
  @plates.retain(found => found.name == plate_name)
}

fn Inventory.bystanders(self) -> List<Text> { @other_strays + paths_of(@other_plates) }

fn paths_of(plates: [PlateFiles]) -> List<Text> {
  plates.flat_map(found => found.files.map(file => file.path))
}

// Sets the leftovers apart, so that they aren't taken for a second read of the plate.
pub fn Inventory.separate_leftovers<E>(edit self, is_one_file: fn(Str, Str) -> Bool fails E) {
  claim every name: Text {
    if (old self).has_only(name) { @has_only(name) }
  }

  claim every file: ResultFile {
    if (old self).accounts_for(file) { @accounts_for(file) }
  }

  for edit found in @plates {
    invariant every file: ResultFile {
      if (old self).accounts_for(file) { @accounts_for(file) }
    }

    var kept_paths = Map<Text, List<Text>>(), files = List<ResultFile>()
    spec earlier = @leftovers

    // Backward, so that the reader's own name is the one that's kept.
    for at, file in reverse found.files {
      invariant every leftover in earlier { @leftovers.has(leftover) }
      invariant every seen in found.files[at..] {
        files.has(seen) or any leftover in @leftovers { leftover.path == seen.path }
      }

      invariant every name, paths in kept_paths {
        every path in paths {
          names.origin_of(path) is some(origin)
            and origin.plate == found.name
            and origin.file == name
        }
      }

      // A plate that was read twice has several files with one origin, and any may have two names.
      edit alike = kept_paths.get_or_insert(file.origin.file, [])
      if alike.first_where(kept => kept != file.path and is_one_file(file.path, kept))
          is some(kept) {
        @leftovers.push(Leftover { path: file.path, kept })
      } else {
        alike.push(file.path)
        files.push(file)
      }
    }

    found.files = files.reversed()
  }
}

pub data Blocked { obstacle: Text, file: Text }

pub Blocked is Shown {
  fn text(self) -> Text { "{@file} can't be renamed, since {@obstacle} is in the way" }
}

pub data Contested { name: Text, first: Text, second: Text }

pub Contested is Shown {
  fn text(self) -> Text { "{@first} and {@second} can't both be renamed to {@name}" }
}

pub data NameTooLong { file: Text }

pub NameTooLong is Shown {
  fn text(self) -> Text {
    "{@file} can't be renamed, since its new name would be too long"
  }
}

// Fails unless each move has a name of its own, which the disk can take.
fn check_names<E>(moves: [Move], exists: fn(Str) -> Bool fails E) {
  var earlier = Map<Text, List<Move>>()
  for move in moves {
    if names.is_too_long(move.to) { fail NameTooLong { file: move.from } }
    edit alike = earlier.get_or_insert(unicode.name_key(move.to), [])
    for other in alike {
      // Only a disk that ignores case finds a file by its path in capitals.
      if other.to == move.to or exists(move.from.upper_ascii()) {
        fail Contested { name: move.to, first: other.from, second: move.from }
      }
    }

    alike.push(move)
  }
}

// Fails if something else has a name that these moves need, so that they don't stop halfway.
// `exists` asks the disk, which may take a name in another case for the same one.
pub fn Inventory.check_room<E>(self, moves: [Move], exists: fn(Str) -> Bool fails E) {
  check_names(moves, path => exists(path))
  staying = Set.of(@strays + @bystanders())
  folders = Set.of(@folders)
  folders_by_key = Map.of(@folders, folder => (unicode.name_key(folder), folder))
  holders = @holders_by_key(moves)
  (first, rest) = split_respellings(moves)
  detours = Map.of(first, move => (move.to, move.from))
  for move in first + rest {
    file = detours.get(move.from) else move.from
    if folders.has(move.to) { fail Blocked { obstacle: move.to, file } }
    for path in steps_to(move.to) {
      if staying.has(path) { fail Blocked { obstacle: path, file } }
      if folders.has(path) { continue }
      key = unicode.name_key(path)
      lookalike = holders.get(key) else if path == move.to { folders_by_key.get(key) } else { none }
      if lookalike is some(obstacle) and exists(path) { fail Blocked { obstacle, file } }
    }
  }
}

// What keeps each name taken during these moves. A file keeps its own, and in renamed/ it also
// keeps its folders from being removed and spelled anew. One that's leaving the held folder may do
// so only after another has come.
fn Inventory.holders_by_key(self, moves: [Move]) -> Map<Text, Text> {
  moved = Set.of(moves.map(move => move.from))
  var holders = Map<Text, Text>()
  for path in @strays + @hidden + @bystanders() + paths_of(@plates) {
    if not path.starts_with(names.renamed_folder) {
      holders[unicode.name_key(path)] = path
    } else if not moved.has(path) or folder_key(path) == names.held_folder {
      for step in steps_to(path) { holders[unicode.name_key(step)] = path }
    }
  }

  holders
}

// The folders that lead to a path below results/ or renamed/, outermost first, and then the path.
fn steps_to(path: Str) -> List<Text> {
  parts = path.split('/').list()
  List.filled_by(parts.size - 1, at => parts[..at + 2].join("/"))
}
