// Checks that there's room for every move, before any is made.
import unicode
import ./inventory { Inventory, Selection }
import ./moving { Move }
import ./names

pub data Blocked { obstacle: Text, file: Text }

pub Blocked is Shown {
  fn text(self) -> Text { "{@file} can't be renamed, since {@obstacle} is in the way" }
}

pub data Contested { name: Text, first: Text, second: Text }

pub Contested is Shown {
  fn text(self) -> Text { "{@first} and {@second} can't both be renamed to {@name}" }
}

pub data NameTooLong { file: Text }

pub NameTooLong is Shown {
  fn text(self) -> Text {
    "{@file} can't be renamed, since its new name would be too long"
  }
}

// Fails unless each move has a name of its own, which the disk can take.
fn check_names<E>(moves: [Move], exists: fn(Str) -> Bool fails E) {
  var earlier = Map<Text, List<Move>>()
  for move in moves {
    if names.is_too_long(move.to) { fail NameTooLong { file: move.from } }
    edit alike = earlier.get_or_insert(unicode.name_key(move.to), [])
    for other in alike {
      // Only a disk that ignores case finds a file by its path in capitals.
      if other.to == move.to or exists(move.from.upper_ascii()) {
        fail Contested { name: move.to, first: other.from, second: move.from }
      }
    }

    alike.push(move)
  }
}

// Fails if something else has a name that these moves need, so that they don't stop halfway.
// `exists` asks the disk, which may take a name in another case for the same one.
pub fn check<E>(inventory: Inventory, moves: [Move], exists: fn(Str) -> Bool fails E) {
  check_names(moves, path => exists(path))
  staying = Set.of(inventory.chosen.strays + all_paths(inventory.left_out))
  folders = Set.of(inventory.folders)
  folders_by_key = Map.of(inventory.folders, folder => (unicode.name_key(folder), folder))
  holders = holders_by_key(inventory, moves)
  (first, rest) = moving.split_respellings(moves)
  detours = Map.of(first, move => (move.to, move.from))
  for move in first + rest {
    file = detours.get(move.from) else move.from
    if folders.has(move.to) { fail Blocked { obstacle: move.to, file } }
    for path in steps_to(move.to) {
      if staying.has(path) { fail Blocked { obstacle: path, file } }
      if folders.has(path) { continue }
      key = unicode.name_key(path)
      lookalike = holders.get(key) else if path == move.to { folders_by_key.get(key) } else { none }
      if lookalike is some(obstacle) and exists(path) { fail Blocked { obstacle, file } }
    }
  }
}

// What keeps each name taken during these moves. A file keeps its own, and in renamed/ it also
// keeps its folders from being removed and spelled anew. One that's leaving the held folder may do
// so only after another has come.
fn holders_by_key(inventory: Inventory, moves: [Move]) -> Map<Text, Text> {
  moved = Set.of(moves.map(move => move.from))
  var holders = Map<Text, Text>()
  for path in inventory.chosen.strays
      + inventory.hidden
      + all_paths(inventory.left_out)
      + result_paths(inventory.chosen) {
    if not path.starts_with(names.renamed_folder) {
      holders[unicode.name_key(path)] = path
    } else if not moved.has(path) or names.may_take_held_name(path) {
      for step in steps_to(path) { holders[unicode.name_key(step)] = path }
    }
  }

  holders
}

fn all_paths(selection: Selection) -> List<Text> { selection.strays + result_paths(selection) }

fn result_paths(selection: Selection) -> List<Text> {
  selection.plates.flat_map(found => found.files.map(file => file.path))
}

// The folders that lead to a path below results/ or renamed/, outermost first, and then the path.
fn steps_to(path: Str) -> List<Text> {
  parts = path.split('/').list()
  List.filled_by(parts.size - 1, at => parts[..at + 2].join("/"))
}
