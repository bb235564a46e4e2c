// Makes the moves of results, and puts them in an order that any disk can follow.
import ./inventory { ResultFile }
import ./names { Label }

// A rename. Only this module can make one, and none loses the file's plate or position.
pub type Move { pub readonly from: Text, pub readonly to: Text }
  claim names.origin_of(@from) is not none and names.origin_of(@to) == names.origin_of(@from)

// Returns none if the file is there already.
pub fn to_label(file: ResultFile, label: Label?) -> Move? {
  claim match result {
    some(move) => move.from == file.path and names.bears(move.to, label)
    none => names.bears(file.path, label)
  }

  to = file.target(label)
  if to == file.path { none } else { Move { from: file.path, to } }
}

pub fn to_held_name(file: ResultFile) -> Move? {
  claim match result {
    some(move) => move.from == file.path and names.is_held_name(move.to)
    none => names.is_held_name(file.path)
  }

  to = file.origin.held_path()
  if to == file.path { none } else { Move { from: file.path, to } }
}

// A disk that ignores case takes the folder wt for WT, and keeps the old spelling. So the files in
// such a folder go back to the reader's names first, and it's removed before they move on. One
// that's to be held goes straight there, since a second read may have its name. Returns those first
// moves, and then the rest.
pub fn split_respellings(moves: [Move]) -> (List<Move>, List<Move>) {
  claim every move in result.0 { names.bears(move.to, none) or moves.has(move) }
  claim every onward in result.1 {
    any move in moves { move.to == onward.to }
  }

  claim every early in result.0 {
    any move in moves { move.from == early.from }
  }

  targets = Map.of(moves, move => (names.folder_key(move.to), names.parent_of(move.to)))
  var first = List<Move>(), rest = List<Move>()
  for move in moves {
    is_respelled = move.from.starts_with(names.renamed_folder)
      and targets.get(names.folder_key(move.from)) is some(target)
      and target != names.parent_of(move.from)
    if is_respelled and names.is_in_held_folder(move.to) {
      first.push(move)
    } else if is_respelled {
      origin = names.origin_of(move.from) else panic("only results are moved")
      original = origin.original_path()
      first.push(Move { from: move.from, to: original })
      if move.to != original { rest.push(Move { from: original, to: move.to }) }
    } else {
      rest.push(move)
    }
  }

  (first, rest)
}
