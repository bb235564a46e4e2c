// An experiment's folder on disk. No other module touches files.
import io
import ./inventory { Inventory, Leftover, Listing, ResultFile }
import ./moving { Move }
import ./names { parent_of }
import ./records { Records }

// The lock keeps other runs from moving files while this one looks at them.
pub type Experiment { folder: io.Folder, lock: io.Lock }

pub fn Experiment.open_to_read(path: Path) -> Experiment {
  folder = io.Folder.open_to_read(path)
  lock = folder.lock(shared: true)
  Experiment { folder, lock }
}

pub fn Experiment.open_to_edit(path: Path) -> Experiment {
  folder = io.Folder.open_to_edit(path)
  lock = folder.lock()
  Experiment { folder, lock }
}

pub fn Experiment.records(self) -> Records {
  Records.parse(
    @folder.read_text(records.plates_file),
    @folder.read_text(records.layout_file),
    @folder.read_text(records.transfers_file),
    @read_optional_text(records.excluded_file),
  )
}

fn Experiment.read_optional_text(self, path: Str) -> Text? {
  @folder.read_text(path) catch io.Error { reason: :missing, .. } { return none }
}

pub fn Experiment.read(self, path: Str) -> List<u8> { @folder.read(path) }

pub fn Experiment.exists(self, path: Str) -> Bool { @folder.exists(path) }

pub fn Experiment.inventory(self, plate_name: Text?) -> Inventory {
  claim if succeeds and plate_name is some(name) { result.has_only(name) }
  claim if succeeds {
    last inventory.sort_by_plate returned whole and every file: ResultFile {
      if whole.has(file) { result.accounts_for(file) }
    }
  }

  entries = @entries_below(names.results_folder) + @entries_below(names.renamed_folder)
  visible = entries.filter(entry => not is_hidden(entry.name))
  if plate_name is none and visible.is_empty() and not @folder.exists(names.results_folder) {
    fail @folder.error(names.results_folder, :missing)
  }

  listing = Listing {
    files: visible.filter(entry => entry.stat.kind is :file).map(entry => entry.name),
    links: visible.filter(entry => entry.stat.kind is not :file | :folder).map(entry => entry.name),
    folders: visible.filter(entry => entry.stat.kind is :folder).map(entry => entry.name),
    hidden: entries.filter(entry => is_hidden(entry.name)).map(entry => entry.name),
  }

  Inventory.of(listing, plate_name, (a, b) => @is_one_file(a, b))
}

// Some network disks give different files the same identity, so this compares the bytes too.
fn Experiment.is_one_file(self, a: Str, b: Str) -> Bool {
  first = @folder.stat(a) else return false
  second = @folder.stat(b) else return false
  first.is_same_file(second) and @read(a) == @read(b)
}

fn Experiment.drop_leftover(self, leftover: Leftover) {
  claim never uses files except [files.read, io.Folder.sync, io.Folder.remove]
  claim before io.Folder.remove(_, path, _) {
    last Experiment.is_one_file(a: path, b: leftover.kept) returned true
  }

  // The harm: the name that goes is the file's only one, or the only one with its origin.
  claim before io.Folder.remove(_, path, _) {
    path != leftover.kept and names.origin_of(path) == names.origin_of(leftover.kept)
  }

  @folder.sync(parent_of(leftover.kept))
  if not @is_one_file(leftover.path, leftover.kept) { fail @folder.error(leftover.path, :changed) }
  @folder.remove(leftover.path)
}

// Each move is atomic and replaces nothing, so wherever this stops, every result is under its
// old name or a new one.
pub fn Experiment.apply(self, leftovers: [Leftover], moves: [Move]) {
  for leftover in leftovers { @drop_leftover(leftover) }
  (first, rest) = moving.split_respellings(moves)
  @move_all(first)  // Even with no moves, this clears the empty folders of a run that was cut off.
  @move_all(rest)

  // An earlier run may have been cut off between a rename and its sync.
  @folder.sync_tree()
}

fn Experiment.move_all(self, moves: [Move]) {
  for parent in Set.of(moves.map(move => parent_of(move.to))) { @folder.make_folders(parent) }
  for move in moves { @folder.rename_new(move.from, move.to) }

  // An empty folder would suggest a variant that has no results. Children come before parents.
  entries = @entries_below(names.renamed_folder).filter(entry => not is_hidden(entry.name))
  occupied =
    Set.of(entries.filter(entry => entry.stat.kind is :file).map(entry => parent_of(entry.name)))
  for entry in reverse entries {
    if entry.stat.kind is :folder and not occupied.has(entry.name) {
      _ = @folder.remove_folder_if_empty(entry.name)
    }
  }

  _ = @folder.remove_folder_if_empty(names.renamed_folder)
}

// Doesn't look inside hidden folders. The names start with `top`.
fn Experiment.entries_below(self, top: Str) -> List<io.Entry> {
  if not @folder.exists(top) { return [] }
  @folder
    .walk(top, enter: path => not is_hidden(path))
    .map(entry => io.Entry { name: "{top}/{entry.name}", stat: entry.stat })
}

fn is_hidden(path: Str) -> Bool { path.starts_with(".") or path.contains("/.") }
