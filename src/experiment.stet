// An experiment's folder on disk. No other module touches files.
import io
import ./inventory { Inventory }
import ./names
import ./records { Records }

// The lock keeps other runs from moving files while this one looks at them.
pub type Experiment { folder: io.Folder, lock: io.Lock }

pub fn Experiment.open_to_read(path: Path) -> Experiment {
  folder = io.Folder.open_to_read(path)
  lock = folder.lock(shared: true)
  Experiment { folder, lock }
}

pub fn Experiment.records(self) -> Records {
  Records.parse(
    @folder.read_text(records.plates_file),
    @folder.read_text(records.layout_file),
    @folder.read_text(records.transfers_file),
  )
}

pub fn Experiment.read(self, path: Str) -> List<u8> { @folder.read(path) }

pub fn Experiment.inventory(self) -> Inventory {
  var entries = @entries_below(names.results_folder)
  entries.append(@entries_below(names.renamed_folder))
  if entries.is_empty() and not @folder.exists(names.results_folder) {
    fail @folder.error(names.results_folder, :missing)
  }

  Inventory.of(
    entries.filter(entry => entry.stat.kind is :file).map(entry => entry.name),
    entries.filter(entry => entry.stat.kind is not :file | :folder).map(entry => entry.name),
  )
}

// Leaves out hidden files, such as .DS_Store. The names start with `top`.
fn Experiment.entries_below(self, top: Str) -> List<io.Entry> {
  if not @folder.exists(top) { return [] }
  @folder
    .walk(top, enter: path => not is_hidden(path))
    .filter(entry => not is_hidden(entry.name))
    .map(entry => io.Entry { name: "{top}/{entry.name}", stat: entry.stat })
}

fn is_hidden(path: Str) -> Bool { path.starts_with(".") or path.contains("/.") }
