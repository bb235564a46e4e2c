// An experiment's folder on disk. No other module touches files.
import io
import ./records { Records }

pub type Experiment { folder: io.Folder }

pub fn Experiment.open_to_read(path: Path) -> Experiment {
  Experiment { folder: io.Folder.open_to_read(path) }
}

pub fn Experiment.records(self) -> Records {
  Records.parse(
    @folder.read_text(records.plates_file),
    @folder.read_text(records.layout_file),
    @folder.read_text(records.transfers_file),
  )
}
