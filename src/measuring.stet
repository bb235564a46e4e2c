// Takes the readings of a plate's wells from their files.
import ./geometry { Well }
import ./inventory { ResultFile }
import ./reading { Reading }

// A file that was opened, and the reading that it gave.
pub data Measurement { file: ResultFile, value: Reading? }

pub fn measure<E>(
  files: [ResultFile],
  column: Str,
  read_file: fn(Str) -> List<u8> fails E,
) -> List<Measurement> {
  claim if succeeds { result.map(each => each.file) == files }

  // Each value comes from the contents of its own file.
  claim if succeeds {
    every each in result {
      any load(path, _) returned contents {
        path == each.file.path and each.value == reading.parse(contents, column)
      }
    }
  }

  files.map(file => Measurement { file, value: reading.parse(load(file.path, read_file), column) })
}

// A claim can't name a callback's calls, so they go through here.
fn load<E>(path: Str, read_file: fn(Str) -> List<u8> fails E) -> List<u8> { read_file(path) }

spec fn gives(measured: [Measurement], position: Well, value: Reading) -> Bool {
  any each in measured { each.file.position == position and each.value == value }
}

spec fn disputes(measured: [Measurement], position: Well, value: Reading) -> Bool {
  any each in measured {
    each.file.position == position and each.value is some(other) and other != value
  }
}

// A well with several files has a reading only if those that give one agree.
pub fn reading_at(measured: [Measurement], position: Well) -> Reading? {
  claim never panics
  claim match result {
    some(value) => gives(measured, position, value) and not disputes(measured, position, value)
    none => every value: Reading {
      if gives(measured, position, value) { disputes(measured, position, value) }
    }
  }

  first = try measured.first_where(each => each.has_value_at(position))
  if measured.any(each => each.has_value_at(position) and each.value != first.value) { return none }
  first.value
}

fn Measurement.has_value_at(self, position: Well) -> Bool {
  @file.position == position and @value is not none
}
