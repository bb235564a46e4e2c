// One plate, together with the records that it's in. A position is the reader's name for a well,
// which differs from the plate's own if it was loaded backward.
import ./geometry { Format, Spot, Well }
import ./records { Loading, Records }
import ./tracing

pub type Plate {
  pub readonly records: read Records,
  pub readonly name: Str,
  pub readonly format: Format,
  pub readonly loaded: Loading,
}
  claim @records.plates.get(@name) is some(setup)
    and setup.format == @format
    and setup.loaded == @loaded

pub fn Plate.find(records: Records, name: Str) -> Plate? {
  claim never panics
  claim match result {
    some(found) => identical(found.records, records) and found.name == name
    none => not records.plates.has(name)
  }

  setup = try records.plates.get(name)
  Plate { records, name, format: setup.format, loaded: setup.loaded }
}

// The well that the reader saw at this position.
pub fn Plate.spot_at(self, position: Well) -> Spot {
  well = match @loaded {
    :forward => position
    :backward => @format.opposite(position)
  }

  Spot { plate: @name, well }
}

// Whether a row lists this position's reading, or a well whose liquid reached the one that the
// reader saw there.
pub spec fn Plate.excludes(self, position: Well) -> Bool {
  opaque

  if not @format.has(position) { return false }
  well = if @loaded is :backward { @format.opposite(position) } else { position }
  any row in @records.exclusions {
    row.lists(:reading, Spot { plate: @name, well: position }) or any origin: Spot {
      row.lists(:liquid, origin)
        and tracing.reaches(@records.bench.transfers, origin, Spot { plate: @name, well })
    }
  }
}

// Returns the index of the first row that excludes the result at this position.
pub fn Plate.first_exclusion(self, position: Well) -> Int? {
  proved require @format.has(position)

  claim (result is not none) == @excludes(position)

  by_reading = @records.bad_readings.get(Spot { plate: @name, well: position })
  by_liquid = @records.bench.first_exclusion(@spot_at(position))
  if (by_reading, by_liquid) is (some(a), some(b)) { min(a, b) } else { by_reading else by_liquid }
}
