// The part of a plate that one transfer draws from or fills.
import ./geometry { Format, Well }

// An evenly spaced grid of wells, whose top left one is `first`.
pub type Region { first: Well, rows: Int, columns: Int, spacing: Int = 1 }
  claim @rows > 0 and @columns > 0 and @spacing is 1 | 2

// How many of the region's rows and columns come before this well's.
pub spec fn Region.row_of(self, well: Well) -> Int { (well.row - @first.row) / @spacing }
pub spec fn Region.column_of(self, well: Well) -> Int { (well.column - @first.column) / @spacing }

pub spec fn Region.has(self, well: Well) -> Bool {
  0 <= @row_of(well) < @rows
    and 0 <= @column_of(well) < @columns
    and well.row == @first.row + @row_of(well) * @spacing
    and well.column == @first.column + @column_of(well) * @spacing
}

// Whether `text` takes in this well of a plate, as README.md defines it.
pub spec fn names_well(text: Str, well: Well) -> Bool {
  lower = text.lower_ascii()
  if lower == "all" { return true }
  if lower.strip_prefix("quadrant ") is some(corner) {
    return Well.parse(corner.trim()) is some(first)
      and well.row % 2 == first.row
      and well.column % 2 == first.column
  }

  (start, end) = text.cut(':')
  Well.parse(start) is some(first)
    and Well.parse(end else start) is some(last)
    and first.row <= well.row <= last.row
    and first.column <= well.column <= last.column
}

pub fn Region.whole(format: Format) -> Region {
  claim every well: Well { result.has(well) == format.has(well) }

  Region { first: Well { row: 0, column: 0 }, rows: format.rows, columns: format.columns }
}

// Reads "B3", "A1:H1", "all" or "quadrant A2". Returns none for other text, and for a region that
// the plate doesn't have.
pub fn Region.parse(text: Str, format: Format) -> Region? {
  claim if result is some(found) {
    every well: Well {
      found.has(well) == (format.has(well) and names_well(text, well))
    }
  }

  lower = text.lower_ascii()
  if lower == "all" { return Region.whole(format) }
  if lower.strip_prefix("quadrant ") is some(corner) {
    return quadrant(try Well.parse(corner.trim()), format)
  }

  (start, end) = text.cut(':')
  first = try Well.parse(start)
  last = try Well.parse(end else start)
  if first.row > last.row or first.column > last.column or not format.has(last) { return none }
  Region { first, rows: last.row - first.row + 1, columns: last.column - first.column + 1 }
}

// A quadrant is every second row and column, so four of them interleave. It's named by its first
// well because the makers of liquid handlers disagree on how to number the four.
fn quadrant(first: Well, format: Format) -> Region? {
  if first.row > 1 or first.column > 1 { return none }
  Region {
    first,
    rows: (format.rows - first.row).ceil_div(2),
    columns: (format.columns - first.column).ceil_div(2),
    spacing: 2,
  }
}

spec fn Region.is_in_order(self, wells: [Well]) -> Bool {
  every at, well in wells {
    @has(well) and at == @row_of(well) * @columns + @column_of(well)
  }
}

// Lists the wells row by row.
pub fn Region.wells(self) -> List<Well> {
  claim every well: Well { result.has(well) == @has(well) }
  claim result.size == @rows * @columns and @is_in_order(result)

  var wells = List<Well>()
  for row in 0..@rows {
    invariant wells.size == row * @columns and @is_in_order(wells)

    for column in 0..@columns {
      invariant every well: Well {
        wells.has(well)
          == (@has(well)
            and (@row_of(well) < row or (@row_of(well) == row and @column_of(well) < column)))
      }

      wells.push(Well {
        row: @first.row + row * @spacing,
        column: @first.column + column * @spacing,
      })
    }
  }

  wells
}

pub fn Region.shape(self) -> Text { "{@rows} x {@columns}" }

spec fn Region.is_one_well(self) -> Bool { @rows == 1 and @columns == 1 }

// Whether a transfer between these regions takes liquid from one well to the other.
pub spec fn joins(source: Region, target: Region, from: Well, to: Well) -> Bool {
  is_same_place =
    source.row_of(from) == target.row_of(to) and source.column_of(from) == target.column_of(to)
  source.has(from) and target.has(to) and (source.is_one_well() or is_same_place)
}

// Pairs each source well with the one that it fills. One well may fill any region. Otherwise the
// two must have the same shape, and this returns none if they don't.
pub fn pair_wells(source: Region, target: Region) -> List<(Well, Well)>? {
  claim (result is not none)
    == (source.is_one_well() or (source.rows == target.rows and source.columns == target.columns))
  claim if result is some(pairs) {
    every from: Well {
      every to: Well { pairs.has((from, to)) == joins(source, target, from, to) }
    }
  }

  // The harm: a well is left out, and so looks purer than it is.
  claim if result is some(pairs) {
    every well: Well {
      if target.has(well) {
        any pair in pairs { pair.1 == well }
      }
    }
  }

  sources = source.wells()
  targets = target.wells()
  if sources is [only] { return targets.map(well => (only, well)) }
  if source.rows != target.rows or source.columns != target.columns { return none }
  List.filled_by(sources.size, at => (sources[at], targets[at]))
}
