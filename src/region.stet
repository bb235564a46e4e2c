// The part of a plate that one transfer draws from or fills.
import ./plate { Format, Well }

// An evenly spaced grid of wells, whose top left one is `first`.
pub type Region { first: Well, rows: Int, columns: Int, spacing: Int = 1 }

pub fn Region.whole(format: Format) -> Region {
  Region { first: Well { row: 0, column: 0 }, rows: format.rows, columns: format.columns }
}

// Reads "B3", "A1:H1", "all" or "quadrant A2". Returns none for other text, and for a region that
// the plate doesn't have.
pub fn Region.parse(text: Str, format: Format) -> Region? {
  lower = text.lower_ascii()
  if lower == "all" { return Region.whole(format) }
  if lower.strip_prefix("quadrant ") is some(corner) {
    return quadrant(try Well.parse(corner.trim()), format)
  }

  (start, end) = text.cut(':')
  first = try Well.parse(start)
  last = try Well.parse(end else start)
  if first.row > last.row or first.column > last.column or not format.has(last) { return none }
  Region { first, rows: last.row - first.row + 1, columns: last.column - first.column + 1 }
}

// A quadrant is every second row and column, so four of them interleave. It's named by its first
// well because the makers of liquid handlers disagree on how to number the four.
fn quadrant(first: Well, format: Format) -> Region? {
  if first.row > 1 or first.column > 1 { return none }
  Region {
    first,
    rows: (format.rows - first.row).ceil_div(2),
    columns: (format.columns - first.column).ceil_div(2),
    spacing: 2,
  }
}

// Lists the wells row by row.
pub fn Region.wells(self) -> List<Well> {
  var wells = List<Well>()
  for row in 0..@rows {
    for column in 0..@columns {
      wells.push(Well {
        row: @first.row + row * @spacing,
        column: @first.column + column * @spacing,
      })
    }
  }

  wells
}

pub fn Region.shape(self) -> Text { "{@rows} x {@columns}" }

// Pairs each source well with the one that it fills. One well may fill any region. Otherwise the
// two must have the same shape, and this returns none if they don't.
pub fn pair_wells(source: Region, target: Region) -> List<(Well, Well)>? {
  sources = source.wells()
  targets = target.wells()
  if sources is [only] { return targets.map(well => (only, well)) }
  if source.rows != target.rows or source.columns != target.columns { return none }
  List.filled_by(sources.size, at => (sources[at], targets[at]))
}
