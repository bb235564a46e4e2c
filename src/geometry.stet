// The geometry of plates: their sizes, the names of their wells, and what turning one around does.

// The standard plates.
pub table Format | rows: Int | columns: Int {
  wells_6        | 2         | 3
  wells_12       | 3         | 4
  wells_24       | 4         | 6
  wells_48       | 6         | 8
  wells_96       | 8         | 12
  wells_384      | 16        | 24
  wells_1536     | 32        | 48
}

// Both count from 0, and cover the largest plate.
pub type Row = Int where 0 <= it < 32
pub type Column = Int where 0 <= it < 48

pub data Well { row: Row, column: Column }

pub Well is Ordered

// A well on a particular plate.
pub data Spot { plate: Text, well: Well }

pub Spot is Ordered

pub fn Format.well_count(self) -> Int { @rows * @columns }

pub fn Format.with_well_count(count: Int) -> Format? {
  Format.all.first_where(format => format.well_count() == count)
}

pub fn Format.has(self, well: Well) -> Bool { well.row < @rows and well.column < @columns }

// Returns the well that takes this one's place when the plate is turned by 180 degrees.
pub fn Format.opposite(self, well: Well) -> Well {
  require @has(well)

  claim result.row + well.row == @rows - 1 and result.column + well.column == @columns - 1

  Well { row: @rows - 1 - well.row, column: @columns - 1 - well.column }
}

// Reads a name such as "B3", "b03" or "AF48". The rows after Z are AA to AF.
pub fn Well.parse(text: Str) -> Well? {
  (row, digits) = match text.upper_ascii().bytes {
    ['A', second, ..] if second.is_letter() => (26 + Int(second) - Int('A'), text.bytes[2..])
    [first, ..] if first.is_letter() => (Int(first) - Int('A'), text.bytes[1..])
    else => return none
  }

  number = try digits.parse_digits(10)
  Well { row: try Row.of(row), column: try Column.of(number - 1) }
}

pub Well is Shown {
  fn text(self) -> Text {
    prefix = if @row < 26 { "" } else { "A" }
    "{prefix}{Char(u8(Int('A') + @row % 26))}{(@column + 1).zero_pad(2)}"
  }
}

pub Spot is Shown {
  fn text(self) -> Text { "{@plate} {@well}" }
}
