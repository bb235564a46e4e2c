// Finds the number that the reader measured, in one well's file.
import csv
import unicode
import ./geometry { Well }
import ./numeral

pub type Reading = Decimal(6)

const separators: [csv.Separator; 3] = [',', ';', '\t']
const signs_and_spaces = ascii_set("+-., \t")

// Whether a file with this extension may hold a reading. Others, such as pictures, aren't opened.
pub fn is_text_extension(extension: Str) -> Bool {
  (before, last) = extension.cut_last('.')
  (last else before) is "csv" | "tsv" | "txt"
}

// The file is either one number, or a table whose header has `column`, after any preamble. The
// table's last row counts, which is the endpoint of a kinetic run. Anything else gives none, since
// a guess at which number is meant could confirm the wrong orientation.
pub fn parse(contents: [u8], column: Str) -> Reading? {
  decoded = contents.utf8_lossy()  // A preamble such as "37 °C" may be in another encoding.
  lines = decoded.trim_prefix("\u{feff}").lines()
  if lines.filter(line => not line.is_blank()) is [only] {
    return if is_named(only, column) { none } else { number(only) }
  }

  for at, line in lines {
    for separator in separators {
      header = cells(line, separator) else continue
      if not header.any(cell => is_named(cell, column)) { continue }
      value = try last_value(header, lines[at + 1..], separator, column)

      // Tables with semicolons come from countries that write a decimal comma.
      return if separator == ';' { number(value.replace(",", ".")) } else { number(value) }
    }
  }

  none
}

// Returns none unless the lines below the header are one table, which runs to the end of the file.
fn last_value(header: [Text], below: [Str], separator: csv.Separator, column: Str) -> Text? {
  columns = Columns {
    separator,
    count: header.size,
    name: column,
    place: try place_of(header, column),
  }

  end = try below.find_last_where(line => not line.is_blank())
  (head, start) = try columns.read_head(header, below)
  if head.has_gap_below { return none }
  last = try columns.last_row(below[start..end + 1], head.well_letters)
  if head.is_repeated_by(last) { none } else { last[columns.place] }
}

// How a table's lines divide into cells, and the name and place of the reading's column.
data Columns { separator: csv.Separator, count: Int, name: Str, place: Int }

fn Columns.split(self, line: Str) -> List<Text>? {
  row = try cells(line, @separator)
  if row.size == @count { row } else { none }
}

// The first cell outside the reading's column, or nothing if that's the only one.
fn Columns.caption(self, row: [Text]) -> Str {
  row.get(if @place == 0 { 1 } else { 0 }) else ""
}

// The last header above a table's rows, and what lies between it and them.
data Head {
  header: List<Text>,
  has_gap_below: Bool = false,
  // A line such as A01,OVRFLW is skipped as units, but may be a row, so the rows need its letters.
  well_letters: Text? = none,
}

// A header such as 390,486 passes for a row when it's repeated.
fn Head.is_repeated_by(self, row: [Text]) -> Bool { row.size > 1 and row == @header }

// Reads past further headers and units. Also returns the index of the first row, if there is one.
fn Columns.read_head(self, header: [Text], below: [Str]) -> (Head, Int)? {
  var head = Head { header }
  for at, line in below {
    if line.is_blank() {
      head.has_gap_below = true
      continue
    }

    row = try @split(line)
    if @is_header(row) {
      if place_of(row, @name) != @place { return none }
      head = Head { header: row }  // All that's above it was a preamble.
    } else if has_number(row) {
      return (head, at)
    } else if Well.parse(@caption(row).trim()) is not none {
      head.well_letters = letters_of(@caption(row))
    }
  }

  none
}

// A name such as 486 may be a reading too, so the line's start decides: "#time", but not "#1".
fn Columns.is_header(self, row: [Text]) -> Bool {
  row.any(cell => is_named(cell, @name))
    and not (has_number(row) and starts_with_number(skip_symbols(row[0])))
}

// Returns none unless each line is a row: it has a number, and is no footer to the one above.
fn Columns.last_row(self, lines: [Str], well_letters: Text?) -> List<Text>? {
  var last = try @split(lines[0])
  letters = letters_of(@caption(last))
  if well_letters is some(needed) and letters != needed { return none }
  for line in lines[1..] {
    row = try @split(line)
    is_footer = letters_of(@caption(row)) != letters or @drops_leading_number(last, row)
    if is_footer or not has_number(row) { return none }
    last = row
  }

  last
}

// Finds the footers that have the rows' letters but no time, as ",1.2" does below "60,2", and
// "s,1.2" below "60 s,2". A reading in the first column doesn't count, since any row's may
// overflow.
fn Columns.drops_leading_number(self, above: [Text], row: [Text]) -> Bool {
  @place > 0 and starts_with_number(above[0]) and not starts_with_number(row[0])
}

fn has_number(row: [Text]) -> Bool { row.any(cell => starts_with_number(cell)) }

// The cell's letters, in one case. A number has none, but the digits of P1E01 don't start a number.
fn letters_of(cell: Str) -> Text {
  var letters = "", rest = cell
  while not rest.is_empty() {
    (_, after_number) = numeral.split(skip_symbols(rest))
    (word, after_word) = unicode.split_prefix_where(after_number, is_letter_or_digit)
    for each in word.chars {
      if not each.is_digit() { letters.push_char(unicode.fold_char(each)) }
    }

    rest = after_word
  }

  letters
}

fn skip_symbols(text: Str) -> Str {
  unicode.split_prefix_where(text, each => not is_letter_or_digit(each)).1
}

// A byte in another encoding is decoded as U+FFFD, and may well have been a letter.
fn is_letter_or_digit(character: Char) -> Bool {
  character.is_digit() or unicode.is_letter(character) or character == '\u{fffd}'
}

fn is_named(cell: Str, column: Str) -> Bool { cell.trim().equals_no_case_ascii(column) }

// Returns none unless exactly one cell names the column.
fn place_of(header: [Text], column: Str) -> Int? {
  if header.count(cell => is_named(cell, column)) != 1 { return none }
  header.find_where(cell => is_named(cell, column))
}

// A time or a date counts too.
fn starts_with_number(cell: Str) -> Bool {
  cell.trim_chars(signs_and_spaces).bytes.first() is some(first) and first.is_digit()
}

fn cells(line: Str, separator: csv.Separator) -> List<Text>? {
  rows = csv.rows(line, separator) catch _ { return none }
  rows.first()
}

fn number(text: Str) -> Reading? { Reading.from_float(try text.trim().to_float(), :half_even) }
