// Finds the number that the reader measured, in one well's file.
import csv
import unicode
import ./numeral
import ./plate { Well }

pub type Reading = Decimal(6)

const separators: [csv.Separator; 3] = [',', ';', '\t']
const signs_and_spaces = ascii_set("+-., \t")

// Whether a file with this extension may hold a reading. Others, such as pictures, aren't opened.
pub fn is_text_extension(extension: Str) -> Bool {
  (before, last) = extension.cut_last('.')
  (last else before) is "csv" | "tsv" | "txt"
}

// The file is either one number, or a table whose header has `column`, after any preamble. The
// table's last row counts, which is the endpoint of a kinetic run. Anything else gives none, since
// a guess at which number is meant could confirm the wrong orientation.
pub fn parse(contents: [u8], column: Str) -> Reading? {
  decoded = contents.utf8_lossy()  // A preamble such as "37 °C" may be in another encoding.
  lines = decoded.trim_prefix("\u{feff}").lines()
  if lines.filter(line => not line.is_blank()) is [only] {
    return if is_named(only, column) { none } else { number(only) }
  }

  for at, line in lines {
    for separator in separators {
      header = cells(line, separator) else continue
      if not header.any(cell => is_named(cell, column)) { continue }
      value = try last_value(header, lines[at + 1..], separator, column)

      // Tables with semicolons come from countries that write a decimal comma.
      return if separator == ';' { number(value.replace(",", ".")) } else { number(value) }
    }
  }

  none
}

// Returns none unless the lines below the header are one table, which runs to the end of the file.
fn last_value(header: [Text], below: [Str], separator: csv.Separator, column: Str) -> Text? {
  index = try place_of(header, column)
  var last: List<Text>? = none, letters: Text? = none, has_ended = false
  var latest_header = copy header
  for line in below {
    if line.is_blank() {
      has_ended = true
      continue
    }

    row = try cells(line, separator)
    if row.size != header.size { return none }
    is_heading = not row.any(cell => starts_with_number(cell))

    // A name such as 486 may be a reading too, so the line's start decides: "#time", but not "#1".
    is_header = last is none
      and row.any(cell => is_named(cell, column))
      and (is_heading or not starts_with_number(skip_symbols(row[0])))
    if is_header {
      // All that's above it was a preamble.
      if place_of(row, column) != index { return none }
      latest_header = row
      letters = none
      has_ended = false
      continue
    }

    caption = row.get(if index == 0 { 1 } else { 0 }) else ""  // The reading may be the only cell.
    if is_heading and last is none {
      // These are units, or else a row such as A01,OVRFLW, which a footer may follow.
      if Well.parse(caption.trim()) is not none { letters = letters_of(caption) }
      continue
    }

    // A footer has a word where the rows above it have a time.
    is_footer = index > 0
      and last is some(above)
      and starts_with_number(above[0])
      and not starts_with_number(row[0])
    if has_ended or is_heading or is_footer { return none }
    own_letters = letters_of(caption)
    if letters is some(usual) and own_letters != usual { return none }
    letters = own_letters
    last = row
  }

  // A header such as 390,486 passes for a row when it's repeated.
  if header.size > 1 and last == latest_header { return none }
  (try last)[index]
}

// The cell's letters, in one case. A number has none, but the digits of P1E01 don't start a number.
fn letters_of(cell: Str) -> Text {
  var letters = "", rest = cell
  while not rest.is_empty() {
    (_, after_number) = numeral.split(skip_symbols(rest))
    (word, after_word) = unicode.split_prefix_where(after_number, is_letter_or_digit)
    for each in word.chars {
      if not each.is_digit() { letters.push_char(unicode.fold_char(each)) }
    }

    rest = after_word
  }

  letters
}

fn skip_symbols(text: Str) -> Str {
  unicode.split_prefix_where(text, each => not is_letter_or_digit(each)).1
}

// A byte in another encoding is decoded as U+FFFD, and may well have been a letter.
fn is_letter_or_digit(character: Char) -> Bool {
  character.is_digit() or unicode.is_letter(character) or character == '\u{fffd}'
}

fn is_named(cell: Str, column: Str) -> Bool { cell.trim().equals_no_case_ascii(column) }

// Returns none unless exactly one cell names the column.
fn place_of(header: [Text], column: Str) -> Int? {
  if header.count(cell => is_named(cell, column)) != 1 { return none }
  header.find_where(cell => is_named(cell, column))
}

// A time or a date counts too.
fn starts_with_number(cell: Str) -> Bool {
  cell.trim_chars(signs_and_spaces).bytes.first() is some(first) and first.is_digit()
}

fn cells(line: Str, separator: csv.Separator) -> List<Text>? {
  rows = csv.rows(line, separator) catch _ { return none }
  rows.first()
}

fn number(text: Str) -> Reading? { Reading.from_float(try text.trim().to_float(), :half_even) }
