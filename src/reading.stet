// Finds the number that the reader measured, in one well's file.
import csv

pub type Reading = Decimal(6)

const separators: [csv.Separator; 3] = [',', ';', '\t']

// Whether a file with this extension may hold a reading. Others, such as pictures, aren't opened.
pub fn is_text_extension(extension: Str) -> Bool {
  (before, last) = extension.cut_last('.')
  (last else before) is "csv" | "tsv" | "txt"
}

// The file is either one number, or a table whose header has `column`, after any preamble. The
// table's last row counts, which is the endpoint of a kinetic run. Anything else gives none, since
// a guess at which number is meant could confirm the wrong orientation.
pub fn parse(contents: [u8], column: Str) -> Reading? {
  decoded = contents.utf8_lossy()  // A preamble such as "37 °C" may be in another encoding.
  lines = decoded.trim_prefix("\u{feff}").lines().filter(line => not line.is_blank())
  if lines is [only] { return number(only) }
  for at, line in lines {
    for separator in separators {
      header = cells(line, separator) else continue
      index = header.find_where(name => name.trim().equals_no_case_ascii(column)) else continue
      var last: List<Text>? = none
      for row_text in lines[at + 1..] {
        row = try cells(row_text, separator)
        if row.size != header.size { return none }
        last = row
      }

      // Tables with semicolons come from countries that write a decimal comma.
      value = (try last)[index]
      return if separator == ';' { number(value.replace(",", ".")) } else { number(value) }
    }
  }

  none
}

fn cells(line: Str, separator: csv.Separator) -> List<Text>? {
  rows = csv.rows(line, separator) catch _ { return none }
  rows.first()
}

fn number(text: Str) -> Reading? { Reading.from_float(try text.trim().to_float(), :half_even) }
