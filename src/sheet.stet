// Reads a CSV file that a person keeps, and says where it's wrong.
import csv
import unicode

pub data Mistake { file: Text, line: Int, message: Text }

pub Mistake is Shown {
  fn text(self) -> Text { "{@file}, line {@line}: {@message}" }
}

pub type Row { file: Text, pub readonly line: Int, cells: Map<Text, Text> }

// A column that the file doesn't have reads as empty.
pub fn Row.cell(self, column: Str) -> Str { @cells.get(column) else "" }

pub fn Row.mistake(self, message: Str) -> Mistake { Mistake { file: @file, line: @line, message } }

// Returns the names in the header, trimmed and in lower case. `file` is only for messages.
pub fn columns(file: Str, text: Str, required_columns: [Str]) -> List<Text> {
  open(file, text, required_columns).names
}

// Returns the rows that aren't blank, with their cells trimmed.
pub fn rows(file: Str, text: Str, required_columns: [Str]) -> List<Row> {
  var reader = open(file, text, required_columns), found = List<Row>()
  while reader.next() catch e { fail damaged(file, e) } {
    var cells = Map<Text, Text>()
    for at, name in reader.names { cells[name] = unicode.trim(reader.row[at]) }
    if cells.any((_, cell) => not cell.is_empty()) {
      found.push(Row { file, line: reader.line, cells })
    }
  }

  found
}

fn open(file: Str, text: Str, required_columns: [Str]) -> csv.Reader {
  var reader = csv.named_reader(text, csv.guess_separator(text)) catch e { fail damaged(file, e) }
  reader.rename_columns(name => name.trim().lower_ascii()) catch e { fail damaged(file, e) }
  for column in required_columns {
    if not reader.names.has(column) {
      fail Mistake { file, line: 1, message: "there's no column named {column}" }
    }
  }

  reader
}

fn damaged(file: Str, problem: csv.ParseError) -> Mistake {
  Mistake { file, line: problem.line, message: "{problem.kind.message()}" }
}
