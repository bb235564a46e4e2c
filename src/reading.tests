test "a file may be one number" {
  expect parse("0.052\r\n", "reading") == 0.052
  expect parse("\u{feff}-1.5E+04", "reading") == -15_000
}

test "a table gives the last value of its column" {
  expect parse("time,Reading,temp\n0,0.1,37\n60,0.93,37\n\n", "reading") == 0.93
  expect parse("Reader \"X\n\ntime\tOD405\n0\t0.25\n", "od405") == 0.25
  expect parse("time;reading\n0;1,25\n", "reading") == 1.25
  expect parse("reading\n7\n", "reading") == 7
  expect parse(concat(["37 ", [0xb0], "C\nreading\n7\n"]), "reading") == 7
}

test "units, overflows and a preamble that names the column don't hide the endpoint" {
  expect parse("time,reading\ns,AU\n00:00,OVRFLW\n00:30,\n01:00,-.5\n", "reading") == -0.5
  expect parse("reading,time\n0.9,0\nOVRFLW,30\n0.25,60\n", "reading") == 0.25
  expect parse("Label,OD405\n\ntime,OD405\n0,0.25\n", "od405") == 0.25
  expect parse("well,reading\nA01,0.1\nA01,0.25\n", "reading") == 0.25
  expect parse("time,450\n450,0.1\n900,0.25\n", "450") == 0.25
}

test "a doubtful file has no reading" {
  text = each(
    "",
    "OVRFLW",
    "NaN",
    "inf",
    "1e30",
    "0,93",
    "1\n2",
    "time,od\n0,1",
    "note\ntime,reading",
    "time,reading\n0,1\n60,",
    "time,reading\n0,0,93",
    "time,reading\n0,1\nend of run",
    "time;reading\n0;1.234,5",
    "time,reading\n\nGain,50",
    "well,reading\nA01,1\n\nGain,50",
    "well,reading\nA01,1\nwell,temperature\nA01,37",
    "Reading,top\n#1,reading\n1,2",
  )
  expect parse(text, "reading") is none
}

test "only text files are opened" {
  expect is_text_extension(each("csv", "tsv", "txt", "raw.csv"))
  expect not is_text_extension(each("png", "csv.gz", ""))
}

type Preamble = blank_line | title | setting | column_as_key | column_as_value
type Trailer = blank_line | remark | summary | other_table | second_read
type Layout = time_first | reading_first | reading_twice

// A reader's file, in which only the reading's own cells have a number below 1.
data Export {
  preamble: List<Preamble>,
  layout: Layout,
  has_units: Bool,
  earlier: List<u8?>,  // none is an overflow
  endpoint: u8?,
  trailer: List<Trailer>,
}

fn Export.lines(self) -> List<Text> {
  var lines = @preamble.map(line => Text(match line {
    :blank_line => ""
    :title => "Reader 2"
    :setting => "Gain,50"
    :column_as_key => "Reading,1"
    :column_as_value => "Mode,Reading"
  }))

  header = @row(if @layout is :reading_twice { "Reading" } else { "time" }, "reading")
  lines.push(header)
  if @has_units { lines.push(@row("s", "AU")) }
  for at, value in @earlier + [@endpoint] { lines.push(@row("{at + 1}", cell(value))) }
  lines + @trailer.map(part => match part {
    :blank_line => ""
    :remark => "end of run"
    :summary => "Well number,3"
    :other_table => "time,temperature\n60,37"
    :second_read => "{header}\n{@row("60", "2")}"
  })
}

fn Export.row(self, time: Str, value: Str) -> Text {
  if @layout is :reading_first { "{value},{time}" } else { "{time},{value}" }
}

fn cell(value: u8?) -> Text { value.map(digits => "0.{digits}") else "OVRFLW" }

// Whether the file has one table, and names the column nowhere else.
fn Export.is_plain(self) -> Bool {
  @preamble.all(line => line is :blank_line | :title | :setting)
    and @layout is not :reading_twice
    and @trailer.all(part => part is :blank_line)
}

fn Export.check(self, separator: Str) {
  found = parse(@lines().join("\n").replace(",", separator), "reading")
  if found is not none or @is_plain() { expect found == parse(cell(@endpoint), "reading") }
}

test "whatever surrounds the table, the reading is its endpoint or none" (export: Export) {
  for separator in [",", ";", "\t"] { export.check(separator) }
}

// Long drawn lists nearly always have some line that leaves the file unread.
test "the same holds for every short preamble and trailer" {
  for preamble in up_to_two(Preamble.all) {
    for trailer in up_to_two(Trailer.all) {
      for layout in Layout.all {
        for has_units in [false, true] {
          for endpoint in [u8.of(7), none] {
            Export { preamble, layout, has_units, earlier: [], endpoint, trailer }.check(",")
          }
        }
      }
    }
  }
}

fn up_to_two<T: Copy>(items: [T]) -> List<List<T>> {
  var lists: List<List<T>> = [[]]
  for first in items {
    lists.push([first])
    for second in items { lists.push([first, second]) }
  }

  lists
}

// What a line may have beside its reading. Those in one group have the same letters.
const caption_groups: List<List<Text>> = [
  ["0", "60", "-1.5", "6E+01", "6e1", "6.E-01", "00:01:00"],
  ["0 s", "60s", "1.5 S", "6E+01 s"],
  ["5 µs", "10 ΜS"],
  ["1 SE", "2se"],
  ["1 ES", "2es"],
  ["1e", "2 E", "3e+"],
  ["A01", "a1", " A 2"],
  ["P1"],
  ["P1E01", "P1-E02"],
  ["CV%", "%CV", "c.v."],
  ["95% CI"],
  ["Ø", "ø"],
  ["平均"],
]

// A table of three columns, whose readings count its lines and are in the column at `place`.
fn captioned_table(captions: [Text], place: Int, has_units: Bool, separator: Str) -> Text {
  var lines: List<(Text, Text, Text)> = [("what", "temperature", "reading")]
  if has_units { lines.push(("min", "°C", "AU")) }
  for at, caption in captions { lines.push((caption, "37{" C".repeat(at % 2)}", "{at + 1}")) }
  lines
    .map(((first, second, value)) => {
      var row: List<Text> = [first, second]
      row.insert(place, value)
      row.join(separator)
    })
    .join("\n")
}

test "a table is read just if its lines have the same letters, wherever the odd one is" {
  (place, separator, has_units) = (each(0..3), each(",", ";", "\t"), each(false, true))
  for group in caption_groups {
    for usual in group {
      for odd in caption_groups.flat_map(others => others) {
        for odd_at in 0..3 {
          captions = List.filled_by(3, at => if at == odd_at { odd } else { usual })
          text = captioned_table(captions, place, has_units, separator)
          expected: Reading? = if group.has(odd) { 3 } else { none }
          expect parse(text, "reading") == expected
        }
      }
    }
  }
}

test "a footer isn't read under a well's row that has no number, or in another encoding" {
  missing = each("OVRFLW", "")
  expect parse("well,reading\nA01,{missing}\nCV%,1.2\n", "reading") is none
  expect parse("well,reading\nA01,{missing}\nA01,2\n", "reading") == 2
  expect parse(concat(["reading;time\n2;60\n1,2;", [0xd8]]), "reading") is none
  expect parse("reading;time\n0;0\n2;6,0E+01\n", "reading") == 2
}

test "a footer that has the rows' letters is known by having no time" {
  rows = each("60,2\n,1.2", "60,2\n%,1.2", "60 s,2\ns,1.2")
  expect parse("time,reading\n{rows}", "reading") is none
}

// A header of three columns, which has the wanted name at `place`.
data Header { corner: Text, place: Int }

fn Header.line(self, wanted: Str, other: Str) -> Text {
  if @place == 1 { "{@corner},{wanted},{other}" } else { "{@corner},{other},{wanted}" }
}

test "whatever the columns are named and wherever a file ends, no header or other column is read" {
  (name, other) = (each("486", "OD486", "486 nm"), each("390", "OD390"))
  (separator, gap) = (each(",", ";", "\t"), each("\n", "\n\n"))
  headers = ["time", "λ", "\"read\"", " t0", "", "#", "[s]"].flat_map(
    corner => [1, 2].map(place => Header { corner, place })
  )
  for preamble in up_to_two(headers) {
    for header in headers {
      var text = (preamble + [header]).map(line => line.line(name, other)).join(gap)
      expect parse(text.replace(",", separator), name) is none

      // The row has its header's letters, so that the rule for footers plays no part.
      row = Header { corner: "1 {header.corner.replace("\"", "")}", place: header.place }
      text += "\n{row.line("2", "0.1")}"
      expected: Reading? = if preamble.all(line => line.place == header.place) { 2 } else { none }
      expect parse(text.replace(",", separator), name) == expected
    }
  }
}

test "a header that starts with a number isn't read when it's alone or repeated" {
  expect parse(each("486\n", "486,time\n486,time", "390,486\n0.1,2\n390,486"), "486") is none
}

test "a row may hold the number that names the column" {
  expect parse("time,486\n{each("60", "-5", ".5", "#1", "486")},486", "486") == 486
  expect parse(each("well,486\nA01,2\nA01,486", "486,well\n486,A01", "486\n486"), "486") == 486
}

test "a well's name in the preamble isn't a row" {
  expect parse("Wavelength,486\nA01,WT\ntime,486\n60,2", "486") == 2
}

test "a second header isn't read when it's repeated, even if it has the rows' letters" {
  expect parse("Wavelength,486\ncycle,486\ncycle 1,2\ncycle,486", "486") is none
}
