test "a file may be one number" {
  expect parse("0.052\r\n", "reading") == 0.052
  expect parse("\u{feff}-1.5E+04", "reading") == -15_000
}

test "a table gives the last value of its column" {
  expect parse("time,Reading,temp\n0,0.1,37\n60,0.93,37\n\n", "reading") == 0.93
  expect parse("Reader \"X\n\ntime\tOD405\n0\t0.25\n", "od405") == 0.25
  expect parse("time;reading\n0;1,25\n", "reading") == 1.25
  expect parse("reading\n7\n", "reading") == 7
  expect parse(concat(["37 ", [0xb0], "C\nreading\n7\n"]), "reading") == 7
}

test "a doubtful file has no reading" {
  text = each(
    "",
    "OVRFLW",
    "NaN",
    "inf",
    "1e30",
    "0,93",
    "1\n2",
    "time,od\n0,1",
    "note\ntime,reading",
    "time,reading\n0,1\n60,",
    "time,reading\n0,0,93",
    "time,reading\n0,1\nend of run",
    "time;reading\n0;1.234,5",
  )
  expect parse(text, "reading") is none
}

test "only text files are opened" {
  expect is_text_extension(each("csv", "tsv", "txt", "raw.csv"))
  expect not is_text_extension(each("png", "csv.gz", ""))
}
