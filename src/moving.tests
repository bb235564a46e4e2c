test "a file moves only if it's not in its place" {
  file = ResultFile.at("renamed/controls/blank@p@a1.csv") else panic("that's a result")
  expect to_label(file, :blank) is none
  expect to_label(file, :bright)?.to == "renamed/controls/bright@p@a1.csv"
  expect to_label(file, none)?.to == "results/p/a1.csv"
}
