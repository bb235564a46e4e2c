test "zero is zero however it's written, with or without a unit" {
  number = each("0", "00", "0.0", "0,0", ".0", "0.", "-0", "0.00E+00", "0.{"0".repeat(40)}")
  expect is_zero(number + each("", " µl", "μL", "\u{a0}nl", "  ul/well", " mm³"))
}

test "no other number is zero, however small" {
  number = each("5", "10", "0.5", "0,5", "05", "-1", "1e-400", "0.{"0".repeat(40)}1")
  expect not is_zero(number + each("", " µl"))
}

test "a cell that isn't one number isn't zero" {
  expect not is_zero(
    each("", "µl", ".", "-", "n/a", "0-5", "0 5", "0/5", "0x5", "0 or 5", "0?", "0.0.0")
  )
}
