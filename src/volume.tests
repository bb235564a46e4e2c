test "zero is zero however it's written, with or without a unit" {
  number = each("0", "00", "0.0", "0,0", ".0", "0.", "-0", "0.00E+00", "0.{"0".repeat(40)}")
  expect is_zero(number + each("", " µl", "μL", "\u{a0}nl", "  ul/well", " mm³"))
}

test "no other number is zero, however small" {
  number = each("5", "10", "0.5", "0,5", "05", "-1", "1e-400", "0.{"0".repeat(40)}1")
  expect not is_zero(number + each("", " µl"))
}

test "whatever letter a unit starts with, the number alone decides" {
  (gap, ending) = (each("", " "), each("", "U", "e", "E-q", ".u.", "+", "/ml"))
  for code in 0..0x500 {
    letter = Char.of(u32(code)) else panic("these are all characters")
    if not unicode.is_letter(letter) { continue }
    unit = "{gap}{letter}{ending}"
    for zero in ["0", "0.", "-0,0", "0e0", "0.00E+00"] { expect is_zero(zero + unit) }
    for other in ["", "5", "0.5", "1e-9", "0.01E+02"] { expect not is_zero(other + unit) }
  }
}

test "a cell that isn't one number isn't zero" {
  expect not is_zero(
    each("", "µl", ".", "-", "n/a", "0-5", "0 5", "0/5", "0x5", "0 or 5", "0?", "0.0.0")
  )
}
