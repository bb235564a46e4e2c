// Reads the volume that a dispenser logged for a transfer.
import unicode
import ./numeral

// Reading one never rounds, so no small volume is taken for zero.
type Amount = Decimal(0)

// Whether the cell is the number zero, with a decimal point or comma, and perhaps a unit.
pub fn is_zero(cell: Str) -> Bool {
  (number, rest) = numeral.split(cell)
  Amount.read(number.replace(",", ".")) == 0 and is_unit_or_empty(unicode.trim(rest))
}

// A unit is one word, which starts with a letter and has no digits.
fn is_unit_or_empty(text: Str) -> Bool {
  letters = text.char_list()
  first = letters.first() else return true
  unicode.is_letter(first) and not letters.any(letter => letter.is_digit() or letter.is_space())
}
