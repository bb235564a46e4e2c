// Tells a number from the letters that follow it.

const signs = ascii_set("+-")
const digits = ascii_set("0123456789")
const digits_and_points = ascii_set("0123456789.,")

// Returns the number that the text starts with, which may be empty, and the rest. An E is only part
// of it if an exponent follows, as in 6E+01 but not in 6EU.
pub fn split(text: Str) -> (Str, Str) {
  var end = text.bytes.skip(text.bytes.skip(0, signs), digits_and_points)
  if text[..end].find_in(digits) is none { return ("", text) }
  if text.get(end) is some('e' | 'E') {
    exponent_start = text.bytes.skip(end + 1, signs)
    exponent_end = text.bytes.skip(exponent_start, digits)
    if exponent_end > exponent_start { end = exponent_end }
  }

  (text[..end], text[end..])
}
