// Decides whether the digits are certain, and writes them out.
import ./approximation { Expansion }
import ./number { Number }

spec fn value(digits: [u8]) -> Int {
  last = digits.last() else return 0
  10 * value(digits[..digits.size - 1]) + (last - '0')
}

spec fn ten_to(n: Int) -> Int {
  if n <= 0 { 1 } else { 10 * ten_to(n - 1) }
}

spec fn are_digits(digits: [u8]) -> Bool {
  every digit in digits { '0' <= digit <= '9' }
}

proof fn extremes(digits: [u8]) {
  require are_digits(digits)
  claim 0 <= value(digits) < ten_to(digits.size)
  claim (value(digits) == 0) == every digit in digits { digit == '0' }
  claim (value(digits) == ten_to(digits.size) - 1) == every digit in digits { digit == '9' }

  if not digits.is_empty() { extremes(digits[..digits.size - 1]) }
}

proof fn splits(digits: [u8], kept: Int) {
  require 0 <= kept <= digits.size
  claim value(digits) == value(digits[..kept]) * ten_to(digits.size - kept) + value(digits[kept..])

  if kept < digits.size { splits(digits[..digits.size - 1], kept) }
}

// Every number from value(digits) - 1 up to value(digits) + 2 begins with the same `kept` digits.
spec fn error_fits(digits: [u8], kept: Int) -> Bool {
  unit = ten_to(digits.size - kept)
  value(digits[..kept]) * unit <= value(digits) - 1
    and value(digits) + 2 <= (value(digits[..kept]) + 1) * unit
}

// Returns true if an expansion's error could reach the first `kept` of its digits.
fn straddles_boundary(digits: [u8], kept: Size) -> Bool {
  require kept <= digits.size
  claim if are_digits(digits) { result == not error_fits(digits, kept) }

  guard = digits[kept..]
  proof splits(digits, kept)
  proof if are_digits(digits) { extremes(guard) }
  guard.all(digit => digit == '0') or guard.all(digit => digit == '9')
}

// Returns the constant cut off after `places` places, or none if that isn't certain yet. It's never
// rounded, since then more digits could change the last of these.
pub fn settled(expansion: Expansion, places: Size) -> Text? {
  require places <= expansion.places

  var text = written(expansion.is_negative, expansion.units, expansion.places)
  if not expansion.is_exact and straddles_boundary(text.last_items(expansion.places), places) {
    return none
  }

  text.truncate(text.size - (expansion.places - places))
  finished(text)
}

// Returns the boundary that an unsettled expansion straddles, with no trailing zeros. The constant
// is within 10^-(expansion.places - 1) of it.
pub fn nearby_boundary(expansion: Expansion, places: Size) -> Text {
  boundary = expansion.units.plus(Number(1)).shifted(places - expansion.places)
  var text = written(expansion.is_negative and not boundary.is_zero(), boundary, places)
  while text.last() == '0' { _ = text.pop() }
  finished(text)
}

// Always has a point. The digits are written where they'll stay, except those in front of it.
fn written(is_negative: Bool, units: Number, places: Size) -> List<u8> {
  start = Int(is_negative)
  whole_digits = max(units.digit_count() - places, 1)
  var text = List<u8>.filled(start + whole_digits + 1 + places, 0)
  units.write_digits(edit text[start + 1..])
  text.copy_items(start + 1, start, whole_digits)
  text[start + whole_digits] = '.'
  if is_negative { text[0] = '-' }
  text
}

fn finished(take text: List<u8>) -> Text {
  if text.last() == '.' { _ = text.pop() }
  text.into_text() else panic("digits are text")
}
