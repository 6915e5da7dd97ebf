// Decides whether the digits are certain, and writes them out.
part proofs/digits

import ./approximation { Expansion }
import ./exact { cancels, cancels_strictly, has_digits, magnitude, ten_to }
import ./fraction { Fraction }
import ./number { Number }
import ./numerals { last_digits }

// The magnitude of x, times 10^places and rounded down.
spec fn units_of(x: Fraction, places: Int) -> Int {
  claim result >= 0

  magnitude(x.above) * ten_to(places) / x.below
}

// units * 10^-places, with a point even if nothing follows it.
spec fn numeral(is_negative: Bool, units: Int, places: Int) -> [u8] {
  opaque

  require units >= 0

  sign: [u8] = if is_negative { "-" } else { "" }
  sign + decimal(units / ten_to(places)) + "." + last_digits(units, places)
}

// What's to be printed for x: its sign and its true digits, cut off after `places` places.
pub spec fn cut_off(x: Fraction, places: Int) -> [u8] {
  opaque
  text = numeral(x.above < 0, units_of(x, places), places)
  if places > 0 { text } else { text[..text.size - 1] }
}

pub proof fn more_digits_keep_the_earlier(x: Fraction, places: Int, more: Int) {
  require 0 <= places <= more
  claim cut_off(x, places).is_prefix_of(cut_off(x, more))

  units_shorten(x, places, more - places)
  numeral_shortens(x.above < 0, units_of(x, more), places, more - places)
}

spec fn value(digits: [u8]) -> Int { value_of_digits(digits, 10) }

spec fn are_digits(digits: [u8]) -> Bool {
  every digit in digits { '0' <= digit <= '9' }
}

// Every number from value(digits) - 1 up to value(digits) + 2 begins with the same `kept` digits.
spec fn error_fits(digits: [u8], kept: Int) -> Bool {
  unit = ten_to(digits.size - kept)
  value(digits[..kept]) * unit <= value(digits) - 1
    and value(digits) + 2 <= (value(digits[..kept]) + 1) * unit
}

// Returns true if an expansion's error could reach the first `kept` of its digits.
fn straddles_boundary(digits: [u8], kept: Size) -> Bool {
  require kept <= digits.size
  claim if are_digits(digits) { result == not error_fits(digits, kept) }

  extra = digits[kept..]
  proof splits(digits, kept)
  proof if are_digits(digits) { extremes(extra) }
  extra.all(digit => digit == '0') or extra.all(digit => digit == '9')
}

// Dropping this many digits leaves the same of every number from units - 1 up to units + 2.
spec fn is_clear(units: Int, dropped: Int) -> Bool {
  1 <= units % ten_to(dropped) <= ten_to(dropped) - 2
}

pub spec fn is_certain(expansion: Expansion, places: Int) -> Bool {
  expansion.is_exact or is_clear(magnitude(expansion.units.value()), expansion.places - places)
}

// Returns the constant cut off after `places` places, or none if that isn't certain yet. It's never
// rounded, since then more digits could change the last of these.
pub fn settled(expansion: Expansion, places: Size) -> Text? {
  require places <= expansion.places

  // Wherever the constant is within the error bound, these are its digits.
  claim if result is some(text) {
    every x: Fraction {
      if expansion.encloses(x) { text == cut_off(x, places) }
    }
  }

  // They're only held back if that bound straddles a boundary.
  claim (result is not none) == is_certain(expansion, places)

  spec (units, dropped) = (magnitude(expansion.units.value()), expansion.places - places)
  var text = written(expansion.is_negative, expansion.units, expansion.places)
  prove text.last_items(expansion.places) == last_digits(units, expansion.places)
  proof fits_as_a_number(units, places, dropped)
  if not expansion.is_exact and straddles_boundary(text.last_items(expansion.places), places) {
    return none
  }

  text.truncate(text.size - (expansion.places - places))
  proof numeral_shortens(expansion.is_negative, units, places, dropped)
  prove every x: Fraction {
    if expansion.encloses(x) { text == numeral(x.above < 0, units_of(x, places), places) }
  } by {
    kept_digits_are_certain(expansion, places, x)
  }

  finished(text)
}

// Returns the boundary that an unsettled expansion straddles, with no trailing zeros. The constant
// is within 10^-(expansion.places - 1) of it.
pub fn nearby_boundary(expansion: Expansion, places: Size) -> Text {
  boundary = expansion.units.plus(Number(1)).times_ten_to(places - expansion.places)
  var text = written(expansion.is_negative and not boundary.is_zero(), boundary, places)
  while text.last() == '0' { _ = text.pop() }
  finished(text)
}

// Writes units * 10^-places, with a point even if nothing follows it. The digits go straight to
// where they'll stay, except those in front of the point, which move left to make room for it.
fn written(is_negative: Bool, units: Number, places: Size) -> List<u8> {
  claim result == numeral(is_negative, magnitude(units.value()), places)

  start = Int(is_negative)
  whole_digits = max(units.digit_count() - places, 1)
  proof whole_part_fits(magnitude(units.value()), units.digit_count(), places)
  var text = List<u8>.filled(start + whole_digits + 1 + places, 0)
  units.write_digits(edit text[start + 1..])
  text.copy_items(start + 1, start, whole_digits)
  text[start + whole_digits] = '.'
  if is_negative { text[0] = '-' }
  text
}

fn finished(take text: List<u8>) -> Text {
  if text.last() == '.' { _ = text.pop() }
  text.into_text() else panic("digits are text")
}
