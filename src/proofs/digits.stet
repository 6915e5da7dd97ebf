part of digits

proof fn extremes(digits: [u8]) {
  require are_digits(digits)
  claim 0 <= value(digits) < ten_to(digits.size)
  claim (value(digits) == 0) == every digit in digits { digit == '0' }
  claim (value(digits) == ten_to(digits.size) - 1) == every digit in digits { digit == '9' }

  if not digits.is_empty() { extremes(digits[..digits.size - 1]) }
}

proof fn splits(digits: [u8], kept: Int) {
  require 0 <= kept <= digits.size
  claim value(digits) == value(digits[..kept]) * ten_to(digits.size - kept) + value(digits[kept..])

  if kept < digits.size { splits(digits[..digits.size - 1], kept) }
}

proof fn has_no_leading_zero(n: Int, count: Int) {
  require count >= 1, 0 <= n < ten_to(count), count == 1 or n >= ten_to(count - 1)
  claim last_digits(n, count) == decimal(n)
  decreases count

  if count > 1 { has_no_leading_zero(n / 10, count - 1) }
}

proof fn whole_part_fits(n: Int, digit_count: Int, places: Int) {
  spec count = max(digit_count - places, 1)

  require n >= 0, places >= 0, has_digits(n, digit_count)

  claim last_digits(n, count + places) == decimal(n / ten_to(places)) + last_digits(n, places)
  claim decimal(n / ten_to(places)).size == count

  (whole, unit) = (n / ten_to(places), ten_to(places))
  power_of_sum(10, count, places)
  power_grows_with_exponent(10, digit_count, count + places)
  has_no_leading_zero(whole, count)
  numerals.digits_split(n, count, places)
}

proof fn numeral_shortens(is_negative: Bool, units: Int, places: Int, dropped: Int) {
  require units >= 0, places >= 0, dropped >= 0
  claim numeral(is_negative, units, places + dropped)
    == numeral(is_negative, units / ten_to(dropped), places) + last_digits(units, dropped)

  numerals.digits_split(units, places, dropped)
  numerals.drops_digits(units, dropped, places)
}

// Dropping digits from a fraction that's been cut off is the same as cutting it off sooner.
proof fn cuts_sooner(x: Fraction, places: Int, dropped: Int, kept: Int) {
  spec (scaled, unit) = (magnitude(x.above) * ten_to(places + dropped), ten_to(dropped))

  require places >= 0, dropped >= 0, kept * unit * x.below <= scaled < (kept + 1) * unit * x.below

  claim units_of(x, places) == kept
}

proof fn units_shorten(x: Fraction, places: Int, dropped: Int) {
  require places >= 0, dropped >= 0
  claim units_of(x, places) == units_of(x, places + dropped) / ten_to(dropped)

  (units, unit) = (units_of(x, places + dropped), ten_to(dropped))
  cuts_sooner(x, places, dropped, units / unit)
}

proof fn fits_as_a_number(units: Int, places: Int, dropped: Int) {
  require units >= 0, places >= 0, dropped >= 0
  claim error_fits(last_digits(units, places + dropped), places) == is_clear(units, dropped)

  text = last_digits(units, places + dropped)
  numerals.digits_split(units, places, dropped)
  splits(text, places)
  numerals.reads_back(units, dropped)
}

proof fn kept_digits_are_certain(expansion: Expansion, places: Int, x: Fraction) {
  spec (units, dropped) = (expansion.units.value(), expansion.places - places)

  require 0 <= places <= expansion.places, expansion.encloses(x)
  require expansion.is_exact or is_clear(units, dropped)

  claim units >= 0 and units_of(x, places) == units / ten_to(dropped)
  claim expansion.is_negative == (x.above < 0)

  (kept, unit) = (units / ten_to(dropped), ten_to(dropped))
  (low, high) = if expansion.is_exact { (units, units + 1) } else { (units - 1, units + 2) }
  mul_monotonic(kept * unit, low, x.below)
  cuts_sooner(x, places, dropped, kept)
}
