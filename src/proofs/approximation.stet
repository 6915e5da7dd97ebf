part of approximation

// Rounding both parts to a multiple of `unit` moves a/b by at most 1.04 max(1, |a/b|) over what's
// left of b.
proof fn rounding_is_small(a: Int, b: Int, c: Int, d: Int, unit: Int, size: Int, scale: Int) {
  require unit >= 1, size >= 1, scale >= 1
  require 100 * magnitude(a - unit * c) < 52 * unit, 100 * magnitude(b - unit * d) < 52 * unit
  require magnitude(a) <= size * magnitude(b), magnitude(b) >= 10 * size * scale * unit
  claim d != 0 and magnitude(c * b - a * d) * scale <= magnitude(d) * magnitude(b)

  (r, s, gap) = (a - unit * c, b - unit * d, magnitude(c * b - a * d))

  // The fractions differ only by what was rounded off.
  prove unit * (c * b - a * d) == a * s - r * b
  products_are_ordered(s, unit, a, size * magnitude(b))
  products_are_ordered(r, unit, b, size * magnitude(b))
  prove gap * unit <= 2 * size * magnitude(b) * unit
  prove magnitude(unit * d) == unit * magnitude(d)
  mul_monotonic(gap, 2 * size * magnitude(b), scale)
}

proof fn enough_is_left(a: Int, b: Int, a_digits: Int, b_digits: Int, accuracy: Int, dropped: Int) {
  spec whole_digits = max(a_digits - b_digits + 1, 0)

  require has_digits(a, a_digits), has_digits(b, b_digits), b != 0, accuracy >= 0, dropped >= 0
  require digits_per_piece * dropped + accuracy + whole_digits + 3 <= b_digits

  claim magnitude(a) <= ten_to(whole_digits) * magnitude(b)
  claim magnitude(b) >= 10 * ten_to(whole_digits) * ten_to(accuracy + 1) * base.power(dropped)

  power_of_sum(10, whole_digits, b_digits - 1)
  power_grows_with_exponent(10, a_digits, whole_digits + b_digits - 1)

  pieces.base_is_ten_to_six(dropped)
  power_of_sum(10, whole_digits, accuracy + 1)
  power_of_sum(10, whole_digits + accuracy + 1, digits_per_piece * dropped)
  power_grows_with_exponent(
    10,
    whole_digits + accuracy + 2 + digits_per_piece * dropped,
    b_digits - 1,
  )
}

// A fraction's own error is a tenth of what's allowed, and trimming adds another.
proof fn two_tenths(short: Fraction, long: Fraction, x: Fraction, own: Int, accuracy: Int) {
  require short.is_within(long, 1, accuracy + 1), long.is_within(x, 1, own), own > accuracy >= 0
  claim short.is_within(x, 2, accuracy + 1) and short.is_within(x, 1, accuracy)

  fraction.holds_for_fewer_places(long, x, own, accuracy + 1)
  fraction.errors_add_up(short, long, x, 1, 1, accuracy + 1)
}

// Cutting a fraction off loses less than a unit, and its own error is less than another.
proof fn quotient_encloses(expansion: Expansion, a: Int, b: Int, x: Fraction) {
  spec (units, scale) = (expansion.units.value(), ten_to(expansion.places))

  require b != 0, expansion.is_negative == (a * b < 0)
  require division.is_quotient(units, magnitude(a) * scale, magnitude(b))
  require over(a, b).is_within(x, if expansion.is_exact { 0 } else { 2 }, expansion.places + 1)

  claim expansion.encloses(x)

  above = if expansion.is_negative { -x.above } else { x.above }
  (top, bottom) = (magnitude(a), magnitude(b))
  prove over(a, b).above == if expansion.is_negative { -top } else { top }
  prove over(a, b).gap(x) == magnitude(top * x.below - above * bottom)
  mul_monotonic(units * bottom, top * scale, x.below)
  mul_monotonic(top * scale + 1, (units + 1) * bottom, x.below)
  if expansion.is_exact {
    prove top * x.below == above * bottom
    cancels(units * x.below, above * scale, bottom)
    cancels_strictly(above * scale, (units + 1) * x.below, bottom)
  } else {
    prove magnitude(top * x.below - above * bottom) * scale < bottom * x.below
    cancels_strictly((units - 1) * x.below, above * scale, bottom)
    cancels_strictly(above * scale, (units + 2) * x.below, bottom)
  }
}

pub proof fn is_near_to_fewer_places(near: Approximation, x: Fraction, places: Int) {
  require near.is_near(x), 0 <= places <= (near.accuracy else places)
  claim near.fraction().is_within(x, 1, places)

  if near.accuracy is some(own) {
    fraction.holds_for_fewer_places(near.fraction(), x, own, places)
  }
}
