// Rounds a number to a float, and decides whether all of an interval rounds to the same one.
part proofs/rounding

import big { Integer }
import ./exact { sign_of, two_to }
import ./float { Float, Format, Magnitude }
import ./fraction { Fraction }
import ./interval { Interval }
import ./rational { Rational }

pub type Mode = nearest | zero | up | down

// What a mode does to a magnitude. The magnitudes that round to a float end `reach` half ulps
// above it.
table Direction | rounding: Round | reach: Int {
  nearest       | :half_even      | 1
  inward        | :floor          | 2
  outward       | :ceiling        | 0
}

table direction_of(mode: Mode, is_negative: Bool) -> Direction {
  :nearest | _     => :nearest
  :up      | false => :outward
  :down    | true  => :outward
  _        | _     => :inward
}

// x rounds to this float. It's said by where x lies among the float's neighbors, and not by how
// it's found.
pub spec fn is_rounding(found: Float, x: Fraction, format: Format, mode: Mode) -> Bool {
  opaque
  is_outward = if x.above < 0 { mode is :down } else { mode is :up }
  direction: Direction = if mode is :nearest {
    :nearest
  } else if is_outward {
    :outward
  } else {
    :inward
  }

  found.is_negative == (x.above < 0) and stands_for(found.magnitude, x.abs(), format, direction)
}

// A directed mode never lands on the wrong side of a number, and the nearest float is never more
// than half an ulp from it.
pub proof fn never_strays(found: Float, x: Fraction, format: Format, mode: Mode) {
  require is_rounding(found, x, format, mode)
  claim if found.magnitude is :finite(significand, exponent) {
    ulps = if found.is_negative { -significand.value() } else { significand.value() }
    match mode {
      :up => x.excess(ulps, exponent) <= 0
      :down => x.excess(ulps, exponent) >= 0
      :zero => x.abs().excess(significand.value(), exponent) >= 0
      :nearest => x.excess(2 * ulps - 1, exponent - 1) >= 0 >= x.excess(2 * ulps + 1, exponent - 1)
    }
  }

  if found.magnitude is :finite(significand, exponent) {
    size_never_strays(x.abs(), significand, exponent, format, direction_of(mode, found.is_negative))
  }
}

spec fn stands_for(size: Magnitude, x: Fraction, format: Format, direction: Direction) -> Bool {
  all_ones = two_to(format.bits) - 1
  match (size, format.exponents) {
    (:infinite, none) => false
    (:infinite, some(limits)) =>
      direction is not :inward and is_past(x, all_ones, limits.most, direction)
    (:finite(significand, exponent), none) => if significand.value() == 0 {
      x.above == 0
    } else {
      is_around(x, significand.value(), exponent, format, direction)
    }
    (:finite(significand, exponent), some(limits)) => {
      is_largest = significand.value() == all_ones and exponent == limits.most
      (exponent <= limits.most and is_around(x, significand.value(), exponent, format, direction))
        or (is_largest and direction is :inward and x.excess(all_ones, exponent) >= 0)
    }
  }
}

// `ulps` has all of the format's bits unless it's subnormal, and x rounds to ulps * 2^exponent.
spec fn is_around(
  x: Fraction,
  ulps: Int,
  exponent: Int,
  format: Format,
  direction: Direction,
) -> Bool {
  (leading_bit, least) = (two_to(format.bits - 1), format.exponents?.least)
  is_lowest = least is some(lowest) and exponent == lowest

  // Below a power of two, the floats are twice as close together.
  steps = if ulps == leading_bit and not is_lowest { 2 } else { 1 }
  exponent >= (least else exponent)
    and (if is_lowest { 0 } else { leading_bit }) <= ulps < 2 * leading_bit
    and is_past(x, steps * ulps - 1, exponent + 1 - steps, direction)
    and not is_past(x, ulps, exponent, direction)
}

// x rounds to more than ulps * 2^exponent.
spec fn is_past(x: Fraction, ulps: Int, exponent: Int, direction: Direction) -> Bool {
  match direction {
    :inward => x.excess(ulps + 1, exponent) >= 0
    :outward => x.excess(ulps, exponent) > 0
    :nearest => {
      past_middle = x.excess(2 * ulps + 1, exponent - 1)
      past_middle > 0 or (past_middle == 0 and ulps % 2 != 0)
    }
  }
}

// Returns the float that every number in the interval rounds to, or none if there are several.
pub fn settled(interval: Interval, format: Format, mode: Mode) -> Float? {
  claim if result is some(found) {
    every x: Fraction {
      if interval.contains(x) { is_rounding(found, x, format, mode) }
    }
  }

  // It's only held back if the interval's ends round to different floats.
  claim (result is none)
    == (rounded(interval.low, format, mode) != rounded(interval.high, format, mode))

  lowest = rounded(interval.low, format, mode)
  if lowest != rounded(interval.high, format, mode) { return none }
  prove every x: Fraction {
    if interval.contains(x) { is_rounding(lowest, x, format, mode) }
  } by {
    rounds_like_both_ends(lowest, interval.low.value(), x, interval.high.value(), format, mode)
  }

  lowest
}

// Returns the boundary in an unsettled interval that's nearest to zero. It may have one more bit
// than the format.
pub fn nearby_boundary(interval: Interval, format: Format, mode: Mode) -> Float {
  is_negative = interval.low.is_negative()
  inner = if is_negative { interval.high } else { interval.low }

  // The sign changes at zero. Without subnormals, it's also the only number that rounds to zero.
  if inner.is_negative() != is_negative or (inner.above.is_zero() and format.exponents is none) {
    return Float { is_negative: false, magnitude: :finite(Integer.from_int(0), 0) }
  }

  :finite(significand, exponent) =
    rounded(inner, format, mode).magnitude else panic("no boundary is beyond infinity")
  halves = significand.shl(1).add_int(direction_of(mode, is_negative).reach)
  Float { is_negative, magnitude: :finite(halves, exponent - 1) }
}

pub fn rounded(x: Rational, format: Format, mode: Mode) -> Float {
  claim is_rounding(result, x.value(), format, mode)

  is_negative = x.is_negative()
  magnitude = rounded_magnitude(x.abs(), format, direction_of(mode, is_negative))
  Float { is_negative, magnitude }
}

fn rounded_magnitude(x: Rational, format: Format, direction: Direction) -> Magnitude {
  require not x.is_negative()
  claim stands_for(result, x.value(), format, direction)

  if x.above.is_zero() {
    return :finite(Integer.from_int(0), format.exponents?.least else 0)
  }

  (significand, exponent) = without_overflow(x, format, direction)
  if format.exponents is some(exponents) and exponent > exponents.most {
    proof overflows(x.value(), significand.value(), exponent, format, direction, exponents.most)
    if direction is not :inward { return :infinite }
    return :finite(power_of_two(format.bits).sub_int(1), exponents.most)
  }

  :finite(significand, exponent)
}

// Returns a positive number's significand and exponent, as if no exponent were too high.
fn without_overflow(x: Rational, format: Format, direction: Direction) -> (Integer, Int) {
  require x.above.sign() > 0
  claim is_around(x.value(), result.0.value(), result.1, format, direction)

  exponent = last_bit(x, format)
  significand = x.times_two_to(-exponent).rounded(direction.rounding)
  proof quotient_is_around(x.value(), significand.value(), exponent, format, direction)
  if significand.compare(power_of_two(format.bits)) < 0 { return (significand, exponent) }

  // It has carried into a new bit.
  (power_of_two(format.bits - 1), exponent + 1)
}

// Returns the exponent of the last bit that the format keeps of a positive number.
fn last_bit(x: Rational, format: Format) -> Int {
  require x.above.sign() > 0
  claim is_last_bit(result, x.value(), format)

  normal = x.floor_log2() - (format.bits - 1)
  exponent = if format.exponents is some(exponents) { max(normal, exponents.least) } else { normal }
  proof bits_fit(x.value(), format.bits, normal, exponent)
  exponent
}

fn power_of_two(exponent: Size) -> Integer { Integer.from_int(1).shl(exponent) }
