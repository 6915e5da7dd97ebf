// Rounds a number to a float, and decides whether all of an interval rounds to the same one.
import big { Integer }
import ./float { Float, Format, Magnitude }
import ./interval { Interval }
import ./rational { Rational }

pub type Mode = nearest | zero | up | down

// What a mode does to a magnitude. The magnitudes that round to a float end `reach` half ulps
// above it.
table Direction | rounding: Round | reach: Int {
  nearest       | :half_even      | 1
  inward        | :floor          | 2
  outward       | :ceiling        | 0
}

table direction_of(mode: Mode, is_negative: Bool) -> Direction {
  :nearest | _     => :nearest
  :up      | false => :outward
  :down    | true  => :outward
  _        | _     => :inward
}

// Returns the float that every number in the interval rounds to, or none if there are several.
pub fn settled(interval: Interval, format: Format, mode: Mode) -> Float? {
  lowest = rounded(interval.low, format, mode)
  if lowest == rounded(interval.high, format, mode) { lowest } else { none }
}

// Returns the boundary in an unsettled interval that's nearest to zero. It may have one more bit
// than the format.
pub fn nearby_boundary(interval: Interval, format: Format, mode: Mode) -> Float {
  is_negative = interval.low.is_negative()
  inner = if is_negative { interval.high } else { interval.low }

  // The sign changes at zero. Without subnormals, it's also the only number that rounds to zero.
  if inner.is_negative() != is_negative or (inner.above.is_zero() and format.exponents is none) {
    return Float { is_negative: false, magnitude: :finite(Integer.from_int(0), 0) }
  }

  :finite(significand, exponent) =
    rounded(inner, format, mode).magnitude else panic("no boundary is beyond infinity")
  halves = significand.shl(1).add_int(direction_of(mode, is_negative).reach)
  Float { is_negative, magnitude: :finite(halves, exponent - 1) }
}

pub fn rounded(x: Rational, format: Format, mode: Mode) -> Float {
  is_negative = x.is_negative()
  magnitude = rounded_magnitude(x.abs(), format, direction_of(mode, is_negative))
  Float { is_negative, magnitude }
}

fn rounded_magnitude(x: Rational, format: Format, direction: Direction) -> Magnitude {
  if x.above.is_zero() {
    return :finite(Integer.from_int(0), format.exponents?.least else 0)
  }

  (significand, exponent) = without_overflow(x, format, direction)
  if format.exponents is some(exponents) and exponent > exponents.most {
    if direction is not :inward { return :infinite }
    return :finite(power_of_two(format.bits).sub_int(1), exponents.most)
  }

  :finite(significand, exponent)
}

// Returns a positive number's significand and exponent, as if no exponent were too high.
fn without_overflow(x: Rational, format: Format, direction: Direction) -> (Integer, Int) {
  exponent = last_bit(x, format)
  significand = x.shifted(-exponent).rounded(direction.rounding)
  if significand.compare(power_of_two(format.bits)) < 0 { return (significand, exponent) }

  // It has carried into a new bit.
  (power_of_two(format.bits - 1), exponent + 1)
}

// Returns the exponent of the last bit that the format keeps of a positive number.
fn last_bit(x: Rational, format: Format) -> Int {
  normal = x.floor_log2() - (format.bits - 1)
  if format.exponents is some(exponents) { max(normal, exponents.least) } else { normal }
}

fn power_of_two(exponent: Size) -> Integer { Integer.from_int(1).shl(exponent) }
