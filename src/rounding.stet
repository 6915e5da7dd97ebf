// Rounds an exact number to a float.
import big { Integer }
import ./float { Float, Format, Magnitude }
import ./rational { Rational }

pub type Mode = nearest | zero | up | down

// What a mode does to a magnitude.
table Direction | rounding: Round {
  nearest       | :half_even
  inward        | :floor
  outward       | :ceiling
}

table direction_of(mode: Mode, is_negative: Bool) -> Direction {
  :nearest | _     => :nearest
  :up      | false => :outward
  :down    | true  => :outward
  _        | _     => :inward
}

pub fn rounded(x: Rational, format: Format, mode: Mode) -> Float {
  is_negative = x.is_negative()
  magnitude = rounded_magnitude(x.abs(), format, direction_of(mode, is_negative))
  Float { is_negative, magnitude }
}

fn rounded_magnitude(x: Rational, format: Format, direction: Direction) -> Magnitude {
  if x.above.is_zero() {
    return :finite(Integer.from_int(0), format.exponents?.least else 0)
  }

  (significand, exponent) = without_overflow(x, format, direction)
  if format.exponents is some(exponents) and exponent > exponents.most {
    if direction is not :inward { return :infinite }
    return :finite(power_of_two(format.bits).sub_int(1), exponents.most)
  }

  :finite(significand, exponent)
}

// Returns a positive number's significand and exponent, as if no exponent were too high.
fn without_overflow(x: Rational, format: Format, direction: Direction) -> (Integer, Int) {
  exponent = last_bit(x, format)
  significand = x.shifted(-exponent).rounded(direction.rounding)
  if significand.compare(power_of_two(format.bits)) < 0 { return (significand, exponent) }

  // It has carried into a new bit.
  (power_of_two(format.bits - 1), exponent + 1)
}

// Returns the exponent of the last bit that the format keeps of a positive number.
fn last_bit(x: Rational, format: Format) -> Int {
  normal = x.floor_log2() - (format.bits - 1)
  if format.exponents is some(exponents) { max(normal, exponents.least) } else { normal }
}

fn power_of_two(exponent: Size) -> Integer { Integer.from_int(1).shl(exponent) }
