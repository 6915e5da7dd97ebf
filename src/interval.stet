// Says between which two exact fractions a constant is.
import big { Integer, Nat }
import ./approximation { Approximation, Expansion }
import ./number { Number }
import ./rational { Rational }

// Both ends are included.
pub data Interval { low: Rational, high: Rational }

pub fn Interval.around(expansion: Expansion) -> Interval {
  units = to_integer(expansion.units)
  (inner, outer) = (units.sub_int(1), units.add_int(2))
  (low, high) = if expansion.is_negative { (outer.neg(), inner.neg()) } else { (inner, outer) }
  below = Integer.from_int(10).pow(expansion.places)
  Interval { low: Rational { above: low, below }, high: Rational { above: high, below } }
}

pub fn Interval.at(exact: Approximation) -> Interval {
  require exact.is_exact()
  claim result.low == result.high

  (above, below) = (to_integer(exact.numerator), to_integer(exact.denominator))
  point = Rational { above: if below.negative { above.neg() } else { above }, below: below.abs() }
  Interval { low: point, high: point }
}

fn to_integer(number: Number) -> Integer {
  var digits = List<u8>.filled(max(number.digit_count(), 1), 0)
  number.write_digits(edit digits)
  text = digits.utf8() else panic("digits are text")
  size = Nat.parse_decimal(text, text.size) else panic("a Number writes plain digits")
  Integer.from_sign_and_magnitude(number.is_negative(), size)
}
