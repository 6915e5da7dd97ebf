// Says between which two exact fractions a constant is.
part proofs/interval

import big { Integer, Nat }
import ./approximation { Approximation, Expansion }
import ./exact { magnitude, ten_to }
import ./fraction { Fraction }
import ./number { Number }
import ./numerals
import ./rational { Rational }

// Both ends are included.
pub data Interval { low: Rational, high: Rational }

pub spec fn Interval.contains(self, x: Fraction) -> Bool {
  @low.value().is_at_most(x) and x.is_at_most(@high.value())
}

pub fn Interval.around(expansion: Expansion) -> Interval {
  claim every x: Fraction {
    if expansion.encloses(x) { result.contains(x) }
  }

  units = to_integer(expansion.units)
  (inner, outer) = (units.sub_int(1), units.add_int(2))
  (low, high) = if expansion.is_negative { (outer.neg(), inner.neg()) } else { (inner, outer) }
  below = Integer.from_int(10).pow(expansion.places)
  proof powers_agree(expansion.places)
  Interval { low: Rational { above: low, below }, high: Rational { above: high, below } }
}

pub fn Interval.at(exact: Approximation) -> Interval {
  require exact.is_exact()
  claim result.low == result.high
  claim every x: Fraction {
    if exact.is_near(x) { result.contains(x) }
  }

  point = Rational.over(to_integer(exact.numerator), to_integer(exact.denominator))
  Interval { low: point, high: point }
}

fn to_integer(number: Number) -> Integer {
  claim result.value() == number.value()

  var digits = List<u8>.filled(max(number.digit_count(), 1), 0)
  number.write_digits(edit digits)
  proof numerals.reads_back(magnitude(number.value()), digits.size)
  text = digits.utf8() else panic("digits are text")
  size = Nat.parse_decimal(text, text.size) else panic("a Number writes plain digits")
  Integer.from_sign_and_magnitude(number.is_negative(), size)
}
