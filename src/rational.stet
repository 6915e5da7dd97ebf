// Exact fractions in the library's integers. Those are binary, so they suit floats better than a
// Number does.
import big { Integer }

pub data Rational { above: Integer, below: Integer } where below.sign() > 0

pub fn Rational.new(take whole: Integer) -> Rational {
  Rational { above: whole, below: Integer.from_int(1) }
}

pub fn Rational.is_negative(self) -> Bool { @above.negative }

pub fn Rational.abs(self) -> Rational { Rational { above: @above.abs(), below: @below } }

pub fn Rational.minus(self, other: Rational) -> Rational {
  above = @above.mul(other.below).sub(other.above.mul(@below))
  Rational { above, below: @below.mul(other.below) }
}

pub fn Rational.scaled(self, factor: Int) -> Rational {
  Rational { above: @above.mul_int(factor), below: @below }
}

// Multiplies by 2^exponent.
pub fn Rational.shifted(self, exponent: Int) -> Rational {
  Rational { above: @above.shl(max(exponent, 0)), below: @below.shl(max(-exponent, 0)) }
}

// Returns the sign of self - other.
pub fn Rational.compare(self, other: Rational) -> Int {
  @above.mul(other.below).compare(other.above.mul(@below))
}

pub fn Rational.rounded(self, rounding: Round) -> Integer {
  @above.div_rounded(@below, rounding) else panic("the denominator isn't zero")
}

// Returns the exponent of the highest power of two that's at most this number, which is positive.
pub fn Rational.floor_log2(self) -> Int {
  guess = @above.magnitude.bit_length() - @below.magnitude.bit_length()
  scaled = @shifted(-guess)
  if scaled.above.compare(scaled.below) < 0 { guess - 1 } else { guess }
}
