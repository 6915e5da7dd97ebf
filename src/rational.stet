// Exact fractions in the library's integers. Those are binary, so they suit floats better than a
// Number does.
part proofs/rational

import big { Integer }
import ./exact { two_to }
import ./fraction { Fraction }

pub data Rational { above: Integer, below: Integer } where below.sign() > 0

pub spec fn Rational.value(self) -> Fraction {
  Fraction { above: @above.value(), below: @below.value() }
}

pub fn Rational.new(take whole: Integer) -> Rational {
  Rational { above: whole, below: Integer.from_int(1) }
}

// The denominator may be negative.
pub fn Rational.over(above: Integer, below: Integer) -> Rational {
  require not below.is_zero()
  claim result.value() == fraction.over(above.value(), below.value())

  Rational { above: if below.negative { above.neg() } else { above }, below: below.abs() }
}

spec fn lowest_terms(x: Fraction) -> Fraction {
  decreases x.below
  claim if x.above > 0 { result.above > 0 }

  (whole, left) = (x.above.floor_div(x.below), x.above.floor_mod(x.below))
  if left == 0 { return Fraction { above: whole, below: 1 } }
  rest = lowest_terms(Fraction { above: x.below, below: left })
  Fraction { above: whole * rest.above + rest.below, below: rest.above }
}

// Returns it in lowest terms, by way of its continued fraction. That's only for short fractions,
// since it recurses up to five times for each digit.
pub fn Rational.reduced(self) -> Rational {
  claim result.value().gap(@value()) == 0
  claim result.value() == lowest_terms(@value())

  split = @above.div_rem_floor(@below) else panic("the denominator isn't zero")
  if split.remainder.is_zero() { return Rational(split.quotient) }
  rest = Rational { above: copy @below, below: split.remainder }.reduced()
  Rational { above: split.quotient.mul(rest.above).add(rest.below), below: rest.above }
}

// Two ways of writing a fraction can't be told apart once they're reduced.
pub proof fn equals_reduce_alike(a: Rational, b: Rational) {
  require a.value().gap(b.value()) == 0
  claim a.reduced() == b.reduced()

  equals_have_the_same_terms(a.value(), b.value())
  a.reduced().above.equals_by_value(b.reduced().above)
  a.reduced().below.equals_by_value(b.reduced().below)
}

pub fn Rational.is_negative(self) -> Bool { @above.negative }

pub fn Rational.abs(self) -> Rational { Rational { above: @above.abs(), below: @below } }

pub fn Rational.minus(self, other: Rational) -> Rational {
  above = @above.mul(other.below).sub(other.above.mul(@below))
  Rational { above, below: @below.mul(other.below) }
}

pub fn Rational.scaled(self, factor: Int) -> Rational {
  Rational { above: @above.mul_int(factor), below: @below }
}

// Multiplies by 2^exponent.
pub fn Rational.times_two_to(self, exponent: Int) -> Rational {
  claim result.value() == @value().times_two_to(exponent)

  Rational { above: @above.shl(max(exponent, 0)), below: @below.shl(max(-exponent, 0)) }
}

// Returns the sign of self - other.
pub fn Rational.compare(self, other: Rational) -> Int {
  @above.mul(other.below).compare(other.above.mul(@below))
}

pub fn Rational.rounded(self, rounding: Round) -> Integer {
  @above.div_rounded(@below, rounding) else panic("the denominator isn't zero")
}

// Returns the exponent of the highest power of two that's at most this number.
pub fn Rational.floor_log2(self) -> Int {
  require @above.sign() > 0
  claim @value().excess(1, result) >= 0 and @value().excess(1, result + 1) < 0

  guess = @above.magnitude.bit_length() - @below.magnitude.bit_length()
  proof sizes_bound_a_quotient(
    @value(),
    @above.magnitude.bit_length(),
    @below.magnitude.bit_length(),
  )
  scaled = @times_two_to(-guess)
  if scaled.above.compare(scaled.below) < 0 { guess - 1 } else { guess }
}
