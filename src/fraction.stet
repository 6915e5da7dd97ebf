// Exact fractions, for claims. A claim about every fraction in a range stands for one about the
// constant that's in it.
part proofs/fraction

import ./exact { cancels, magnitude, sign_of, ten_to, two_to }

pub spec data Fraction { above: Int, below: Int } where below > 0

pub spec fn over(above: Int, below: Int) -> Fraction {
  require below != 0

  Fraction { above: if below < 0 { -above } else { above }, below: magnitude(below) }
}

// The distance between two fractions, times both denominators.
pub spec fn Fraction.gap(self, other: Fraction) -> Int {
  magnitude(@above * other.below - other.above * @below)
}

// They differ by at most units * 10^-places.
pub spec fn Fraction.is_within(self, other: Fraction, units: Int, places: Int) -> Bool {
  opaque
  @gap(other) * ten_to(places) <= units * @below * other.below
}

pub spec fn Fraction.is_at_most(self, other: Fraction) -> Bool {
  @above * other.below <= other.above * @below
}

pub spec fn Fraction.abs(self) -> Fraction { Fraction { above: magnitude(@above), below: @below } }

pub spec fn Fraction.plus(self, other: Fraction) -> Fraction {
  Fraction { above: @above * other.below + other.above * @below, below: @below * other.below }
}

// The fraction times 2^exponent.
pub spec fn Fraction.times_two_to(self, exponent: Int) -> Fraction {
  Fraction { above: @above * two_to(exponent), below: @below * two_to(-exponent) }
}

// Has the sign of self - count * 2^exponent.
pub spec fn Fraction.excess(self, count: Int, exponent: Int) -> Int {
  opaque
  @times_two_to(-exponent).above - count * @times_two_to(-exponent).below
}
