part proofs/approximation

import ./arithmetic
import ./cells { Cell }
import ./division
import ./exact { cancels, cancels_strictly, has_digits, magnitude, products_are_ordered, ten_to }
import ./fraction { Fraction, over }
import ./number { Number }
import ./pieces { base, digits_per_piece }
import ./rational { Rational }

const min_dropped_pieces = 8

// A fraction that differs from a constant by at most 10^-accuracy. With no accuracy, it's exact.
pub data Approximation { numerator: Number, denominator: Number, accuracy: Size? }
  where not denominator.is_zero()

pub spec fn Approximation.fraction(self) -> Fraction {
  over(@numerator.value(), @denominator.value())
}

// The constant may be x.
pub spec fn Approximation.is_near(self, x: Fraction) -> Bool {
  if @accuracy is some(places) {
    @fraction().is_within(x, 1, places)
  } else {
    @fraction().gap(x) == 0
  }
}

pub fn Approximation.is_exact(self) -> Bool { @accuracy is none }

pub fn Approximation.is_negative(self) -> Bool {
  claim result == (@numerator.value() * @denominator.value() < 0)

  not @numerator.is_zero() and @numerator.is_negative() != @denominator.is_negative()
}

// The addition is exact, so the accuracy stays as it is. For a short addend, it takes linear time.
pub fn Approximation.plus(take self, addend: Rational) -> Approximation {
  claim result.accuracy == @accuracy
  claim if addend.value().above == 0 { result == self }

  // It's as near to the total as it was to the constant.
  claim if arithmetic.is_exact() {
    every x: Fraction {
      if @is_near(x) { result.is_near(x.plus(addend.value())) }
    }
  }

  spec given = self
  if addend.above.is_zero() { return self }
  (above, below) = (Number.from_integer(addend.above), Number.from_integer(addend.below))
  @numerator = @numerator.times(below)
  @numerator = @numerator.plus(@denominator.times(above))
  @denominator = @denominator.times(below)
  prove every x: Fraction {
    if arithmetic.is_exact() and given.is_near(x) { @is_near(x.plus(addend.value())) }
  } by {
    fraction.adding_keeps_distance(given.fraction(), x, addend.value(), @accuracy else 0)
  }

  self
}

// Drops the low digits that the given accuracy doesn't need. An exact fraction stays exact.
pub fn Approximation.trimmed(take self, accuracy: Size) -> Approximation {
  claim if @is_exact() { result == self }
  claim if not @is_exact() { result.accuracy == accuracy }

  // It's still as near to the constant as it says, and in fact five times nearer.
  claim every x: Fraction {
    if @is_near(x) {
      result.is_near(x) and result.fraction().is_within(x, 2, accuracy + 1)
    }
  }

  own_accuracy = @accuracy else return self
  if own_accuracy <= accuracy { panic("a fraction is less accurate than was planned") }

  (above, below) = (@numerator.digit_count(), @denominator.digit_count())
  whole_digits = max(above - below + 1, 0)
  dropped = (below - (accuracy + whole_digits + 3)) / digits_per_piece
  spec (a, b) = (@numerator.value(), @denominator.value())

  // A few pieces aren't worth copying the rest for.
  if dropped > min_dropped_pieces {
    @numerator = @numerator.without_lowest(dropped)
    @denominator = @denominator.without_lowest(dropped)
    proof {
      (c, d) = (@numerator.value(), @denominator.value())
      enough_is_left(a, b, above, below, accuracy, dropped)
      rounding_is_small(a, b, c, d, base.power(dropped), ten_to(whole_digits), ten_to(accuracy + 1))
    }
  }

  @accuracy = accuracy
  prove every x: Fraction {
    if over(a, b).is_within(x, 1, own_accuracy) {
      @is_near(x) and @fraction().is_within(x, 2, accuracy + 1)
    }
  } by {
    two_tenths(@fraction(), over(a, b), x, own_accuracy, accuracy)
  }

  self
}

// A constant's magnitude times 10^places, to within the error that `encloses` allows.
pub data Expansion { is_negative: Bool, units: Number, places: Size, is_exact: Bool }

// The constant may be x. If the expansion is exact, `units` is rounded down. Otherwise the constant
// lies strictly between one unit below and two above, so its sign is only sure if `units` isn't 0.
pub spec fn Expansion.encloses(self, x: Fraction) -> Bool {
  opaque
  (units, scaled) =
    (@units.value(), (if @is_negative { -x.above } else { x.above }) * ten_to(@places))
  units >= 0
    and if @is_exact {
      units * x.below <= scaled < (units + 1) * x.below and @is_negative == (x.above < 0)
    } else {
      (units - 1) * x.below < scaled < (units + 2) * x.below
    }
}

// This is the one division. The fraction has to be accurate to more than `places`.
pub fn Approximation.expanded(take self, places: Size, edit space: [Cell]) -> Expansion {
  claim result.places == places and result.is_exact == @is_exact()
  claim if arithmetic.is_exact() {
    every x: Fraction {
      if @is_near(x) { result.encloses(x) }
    }
  }

  spec given = self
  short = @trimmed(places)
  spec (a, b) = (short.numerator.value(), short.denominator.value())
  (is_negative, is_exact) = (short.is_negative(), short.is_exact())
  Approximation { numerator, denominator, .. } = take short
  dividend = numerator.abs().scaled(10.pow(places % digits_per_piece))
  prove if arithmetic.is_exact() {
    dividend.value() * base.power(places / digits_per_piece) == magnitude(a) * ten_to(places)
  } by {
    pieces.base_is_ten_to_six(places / digits_per_piece)
    power_of_sum(10, places % digits_per_piece, digits_per_piece * (places / digits_per_piece))
  }

  units =
    division.floor_quotient(dividend, places / digits_per_piece, denominator.abs(), edit space)
  expansion = Expansion { is_negative, units, places, is_exact }
  prove every x: Fraction {
    if arithmetic.is_exact() and given.is_near(x) { expansion.encloses(x) }
  } by {
    quotient_encloses(expansion, a, b, x)
  }

  expansion
}
