import ./cells { Cell }
import ./division
import ./number { Number }
import ./pieces { digits_per_piece }

const min_dropped_pieces = 8

// A fraction that differs from a constant by less than 10^-accuracy. With no accuracy, it's exact.
pub data Approximation { numerator: Number, denominator: Number, accuracy: Int? }
  where not denominator.is_zero()

pub fn Approximation.is_exact(self) -> Bool { @accuracy is none }

pub fn Approximation.is_negative(self) -> Bool {
  claim result == (@numerator.value() * @denominator.value() < 0)

  not @numerator.is_zero() and @numerator.is_negative() != @denominator.is_negative()
}

// Drops the low digits that the given accuracy doesn't need. An exact fraction stays exact.
pub fn Approximation.trimmed(take self, accuracy: Size) -> Approximation {
  own_accuracy = @accuracy else return self
  if own_accuracy <= accuracy { panic("a fraction is less accurate than was planned") }

  // Cutting both parts moves a/b by at most 1.04 max(1, |a/b|) over what's left of b. That's kept
  // to under a tenth of the error that's allowed, and the error so far is another tenth.
  whole_digits = max(@numerator.digit_count() - @denominator.digit_count() + 1, 0)
  dropped = (@denominator.digit_count() - (accuracy + whole_digits + 3)) / digits_per_piece

  // A few pieces aren't worth copying the rest for.
  if dropped > min_dropped_pieces {
    @numerator = @numerator.without_lowest(dropped)
    @denominator = @denominator.without_lowest(dropped)
  }

  @accuracy = accuracy
  self
}

// A constant's magnitude times 10^places. If it's exact, `units` is that rounded down. Otherwise it
// lies strictly between units - 1 and units + 2, and the sign is only sure if `units` isn't 0.
pub data Expansion { is_negative: Bool, units: Number, places: Size, is_exact: Bool }

// This is the one division. The fraction has to be accurate to more than `places`.
pub fn Approximation.expanded(take self, places: Size, edit space: [Cell]) -> Expansion {
  (is_negative, is_exact) = (@is_negative(), @is_exact())
  Approximation { numerator, denominator, .. } = @trimmed(places)
  dividend = numerator.abs().scaled(10.pow(places % digits_per_piece))
  units =
    division.floor_quotient(dividend, places / digits_per_piece, denominator.abs(), edit space)
  Expansion { is_negative, units, places, is_exact }
}
