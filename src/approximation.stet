import ./division
import ./number { Number }

// A fraction that differs from a constant by less than 10^-accuracy. With no accuracy, it's exact.
pub data Approximation { numerator: Number, denominator: Number, accuracy: Int? }
  where not denominator.is_zero()

pub fn Approximation.is_exact(self) -> Bool { @accuracy is none }

pub fn Approximation.is_negative(self) -> Bool {
  not @numerator.is_zero() and @numerator.is_negative() != @denominator.is_negative()
}

// Drops the low digits that the given accuracy doesn't need. An exact fraction stays exact.
pub fn Approximation.trimmed(take self, accuracy: Size) -> Approximation {
  own_accuracy = @accuracy else return self
  if own_accuracy <= accuracy { panic("a fraction is less accurate than was planned") }

  // Cutting both parts moves a/b by at most max(1, |a/b|) over what's left of b. That's kept to a
  // tenth of the error that's allowed, and the error so far is another tenth.
  whole_digits = max(@numerator.digit_count() - @denominator.digit_count() + 1, 0)
  dropped = max(@denominator.digit_count() - (accuracy + whole_digits + 2), 0)
  Approximation {
    numerator: @numerator.shifted(-dropped),
    denominator: @denominator.shifted(-dropped),
    accuracy,
  }
}

// A constant's magnitude times 10^places. If it's exact, `units` is that rounded down. Otherwise it
// lies strictly between units - 1 and units + 2, and the sign is only sure if `units` isn't 0.
pub data Expansion { is_negative: Bool, units: Number, places: Size, is_exact: Bool }

// This is the one division. The fraction has to be accurate to more than `places`.
pub fn Approximation.expanded(take self, places: Size) -> Expansion {
  fraction = @trimmed(places)
  dividend = fraction.numerator.shifted(places).abs()
  Expansion {
    is_negative: fraction.is_negative(),
    units: division.floor_quotient(dividend, fraction.denominator.abs()),
    places,
    is_exact: fraction.is_exact(),
  }
}
