// Exact division of huge numbers, by a Newton reciprocal.
import ./number { Number }

// The reciprocal's first guess comes from one machine division, which gives this many digits.
const seed_precision = 15

// Returns the largest whole number that's at most dividend / divisor.
pub fn floor_quotient(dividend: Number, divisor: Number) -> Number {
  require not dividend.is_negative(), not divisor.is_negative(), not divisor.is_zero()

  if dividend.compare(divisor) < 0 { return Number(0) }

  // With three digits to spare, and the dividend cut to match, the guess is off by one at most.
  precision = dividend.digit_count() - divisor.digit_count() + 3
  dropped = max(divisor.digit_count() - 3, 0)
  scaled = dividend.shifted(-dropped).times(reciprocal(divisor, precision))
  guess = scaled.shifted(dropped - divisor.digit_count() - precision)
  corrected(guess, dividend, divisor)
}

// The remainder has the last word, so a slip in the analysis of Newton's method can't change a
// digit.
fn corrected(take guess: Number, dividend: Number, divisor: Number) -> Number {
  var remainder = dividend.minus(guess.times(divisor))
  if remainder.is_negative() {
    guess = guess.minus(Number(1))
    remainder = remainder.plus(divisor)
  } else if remainder.compare(divisor) >= 0 {
    guess = guess.plus(Number(1))
    remainder = remainder.minus(divisor)
  }

  if remainder.is_negative() or remainder.compare(divisor) >= 0 {
    panic("the reciprocal is less accurate than it should be")
  }

  guess
}

// Returns 10^(divisor.digit_count() + precision) / divisor, to within 2.
fn reciprocal(divisor: Number, precision: Int) -> Number {
  // The digits that are cut off would change the answer by a tenth at most.
  head = divisor.shifted(min(precision + 3 - divisor.digit_count(), 0))
  if precision <= seed_precision {
    small = head.to_int() else panic("it has 18 digits at most")
    return Number(i128(10.pow(head.digit_count())) * 10.pow(precision) / small)
  }

  // Newton's step takes r to r + r(1 - head * r), which squares its relative error.
  half = precision / 2 + 2
  rough = reciprocal(head, half)
  shortfall = Number(1).shifted(head.digit_count() + half).minus(head.times(rough))

  // Only the shortfall's leading digits reach the answer.
  dropped = max(head.digit_count() + half - precision - 2, 0)
  step = rough.times(shortfall.shifted(-dropped))
  rough.shifted(precision - half)
    .plus(step.shifted(precision + dropped - head.digit_count() - 2 * half))
}
