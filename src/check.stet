// Checks a library's float against the correctly rounded one, and against the constant itself.
part proofs/check

import big { Integer }
import ./exact { magnitude, two_to }
import ./float { Float, Format }
import ./fraction { Fraction }
import ./interval { Interval }
import ./rational { Rational }

pub table Verdict | words: Str {
  correct         | "correct"
  too_high        | "too high"
  too_low         | "too low"
}

// The error is in thousandths of an ulp.
pub data Check { verdict: Verdict, error: Integer? }

pub fn Check.text(self) -> Text {
  error = @error else return @verdict.words
  "{@verdict.words}, {in_ulps(error)} ulp"
}

// This is the truth about `value`, if the constant is x and rounds to `correct`.
pub spec fn Check.is_true(self, value: Float, correct: Float, format: Format, x: Fraction) -> Bool {
  opaque
  has_verdict = match @verdict {
    :correct => value.is_same(correct)
    :too_high => not value.is_same(correct) and correct.is_below(value)
    :too_low => not value.is_same(correct) and value.is_below(correct)
  }

  has_verdict
    and if value.value() is some(given)
        and correct.magnitude is :finite(significand, exponent)
        and (significand.value() != 0 or format.exponents is not none) {
          ulps =
            Fraction { above: x.gap(given), below: x.below * given.below }.times_two_to(-exponent)
          @error is some(error)
            and big.is_rounded_quotient(error.value(), 1_000 * ulps.above, ulps.below, :half_even)
        } else {
          @error is none
        }
}

// The constant is in the interval, and rounds to `correct`. Returns none if the error isn't
// certain.
pub fn settled(value: Float, correct: Float, format: Format, interval: Interval) -> Check? {
  claim if result is some(found) {
    every x: Fraction {
      if interval.contains(x) { found.is_true(value, correct, format, x) }
    }
  }

  verdict = verdict_on(value, correct)
  scale = Scale.of(value, correct, format) else return Check { verdict, error: none }

  // The signs have to agree too, or the error would pass through zero between the ends.
  lowest = scale.reading(interval.low)
  if lowest != scale.reading(interval.high) { return none }
  found = Check { verdict, error: lowest.abs() }
  prove every x: Fraction {
    if interval.contains(x) { found.is_true(value, correct, format, x) }
  } by {
    reads_like_both_ends(lowest.value(), scale, interval.low.value(), x, interval.high.value())
  }

  found
}

// Returns the error, in ulps, at which an unsettled check would change.
pub fn nearby_boundary(value: Float, correct: Float, format: Format, interval: Interval) -> Text {
  scale = Scale.of(value, correct, format) else panic("a verdict alone is always settled")
  (low, high) = (scale.reading(interval.low), scale.reading(interval.high))
  least = if low.sign() > 0 {
    low
  } else if high.sign() < 0 {
    high.abs()
  } else {
    Integer.from_int(0)
  }

  "{in_ulps(least)}5"
}

fn verdict_on(value: Float, correct: Float) -> Verdict {
  order = value.compare(correct)
  if order == 0 { :correct } else if order > 0 { :too_high } else { :too_low }
}

// Measures from `origin`, in thousandths of an ulp of 2^exponent.
data Scale { origin: Rational, exponent: Int }

// Returns none if there's no error to give.
fn Scale.of(value: Float, correct: Float, format: Format) -> Scale? {
  :finite(significand, exponent) = correct.magnitude else return none
  if significand.is_zero() and format.exponents is none { return none }
  Scale { origin: try value.rational(), exponent }
}

fn Scale.reading(self, x: Rational) -> Integer {
  claim is_nearest(result.value(), @exact_reading(x.value()))

  x.minus(@origin).times_two_to(-@exponent).scaled(1_000).rounded(:half_even)
}

fn in_ulps(thousandths: Integer) -> Text {
  var text = thousandths.decimal().pad_start(4, '0')
  text.insert(text.size - 3, ".")
  text
}
