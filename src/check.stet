// Checks a library's float against the correctly rounded one, and against the constant itself.
import big { Integer }
import ./float { Float, Format }
import ./interval { Interval }
import ./rational { Rational }

pub table Verdict | words: Str {
  correct         | "correct"
  too_high        | "too high"
  too_low         | "too low"
}

// The error is in thousandths of an ulp.
pub data Check { verdict: Verdict, error: Integer? }

pub fn Check.text(self) -> Text {
  error = @error else return @verdict.words
  "{@verdict.words}, {in_ulps(error)} ulp"
}

// The constant is in the interval, and rounds to `correct`. Returns none if the error isn't
// certain.
pub fn settled(value: Float, correct: Float, format: Format, interval: Interval) -> Check? {
  verdict = verdict_on(value, correct)
  scale = Scale.of(value, correct, format) else return Check { verdict, error: none }

  // The signs have to agree too, or the error would pass through zero between the ends.
  lowest = scale.reading(interval.low)
  if lowest != scale.reading(interval.high) { return none }
  Check { verdict, error: lowest.abs() }
}

// Returns the error, in ulps, at which an unsettled check would change.
pub fn nearby_boundary(value: Float, correct: Float, format: Format, interval: Interval) -> Text {
  scale = Scale.of(value, correct, format) else panic("a verdict alone is always settled")
  (low, high) = (scale.reading(interval.low), scale.reading(interval.high))
  least = if low.sign() > 0 {
    low
  } else if high.sign() < 0 {
    high.abs()
  } else {
    Integer.from_int(0)
  }

  "{in_ulps(least)}5"
}

fn verdict_on(value: Float, correct: Float) -> Verdict {
  order = value.compare(correct)
  if order == 0 { :correct } else if order > 0 { :too_high } else { :too_low }
}

// Measures from `origin`, in thousandths of an ulp of 2^exponent.
data Scale { origin: Rational, exponent: Int }

// Returns none if there's no error to give.
fn Scale.of(value: Float, correct: Float, format: Format) -> Scale? {
  :finite(significand, exponent) = correct.magnitude else return none
  if significand.is_zero() and format.exponents is none { return none }
  Scale { origin: try value.rational(), exponent }
}

fn Scale.reading(self, x: Rational) -> Integer {
  x.minus(@origin).shifted(-@exponent).scaled(1_000).rounded(:half_even)
}

fn in_ulps(thousandths: Integer) -> Text {
  var text = thousandths.decimal().pad_start(4, '0')
  text.insert(text.size - 3, ".")
  text
}
