// The Chudnovskys' formula: pi is 426880 * sqrt(10005) over the sum of their series.
//
// The root is an exact fraction too, taken from Pell's equation. It's folded into the series'
// fraction, so that pi needs just one division, as any other constant does.
import ./approximation { Approximation }
import ./number { Number }
import ./series { Series }

pub const chudnovsky =
  Series.known("-(6n-5)(2n-1)(6n-1) / (10939058860032000 n^3)", weight: "545140134n + 13591409")

const radicand = 10_005

// The smallest solution of x^2 - 10005y^2 = 1. The others are the powers of x + y * sqrt(10005).
const first_x = 4_001
const first_y = 40

// Returns a fraction that's within 10^-accuracy of pi. `sum` has to be more accurate than that.
pub fn from_sum(take sum: Approximation, accuracy: Size) -> Approximation {
  short_sum = sum.trimmed(accuracy)
  root = square_root(accuracy)

  // The root is near 100 and the sum near 1.4 * 10^7, so pi gets under a thirtieth of their errors.
  Approximation {
    numerator: root.numerator.times(Number(426_880)).times(short_sum.denominator),
    denominator: root.denominator.times(short_sum.numerator),
    accuracy: min(root.accuracy else panic("the root is irrational"), accuracy),
  }
}

// Returns sqrt(10005), to at least the given accuracy.
fn square_root(accuracy: Size) -> Approximation {
  exponent = (accuracy + 5) * 10 / 78 + 1  // Each power gains over 7.8 digits.
  var x = Number(1), y = Number(0)
  for bit in reverse 0..u64(exponent).bit_width() {
    twice_x = x.times(Number(2))
    (x, y) = (twice_x.times(x).minus(Number(1)), twice_x.times(y))
    if (exponent >> bit) & 1 == 1 {
      (x, y) = (
        x.times(Number(first_x)).plus(y.times(Number(first_y * radicand))),
        x.times(Number(first_y)).plus(y.times(Number(first_x))),
      )
    }
  }

  // x/y - sqrt(10005) is 1 / (y(x + y * sqrt(10005))), which is less than 1/xy.
  reached = (x.digit_count() - 1) + (y.digit_count() - 1)
  Approximation { numerator: x, denominator: y, accuracy: reached }
}
