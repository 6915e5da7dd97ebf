// The Chudnovskys' formula: pi is 426880 * sqrt(10005) over the sum of their series.
//
// The root is an exact fraction too, taken from Pell's equation. It's folded into the series'
// fraction, so that pi needs just one division, as any other constant does.
import ./approximation { Approximation }
import ./cells { Cell }
import ./number { Number }
import ./product
import ./series { Series }
import ./transform { Shape }

pub const chudnovsky =
  Series.known("-(6n-5)(2n-1)(6n-1) / (10939058860032000 n^3)", weight: "545140134n + 13591409")

const radicand = 10_005

// The smallest solution of x^2 - 10005y^2 = 1. The others are the powers of x + y * sqrt(10005).
const first_x = 4_001
const first_y = 40

// Only this many of the exponent's bits may be set, so that the large steps are all plain
// squarings.
const exponent_bits = 10

// Returns a fraction that's within 10^-accuracy of pi. `sum` has to be more accurate than that.
pub fn from_sum(take sum: Approximation, accuracy: Size, edit space: [Cell]) -> Approximation {
  Approximation { numerator: sum_above, denominator: sum_below, .. } = sum.trimmed(accuracy)
  Approximation { numerator: x, denominator: y, accuracy: reached } =
    square_root(accuracy, edit space)

  // The root is near 100 and the sum near 1.4 * 10^7, so pi gets under a thirtieth of their errors.
  Approximation {
    numerator: product_of(x.scaled(426_880), sum_below, edit space),
    denominator: product_of(y, sum_above, edit space),
    accuracy: min(reached else panic("the root is irrational"), accuracy),
  }
}

// This frees the factors.
fn product_of(take a: Number, take b: Number, edit space: [Cell]) -> Number {
  product.multiply(a.whole(), b.whole(), edit space)
}

// Returns sqrt(10005), to at least the given accuracy. Its parts are twice a solution's, which
// saves doubling them in each step.
fn square_root(accuracy: Size, edit space: [Cell]) -> Approximation {
  least_exponent = (accuracy + 6) * 10 / 78 + 1  // Each power gains over 7.8 digits.
  exponent = least_exponent.round_up(1 << max(u64(least_exponent).bit_width() - exponent_bits, 0))
  var x = Number(2), y = Number(0)
  for bit in reverse 0..u64(exponent).bit_width() {
    shape = Shape.holding(product.product_size(x.whole(), x.whole()))
    (x, y) = product.with_factor(x.whole(), shape, edit space, (factor, edit work) => {
      (factor.times(x.whole(), edit work).minus(Number(2)), factor.times(y.whole(), edit work))
    })

    if (exponent >> bit) & 1 == 1 {
      next_x = (copy x).scaled(first_x).plus(y, factor: first_y * radicand)
      y = y.scaled(first_x).plus(x, factor: first_y)
      x = next_x
    }
  }

  // x/y - sqrt(10005) is 4 / (y(x + y * sqrt(10005))), which is less than 10/xy.
  reached = (x.digit_count() - 1) + (y.digit_count() - 1) - 1
  Approximation { numerator: x, denominator: y, accuracy: reached }
}
