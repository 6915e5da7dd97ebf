// The Chudnovskys' formula: pi is 426880 * sqrt(10005) over the sum of their series.
//
// The root is an exact fraction too, taken from Pell's equation. It's folded into the series'
// fraction, so that pi needs just one division, as any other constant does.
part proofs/pi

import ./approximation { Approximation }
import ./arithmetic
import ./cells { Cell }
import ./exact { cancels, has_digits, magnitude, products_are_ordered, ten_to }
import ./fraction { Fraction, over }
import ./number { Number }
import ./product
import ./series { Series }
import ./transform { Shape }

pub const chudnovsky =
  Series.known("-(6n-5)(2n-1)(6n-1) / (10939058860032000 n^3)", weight: "545140134n + 13591409")

const multiplier = 426_880
const radicand = 10_005

// The smallest solution of x^2 - 10005y^2 = 1. The others are the powers of x + y * sqrt(10005).
const first_x = 4_001
const first_y = 40

// Only this many of the exponent's bits may be set, so that the large steps are all plain
// squarings.
const exponent_bits = 10

spec fn formula(root: Fraction, sum: Fraction) -> Fraction {
  require sum.above != 0

  over(426_880 * root.above * sum.below, root.below * sum.above)
}

// The true root is 100.02, and the true sum 13,591,408.99.
spec fn are_roughly_right(root: Fraction, sum: Fraction) -> Bool {
  0 <= root.above <= 101 * root.below and sum.above >= 10_000_000 * sum.below
}

// Returns a fraction that's within 10^-accuracy of pi. `sum` has to be more accurate than that.
pub fn from_sum(take sum: Approximation, accuracy: Size, edit space: [Cell]) -> Approximation {
  // Wherever the root and the sum are in their bounds, the formula's value is in the result's.
  claim if arithmetic.is_exact() {
    every square_root(_, _) returned root {
      every r: Fraction, s: Fraction {
        if root.is_near(r) and sum.is_near(s) and are_roughly_right(r, s) {
          result.is_near(formula(r, s))
        }
      }
    }
  }

  spec given = sum
  (short_sum, root) = (sum.trimmed(accuracy), square_root(accuracy, edit space))
  spec (near_sum, near_root) = (short_sum, root)
  Approximation { numerator: sum_above, denominator: sum_below, .. } = take short_sum
  Approximation { numerator: x, denominator: y, accuracy: reached } = take root
  near_pi = Approximation {
    numerator: product_of(x.scaled(multiplier), sum_below, edit space),
    denominator: product_of(y, sum_above, edit space),
    accuracy: min(reached else panic("the root is irrational"), accuracy),
  }

  prove if arithmetic.is_exact() { is_formula(near_pi, near_root, near_sum) }
  prove every r: Fraction, s: Fraction {
    if arithmetic.is_exact()
        and near_root.is_near(r)
        and given.is_near(s)
        and are_roughly_right(r, s) {
      near_pi.is_near(formula(r, s))
    }
  } by {
    formula_is_near(near_pi, near_root, near_sum, r, s)
  }

  near_pi
}

// This frees the factors.
fn product_of(take a: Number, take b: Number, edit space: [Cell]) -> Number {
  product.multiply(a.whole(), b.whole(), edit space)
}

spec fn is_below_root(x: Fraction) -> Bool {
  x.above <= 0 or x.above * x.above <= 10_005 * x.below * x.below
}

// It's above sqrt(10005), and within 10^-places of a fraction that's below it.
spec fn is_near_root(x: Fraction, places: Int) -> Bool {
  opaque
  not is_below_root(x) and any low: Fraction { is_below_root(low) and low.is_within(x, 1, places) }
}

// Returns sqrt(10005), to at least the given accuracy. Its parts are twice a solution's, which
// saves doubling them in each step.
fn square_root(accuracy: Size, edit space: [Cell]) -> Approximation {
  claim if arithmetic.is_exact() {
    result.accuracy is some(reached) and is_near_root(result.fraction(), reached)
  }

  least_exponent = (accuracy + 6) * 10 / 78 + 1  // Each power gains over 7.8 digits.
  exponent = least_exponent.round_up(1 << max(u64(least_exponent).bit_width() - exponent_bits, 0))
  var x = Number(2), y = Number(0)
  for bit in reverse 0..u64(exponent).bit_width() {
    invariant if arithmetic.is_exact() { solves_pell(x.value(), y.value()) }

    spec (last_x, last_y) = (x.value(), y.value())
    shape = Shape.holding(product.product_size(x.whole(), x.whole()))
    (x, y) = product.with_factor(x.whole(), shape, edit space, (factor, edit work) => {
      (factor.times(x.whole(), edit work).minus(Number(2)), factor.times(y.whole(), edit work))
    })

    // That has squared the solution.
    prove if arithmetic.is_exact() { solves_pell(x.value(), y.value()) } by {
      prove x.value() == last_x * last_x - 2 and y.value() == last_x * last_y
      solutions_square(last_x, last_y)
    }

    if (exponent >> bit) & 1 == 1 {
      proof if arithmetic.is_exact() { solutions_step(x.value(), y.value()) }
      next_x = (copy x).scaled(first_x).plus(y, factor: first_y * radicand)
      y = y.scaled(first_x).plus(x, factor: first_y)
      x = next_x
    }
  }

  // The error is under 4/xy.
  reached: Size = (x.digit_count() - 1) + (y.digit_count() - 1) - 1
  proof if arithmetic.is_exact() and not y.is_zero() {
    solution_is_near(x.value(), y.value(), x.digit_count(), y.digit_count())
  }

  Approximation { numerator: x, denominator: y, accuracy: reached }
}
