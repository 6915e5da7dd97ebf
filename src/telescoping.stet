// Sums a geometric series, or another that telescopes, in closed form. Such a sum is rational, and
// often lies exactly on a digit boundary, where no number of terms would settle its digits.
//
// With the ratio p/q, suppose that weight(n) = x(n)q(n) - x(n+1)p(n+1) for some polynomial x. Then
// each weighted term is the drop in x(n)q(n)term(n) from n to n + 1, and they add up to its value
// at 0, as long as the terms shrink geometrically or end.
part proofs/telescoping

import big { Integer }
import ./approximation { Approximation }
import ./number { Number }
import ./polynomial { Polynomial }
import ./runs { exact_run }
import ./series { Series }

// What the first `count` terms lack of the sum is their last term times a polynomial in `count`,
// which comes from x. So it goes to zero as the terms shrink.
spec fn falls_short(sum: Approximation, series: Series, x: Polynomial, count: Int) -> Bool {
  run = exact_run(series, 0, count)
  sum.numerator.value() * run.denominator - run.sum * sum.denominator.value()
    == series.first.denominator.value(0) * x.value(count) * series.ratio.numerator.value(count)
      * run.product
}

spec fn drop(x: Polynomial, series: Series, n: Int) -> Int {
  x.value(n) * series.ratio.denominator.value(n)
    - x.value(n + 1) * series.ratio.numerator.value(n + 1)
}

// Only looks for a closed form if the ratio's magnitude tends to less than 1. If the series divides
// by zero, the result means nothing.
pub fn closed_form(series: Series) -> Approximation? {
  claim if result is some(sum) {
    any x: Polynomial {
      every count in 1..Int.max_value() { falls_short(sum, series, x, count) }
    }
  }

  // If a factor of zero ends the series, that's exactly what its terms add up to.
  claim if result is some(sum) {
    every end in 1..Int.max_value() {
      if series.ratio.numerator.value(end) == 0 {
        run = exact_run(series, 0, end)
        sum.numerator.value() * run.denominator == run.sum * sum.denominator.value()
      }
    }
  }

  if series.ratio.trend() is not :below_one { return none }
  (p, q) = (series.ratio.numerator, series.ratio.denominator)

  // This is long division, scaled to stay in whole numbers. Each step removes the highest power
  // from `rest`.
  lead = q.leading().sub(p.coefficient(q.degree()))
  var x = Polynomial([]), scale = Integer.from_int(1), rest = series.weight
  for power in reverse 0..series.weight.degree() - q.degree() + 1 {
    invariant every n in 0..Int.max_value() {
      scale.value() * series.weight.value(n) == drop(x, series, n) + rest.value(n)
    }

    step = Polynomial.monomial(rest.coefficient(power + q.degree()), power)
    step_drop = step.times(q).minus(step.times(p).shifted(1))
    (x, scale, rest) =
      (x.scaled(lead).plus(step), scale.mul(lead), rest.scaled(lead).minus(step_drop))
  }

  if not rest.is_zero() { return none }
  sum = Approximation {
    numerator: Number.from_integer(series.first.numerator.at(0).mul(x.at(0)).mul(q.at(0))),
    denominator: Number.from_integer(series.first.denominator.at(0).mul(scale)),
    accuracy: none,
  }

  prove every count in 1..Int.max_value() { falls_short(sum, series, x, count) } by {
    drops_add_up(sum, series, x, scale.value(), count)
  }

  sum
}
