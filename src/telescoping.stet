// Sums a geometric series, or another that telescopes, in closed form. Such a sum is rational, and
// often lies exactly on a digit boundary, where no number of terms would settle its digits.
//
// With the ratio p/q, suppose that weight(n) = x(n)q(n) - x(n+1)p(n+1) for some polynomial x. Then
// each weighted term is the drop in x(n)q(n)term(n) from n to n + 1, and they add up to its value
// at 0, as long as the terms shrink geometrically.
import big { Integer }
import ./approximation { Approximation }
import ./number { Number }
import ./polynomial { Polynomial }
import ./series { Series }

// The ratio's magnitude has to tend to less than 1.
pub fn exact_sum(series: Series) -> Approximation? {
  (p, q) = (series.ratio.numerator, series.ratio.denominator)

  // This is long division, scaled to stay in whole numbers. It keeps
  // scale * weight == drop(x) + rest, and each step removes the highest power from `rest`.
  lead = q.leading().sub(p.coefficient(q.degree()))
  var x = Polynomial([]), scale = Integer.from_int(1), rest = series.weight
  for power in reverse 0..series.weight.degree() - q.degree() + 1 {
    step = Polynomial.monomial(rest.coefficient(power + q.degree()), power)
    drop = step.times(q).minus(step.times(p).shifted(1))
    (x, scale, rest) = (x.scaled(lead).plus(step), scale.mul(lead), rest.scaled(lead).minus(drop))
  }

  if not rest.is_zero() { return none }
  Approximation {
    numerator: Number.from_integer(series.first.numerator.at(0).mul(x.at(0)).mul(q.at(0))),
    denominator: Number.from_integer(series.first.denominator.at(0).mul(scale)),
    accuracy: none,
  }
}
