// A slow and obvious way to sum a series, in the library's integers, a term at a time.
import big { Integer }
import ./formula { Ratio }
import ./polynomial { Polynomial }
import ./series { Series }

pub type Coefficient = Int where -9 <= it <= 9

// A series with quadratics for its parts, which may well diverge or divide by zero.
pub data Description {
  first: Coefficient,
  numerator: [Coefficient; 3],
  denominator: [Coefficient; 3],
  weight: [Coefficient; 3],
}

fn quadratic(c: [Coefficient; 3]) -> Polynomial { Polynomial([c[0], c[1], c[2]]) }

pub fn Description.series(self) -> Series {
  Series {
    first: Ratio { numerator: Polynomial([@first]), denominator: Polynomial([7]) },
    ratio: Ratio { numerator: quadratic(@numerator), denominator: quadratic(@denominator) },
    weight: quadratic(@weight),
  }
}

// Returns the numerator and the denominator of the sum of the first `count` terms. It stops where
// only zeros are left, since the ratio may divide by zero beyond a series' end.
pub fn plain_sum(series: Series, count: Int) -> (Integer, Integer) {
  var term = series.first.numerator.at(0), denominator = series.first.denominator.at(0)
  var sum = term.mul(series.weight.at(0))
  for n in 1..count {
    term = term.mul(series.ratio.numerator.at(n))
    if term.is_zero() or series.weight.is_zero() { break }
    below = series.ratio.denominator.at(n)
    sum = sum.mul(below).add(term.mul(series.weight.at(n)))
    denominator = denominator.mul(below)
  }

  (sum, denominator)
}

// Returns the product, the sum and the denominator of the terms from `start` up to `end`.
pub fn plain_run(series: Series, start: Int, end: Int) -> (Integer, Integer, Integer) {
  var product = Integer.from_int(1), sum = Integer.from_int(0), denominator = Integer.from_int(1)
  for n in start..end {
    below = series.ratio.denominator.at(n)
    product = product.mul(series.ratio.numerator.at(n))
    sum = sum.mul(below).add(product.mul(series.weight.at(n)))
    denominator = denominator.mul(below)
  }

  (product, sum, denominator)
}
