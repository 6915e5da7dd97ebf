// Binary splitting: sums a series' first terms exactly, by merging halves in a balanced tree. That
// keeps the factors of each multiplication about the same size, which is where a transform pays.
import parallel
import ./formula { Ratio }
import ./number { Number }
import ./polynomial { Polynomial }
import ./series { Series }

// A shorter run isn't worth handing to another core.
const min_parallel_terms = 512

// A run of terms. Their ratios multiply to product / denominator. Taking the term before the run as
// 1, they add up to sum / denominator. The fractions aren't reduced, and any part may be negative.
pub data Run { product: Number, sum: Number, denominator: Number }

// Returns the run of the terms from 0 to count - 1.
pub fn sum_terms(series: Series, count: Int) -> Run {
  require count >= 1

  terms = Terms {
    first: Quotient(series.first),
    ratio: Quotient(series.ratio),
    weight: Evaluator(series.weight),
  }

  terms.run(0, count)
}

type Terms { first: Quotient, ratio: Quotient, weight: Evaluator }

fn Terms.run(self, start: Int, end: Int) -> Run {
  if end - start == 1 { return @single(start) }

  middle = start + (end - start) / 2
  (left, right) = if end - start >= min_parallel_terms {
    parallel.both_complete(() => @run(start, middle), () => @run(middle, end))
  } else {
    (@run(start, middle), @run(middle, end))
  }

  merged(left, right)
}

fn Terms.single(self, n: Int) -> Run {
  factor = if n == 0 { @first } else { @ratio }
  product = factor.numerator.at(n)
  Run { sum: product.times(@weight.at(n)), product, denominator: factor.denominator.at(n) }
}

fn merged(left: Run, right: Run) -> Run {
  Run {
    product: left.product.times(right.product),
    sum: left.sum.times(right.denominator).plus(left.product.times(right.sum)),
    denominator: left.denominator.times(right.denominator),
  }
}

type Quotient { numerator: Evaluator, denominator: Evaluator }

fn Quotient.new(ratio: Ratio) -> Quotient {
  Quotient { numerator: Evaluator(ratio.numerator), denominator: Evaluator(ratio.denominator) }
}

// A polynomial that's evaluated in machine integers for as long as they hold its value.
type Evaluator { coefficients: List<Number>, narrow: List<i128?> }

fn Evaluator.new(polynomial: Polynomial) -> Evaluator {
  Evaluator {
    coefficients: polynomial.coefficients.map(c => Number.from_integer(c)),
    narrow: polynomial.coefficients.map(c => c.to_i128()),
  }
}

fn Evaluator.narrow_at(self, n: Int) -> i128? {
  var total = i128(0)
  for c in reverse @narrow { total = try (try total.checked_mul(n)).checked_add(try c) }
  total
}

fn Evaluator.at(self, n: Int) -> Number {
  if @narrow_at(n) is some(value) and value != i128.min_value() { return Number(value) }

  variable = Number(n)
  var total = Number(0)
  for c in reverse @coefficients { total = total.times(variable).plus(c) }
  total
}
