// What a series' terms add up to, for claims.
part proofs/runs

import ./fraction { Fraction, over }
import ./series { Series }

// Some terms in a row. Their ratios multiply to product / denominator. Taking the term before them
// as 1, they add up to sum / denominator.
pub spec data ExactRun { product: Int, sum: Int, denominator: Int }

// The terms from `start` up to `end`, taken one at a time. Term 0 has `first` for its ratio.
pub spec fn exact_run(series: Series, start: Int, end: Int) -> ExactRun {
  decreases end - start

  if end <= start { return ExactRun { product: 1, sum: 0, denominator: 1 } }
  (earlier, n) = (exact_run(series, start, end - 1), end - 1)
  ratio = if n == 0 { series.first } else { series.ratio }
  product = earlier.product * ratio.numerator.value(n)
  ExactRun {
    product,
    sum: earlier.sum * ratio.denominator.value(n) + product * series.weight.value(n),
    denominator: earlier.denominator * ratio.denominator.value(n),
  }
}

pub spec fn ExactRun.total(self) -> Fraction {
  require @denominator != 0

  over(@sum, @denominator)
}

pub spec fn ExactRun.then(self, next: ExactRun) -> ExactRun {
  ExactRun {
    product: @product * next.product,
    sum: @sum * next.denominator + @product * next.sum,
    denominator: @denominator * next.denominator,
  }
}
