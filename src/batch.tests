import big { Integer }
import ./model { Description }
import ./samples { to_integer }

// The plain version, a term at a time. It returns the product, the sum and the denominator.
fn plain_run(series: Series, start: Int, end: Int) -> (Integer, Integer, Integer) {
  var product = Integer.from_int(1), sum = Integer.from_int(0), denominator = Integer.from_int(1)
  for n in start..end {
    below = series.ratio.denominator.at(n)
    product = product.mul(series.ratio.numerator.at(n))
    sum = sum.mul(below).add(product.mul(series.weight.at(n)))
    denominator = denominator.mul(below)
  }

  (product, sum, denominator)
}

fn expect_plain_runs(series: Series, start: Int, count: Int) {
  bounds = List.filled_by(width + 1, k => start + count * k / width)
  for k, run in Terms(series).runs(bounds) {
    expect (to_integer(run.product), to_integer(run.sum), to_integer(run.denominator))
      == plain_run(series, bounds[k], bounds[k + 1])
  }
}

test "each lane has the run that a term at a time gives" (description: Description, extra: u8) {
  expect_plain_runs(description.series(), 1, width + extra)
}

test "the largest polynomials are exact at the last terms that a series can have" {
  series = Series.known("(500000n^20-10^99n^7-499999)/(10^99n^20+1)", weight: "5*10^59n^3-n")
  expect_plain_runs(series, each(1, (1 << 32) - 100), 100)
}
