import ./model { Description, plain_run }
import ./panics { panics_with }
import ./samples { to_integer }

fn expect_plain_runs(series: Series, start: Int, count: Int) {
  bounds = List.filled_by(width + 1, k => start + count * k / width)
  for k, run in Terms(series).runs(bounds) {
    expect (to_integer(run.product), to_integer(run.sum), to_integer(run.denominator))
      == plain_run(series, bounds[k], bounds[k + 1])
  }
}

test "each lane has the run that a term at a time gives" (description: Description, extra: u8) {
  expect_plain_runs(description.series(), 1, width + extra)
}

test "the largest polynomials are exact at the last terms that a series can have" {
  series = Series.known("(500000n^20-10^99n^7-499999)/(10^99n^20+1)", weight: "5*10^59n^3-n")
  expect_plain_runs(series, each(1, (1 << 32) - 100), 100)
}

test "numbers whose columns could pass 2^53 aren't multiplied" {
  expect panics_with("Require", () => {
    var columns = Numbers()
    multiply(List.filled(15_001, zeros), List.filled(15_001, zeros), edit columns)
  })
}

test "a leaf that's summed wrongly stops the program" {
  expect panics_with("a leaf has the wrong residues", () => {
    var terms = Terms(Series.known("1/n"))
    terms.weight[0][0] = 2.0
    _ = terms.runs(List.filled_by(width + 1, k => 1 + 3 * k))
  })
}
