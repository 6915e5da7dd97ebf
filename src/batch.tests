import ./model { Description, plain_run }
import ./samples { to_integer }

fn expect_plain_runs(series: Series, start: Int, count: Int) {
  bounds = List.filled_by(width + 1, k => start + count * k / width)
  for k, run in Terms(series).runs(bounds) {
    expect (to_integer(run.product), to_integer(run.sum), to_integer(run.denominator))
      == plain_run(series, bounds[k], bounds[k + 1])
  }
}

test "each lane has the run that a term at a time gives" (description: Description, extra: u8) {
  expect_plain_runs(description.series(), 1, width + extra)
}

test "the largest polynomials are exact at the last terms that a series can have" {
  series = Series.known("(500000n^20-10^99n^7-499999)/(10^99n^20+1)", weight: "5*10^59n^3-n")
  expect_plain_runs(series, each(1, (1 << 32) - 100), 100)
}
