import ./model { Description, plain_sum }
import ./samples { to_integer }

fn matches_plain_sum(series: Series, count: Int) -> Bool {
  run = sum_terms(series, count)
  (sum, denominator) = plain_sum(series, count)
  to_integer(run.sum).mul(denominator) == sum.mul(to_integer(run.denominator))
}

type Count = Int where 1 <= it <= 150

test "the tree gives the same fraction as a term at a time" (
  description: Description,
  count: Count,
) {
  expect matches_plain_sum(description.series(), count)
}

test "values on both sides of the largest machine integer" {
  ratio = each("n^20/(3n^20+1)", "(10^60-n)/(10^70n)", "-2^127/(2^127n+1)", "(2^127-50+n)/2^128")
  expect matches_plain_sum(Series.known(ratio, weight: "n^19-5"), 100)
}

test "a run that's long enough to share between cores" {
  expect matches_plain_sum(Series.known("-n/(4n+2)"), 10_000)
}

// 1 + 1 + 1/2 + 1/6
expect sum_terms(Series.known("1/n"), 4)
  == Run { product: Number(1), sum: Number(16), denominator: Number(6) }
