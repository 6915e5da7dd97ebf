import ./model { Description, plain_sum }
import ./panics { panics_with }
import ./ratio_bound { Rough }
import ./samples { to_integer }

fn run_of(series: Series, count: Int, space_size: Int = 0) -> Run {
  var space = List.filled(space_size, cells.zero)
  sum_terms(series, count, edit space)
}

fn matches_plain_sum(series: Series, count: Int, space_size: Int = 0) -> Bool {
  run = run_of(series, count, space_size)
  (sum, denominator) = plain_sum(series, count)
  to_integer(run.sum).mul(denominator) == sum.mul(to_integer(run.denominator))
}

type Count = Int where 1 <= it <= 150

test "the tree gives the same fraction as a term at a time" (
  description: Description,
  count: Count,
) {
  expect matches_plain_sum(description.series(), count)
}

test "values on both sides of the largest machine integer" {
  ratio = each("n^20/(3n^20+1)", "(10^60-n)/(10^70n)", "-2^127/(2^127n+1)", "(2^127-50+n)/2^128")
  expect matches_plain_sum(Series.known(ratio, weight: "n^19-5"), 100)
}

test "a run that's long enough to share between cores" {
  expect matches_plain_sum(Series.known("-n/(4n+2)"), 10_000, each(0, 5_000))
}

fn log10(rough: Rough) -> F64 {
  (rough.leading.to_float() else panic("it's short")).log10() + F64(digits_per_piece * rough.shift)
}

test "the last run knows its ratio's size without its product" {
  count = each(5, 2_000)
  run = run_of(Series.known("-2/1000", first: "100"), count)
  log = log10(run.ratio_bound().above) - log10(run.ratio_bound().below)
  expect log.is_near(2.0 + F64(count - 1) * 0.002.log10(), 1e-6)
}

// 1 + 1 + 1/2 + 1/6
expect run_of(Series.known("1/n"), 4)
  == Run { start: 0, end: 4, product: Number(1), sum: Number(16), denominator: Number(6) }

test "runs that are divided by their common factors give the same fraction" {
  series = each(
    Series.known("-n^5/(32(2n+1)^5)", first: "-1/64", weight: "205n^2+250n+77"),
    Series.known("(2n-1999)n^11/(2(2n-2001)(n+1)^11)"),
  )

  expect not Tree(series, 1_500).reductions.is_empty()
  expect matches_plain_sum(series, 1_500)
}

test "a merge that would skip a term or repeat one stops the program" {
  (series, next) = (Series.known("1/n"), each(3, 5))
  expect panics_with("Require", () => {
    var no_space = List<Cell>()
    _ = merged(single(series, 3), single(series, next), is_last: false, edit no_space)
  })
}
