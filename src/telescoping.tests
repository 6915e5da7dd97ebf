import ./model { Description, plain_sum }
import ./samples { power_of_ten, to_integer }
import ./tail

fn sums_to(series: Series, numerator: Int, denominator: Int) -> Bool {
  sum = exact_sum(series) else return false
  to_integer(sum.numerator).mul_int(denominator) == to_integer(sum.denominator).mul_int(numerator)
}

expect sums_to(Series.known("1/2"), 2, 1)
expect sums_to(Series.known("1/10", first: "9/10"), 1, 1)
expect sums_to(Series.known("2/(-3)"), 3, 5)
expect sums_to(Series.known("1/2", weight: "n^3"), 26, 1)
expect sums_to(Series.known("1/n", weight: "n-1"), 0, 1)
expect sums_to(Series.known("1/(n+1)", weight: "n"), 1, 1)
expect exact_sum(Series.known("1/n", weight: each("1", "n", "n^2"))) is none
expect exact_sum(Series.known(each("2", "-1", "(n-1)/n", "3-n"), weight: "n+1")) is none

// The weight is made from the generated one, so that the series does telescope.
test "a closed form agrees with a long sum" (description: Description) {
  given = description.series()
  (p, q, x) = (given.ratio.numerator, given.ratio.denominator, given.weight)
  series = Series { ..given, weight: x.times(q).minus(x.times(p).shifted(1)) }
  known = tail.bound(series) catch _ { return }
  if known.ends_at is not none { return }

  closed = exact_sum(series) else panic("it telescopes")
  (a, b) = (to_integer(closed.numerator), to_integer(closed.denominator))
  (c, d) = plain_sum(series, 900)
  expect a.mul(d).sub(c.mul(b)).abs().mul(power_of_ten(20)).compare(b.mul(d).abs()) < 0
}
