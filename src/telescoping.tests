import ./model { Description, plain_sum }
import ./samples { power_of_ten, to_integer }
import ./series_samples { End, ending_at, telescoped }
import ./tail

fn sums_to(series: Series, numerator: Int, denominator: Int) -> Bool {
  sum = closed_form(series) else return false
  to_integer(sum.numerator).mul_int(denominator) == to_integer(sum.denominator).mul_int(numerator)
}

expect sums_to(Series.known("1/2"), 2, 1)
expect sums_to(Series.known("1/10", first: "9/10"), 1, 1)
expect sums_to(Series.known("2/(-3)"), 3, 5)
expect sums_to(Series.known("1/2", weight: "n^3"), 26, 1)
expect sums_to(Series.known("1/n", weight: "n-1"), 0, 1)
expect sums_to(Series.known("1/(n+1)", weight: "n"), 1, 1)
expect closed_form(Series.known("1/n", weight: each("1", "n", "n^2"))) is none
expect closed_form(Series.known(each("2", "-1", "(n-1)/n", "3-n"), weight: "n+1")) is none

test "a closed form agrees with a long sum" (description: Description) {
  series = telescoped(description.series())
  known = tail.bound(series) catch _ { return }
  if known.ends_at is not none { return }

  closed = closed_form(series) else panic("it telescopes")
  (a, b) = (to_integer(closed.numerator), to_integer(closed.denominator))
  (c, d) = plain_sum(series, 900)
  expect a.mul(d).sub(c.mul(b)).abs().mul(power_of_ten(20)).compare(b.mul(d).abs()) < 0
}

// The ratio's highest coefficients are at most 9 above, and at least 10 below.
test "a series that ends has the sum of its terms for a closed form" (
  description: Description,
  end: End,
) {
  series = telescoped(ending_at(description.series(), end, slope: 10, offset: 1))
  _ = tail.bound(series) catch :divides_by_zero(_) { return }
  closed = closed_form(series) else {
    expect series.ratio.numerator.degree() > series.ratio.denominator.degree()
    return
  }

  (sum, denominator) = plain_sum(series, end)
  expect to_integer(closed.numerator).mul(denominator) == sum.mul(to_integer(closed.denominator))
}

// With these, a series has ended by term 1.
expect sums_to(Series.known("1/2", first: "0"), 0, 1)
expect sums_to(Series.known("1/2", weight: "0"), 0, 1)
expect sums_to(Series.known("0", first: "1/3", weight: "n^2+5"), 5, 3)
