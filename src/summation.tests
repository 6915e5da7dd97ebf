import ./model { Description, plain_sum }
import ./pi
import ./samples { power_of_ten, to_integer }
import ./tail { bound }

// Compares the sum with a much longer one, which stands in for the whole series.
fn keeps_its_promise(series: Series, accuracy: Int) -> Bool {
  known = bound(series)
  count = terms_needed(series, known, accuracy)
  var space = List<Cell>()
  sum = partial_sum(series, known, count, edit space)
  (a, b) = (to_integer(sum.numerator), to_integer(sum.denominator))
  (c, d) = plain_sum(series, 2 * count + 100)
  error = a.mul(d).sub(c.mul(b)).abs()
  promised = sum.accuracy else return error.is_zero()
  promised >= accuracy and error.mul(power_of_ten(promised)).compare(b.mul(d).abs()) < 0
}

type Accuracy = Int where 0 <= it <= 30

test "a sum is as accurate as was asked, and as it says" (
  description: Description,
  accuracy: Accuracy,
) {
  series = description.series()
  _ = bound(series) catch _ { return }
  expect keeps_its_promise(series, accuracy)
}

test "terms that fade and then grow again are all summed" {
  expect keeps_its_promise(Series.known("40/(2n-201)", first: "1/10^10"), 5)
}

// A weight that's 0 at the first term makes that term no guide to the rest.
test "a weight that starts at zero" {
  expect keeps_its_promise(Series.known("1/2", first: "1/10^40", weight: "10^60n"), 5)
}

test "a ratio whose parts cancel to nothing in floats" {
  expect keeps_its_promise(Series.known("(2n-61)^16/(10n)^16"), 1_200)
}

// The plain version, which takes every term by itself.
fn plain_terms_needed(series: Series, tail: Tail, accuracy: Int) -> Int {
  (numerator, denominator) = (Gauge(series.ratio.numerator), Gauge(series.ratio.denominator))
  (weight, target) = (Gauge(tail.weight_bound), F64(-accuracy - 13))
  var term = Gauge(series.first.numerator).log10_at(0) - Gauge(series.first.denominator).log10_at(0)
  var n = 0
  while tail.ends_at != n + 1
      and not (tail.is_shrinking_after(n)
        and term <= target
        and term + weight.log10_at(n) <= target) {
    n += 1
    term += numerator.log10_at(n) - denominator.log10_at(n)
  }

  n + 1
}

// The strides' error may move the target by a hundredth of a digit.
test "strides give the count that a term at a time does" (description: Description, accuracy: u8) {
  series = description.series()
  known = bound(series) catch _ { return }
  digits = 10 * Int(accuracy)
  expect plain_terms_needed(series, known, digits - 1)
    <= terms_needed(series, known, digits)
    <= plain_terms_needed(series, known, digits + 1)
}

test "strides give the same count for long series" {
  series = Series.known(each("1/n", "-n/(8n+4)", "(n^2-50n+700)^10/(3n+1)^20", "(9001-n)/(10^6n)"))
  expect terms_needed(series, bound(series), 100_000)
    == plain_terms_needed(series, bound(series), 100_000)
}

test "the count is close to the least that would do" {
  series = Series.known("1/n")
  expect terms_needed(series, bound(series), 1_000) == 456  // 1/450! is the first below 10^-1000.
}

test "a series with an end stops there, or sooner if that's enough" {
  series = Series.known("(1001-n)/(10^6n)")
  expect terms_needed(series, bound(series), 10_000) == 1_001
  expect terms_needed(series, bound(series), 10) == 8
}

// A first attempt asks for 22 digits more than are printed.
test "pi and e reach the limits that README.md gives" {
  (series, places) = each((pi.chudnovsky, 382_972_840), (Series.known("1/n"), 999_999_963))
  expect terms_needed(series, bound(series), places + 22) succeeds
  expect terms_needed(series, bound(series), places + 23) fails :fraction_too_large
}
