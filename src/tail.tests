import ./model { Description }
import ./series_samples { ending_at }

expect bound(Series.known("1/n")).shrinks_after == 1
expect bound(Series.known("1000/n")).shrinks_after == 1_000
expect bound(Series.known("-1/(-2)")).shrinks_after == 0

// These terms fall below 10^-100, and then grow again while n is near 1000.
expect bound(Series.known("100/(2n-2001)")).shrinks_after == 1_050

// The weight's root doesn't delay the bound.
expect bound(Series.known("1/n", weight: "n-10^15")).shrinks_after == 1

test "a series that ends is accepted, however its terms grow" {
  expect bound(Series.known("(11-n)n^2")).ends_at == 11
  expect bound(Series.known("(n-3)/(n-4)")).ends_at == 3
  expect bound(Series.known("0")).ends_at == 1
  expect bound(Series.known("2", first: "0")).ends_at == 1
  expect bound(Series.known("2", weight: "0")).ends_at == 1
}

test "each refusal has its reason" {
  expect bound(Series.known("1/n", first: "1/0")) fails :divides_by_zero(0)
  expect bound(Series.known("1/0")) fails :divides_by_zero(1)
  expect bound(Series.known("(n-3)/(2n-6)")) fails :divides_by_zero(3)
  expect bound(Series.known("1/(n-10^9)")) fails :divides_by_zero(1_000_000_000)
  expect bound(Series.known("n/10^50")) fails :ratio_is_unbounded
  expect bound(Series.known("-3/2")) fails :ratio_tends_above_one
  expect bound(
    Series.known(each("1", "-1", "n^2/(n+1)^2", "(1-2n)/(2n+1)"))
  ) fails :ratio_tends_to_one
  expect bound(
    Series.known(each("10^10/n", "1/(n-10^30)", "(10^10-1)/10^10"))
  ) fails :shrinks_too_late
}

// Whatever its ratio tends to, such a series would be accepted if its end were in reach.
test "a series that's refused for ending late is told of the limit on terms" (
  description: Description,
  lateness: u32,
) {
  series = ending_at(description.series(), 4_000_000_001 + Int(lateness), slope: 1)
  _ = bound(series) catch refusal {
    expect refusal is :divides_by_zero(_) or refusal.reason().contains("first 4,000,000,000")
  }
}

expect bound(Series.known("4000000000-n")).ends_at == 4_000_000_000
expect bound(Series.known("4000000001-n")) fails :ratio_is_unbounded

test "a series is accepted if its ratio tends below 1, and never divides by zero" (
  description: Description,
) {
  series = description.series()
  _ = bound(series) catch refusal {
    if refusal is :divides_by_zero(term) {
      expect series.ratio.denominator.at(term).is_zero()
    } else {
      far = 1_000_000_000
      above = series.ratio.numerator.at(far).abs().mul_int(100)
      expect above.compare(series.ratio.denominator.at(far).abs().mul_int(99)) > 0
    }

    return
  }

  end = bound(series).ends_at else 20
  for n in 1..=end { expect not series.ratio.denominator.at(n).is_zero() }
}

test "a zero denominator beyond the search is refused, even if the numerator cancels it" {
  ratio = each("(n-10^10)/(2n-2*10^10)", "(n-10^10)^2/(2(n-10^10)^2)", "1/(n-4000000002)^2")
  expect bound(Series.known(ratio)) fails :shrinks_too_late
}

test "series at the edge of what's proved to be accepted" {
  ratio = each("3999996000/n", "-999999/10^6", "1/(n^2+15*10^18)", "(n+1000)^20/(2(n+10^4)^20)")
  expect bound(Series.known(ratio, weight: each("1", "n^20", "n^20-10^99"))) succeeds
}

expect bound(Series.known("4000000001/n")) fails :shrinks_too_late
