// Chooses how many terms to sum, and says how close their sum is to the whole series'.
import ./approximation { Approximation }
import ./cells { Cell }
import ./exact { magnitude, ten_to }
import ./fraction
import ./gauge { Gauge }
import ./merging { Run }
import ./ratio_bound
import ./refusal { Refusal, max_digits }
import ./runs { exact_run }
import ./series { Series }
import ./splitting
import ./tail { Tail, slack_digits, tail_is_small, tail_is_zero }

// `partial_sum` compares two counts of digits, which can cost it two digits. The others cover
// the rounding of the floats here.
const margin_digits = 4

// Returns how many terms leave a tail below 10^-accuracy. This works in floats, so the digits don't
// rest on it: `partial_sum` bounds the tail again from the exact numbers.
pub fn terms_needed(series: Series, tail: Tail, accuracy: Int) -> Int {
  (numerator, denominator) = (Gauge(series.ratio.numerator), Gauge(series.ratio.denominator))
  radius = max(numerator.root_radius(), denominator.root_radius())
  target = Target {
    log: F64(-accuracy - slack_digits - margin_digits),
    weight: Gauge(tail.weight_bound),
  }

  // Both are logarithms: of term n without its weight, and of the fraction up to that term.
  var term = Gauge(series.first.numerator).log10_at(0) - Gauge(series.first.denominator).log10_at(0)
  var fraction = 0.0, n = 0, last_needed = (tail.ends_at else Int.max_value()) - 1
  loop {
    if tail.ends_at == n + 1 { return n + 1 }
    is_shrinking = tail.is_shrinking_after(n)
    if is_shrinking and target.is_met(term, n) { return n + 1 }

    // Once the terms only shrink, many are taken at a time, and a stride that goes too far is
    // halved.
    stride = if is_shrinking {
      min(longest_stride(F64(n) - radius), (last_needed - n) / 2)
    } else {
      1
    }

    (above, below) = if stride > 1 {
      (numerator.log10_sum(n, stride), denominator.log10_sum(n, stride))
    } else {
      (numerator.log10_at(n + 1), denominator.log10_at(n + 1))
    }

    if stride > 1 and target.is_met(term + above - below, n + stride) {
      last_needed = n + stride
      continue
    }

    n += max(stride, 1)
    term += above - below
    fraction += max(above, below)
    if fraction > F64(max_digits) { fail Refusal.fraction_too_large }
  }
}

// How small a term has to be, with its weight and without.
data Target { log: F64, weight: Gauge }

fn Target.is_met(self, term: F64, n: Int) -> Bool {
  term <= @log and term + @weight.log10_at(n) <= @log
}

// At this distance from the nearest root, a stride's error is at most
// degree * stride^5 / (1,600 * distance^4). Over any series, that adds up to under 0.01.
fn longest_stride(distance: F64) -> Int {
  if distance < 32.0 { return 1 }
  (distance.pow(0.8) / 8.0).to_int() else panic("it's less than a term's number")
}

// `count` has to reach the series' end, or the part where its terms shrink.
pub fn partial_sum(
  series: Series,
  tail: Tail,
  count: Int,
  edit space: List<Cell>,
) -> Approximation {
  require tail.ends_at == count or tail.is_shrinking_after(count - 1)

  claim result.is_exact() == (tail.ends_at == count)

  // If the tree's run is right, then the sum of any more terms is as near as the result says. So
  // terms that grow again are never left out.
  claim if tail.is_of(series)
      and every splitting.sum_terms(_, _, _) returned run { run.is_of(series) } {
    every more: Int {
      if more >= count and exact_run(series, 0, more).denominator != 0 {
        result.is_near(exact_run(series, 0, more).total())
      }
    }
  }

  run = splitting.sum_terms(series, count, edit space)
  if run.start != 0 or run.end != count { panic("the tree has summed the wrong terms") }
  accuracy: Size? = if tail.ends_at == count { none } else { accuracy_after(run, tail, count) }
  spec whole = run
  sum = Approximation { numerator: take run.sum, denominator: take run.denominator, accuracy }
  prove every more: Int {
    if tail.is_of(series)
        and whole.is_of(series)
        and more >= count
        and exact_run(series, 0, more).denominator != 0 {
      sum.is_near(exact_run(series, 0, more).total())
    }
  } by {
    (head, all) = (exact_run(series, 0, count), exact_run(series, 0, more))
    fraction.equals_are_as_near(sum.fraction(), head.total(), all.total(), accuracy else 0)
    if accuracy is some(places) {
      tail_is_small(series, tail, count, more, places)
    } else {
      tail_is_zero(series, tail, count, more)
    }
  }

  sum
}

// The tail is less than 10^slack_digits times the last term.
fn accuracy_after(run: Run, tail: Tail, count: Int) -> Size {
  claim every series: Series {
    if run.is_of(series) {
      magnitude(run.terms_of(series).product) * magnitude(tail.weight_bound.value(count - 1))
          * ten_to(result + slack_digits)
        <= magnitude(run.terms_of(series).denominator)
    }
  }

  (bound, weight) = (run.ratio_bound(), tail.weight_bound.at(count - 1))
  zeros = bound.leading_zeros(weight)
  accuracy = Size.of(zeros - slack_digits) else panic("too few terms were summed")
  prove every series: Series {
    if run.is_of(series) {
      magnitude(run.terms_of(series).product) * magnitude(weight.value()) * ten_to(zeros)
        <= magnitude(run.terms_of(series).denominator)
    }
  } by {
    plain = run.terms_of(series)
    ratio_bound.covers_small_ratio(bound, plain.product, plain.denominator, weight.value(), zeros)
  }

  accuracy
}
