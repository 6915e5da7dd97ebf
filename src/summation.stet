// Chooses how many terms to sum, and says how close their sum is to the whole series'.
import ./approximation { Approximation }
import ./cells { Cell }
import ./gauge { Gauge }
import ./merging { Run }
import ./number { Number }
import ./refusal { Refusal, max_digits }
import ./series { Series }
import ./splitting
import ./tail { Tail, slack_digits }

// `partial_sum` rounds two logarithms up, which can cost it two digits. The others cover
// the rounding of the floats here.
const margin_digits = 4

// Returns how many terms leave a tail below 10^-accuracy. This works in floats, so the digits don't
// rest on it: `partial_sum` bounds the tail again from the exact fraction.
pub fn terms_needed(series: Series, tail: Tail, accuracy: Int) -> Int {
  (numerator, denominator) = (Gauge(series.ratio.numerator), Gauge(series.ratio.denominator))
  weight = Gauge(tail.weight_bound)
  target = F64(-accuracy - slack_digits - margin_digits)

  // Both are logarithms: of term n without its weight, and of the fraction up to that term.
  var term = Gauge(series.first.numerator).log10_at(0) - Gauge(series.first.denominator).log10_at(0)
  var fraction = 0.0, n = 0
  loop {
    if tail.ends_at == n + 1 { return n + 1 }
    is_small = term <= target and term + weight.log10_at(n) <= target
    if is_small and tail.is_shrinking_after(n) { return n + 1 }

    n += 1
    (above, below) = (numerator.log10_at(n), denominator.log10_at(n))
    term += above - below
    fraction += max(above, below)
    if fraction > F64(max_digits) { fail Refusal.fraction_too_large }
  }
}

// `count` has to reach the series' end, or the part where its terms shrink.
pub fn partial_sum(
  series: Series,
  tail: Tail,
  count: Int,
  edit space: List<Cell>,
) -> Approximation {
  require tail.ends_at == count or tail.is_shrinking_after(count - 1)

  run = splitting.sum_terms(series, count, edit space)
  accuracy: Int? = if tail.ends_at == count { none } else { accuracy_after(run, tail, count) }
  Approximation { numerator: take run.sum, denominator: take run.denominator, accuracy }
}

fn accuracy_after(run: Run, tail: Tail, count: Int) -> Int {
  // The logarithm comes from the exact numbers, and is good to a thousandth with room to spare.
  ratio = (run.log10_of_ratio() + 0.001).ceil().to_int() else panic("the series hasn't ended")
  weight = Number.from_integer(tail.weight_bound.at(count - 1))

  // The last term is less than 10^last_term, and the tail is less than 10^slack_digits times that.
  last_term = weight.digit_count() + ratio
  -(last_term + slack_digits)
}
