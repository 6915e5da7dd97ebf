part of tail

// Taking the term before them as 1, terms that shrink add up to under 10^9 times its weight bound.
proof fn shrinking_terms_add_up(series: Series, known: Tail, start: Int, end: Int) {
  spec run = exact_run(series, start, end)

  require known.is_of(series), known.shrinks_after is some(after) and 0 <= after < start
  require start <= end <= Int.max_value()

  claim magnitude(run.sum)
    <= (slack - 1) * known.weight_bound.value(start - 1) * magnitude(run.denominator)

  decreases end - start

  (earlier_bound, bound) = (known.weight_bound.value(start - 1), known.weight_bound.value(start))
  if start < end {
    rest = exact_run(series, start + 1, end)
    (p, q) = (series.ratio.numerator.value(start), series.ratio.denominator.value(start))
    shrinking_terms_add_up(series, known, start + 1, end)
    runs.runs_join(series, start, start + 1, end)
    one_more_term(p, q, series.weight.value(start), bound, earlier_bound, rest)
  }
}

proof fn one_more_term(
  p: Int,
  q: Int,
  weight: Int,
  bound: Int,
  earlier_bound: Int,
  rest: ExactRun,
) {
  require earlier_bound >= 0, magnitude(weight) <= bound
  require slack * magnitude(bound * p) <= (slack - 1) * magnitude(earlier_bound * q)
  require magnitude(rest.sum) <= (slack - 1) * bound * magnitude(rest.denominator)
  claim magnitude(p * (weight * rest.denominator + rest.sum))
    <= (slack - 1) * earlier_bound * magnitude(q * rest.denominator)

  below = magnitude(rest.denominator)
  products_are_ordered(p, magnitude(p), weight * rest.denominator + rest.sum, slack * bound * below)
  mul_monotonic(slack * bound * magnitude(p), (slack - 1) * earlier_bound * magnitude(q), below)
}

// If the last term that was summed is this small, no number of further terms moves the sum by more
// than 10^-accuracy.
pub proof fn tail_is_small(series: Series, known: Tail, count: Int, more: Int, accuracy: Int) {
  spec (head, all) = (exact_run(series, 0, count), exact_run(series, 0, more))

  require known.is_of(series), known.shrinks_after is some(after) and 0 <= after < count
  require count <= more <= Int.max_value(),
    accuracy >= 0,
    head.denominator != 0,
    all.denominator != 0
  require magnitude(head.product) * magnitude(known.weight_bound.value(count - 1))
      * ten_to(accuracy + slack_digits)
    <= magnitude(head.denominator)

  claim head.total().is_within(all.total(), 1, accuracy)

  (rest, bound) = (exact_run(series, count, more), magnitude(known.weight_bound.value(count - 1)))
  shrinking_terms_add_up(series, known, count, more)
  runs.runs_join(series, 0, count, more)
  power_of_sum(10, accuracy, slack_digits)
  rest_is_small(head, rest, slack * bound, accuracy)
}

proof fn rest_is_small(head: ExactRun, rest: ExactRun, limit: Int, accuracy: Int) {
  require head.denominator != 0, head.then(rest).denominator != 0
  require magnitude(rest.sum) <= limit * magnitude(rest.denominator)
  require magnitude(head.product) * limit * ten_to(accuracy) <= magnitude(head.denominator)
  claim head.total().is_within(head.then(rest).total(), 1, accuracy)

  (all, below) = (head.then(rest), magnitude(head.denominator))
  prove all.sum * head.denominator - head.sum * all.denominator
    == head.product * rest.sum * head.denominator
  magnitudes_multiply(head.product * rest.sum, head.denominator)
  mul_monotonic(
    magnitude(head.product * rest.sum),
    magnitude(head.product) * limit * magnitude(rest.denominator),
    ten_to(accuracy),
  )
  mul_monotonic(
    magnitude(head.product) * limit * ten_to(accuracy),
    below,
    magnitude(rest.denominator),
  )
  mul_monotonic(
    magnitude(head.product * rest.sum) * ten_to(accuracy),
    magnitude(all.denominator),
    below,
  )
}

proof fn nothing_is_added(series: Series, known: Tail, end: Int, more: Int) {
  spec (head, all) = (exact_run(series, 0, end), exact_run(series, 0, more))

  require known.is_of(series), known.ends_at == end, end <= more <= Int.max_value()

  claim head.sum * all.denominator == all.sum * head.denominator
  claim all.product == 0 or more == end or every n: Int { series.weight.value(n) == 0 }

  decreases more - end

  if more > end {
    nothing_is_added(series, known, end, more - 1)
    if series.first.numerator.value(0) == 0 { runs.runs_join(series, 0, 1, more) }
  }
}

// After a series' end, further terms leave its sum exactly as it is.
pub proof fn tail_is_zero(series: Series, known: Tail, end: Int, more: Int) {
  spec (head, all) = (exact_run(series, 0, end), exact_run(series, 0, more))

  require known.is_of(series), known.ends_at == end, end <= more <= Int.max_value()
  require head.denominator != 0, all.denominator != 0

  claim head.total().gap(all.total()) == 0

  nothing_is_added(series, known, end, more)
}

// The weight's bound grows by under a hundred-millionth there, which the ratio more than makes up.
proof fn margins_are_safe(
  ratio: Ratio,
  bound: Polynomial,
  before: Polynomial,
  sign: Int,
  power: Size,
  count: Int,
) {
  spec (p, q) = (ratio.numerator, ratio.denominator)

  require is_outweighed(ratio), is_envelope(bound), 0 <= count <= power + 1
  require sign == sign_of(q.coefficients[q.degree()].value())
  require every k: Size {
    before.taylor(max_terms, k) == bound.taylor(max_terms - 1, k)
  }

  claim slack * magnitude(convolved(bound.coefficients, p.coefficients, max_terms, power, count))
    <= (slack - 1) * sign * convolved(before.coefficients, q.coefficients, max_terms, power, count)

  decreases count

  if count > 0 {
    margins_are_safe(ratio, bound, before, sign, power, count - 1)
    (own, other) = (count - 1, power - count + 1)
    polynomial.steps_back(bound.coefficients, max_terms, own)
    polynomial.outweighs_throughout(p, q, sign, max_terms, other)
    part_is_safe(
      bound.taylor(max_terms, own),
      before.taylor(max_terms, own),
      p.taylor(max_terms, other),
      sign * q.taylor(max_terms, other),
    )
  }
}

proof fn part_is_safe(bound: Int, before: Int, p: Int, q: Int) {
  require bound >= 0,
    max_terms * before >= (max_terms - 21) * bound,
    1_000_000 * magnitude(p) <= 999_999 * q
  claim slack * magnitude(bound * p) <= (slack - 1) * before * q
}
