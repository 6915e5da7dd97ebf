part of merging

// Fractions that are equal, but perhaps not in the same terms, stay equal when runs are joined.
proof fn proportions_join(a: ExactRun, b: ExactRun, c: ExactRun, d: ExactRun) {
  require a.sum * c.denominator == c.sum * a.denominator
  require b.sum * d.denominator == d.sum * b.denominator
  require a.product * c.denominator == c.product * a.denominator
  claim a.then(b).sum * c.then(d).denominator == c.then(d).sum * a.then(b).denominator
  claim if b.product * d.denominator == d.product * b.denominator {
    a.then(b).product * c.then(d).denominator == c.then(d).product * a.then(b).denominator
  }
}

proof fn merge_keeps_sum(both: Run, left: Run, right: Run, series: Series) {
  require left.is_of(series), right.is_of(series), left.last_ratio is none
  require both.start == left.start, left.end == right.start, both.end == right.end
  require both.parts().sum == left.parts().then(right.parts()).sum
  require both.parts().denominator == left.parts().then(right.parts()).denominator
  require if both.last_ratio is some(bound) {
    bound.covers(
      exact_run(series, both.start, both.end).product,
      exact_run(series, both.start, both.end).denominator,
    )
  } else {
    right.last_ratio is none and both.parts().product == left.parts().then(right.parts()).product
  }

  claim both.is_of(series)

  runs.runs_join(series, left.start, left.end, right.end)
  (first, second) =
    (exact_run(series, left.start, left.end), exact_run(series, right.start, right.end))
  proportions_join(left.parts(), right.parts(), first, second)

  // Neither joined denominator is zero. Saying so shortens the search.
  exact.product_is_not_zero(first.denominator, second.denominator)
  exact.product_is_not_zero(left.parts().denominator, right.parts().denominator)
}

proof fn bounds_join(
  both: RatioBound,
  first: RatioBound,
  second: RatioBound,
  left: Run,
  right: Run,
  series: Series,
) {
  spec (a, b) = (left.terms_of(series), right.terms_of(series))

  require left.start <= left.end,
    left.end == right.start,
    right.start <= right.end,
    both.is_product(first, second)
  require first.covers(a.product, a.denominator), second.covers(b.product, b.denominator)

  claim both.covers(
    exact_run(series, left.start, right.end).product,
    exact_run(series, left.start, right.end).denominator,
  )

  runs.runs_join(series, left.start, left.end, right.end)
  ratio_bound.covers_product(
    both, first, second, a.product, a.denominator, b.product, b.denominator,
  )
}

pub spec fn Run.is_divided(self, whole: Run, divisor: Int) -> Bool {
  (own, given) = (@parts(), whole.parts())
  @start == whole.start
    and @end == whole.end
    and @last_ratio == whole.last_ratio
    and given == ExactRun {
      product: own.product * divisor,
      sum: own.sum * divisor,
      denominator: own.denominator * divisor,
    }
}

pub proof fn division_keeps_sum(run: Run, whole: Run, divisor: Int, series: Series) {
  require whole.is_of(series), run.is_divided(whole, divisor)
  claim run.is_of(series)

  (own, plain) = (run.parts(), run.terms_of(series))
  prove divisor != 0
  prove (own.sum * plain.denominator - plain.sum * own.denominator) * divisor == 0
  if run.last_ratio is none {
    prove (own.product * plain.denominator - plain.product * own.denominator) * divisor == 0
  }
}
