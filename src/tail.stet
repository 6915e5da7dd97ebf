// Bounds what a sum leaves out when it stops, or refuses the series.
//
// The bound is geometric. If from some term on each is at most 1 - 10^-9 of the one before, then
// all that follow a term add up to less than 10^9 times that term. So loose a ratio only costs nine
// digits, and lets the bound start almost as soon as the terms stop growing.
part proofs/tail

import big { Integer }
import ./exact { magnitude, magnitudes_multiply, products_are_ordered, sign_of, ten_to }
import ./formula { Ratio, Trend }
import ./polynomial { Polynomial, convolved }
import ./refusal { Refusal, max_terms }
import ./roots
import ./runs { ExactRun, exact_run }
import ./series { Series }

pub const slack_digits = 9
const slack = 1_000_000_000

// At least one of the two is known.
pub type Tail {
  pub readonly ends_at: Int?,        // This term and all later ones are zero.
  pub readonly shrinks_after: Int?,  // The geometric bound holds from this term on.
  // It stands in for the weight, which may pass through zero.
  pub readonly weight_bound: Polynomial,
} where ends_at is not none or shrinks_after is not none

pub fn Tail.is_shrinking_after(self, n: Int) -> Bool {
  @shrinks_after is some(start) and n >= start
}

// Leaves out the geometric bound, so that a sum can't stop before the series' end.
pub fn Tail.only_its_end(self) -> Tail? {
  Tail { ends_at: try @ends_at, shrinks_after: none, weight_bound: @weight_bound }
}

// With `bound` for its weight, term n is at most 0.999999999 of the term before, in magnitude.
spec fn shrinks_at(ratio: Ratio, bound: Polynomial, n: Int) -> Bool {
  1_000_000_000 * magnitude(bound.value(n) * ratio.numerator.value(n))
    <= 999_999_999 * magnitude(bound.value(n - 1) * ratio.denominator.value(n))
}

pub spec fn Tail.is_of(self, series: Series) -> Bool {
  // No term that the bound covers ever grows again, however far out it is.
  keeps_shrinking = if @shrinks_after is some(start) {
    start >= 0 and every n: Int {
      if n > start { shrinks_at(series.ratio, @weight_bound, n) }
    }
  } else {
    true
  }

  covers_weight = every n: Int {
    if n >= 0 { magnitude(series.weight.value(n)) <= @weight_bound.value(n) }
  }

  // A series is only cut short at a factor of zero, or if all of its terms are zero.
  really_ends = if @ends_at is some(end) {
    end >= 1
      and (series.ratio.numerator.value(end) == 0
        or series.first.numerator.value(0) == 0
        or every n: Int { series.weight.value(n) == 0 })
  } else {
    true
  }

  keeps_shrinking and covers_weight and really_ends
}

spec fn divides_by_zero(series: Series, term: Int) -> Bool {
  (if term == 0 { series.first } else { series.ratio }).denominator.value(term) == 0
}

// A factor of zero makes one of the first `last` terms zero, and all that follow it.
pub spec fn ends_by(series: Series, last: Int) -> Bool {
  last >= 1
    and (series.first.numerator.value(0) == 0
      or series.weight.is_zero()
      or any n in 1..=last { series.ratio.numerator.value(n) == 0 })
}

// At term four billion, the denominator's highest part outweighs all other parts of the ratio, with
// a millionth to spare.
spec fn is_outweighed(ratio: Ratio) -> Bool {
  (p, q, degree, n) =
    (ratio.numerator, ratio.denominator, ratio.denominator.degree(), 4_000_000_000)
  not q.is_zero()
    and p.degree() <= degree
    and 1_000_000 * (p.part(degree, n) + p.lower_parts(degree, n))
      <= 999_999 * (q.part(degree, n) - q.lower_parts(degree, n))
}

pub fn bound(series: Series) -> Tail {
  claim if succeeds { result.is_of(series) }

  // A zero denominator is always found, up to the series' end or however far out it is.
  claim if succeeds {
    every term in 0..=(result.ends_at else Int.max_value()) { not divides_by_zero(series, term) }
  }

  // One that's reported is real, and the series hasn't ended before it.
  claim if fails :divides_by_zero(term) {
    divides_by_zero(series, term) and not ends_by(series, term - 1)
  }

  // Nothing else is held against a series that ends, and its end is found.
  claim if ends_by(series, 4_000_000_000) { succeeds or fails :divides_by_zero(_) }
  claim if ends_by(series, 4_000_000_000) and succeeds { result.ends_at is not none }

  // Nor against one whose ratio has settled below 1 by then, whatever it's weighted by.
  claim if is_outweighed(series.ratio) and series.weight.degree() <= 20 {
    succeeds or fails :divides_by_zero(_)
  }

  if series.first.denominator.at(0).is_zero() { fail Refusal.divides_by_zero(0) }
  ends_at = if series.first.numerator.at(0).is_zero() or series.weight.is_zero() {
    1
  } else {
    roots.first_root(series.ratio.numerator, 0, max_terms)
  }

  // A root beyond this search is a place where the terms don't shrink, so it's refused below.
  if roots.first_root(series.ratio.denominator, 0, ends_at else max_terms + 1) is some(term) {
    fail Refusal.divides_by_zero(term)
  }

  weight_bound = series.weight.envelope()
  shrinks_after = start_of_shrinking(series.ratio, weight_bound)
  if ends_at is none and shrinks_after is none { fail why_unbounded(series.ratio.trend()) }
  Tail { ends_at, shrinks_after, weight_bound }
}

spec fn is_envelope(bound: Polynomial) -> Bool {
  bound.degree() <= 20 and every c in bound.coefficients { c.value() >= 0 }
}

// Returns the first term after which the rest can be shown to shrink.
fn start_of_shrinking(ratio: Ratio, bound: Polynomial) -> Int? {
  claim if result is some(start) {
    start >= 0 and every n: Int {
      if n > start { shrinks_at(ratio, bound, n) }
    }
  }

  claim if result is not none
      and bound.value(max_terms) * ratio.denominator.value(max_terms + 1) != 0 {
    every n: Int {
      if n > max_terms { ratio.denominator.value(n) != 0 }
    }
  }

  claim if is_outweighed(ratio) and is_envelope(bound) { result is not none }

  // |later| <= |earlier| wherever both margins are at least 0.
  sign = if ratio.denominator.leading().negative { -1 } else { 1 }
  later = bound.times(ratio.numerator).scaled(Integer.from_int(slack))
  before = bound.shifted(-1)
  earlier = before.times(ratio.denominator).scaled(Integer.from_int(sign * (slack - 1)))
  (upper_margin, lower_margin) = (earlier.minus(later), earlier.plus(later))
  prove every k: Size {
    if is_outweighed(ratio) and is_envelope(bound) {
      upper_margin.taylor(max_terms, k) >= 0 and lower_margin.taylor(max_terms, k) >= 0
    }
  } by {
    margins_are_safe(ratio, bound, before, sign, k, k + 1)
  }

  start = max(try first_safe_term(upper_margin), try first_safe_term(lower_margin))
  prove every n: Int {
    if n > max_terms and ratio.denominator.value(n) == 0 {
      bound.value(max_terms) * ratio.denominator.value(max_terms + 1) == 0
    }
  } by {
    prove earlier.value(n) == 0
    prove upper_margin.value(max_terms + 1) == 0 and lower_margin.value(max_terms + 1) == 0
  }

  start - 1
}

// Returns a term, from 1 on, from which the margin is never negative. What can be shown from one
// term can be shown from every later one, so bisection finds the first.
fn first_safe_term(margin: Polynomial) -> Int? {
  claim if result is some(start) {
    start >= 1 and every n: Int {
      if n >= start { margin.value(n) >= 0 }
    }
  }

  claim if result is some(start) {
    start <= max_terms and roots.has_no_lone_root_after(margin, max_terms)
  }

  claim if every k: Size { margin.taylor(max_terms, k) >= 0 } { result is not none }

  // Most series are safe from the start, so the range is found by doubling.
  var too_early = 0, safe = 1
  while not roots.is_nonnegative_from(margin, safe) {
    if safe == max_terms { return none }
    (too_early, safe) = (safe, min(2 * safe, max_terms))
  }

  while too_early + 1 < safe {
    middle = (too_early + safe) / 2
    if roots.is_nonnegative_from(margin, middle) { safe = middle } else { too_early = middle }
  }

  safe
}

table why_unbounded(trend: Trend) -> Refusal {
  :unbounded => :ratio_is_unbounded
  :above_one => :ratio_tends_above_one
  :to_one    => :ratio_tends_to_one
  :below_one => :shrinks_too_late
}
