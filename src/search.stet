// Computes a constant's digits or its float, adding precision until the answer is certain.
import ./approximation { Approximation, Expansion }
import ./cells { Cell }
import ./constant { Total }
import ./digits
import ./division
import ./finding { Finding, Question }
import ./fraction { Fraction }
import ./goal { Answer, Goal }
import ./interval { Interval }
import ./pi
import ./pieces { digits_per_piece }
import ./product
import ./report
import ./series { Series }
import ./stages { Stages }
import ./summation
import ./tail { Tail }
import ./telescoping

// How many places to compute beyond the goal's own: at first, and at most.
pub data Guard { first: Size = 20, most: Size }

// What ended the search for more precision: `Guard.most`, or `refusal.max_digits`.
pub type Limit = extra_digits | fraction_size

// The constant is within 10^-closeness of `boundary`. If it's exactly that, no precision would
// settle the answer.
pub data Undecided { boundary: Text, closeness: Int, limit: Limit }

fn Undecided.new(straddling: Expansion, goal: Goal, limit: Limit) -> Undecided {
  boundary = match goal {
    :digits(places) => digits.nearby_boundary(straddling, places)
    :float(question) => finding.nearby_boundary(Interval.around(straddling), question)
  }

  Undecided { boundary, closeness: straddling.places - 1, limit }
}

// A float's boundaries may lie between an expansion's units, so for a float, an exact sum's
// fraction is kept too.
data Attempt { expansion: Expansion, exact_sum: Approximation? }

// The constant may be x.
spec fn Attempt.encloses(self, x: Fraction) -> Bool {
  @expansion.encloses(x) and if @exact_sum is some(exact) { exact.is_near(x) }
}

// Wherever the attempt leaves room for the constant to be, the answer is true.
spec fn Attempt.shows(self, answer: Answer, question: Question) -> Bool {
  opaque
  answer.finding is some(found) and answer.text == found.text() and every x: Fraction {
    if @encloses(x) { found.answers(question, x) }
  }
}

spec fn Attempt.is_certain(self, goal: Goal) -> Bool {
  match goal {
    :digits(places) => digits.is_certain(@expansion, places)
    :float(question) => @finding(question) is not none
  }
}

spec fn Attempt.is_exact_for(self, goal: Goal) -> Bool {
  @expansion.is_exact and (goal is :digits(_) or @exact_sum is not none)
}

pub fn compute(total: Total, goal: Goal, guard: Guard, edit stages: Stages) -> Answer {
  require guard.first >= 1

  // Digits only come from an expansion of this total, and hold throughout its error bound.
  claim if succeeds and goal is :digits(places) {
    any expand(expanded, _, _, _, _) returned attempt {
      expanded == total and every x: Fraction {
        if attempt.expansion.encloses(x) { result.text == digits.cut_off(x, places) }
      }
    }
  }

  // So do a float, its verdict and its error.
  claim if succeeds and goal is :float(question) {
    any expand(expanded, _, _, _, _) returned attempt {
      expanded == total and attempt.shows(result, question)
    }
  }

  // Once an attempt has been made, there's either an answer or word of a boundary.
  claim if expand returned _ { succeeds or fails Undecided { .. } }

  // It only gives up at a boundary, and at the limit that it names: after adding all the precision
  // that it may, or before that if an attempt is too large.
  claim if fails Undecided { limit, .. } {
    any expand(_, _, _, tried, _) returned attempt {
      (tried == guard.most) == (limit is :extra_digits) and not attempt.is_certain(goal)
    }
  }

  claim if fails Undecided { limit: :fraction_size, .. } { expand failed :fraction_too_large }

  // A series that ends is never given up, unless its fraction would be too large.
  claim if fails Undecided { .. }
      and total.constant is :sum(series)
      and tail.ends_by(series, 4_000_000_000) {
    summation.terms_needed failed :fraction_too_large
  }

  // A series with a closed form is answered in one attempt and with no terms, whether or not it
  // ends. Only the bound on its tail can refuse it.
  claim if total.constant is :sum(series) and telescoping.exact_sum(series) is not none {
    (succeeds or tail.bound failed _)
      and expand.calls.size <= 1
      and summation.terms_needed never called
      and summation.partial_sum never called
  }

  // Nothing is summed until its own tail has been bounded.
  claim before expand(_, used, _, _, _) {
    any tail.bound(series) returned known {
      series == total.constant.series() and (known == used or known.only_its_end() == used)
    }
  }

  known_tail = tail.bound(total.constant.series())
  var guard_digits = min(guard.first, guard.most)
  var attempt = expand(total, known_tail, goal, guard_digits, edit stages)
  loop {
    invariant any expand(expanded, _, _, tried, _) returned latest {
      expanded == total and tried == guard_digits and identical(latest, attempt)
    }

    if settle(attempt, goal, edit stages) is some(answer) { return answer }
    if guard_digits == guard.most {
      if expand_to_end(total, known_tail, goal, edit stages) is some(exact)
          and settle(exact, goal, edit stages) is some(answer) {
        return answer
      }

      fail Undecided(attempt.expansion, goal, :extra_digits)
    }

    guard_digits = min(4 * guard_digits, guard.most)
    attempt = expand(total, known_tail, goal, guard_digits, edit stages) catch :fraction_too_large {
      // Summing a series to its end wouldn't help, since that takes at least as many terms.
      fail Undecided(attempt.expansion, goal, :fraction_size)
    }
  }
}

fn settle(attempt: Attempt, goal: Goal, edit stages: Stages) -> Answer? {
  claim if goal is :digits(places) and result is some(answer) {
    every x: Fraction {
      if attempt.expansion.encloses(x) { answer.text == digits.cut_off(x, places) }
    }
  }

  claim if goal is :float(question) and result is some(answer) { attempt.shows(answer, question) }
  claim (result is not none) == attempt.is_certain(goal)
  claim if attempt.is_exact_for(goal) { result is not none }

  match goal {
    :digits(places) => settle_digits(attempt.expansion, places, edit stages)
    :float(question) => settle_float(attempt, question, edit stages)
  }
}

fn settle_digits(expansion: Expansion, places: Size, edit stages: Stages) -> Answer? {
  require places <= expansion.places

  text = digits.settled(expansion, places)
  report.finish_digits(edit stages, places, text?.size)
  Answer { text: try take text }
}

fn settle_float(attempt: Attempt, question: Question, edit stages: Stages) -> Answer? {
  answer: Answer? = if attempt.finding(question) is some(found) {
    Answer { text: found.text(), finding: found }
  } else {
    none
  }

  report.finish_rounding(edit stages, question.format, answer?.text.size)
  answer
}

// The expansion is tried first, since an exact fraction may be far longer.
fn Attempt.finding(self, question: Question) -> Finding? {
  finding.settled(Interval.around(@expansion), question)
    else finding.settled(Interval.at(try @exact_sum), question)
}

// Sums every term, if the series ends and they aren't too many. This is the last resort, since they
// may be far more than the extra digits need.
fn expand_to_end(total: Total, known_tail: Tail, goal: Goal, edit stages: Stages) -> Attempt? {
  ending = try known_tail.only_its_end()
  expand(total, ending, goal, 0, edit stages) catch :fraction_too_large { return none }
}

fn expand(
  total: Total,
  known_tail: Tail,
  goal: Goal,
  guard_digits: Size,
  edit stages: Stages,
) -> Attempt {
  claim if succeeds and total.constant is :sum(_) and known_tail.shrinks_after is none {
    result.is_exact_for(goal)
  }

  claim if total.constant is :sum(series) and telescoping.exact_sum(series) is not none {
    succeeds and result.is_exact_for(goal)
  }

  claim succeeds or fails :fraction_too_large

  // What's divided has had the addend added, just once.
  claim Approximation.plus.calls.size <= 1
  claim before Approximation.expanded(divided, _, _) {
    any Approximation.plus(_, added) returned sum { added == total.addend and sum == divided }
  }

  places = goal.places() + guard_digits
  var space = List<Cell>()
  product.make_room(edit space, division.room_for(places / digits_per_piece))

  // Making pi from the sum, and dividing, each take a digit of accuracy.
  var fraction =
    sum_to_accuracy(total.constant.series(), known_tail, places + 2, edit space, edit stages)
  if total.constant is :pi {
    fraction = pi.from_sum(fraction, places + 1, edit space)
    report.finish_fraction(edit stages, :root, fraction)
  }

  fraction = fraction.plus(total.addend)
  exact_sum: Approximation? = if goal is :float(_) and fraction.is_exact() {
    fraction
  } else {
    none
  }

  expansion = fraction.expanded(places, edit space)
  report.finish_division(edit stages, expansion)
  Attempt { expansion, exact_sum }
}

fn sum_to_accuracy(
  series: Series,
  known_tail: Tail,
  accuracy: Size,
  edit space: List<Cell>,
  edit stages: Stages,
) -> Approximation {
  claim if succeeds and known_tail.shrinks_after is none { result.is_exact() }
  claim if telescoping.exact_sum(series) is not none { succeeds and result.is_exact() }
  claim succeeds or fails :fraction_too_large

  if telescoping.exact_sum(series) is some(exact) {
    report.finish_fraction(edit stages, :telescope, exact)
    return exact
  }

  count = summation.terms_needed(series, known_tail, accuracy)
  report.finish_bound(edit stages, count)
  sum = summation.partial_sum(series, known_tail, count, edit space)
  report.finish_fraction(edit stages, :merge, sum)
  sum
}
