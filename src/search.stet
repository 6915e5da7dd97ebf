// Computes a constant's digits or its float, adding precision until the answer is certain.
import ./attempt { Attempt, expand, settle }
import ./constant { Total }
import ./digits
import ./finding
import ./fraction { Fraction }
import ./goal { Answer, Goal }
import ./interval { Interval }
import ./stages { Stages }
import ./summation
import ./tail { Tail }
import ./telescoping

// How many places to compute beyond the goal's own: at first, and at most.
pub data ExtraDigits { first: Size = 20, most: Size }

// What ended the search for more precision: `ExtraDigits.most`, or `refusal.max_digits`.
pub type Limit = extra_digits | fraction_size

// The constant is within 10^-closeness of `boundary`. If it's exactly that, no precision would
// settle the answer.
pub data Undecided { boundary: Text, closeness: Int, limit: Limit }

fn Undecided.new(last: Attempt, limit: Limit) -> Undecided {
  straddling = last.expansion
  boundary = match last.goal {
    :digits(places) => digits.nearby_boundary(straddling, places)
    :float(question) => finding.nearby_boundary(Interval.around(straddling), question)
  }

  Undecided { boundary, closeness: straddling.places - 1, limit }
}

pub fn compute(total: Total, goal: Goal, extra: ExtraDigits, edit stages: Stages) -> Answer {
  require extra.first >= 1

  // Digits only come from an expansion of this total, and hold throughout its error bound.
  claim if succeeds and goal is :digits(places) {
    any expand(expanded, _, _, _, _) returned attempt {
      expanded == total and every x: Fraction {
        if attempt.expansion.encloses(x) { result.text == digits.cut_off(x, places) }
      }
    }
  }

  // So do a float, its verdict and its error.
  claim if succeeds and goal is :float(question) {
    any expand(expanded, _, _, _, _) returned attempt {
      expanded == total and attempt.shows(result, question)
    }
  }

  // Once an attempt has been made, there's either an answer or word of a boundary.
  claim if expand returned _ { succeeds or fails Undecided { .. } }

  // It only gives up at a boundary, and at the limit that it names: after adding all the precision
  // that it may, or before that if an attempt is too large.
  claim if fails Undecided { limit, .. } {
    any expand(_, _, _, tried, _) returned attempt {
      identical(attempt.goal, goal)
        and (tried == extra.most) == (limit is :extra_digits)
        and not attempt.is_certain()
    }
  }

  claim if fails Undecided { limit: :fraction_size, .. } { expand failed :fraction_too_large }

  // A series that ends is never given up, unless its fraction would be too large.
  claim if fails Undecided { .. }
      and total.constant is :sum(series)
      and tail.ends_by(series, 4_000_000_000) {
    summation.terms_needed failed :fraction_too_large
  }

  // A series with a closed form is answered in one attempt and with no terms, whether or not it
  // ends. Only the bound on its tail can refuse it.
  claim if total.constant is :sum(series) and telescoping.closed_form(series) is not none {
    (succeeds or tail.bound failed _)
      and expand.calls.size <= 1
      and summation.terms_needed never called
      and summation.partial_sum never called
  }

  // Nothing is summed until its own tail has been bounded.
  claim before expand(_, used, _, _, _) {
    any tail.bound(series) returned known {
      series == total.constant.series() and (known == used or known.only_its_end() == used)
    }
  }

  known_tail = tail.bound(total.constant.series())
  var extra_digits = min(extra.first, extra.most)
  var attempt = expand(total, known_tail, goal, extra_digits, edit stages)
  loop {
    invariant any expand(expanded, _, _, tried, _) returned latest {
      expanded == total and tried == extra_digits and identical(latest, attempt)
    }

    invariant identical(attempt.goal, goal)
    invariant if total.constant is :sum(series) and telescoping.closed_form(series) is not none {
      attempt.expansion.is_exact
    }

    if settle(attempt, edit stages) is some(answer) { return answer }
    if extra_digits == extra.most {
      if expand_to_end(total, known_tail, goal, edit stages) is some(exact)
          and settle(exact, edit stages) is some(answer) {
        return answer
      }

      fail Undecided(attempt, :extra_digits)
    }

    extra_digits = min(4 * extra_digits, extra.most)
    attempt = expand(total, known_tail, goal, extra_digits, edit stages) catch :fraction_too_large {
      // Summing a series to its end wouldn't help, since that takes at least as many terms.
      fail Undecided(attempt, :fraction_size)
    }
  }
}

// Sums every term, if the series ends and they aren't too many. This is the last resort, since they
// may be far more than the extra digits need.
fn expand_to_end(total: Total, known_tail: Tail, goal: Goal, edit stages: Stages) -> Attempt? {
  ending = try known_tail.only_its_end()
  expand(total, ending, goal, 0, edit stages) catch :fraction_too_large { return none }
}
