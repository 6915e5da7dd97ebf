// Computes a constant's digits, adding precision until they're certain.
import ./approximation { Approximation, Expansion }
import ./cells { Cell }
import ./digits
import ./division
import ./fraction { Fraction }
import ./pi
import ./pieces { digits_per_piece }
import ./product
import ./series { Series }
import ./stages { Stages }
import ./summation
import ./tail { Tail }
import ./telescoping

pub type Constant = pi | sum(Series)

pub const e = Constant.sum(Series.known("1/n"))

fn Constant.series(self) -> Series {
  match self {
    :pi => pi.chudnovsky
    :sum(series) => series
  }
}

// How many digits to compute beyond the ones that are printed: at first, and at most.
pub data Guard { first: Size = 20, most: Size }

// What ended the search for more precision: `Guard.most`, or `refusal.max_digits`.
pub type Limit = extra_digits | fraction_size

// The constant is within 10^-closeness of `boundary`. If it's exactly that, no precision would
// settle its digits.
pub data Undecided { boundary: Text, closeness: Int, limit: Limit }

fn Undecided.new(straddling: Expansion, places: Size, limit: Limit) -> Undecided {
  boundary = digits.nearby_boundary(straddling, places)
  Undecided { boundary, closeness: straddling.places - 1, limit }
}

pub fn compute(constant: Constant, places: Size, guard: Guard, edit stages: Stages) -> Text {
  require guard.first >= 1

  // Digits only come from an expansion of this constant, and hold throughout its error bound.
  claim if succeeds {
    any expand(expanded, _, _, _) returned expansion {
      expanded == constant and every x: Fraction {
        if expansion.encloses(x) { result == digits.cut_off(x, places) }
      }
    }
  }

  // Once an attempt has been made, there are either digits or word of a boundary.
  claim if expand returned _ { succeeds or fails Undecided { .. } }

  // It only gives up at a boundary, and at the limit that it names: after adding all the precision
  // that it may, or before that if an attempt is too large.
  claim if fails Undecided { limit, .. } {
    any expand(_, _, tried, _) returned expansion {
      (tried == places + guard.most) == (limit is :extra_digits)
        and not digits.is_certain(expansion, places)
    }
  }

  claim if fails Undecided { limit: :fraction_size, .. } { expand failed :fraction_too_large }

  // A series that ends is never given up, unless its fraction would be too large.
  claim if fails Undecided { .. }
      and constant is :sum(series)
      and tail.ends_by(series, 4_000_000_000) {
    summation.terms_needed failed :fraction_too_large
  }

  // Nothing is summed until its own tail has been bounded.
  claim before expand(_, used, _, _) {
    any tail.bound(series) returned known {
      series == constant.series() and (known == used or known.only_its_end() == used)
    }
  }

  known_tail = tail.bound(constant.series())
  var guard_digits = min(guard.first, guard.most)
  var expansion = expand(constant, known_tail, places + guard_digits, edit stages)
  loop {
    invariant any expand(expanded, _, tried, _) returned latest {
      expanded == constant and tried == places + guard_digits and identical(latest, expansion)
    }

    if settle(expansion, places, edit stages) is some(text) { return text }
    if guard_digits == guard.most {
      if expand_to_end(constant, known_tail, places, edit stages) is some(exact)
          and settle(exact, places, edit stages) is some(text) {
        return text
      }

      fail Undecided(expansion, places, :extra_digits)
    }

    guard_digits = min(4 * guard_digits, guard.most)
    precision = places + guard_digits
    expansion = expand(constant, known_tail, precision, edit stages) catch :fraction_too_large {
      // Summing a series to its end wouldn't help, since that takes at least as many terms.
      fail Undecided(expansion, places, :fraction_size)
    }
  }
}

fn settle(expansion: Expansion, places: Size, edit stages: Stages) -> Text? {
  require places <= expansion.places

  if digits.settled(expansion, places) is some(text) {
    stages.finish("digits", text.size, places.with_noun("certain place", "certain places"))
    return text
  }

  stages.finish("digits", 0, "the error bound straddles a digit boundary")
  none
}

// Sums every term, if the series ends and they aren't too many. This is the last resort, since they
// may be far more than the extra digits need.
fn expand_to_end(
  constant: Constant,
  known_tail: Tail,
  places: Size,
  edit stages: Stages,
) -> Expansion? {
  ending = try known_tail.only_its_end()
  expand(constant, ending, places, edit stages) catch :fraction_too_large { return none }
}

fn expand(constant: Constant, known_tail: Tail, places: Size, edit stages: Stages) -> Expansion {
  claim if succeeds and constant is :sum(_) and known_tail.shrinks_after is none { result.is_exact }
  claim succeeds or fails :fraction_too_large

  var space = List<Cell>()
  product.make_room(edit space, division.room_for(places / digits_per_piece))

  // Making pi from the sum, and dividing, each take a digit of accuracy.
  var fraction = sum_to_accuracy(constant.series(), known_tail, places + 2, edit space, edit stages)
  if constant is :pi {
    fraction = pi.from_sum(fraction, places + 1, edit space)
    finish_fraction(edit stages, "root", fraction)
  }

  expansion = fraction.expanded(places, edit space)
  stages.finish("divide", expansion.units.byte_size(), places.with_noun("place", "places"))
  expansion
}

fn sum_to_accuracy(
  series: Series,
  known_tail: Tail,
  accuracy: Size,
  edit space: List<Cell>,
  edit stages: Stages,
) -> Approximation {
  if known_tail.ends_at is none and telescoping.exact_sum(series) is some(exact) {
    finish_fraction(edit stages, "telescope", exact)
    return exact
  }

  count = summation.terms_needed(series, known_tail, accuracy)
  stages.finish("bound", 0, count.with_noun("term", "terms"))
  sum = summation.partial_sum(series, known_tail, count, edit space)
  finish_fraction(edit stages, "merge", sum)
  sum
}

fn finish_fraction(edit stages: Stages, name: Str, fraction: Approximation) {
  (above, below) = (fraction.numerator.digit_count(), fraction.denominator.digit_count())
  bytes = fraction.numerator.byte_size() + fraction.denominator.byte_size()
  stages.finish(name, bytes, "{above.with_noun("digit", "digits")} over {below.with_commas()}")
}
