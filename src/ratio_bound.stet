// An upper bound on the magnitude of a ratio of huge numbers, from their leading pieces.
part proofs/ratio_bound

import big { Integer }
import ./exact { magnitude, products_are_ordered, ten_to }
import ./number { Number }
import ./pieces { base, digits_per_piece }

// With this many, a bound is within a hundred-billionth of its ratio.
const kept_pieces = 3

// It stands for leading * base^shift.
pub data Rough { leading: Integer, shift: Size } where not leading.negative

spec fn Rough.value(self) -> Int {
  claim result >= 0

  @leading.value() * base.power(@shift)
}

// Rounds a number's magnitude up if the nudge is 1, and down if it's -1.
fn Rough.new(number: Number, nudge: Int) -> Rough {
  claim if nudge == 1 { result.value() >= magnitude(number.value()) }
  claim if nudge == -1 { result.value() <= magnitude(number.value()) }
  claim if magnitude(nudge) == 1 and number.value() != 0 { result.value() > 0 }

  shift = max(number.size() - kept_pieces, 0)
  var top = 0
  for i in reverse shift..number.size() {
    invariant top == pieces.upper(number.pieces, i)

    top = top * base + number.pieces[i]
  }

  proof pieces.cuts_at(number.pieces, shift)
  Rough { leading: Integer.from_int(top.abs() + if shift > 0 { nudge } else { 0 }), shift }
}

fn Rough.times(self, other: Rough) -> Rough {
  claim result.value() == @value() * other.value()

  proof power_of_sum(base, @shift, other.shift)
  Rough { leading: @leading.mul(other.leading), shift: @shift + other.shift }
}

// Zero counts as one digit.
fn Rough.digit_count(self) -> Int {
  claim result >= 1 and @value() < ten_to(result)
  claim @value() == 0 or @value() >= ten_to(result - 1)

  digits = @leading.decimal().size
  proof {
    decimal_is_as_long(@leading.value())
    pieces.base_is_ten_to_six(@shift)
    power_of_sum(10, digits, digits_per_piece * @shift)
  }

  digits + digits_per_piece * @shift
}

pub type RatioBound { pub readonly above: Rough, pub readonly below: Rough }

// The magnitude of numerator / denominator is no more than this bound.
pub spec fn RatioBound.covers(self, numerator: Int, denominator: Int) -> Bool {
  opaque
  @below.value() > 0
    and magnitude(numerator) * @below.value() <= @above.value() * magnitude(denominator)
}

pub fn RatioBound.new(numerator: Number, denominator: Number) -> RatioBound {
  claim if denominator.value() != 0 { result.covers(numerator.value(), denominator.value()) }

  RatioBound { above: Rough(numerator, 1), below: Rough(denominator, -1) }
}

pub fn RatioBound.times(self, other: RatioBound) -> RatioBound {
  claim result.is_product(self, other)

  RatioBound { above: @above.times(other.above), below: @below.times(other.below) }
}

pub spec fn RatioBound.is_product(self, a: RatioBound, b: RatioBound) -> Bool {
  @above.value() == a.above.value() * b.above.value()
    and @below.value() == a.below.value() * b.below.value()
}

// Returns a number of places for which the bound times |weight| is at most 10^-places, unless it's
// negative. It's two short at worst.
pub fn RatioBound.leading_zeros(self, weight: Integer) -> Int {
  claim if result >= 0 { @is_small(weight.value(), result) }

  weighted = @above.times(Rough { leading: weight.abs(), shift: 0 })
  (above, below) = (weighted.digit_count(), @below.digit_count())
  proof if below - 1 >= above { power_of_sum(10, above, below - 1 - above) }

  below - 1 - above
}

pub spec fn RatioBound.is_small(self, weight: Int, places: Int) -> Bool {
  @below.value() == 0 or @above.value() * magnitude(weight) * ten_to(places) <= @below.value()
}
