// Exact division of huge numbers, by a Newton reciprocal.
import ./arithmetic
import ./cells { Cell }
import ./number { Number, Span }
import ./pieces { base }
import ./product { Factor, with_factor }
import ./transform { Shape }

// The reciprocal's first guess comes from machine divisions, which give this many pieces.
const seed_precision = 2

// How many more pieces a reciprocal has than a quotient that's estimated by it.
pub const guard_pieces = 2

// How many more pieces a transform has than a remainder that's found by it.
const spare_pieces = 4

// A division holds the spectra of the reciprocal and the divisor, and works out products in a
// third.
const spectra = 3

// The transforms are a little longer than the quotient's places. They also hold its whole part, the
// guard and spare pieces, and the few that trimming leaves on the divisor. If this isn't enough, as
// for a huge whole part, they allocate their own room.
const room_margin_pieces = 24

// Returns how many cells it takes to find a quotient of this many pieces, by a divisor as long.
pub fn room_for(size: Int) -> Int { spectra * Shape.holding(size + room_margin_pieces).cells() }

// `quotient` is dividend / divisor, rounded down.
pub spec fn is_quotient(quotient: Int, dividend: Int, divisor: Int) -> Bool {
  opaque
  0 <= dividend - quotient * divisor < divisor
}

// Returns the largest whole number that's at most dividend * base^shift / divisor.
//
// It's long division with two huge digits, so the reciprocal only needs half of the precision.
pub fn floor_quotient(
  take dividend: Number,
  shift: Size,
  divisor: Number,
  edit space: [Cell],
) -> Number {
  require not dividend.is_negative(), not divisor.is_negative(), not divisor.is_zero()
  claim if arithmetic.is_exact() {
    is_quotient(result.value(), dividend.value() * base.power(shift), divisor.value())
  }

  size = max(dividend.size() + shift - divisor.size() + 1, 1)
  low_size = min(size / 2, shift)
  precision = size - low_size + guard_pieces
  inverse = reciprocal(divisor, precision, edit space)
  remainder_shape = Shape.holding(max(divisor.size(), precision) + spare_pieces)
  (guess, remainder) = with_factor(
    inverse.whole(),
    estimate_shape(precision),
    edit space,
    (factor, edit rest) => {
      by_inverse = Reciprocal { factor, precision, divisor_size: divisor.size() }
      with_factor(divisor.whole(), remainder_shape, edit rest, (by_divisor, edit work) => {
        by_inverse.guess(replace(edit dividend, Number(0)), shift, low_size, by_divisor, edit work)
      })
    },
  )

  corrected(guess, remainder, divisor)
}

// Returns a guess at the quotient, and its remainder. The guess's low digit has `low_size` pieces.
fn Reciprocal.guess(
  self,
  take dividend: Number,
  shift: Size,
  low_size: Size,
  divisor: Factor,
  edit space: [Cell],
) -> (Number, Number) {
  require low_size <= shift
  claim if arithmetic.is_exact() {
    result.1.value()
      == dividend.value() * base.power(shift) - result.0.value() * divisor.span.value()
  }

  high = @estimate(dividend, shift - low_size, edit space)
  spec (whole, below) = (dividend.value() * base.power(shift - low_size), divisor.span.value())
  dividend = divisor.excess(high.whole(), dividend, shift - low_size, edit space)
  spec overshoot = dividend.value()
  prove if arithmetic.is_exact() { overshoot == below * high.value() - whole }

  // What's left to divide is how far `high` overshoots, so its quotient is subtracted.
  low = @estimate(dividend, low_size, edit space)
  dividend = divisor.excess(low.whole(), dividend, low_size, edit space)
  prove if arithmetic.is_exact() {
    dividend.value() == below * low.value() - overshoot * base.power(low_size)
  }

  guess = high.times_base_to(low_size).minus(low)
  prove if arithmetic.is_exact() {
    guess.value() == high.value() * base.power(low_size) - low.value()
  }

  prove if arithmetic.is_exact() {
    dividend.value() == whole * base.power(low_size) - guess.value() * below
  }

  proof power_of_sum(base, shift - low_size, low_size)
  (guess, dividend)
}

// The remainder has the last word, so a slip in the analysis of Newton's method can't change a
// digit. A guess is rounded to the nearest, and so is either right or one too large.
fn corrected(take guess: Number, remainder: Number, divisor: Number) -> Number {
  claim if arithmetic.is_exact() and divisor.value() > 0 {
    0 <= remainder.value() + (guess.value() - result.value()) * divisor.value() < divisor.value()
  }

  if remainder.compare_magnitudes(divisor) >= 0 {
    panic("the reciprocal is less accurate than it should be")
  }

  if remainder.is_negative() { guess.minus(Number(1)) } else { guess }
}

// A divisor's reciprocal to some precision, ready to multiply by.
pub data Reciprocal { factor: Factor, precision: Int, divisor_size: Int }

pub fn estimate_shape(precision: Int) -> Shape { Shape.holding(2 * precision + 4) }

// Returns dividend * base^shift / divisor, to within 0.53, if that has at most
// precision - guard_pieces pieces.
pub fn Reciprocal.estimate(self, dividend: Number, shift: Size, edit space: [Cell]) -> Number {
  top = dividend.leading(@precision + 1)
  dropped = dividend.size() - top.pieces.size
  @factor.times(top, edit space).without_lowest(@divisor_size + @precision - shift - dropped)
}

// Returns base^(divisor.size() + precision) / divisor, to within 2.
pub fn reciprocal(divisor: Number, precision: Int, edit space: [Cell]) -> Number {
  // The pieces that are left out would change the answer by a few millionths.
  head = divisor.leading(precision + 3)
  if precision <= seed_precision { return seed(head, precision) }

  // Newton's step takes r to r - r(head * r - 1), which squares its relative error.
  half = precision / 2 + 1
  rough = reciprocal(divisor, half, edit space)
  one = head.pieces.size + half
  shape = Shape.holding(precision + 3 + spare_pieces)
  step = with_factor(rough.whole(), shape, edit space, (factor, edit work) => {
    excess = factor.excess(head, Number(1), one, edit work)

    // Only the excess's leading pieces reach the answer.
    top = excess.leading(precision - half + 3)
    dropped = excess.size() - top.pieces.size
    factor.times(top, edit work).without_lowest(one + half - precision - dropped)
  })

  rough.times_base_to(precision - half).minus(step)
}

// Long division of a power of the base, a piece at a time.
fn seed(head: Span, precision: Int) -> Number {
  var divisor = i128(0), quotient = i128(0), rest = i128(1)
  for piece in reverse head.pieces { divisor = divisor * base + piece }
  for _ in 0..head.pieces.size + precision {
    (quotient, rest) = (quotient * base + rest * base / divisor, rest * base % divisor)
  }

  Number(quotient)
}
