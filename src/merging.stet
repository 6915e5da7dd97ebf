// Joins two runs of terms into one.
part proofs/merging

import ./arithmetic
import ./cells { Cell }
import ./exact
import ./number { Number }
import ./product {
  Started, column_height, max_column_height, product_size, suits_transform, with_factor,
}
import ./ratio_bound { RatioBound }
import ./runs { ExactRun, exact_run }
import ./series { Series }
import ./transform { Shape }

// The terms from `start` up to `end`. Their ratios multiply to product / denominator. Taking the
// term before the run as 1, they add up to sum / denominator. The fractions may not be in lowest
// terms, and any part may be negative.
//
// Nothing follows the last run of a series, so only its ratio's size matters. It may have a bound
// on that in `last_ratio`, and zero for its product.
pub data Run {
  start: Int,
  end: Int,
  product: Number,
  sum: Number,
  denominator: Number,
  last_ratio: RatioBound? = none,
}

pub spec fn Run.parts(self) -> ExactRun {
  ExactRun { product: @product.value(), sum: @sum.value(), denominator: @denominator.value() }
}

pub spec fn Run.terms_of(self, series: Series) -> ExactRun { exact_run(series, @start, @end) }

// Its fractions equal those that the series' terms give, when they're taken one at a time.
pub spec fn Run.is_of(self, series: Series) -> Bool {
  opaque
  (own, plain) = (@parts(), @terms_of(series))
  has_ratio = if @last_ratio is some(bound) {
    bound.covers(plain.product, plain.denominator)
  } else {
    own.product * plain.denominator == plain.product * own.denominator
  }

  @start <= @end
    and own.denominator != 0
    and plain.denominator != 0
    and own.sum * plain.denominator == plain.sum * own.denominator
    and has_ratio
}

pub fn Run.ratio_bound(self) -> RatioBound {
  claim every series: Series {
    if @is_of(series) {
      result.covers(@terms_of(series).product, @terms_of(series).denominator)
    }
  }

  if @last_ratio is some(bound) { return bound }
  bound = RatioBound(@product, @denominator)
  prove every series: Series {
    if @is_of(series) {
      bound.covers(@terms_of(series).product, @terms_of(series).denominator)
    }
  } by {
    plain = @terms_of(series)
    ratio_bound.covers_equal_ratio(
      bound,
      @product.value(),
      @denominator.value(),
      plain.product,
      plain.denominator,
    )
  }

  bound
}

// How many spectra the quickest way to merge needs room for.
pub const spectra = 3

// Each of the left product and the right denominator is in two products, and is transformed once.
pub fn merged(take left: Run, take right: Run, is_last: Bool, edit space: [Cell]) -> Run {
  require left.end == right.start, left.last_ratio is none, is_last or right.last_ratio is none
  claim result.start == left.start and result.end == right.end

  // Merging two runs of a series keeps their sum, and their ratio.
  claim if arithmetic.is_exact() {
    every series: Series {
      if left.is_of(series) and right.is_of(series) { result.is_of(series) }
    }
  }

  spec (first, second) = (left, right)
  last_ratio: RatioBound? = if is_last {
    left.ratio_bound().times(right.ratio_bound())
  } else {
    none
  }

  if is_last { right.product = Number(0) }

  (above, below) = (left.product.whole(), right.denominator.whole())
  below_size =
    max(product_size(left.sum.whole(), below), product_size(left.denominator.whole(), below))
  above_size = product_size(above, right.sum.whole())
  shape = Shape.holding(max(below_size, above_size))
  height =
    column_height(left.sum.whole(), below, shape) + column_height(above, right.sum.whole(), shape)
  is_balanced =
    fills_enough(above_size, below_size) and suits_transform(above) and suits_transform(below)
  run = if is_balanced and height <= max_column_height and space.size >= spectra * shape.cells() {
    in_one_shape(left, right, shape, edit space)
  } else {
    in_two_shapes(left, right, Shape.holding(below_size), Shape.holding(above_size), edit space)
  }

  both = Run { ..run, last_ratio }
  prove every series: Series {
    if arithmetic.is_exact() and first.is_of(series) and second.is_of(series) { both.is_of(series) }
  } by {
    if both.last_ratio is some(bound) {
      bounds_join(bound, first.ratio_bound(), second.ratio_bound(), first, second, series)
    }

    merge_keeps_sum(both, first, second, series)
  }

  both
}

// Merging in one shape saves a transform, but the products by the left product then take a shape
// that holds those by the right denominator. They have to fill over two thirds of that, which is
// where `product.pays_to_start_afresh` draws the line too.
fn fills_enough(above_size: Int, below_size: Int) -> Bool { 3 * above_size > 2 * below_size }

// Adds the sum's two products as spectra, which saves transforming one of them back.
fn in_one_shape(left: Run, right: Run, shape: Shape, edit space: [Cell]) -> Run {
  claim result.start == left.start and result.end == right.end
  claim if arithmetic.is_exact() { result.parts() == left.parts().then(right.parts()) }

  space.edit_split(shape.cells(), (edit held, edit rest) => {
    denominator = with_factor(right.denominator.whole(), shape, edit rest, (below, edit work) => {
      below.start_product(left.sum.whole(), edit held)
      below.times(left.denominator.whole(), edit work)
    })

    (sum, product) = with_factor(left.product.whole(), shape, edit rest, (above, edit work) => {
      started = Started { a: left.sum.whole(), b: right.denominator.whole(), spectrum: held }
      (
        above.times_plus(right.sum.whole(), started, edit work),
        above.times(right.product.whole(), edit work),
      )
    })

    Run { start: left.start, end: right.end, product, sum, denominator }
  })
}

// This needs less space, and drops each number as soon as it can.
fn in_two_shapes(
  take left: Run,
  take right: Run,
  below_shape: Shape,
  above_shape: Shape,
  edit space: [Cell],
) -> Run {
  claim result.start == left.start and result.end == right.end
  claim if arithmetic.is_exact() { result.parts() == left.parts().then(right.parts()) }

  // A product of one piece, as e has, is applied while the sums are added.
  var factor = 1
  if left.product.size() == 1 {
    factor = left.product.pieces[0]
    right.product = right.product.scaled(factor)
  } else {
    with_factor(left.product.whole(), above_shape, edit space, (above, edit work) => {
      right.product = above.times(right.product.whole(), edit work)
      right.sum = above.times(right.sum.whole(), edit work)
    })
  }

  left.product = replace(edit right.product, Number(0))
  with_factor(right.denominator.whole(), below_shape, edit space, (below, edit work) => {
    left.sum = below.times(left.sum.whole(), edit work)
    left.sum = left.sum.plus(replace(edit right.sum, Number(0)), factor)
    left.denominator = below.times(left.denominator.whole(), edit work)
  })

  left.end = right.end
  left
}
