// Joins two runs of terms into one.
import ./cells { Cell }
import ./number { Number }
import ./product {
  Started, column_height, max_column_height, product_size, suits_transform, with_factor,
}
import ./ratio_bound { RatioBound }
import ./transform { Shape }

// A run of terms. Their ratios multiply to product / denominator. Taking the term before the run as
// 1, they add up to sum / denominator. The fractions may not be in lowest terms, and any part may
// be negative.
//
// Nothing follows the last run of a series, so only its ratio's size matters. It may have a bound
// on that in `last_ratio`, and zero for its product.
pub data Run { product: Number, sum: Number, denominator: Number, last_ratio: RatioBound? = none }

pub fn Run.ratio_bound(self) -> RatioBound { @last_ratio else RatioBound(@product, @denominator) }

// How many spectra the quickest way to merge needs room for.
pub const spectra = 3

// Each of the left product and the right denominator is in two products, and is transformed once.
pub fn merged(take left: Run, take right: Run, is_last: Bool, edit space: [Cell]) -> Run {
  last_ratio: RatioBound? = if is_last {
    left.ratio_bound().times(right.ratio_bound())
  } else {
    none
  }

  if is_last { right.product = Number(0) }

  (above, below) = (left.product.whole(), right.denominator.whole())
  below_size =
    max(product_size(left.sum.whole(), below), product_size(left.denominator.whole(), below))
  above_size = product_size(above, right.sum.whole())
  shape = Shape.holding(max(below_size, above_size))
  height =
    column_height(left.sum.whole(), below, shape) + column_height(above, right.sum.whole(), shape)
  is_balanced =
    3 * above_size > 2 * below_size and suits_transform(above) and suits_transform(below)
  run = if is_balanced and height <= max_column_height and space.size >= spectra * shape.cells() {
    in_one_shape(left, right, shape, edit space)
  } else {
    in_two_shapes(left, right, Shape.holding(below_size), Shape.holding(above_size), edit space)
  }

  Run { ..run, last_ratio }
}

// Adds the sum's two products as spectra, which saves transforming one of them back.
fn in_one_shape(left: Run, right: Run, shape: Shape, edit space: [Cell]) -> Run {
  space.edit_split(shape.cells(), (edit held, edit rest) => {
    denominator = with_factor(right.denominator.whole(), shape, edit rest, (below, edit work) => {
      below.start_product(left.sum.whole(), edit held)
      below.times(left.denominator.whole(), edit work)
    })

    (sum, product) = with_factor(left.product.whole(), shape, edit rest, (above, edit work) => {
      started = Started { a: left.sum.whole(), b: right.denominator.whole(), spectrum: held }
      (
        above.times_plus(right.sum.whole(), started, edit work),
        above.times(right.product.whole(), edit work),
      )
    })

    Run { product, sum, denominator }
  })
}

// This needs less space, and drops each number as soon as it can.
fn in_two_shapes(
  take left: Run,
  take right: Run,
  below_shape: Shape,
  above_shape: Shape,
  edit space: [Cell],
) -> Run {
  // A product of one piece, as e has, is applied while the sums are added.
  var factor = 1
  if left.product.size() == 1 {
    factor = left.product.pieces[0]
    right.product = right.product.scaled(factor)
  } else {
    with_factor(left.product.whole(), above_shape, edit space, (above, edit work) => {
      right.product = above.times(right.product.whole(), edit work)
      right.sum = above.times(right.sum.whole(), edit work)
    })
  }

  left.product = replace(edit right.product, Number(0))
  with_factor(right.denominator.whole(), below_shape, edit space, (below, edit work) => {
    left.sum = below.times(left.sum.whole(), edit work)
    left.sum = left.sum.plus(replace(edit right.sum, Number(0)), factor)
    left.denominator = below.times(left.denominator.whole(), edit work)
  })

  left
}
