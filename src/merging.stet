// Joins two runs of terms into one.
import ./number { Number }

// A run of terms. Their ratios multiply to product / denominator. Taking the term before the run as
// 1, they add up to sum / denominator. The fractions aren't reduced, and any part may be negative.
pub data Run { product: Number, sum: Number, denominator: Number }

pub fn merged(left: Run, right: Run) -> Run {
  Run {
    product: left.product.times(right.product),
    sum: left.sum.times(right.denominator).plus(left.product.times(right.sum)),
    denominator: left.denominator.times(right.denominator),
  }
}
