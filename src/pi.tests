import big { Integer }
import ./samples { to_integer }
import ./summation
import ./tail

test "the root's halves solve Pell's equation, and it's as accurate as was asked" (accuracy: u8) {
  var no_space = List<Cell>()
  root = square_root(accuracy, edit no_space)
  (x, y) = (to_integer(root.numerator), to_integer(root.denominator))
  expect x.pow(2).sub(y.pow(2).mul_int(10_005)) == Integer.from_int(4)
  expect root.accuracy is some(reached) and reached >= accuracy
}

test "an exponent that's rounded up is accurate enough" {
  var no_space = List<Cell>()
  accuracy = each(7_980, 7_990, 16_001)
  expect square_root(accuracy, edit no_space).accuracy is some(reached) and reached >= accuracy
}

// The claim on `from_sum` supposes this.
test "the sum is above 10^7, and the root is between 0 and 101" {
  var no_space = List<Cell>()
  sum = summation.partial_sum(chudnovsky, tail.bound(chudnovsky), 3, edit no_space)
  expect to_integer(sum.expanded(0, edit no_space).units) == Integer.from_int(13_591_408)
  expect not sum.is_negative()

  root = square_root(5, edit no_space)
  expect to_integer(root.expanded(2, edit no_space).units) == Integer.from_int(10_002)
  expect not root.is_negative()
}
