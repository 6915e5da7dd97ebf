import big { Integer }
import ./samples { to_integer }

test "the root solves Pell's equation, and is as accurate as was asked" (accuracy: u8) {
  root = square_root(accuracy)
  (x, y) = (to_integer(root.numerator), to_integer(root.denominator))
  expect x.pow(2).sub(y.pow(2).mul_int(10_005)) == Integer.from_int(1)
  expect root.accuracy is some(reached) and reached >= accuracy
}
