fn small(coefficients: [i8]) -> Polynomial { Polynomial(coefficients.map(c => Int(c))) }

test "equal polynomials have one form" (a: List<i8>, b: List<i8>) {
  expect small(a).plus(small(b)).minus(small(b)) == small(a)
  expect small(a).minus(small(a)).is_zero()
}

expect Polynomial([1, 2, 0]).degree() == 1
expect Polynomial([1, 2, 3]).at(10) == Integer.from_int(321)
expect Polynomial([1, 1]).times(Polynomial([-1, 1])) == Polynomial([-1, 0, 1])
expect Polynomial([0, 0, 1]).shifted(3) == Polynomial([9, 6, 1])
expect Polynomial([-5, 0, 2]).envelope() == Polynomial([5, 0, 2])
