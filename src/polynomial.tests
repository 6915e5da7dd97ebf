fn small(coefficients: [i8]) -> Polynomial { Polynomial(coefficients.map(c => Int(c))) }

test "equal polynomials have one form" (a: List<i8>, b: List<i8>) {
  expect small(a).plus(small(b)).minus(small(b)) == small(a)
  expect small(a).minus(small(a)).is_zero()
}

expect Polynomial([1, 2, 0]).degree() == 1
expect Polynomial([1, 2, 3]).at(10) == Integer.from_int(321)
expect Polynomial([1, 1]).times(Polynomial([-1, 1])) == Polynomial([-1, 0, 1])
expect Polynomial([0, 0, 1]).shifted(3) == Polynomial([9, 6, 1])

test "the first root is the one that a scan finds" (roots: [i8; 3], rest: [i8; 3]) {
  var polynomial = small(rest)
  for root in roots { polynomial = polynomial.times(Polynomial([-Int(root), 1])) }
  scanned = List.filled_by(100, i => i + 1).first_where(n => polynomial.at(n).is_zero())
  expect polynomial.first_root(0, 100) == scanned
}

test "a distant double root is found, and a near miss isn't" {
  line = Polynomial([-1_000_000_000_000, 1])
  expect line.times(line).first_root(0, 1 << 50) == 1_000_000_000_000
  expect line.times(line).plus(Polynomial([1])).first_root(0, 1 << 50) is none
}

test "a root is found among complex ones, and one of the highest multiplicity is" {
  var cluster = Polynomial([-3_999_999_999, 1]), power = Polynomial([1])
  for i in 1..10 {
    line = Polynomial([-400_000_000 * i, 1])
    cluster = cluster.times(line.times(line).plus(Polynomial([1])))
  }

  for _ in 0..20 { power = power.times(Polynomial([-3_999_999_999, 1])) }
  expect each(cluster, power).first_root(0, 4_000_000_000) == 3_999_999_999
}

expect Polynomial([-5, 1]).is_nonnegative_from(5)
expect not Polynomial([-5, 1]).is_nonnegative_from(4)
expect Polynomial([-5, 0, 2]).envelope() == Polynomial([5, 0, 2])
