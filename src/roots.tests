test "the first root is the one that a scan finds" (roots: [i8; 3], rest: [i8; 3]) {
  var polynomial = Polynomial(rest.map(c => Int(c)))
  for root in roots { polynomial = polynomial.times(Polynomial([-Int(root), 1])) }
  scanned = List.filled_by(100, i => i + 1).first_where(n => polynomial.at(n).is_zero())
  expect first_root(polynomial, 0, 100) == scanned
}

test "a distant double root is found, and a near miss isn't" {
  line = Polynomial([-1_000_000_000_000, 1])
  expect first_root(line.times(line), 0, 1 << 50) == 1_000_000_000_000
  expect first_root(line.times(line).plus(Polynomial([1])), 0, 1 << 50) is none
}

test "a root is found among complex ones, and one of the highest multiplicity is" {
  var cluster = Polynomial([-3_999_999_999, 1]), power = Polynomial([1])
  for i in 1..10 {
    line = Polynomial([-400_000_000 * i, 1])
    cluster = cluster.times(line.times(line).plus(Polynomial([1])))
  }

  for _ in 0..20 { power = power.times(Polynomial([-3_999_999_999, 1])) }
  expect first_root(each(cluster, power), 0, 4_000_000_000) == 3_999_999_999
}

expect is_nonnegative_from(Polynomial([-5, 1]), 5)
expect not is_nonnegative_from(Polynomial([-5, 1]), 4)
