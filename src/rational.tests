import ./samples { Sample }

test "a fraction is reduced by its greatest common divisor" (
  above: i32,
  below: i32,
  common: Sample,
) {
  (a, b, factor) = (Integer.from_int(above), Integer.from_int(below), common.integer())
  if b.is_zero() or factor.is_zero() { return }
  divisor = Int(above).gcd(below) * Int(below).sign()
  expect Rational.over(a.mul(factor), b.mul(factor)).reduced() == Rational {
    above: Integer.from_int(above / divisor),
    below: Integer.from_int(below / divisor),
  }
}

// Neighboring Fibonacci numbers take the most steps, and these have 100 digits.
test "the longest fraction that can be written is reduced" {
  var below = Integer.from_int(1), above = Integer.from_int(1)
  for _ in 0..478 { (below, above) = (above, above.add(below)) }
  expect above.decimal().size == 100
  expect Rational { above, below }.reduced() == Rational { above, below }
}
