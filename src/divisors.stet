// Words and lemmas for claims about divisors.

pub spec fn divides(divisor: Int, x: Int) -> Bool {
  opaque
  if divisor == 0 { x == 0 } else { x % divisor == 0 }
}

pub spec fn cofactor(divisor: Int, x: Int) -> Int {
  opaque

  claim if divides(divisor, x) { x == divisor * result }

  if divisor == 0 { 0 } else { x / divisor }
}

pub proof fn is_multiple(divisor: Int, factor: Int, x: Int) {
  require x == divisor * factor
  claim divides(divisor, x)
}

pub proof fn divides_through(a: Int, b: Int, c: Int) {
  require divides(a, b), divides(b, c)
  claim divides(a, c)

  is_multiple(a, cofactor(a, b) * cofactor(b, c), c)
}
