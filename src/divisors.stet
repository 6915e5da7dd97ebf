// Words for claims about divisors.
part proofs/divisors

pub spec fn divides(divisor: Int, x: Int) -> Bool {
  opaque
  if divisor == 0 { x == 0 } else { x % divisor == 0 }
}

pub spec fn cofactor(divisor: Int, x: Int) -> Int {
  opaque

  claim if divides(divisor, x) { x == divisor * result }

  if divisor == 0 { 0 } else { x / divisor }
}

pub spec fn is_prime(n: Int) -> Bool {
  opaque

  claim if result { n >= 2 }

  n >= 2 and every divisor in 2..n { n % divisor != 0 }
}

// How many factors of the prime count! has.
pub spec fn in_factorial(prime: Int, count: Int) -> Int {
  decreases count
  claim result >= 0
  claim if prime >= 2 and count >= 0 { (prime - 1) * result <= count }

  if prime < 2 or count <= 0 { 0 } else { count / prime + in_factorial(prime, count / prime) }
}

// The product of slope * n + offset, for n from 0 up to `count`.
pub spec fn line_product(slope: Int, offset: Int, count: Int) -> Int {
  decreases count

  if count <= 0 { return 1 }
  line_product(slope, offset, count - 1) * (slope * (count - 1) + offset)
}
