part of divisors

pub proof fn is_multiple(divisor: Int, factor: Int, x: Int) {
  require x == divisor * factor
  claim divides(divisor, x)
}

pub proof fn divides_through(a: Int, b: Int, c: Int) {
  require divides(a, b), divides(b, c)
  claim divides(a, c)
}

pub proof fn divides_product(a: Int, x: Int, b: Int, y: Int) {
  require divides(a, x), divides(b, y)
  claim divides(a * b, x * y)
}

pub proof fn divides_sum(divisor: Int, x: Int, y: Int, factor: Int) {
  require divides(divisor, x), divides(divisor, y)
  claim divides(divisor, x + y * factor)
}

pub proof fn lower_power_divides(prime: Int, low: Int, high: Int, x: Int) {
  require 0 <= low <= high, divides(prime.power(high), x)
  claim divides(prime.power(low), x)

  power_of_sum(prime, low, high - low)
}

pub proof fn powers_divide_product(prime: Int, m: Int, x: Int, n: Int, y: Int) {
  require m >= 0, n >= 0, divides(prime.power(m), x), divides(prime.power(n), y)
  claim divides(prime.power(m + n), x * y)

  power_of_sum(prime, m, n)
}

spec fn inverse(a: Int, prime: Int) -> (Int, Int) {
  require is_prime(prime), 0 < a < prime
  decreases a
  claim a * result.0 == 1 + prime * result.1

  if a == 1 { return (1, 0) }
  (x, y) = inverse(prime % a, prime)
  (-(prime / a) * x, y - x)
}

spec fn first_multiple(slope: Int, offset: Int, prime: Int) -> Int {
  opaque

  require is_prime(prime), slope > 0, slope % prime != 0
  claim 0 <= result < prime and divides(prime, slope * result + offset)

  (x, y) = inverse(slope % prime, prime)
  n = -offset * x
  laps = n / prime - Int(n % prime < 0)
  proof is_multiple(
    prime,
    slope / prime * n - offset * y - slope * laps,
    slope * (n - prime * laps) + offset,
  )
  n - prime * laps
}

proof fn divides_longer_product(divisor: Int, slope: Int, offset: Int, short: Int, long: Int) {
  require 0 <= short <= long, divides(divisor, line_product(slope, offset, short))
  claim divides(divisor, line_product(slope, offset, long))
  decreases long

  if short < long {
    divides_longer_product(divisor, slope, offset, short, long - 1)
  }
}

// Each `prime` values in a row have one multiple of it, and those over the prime are on a line too.
proof fn multiples_divide(slope: Int, offset: Int, prime: Int, first: Int, inner: Int, laps: Int) {
  spec multiples = prime.power(laps) * line_product(slope, inner, laps)

  require 0 <= first < prime, slope * first + offset == prime * inner, laps >= 0

  claim divides(multiples, line_product(slope, offset, prime * laps))

  decreases laps

  if laps > 0 {
    (n, value) = (prime * (laps - 1) + first, prime * (slope * (laps - 1) + inner))
    earlier = prime.power(laps - 1) * line_product(slope, inner, laps - 1)
    multiples_divide(slope, offset, prime, first, inner, laps - 1)
    divides_product(earlier, line_product(slope, offset, n), value, value)
    divides_longer_product(multiples, slope, offset, n + 1, prime * laps)
  }
}

// Values of a line in a row have as many factors of a prime as a factorial does.
pub proof fn line_has_factorial(slope: Int, offset: Int, prime: Int, count: Int) {
  require is_prime(prime), slope > 0, slope % prime != 0, count >= 0
  claim divides(prime.power(in_factorial(prime, count)), line_product(slope, offset, count))
  decreases count

  if count > 0 {
    (first, laps) = (first_multiple(slope, offset, prime), count / prime)
    inner = cofactor(prime, slope * first + offset)
    (outer, rest) = (prime.power(laps), line_product(slope, inner, laps))
    line_has_factorial(slope, inner, prime, laps)
    powers_divide_product(prime, laps, outer, in_factorial(prime, laps), rest)
    multiples_divide(slope, offset, prime, first, inner, laps)
    divides_longer_product(outer * rest, slope, offset, prime * laps, count)
  }
}
