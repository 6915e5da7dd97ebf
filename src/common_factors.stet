// Finds a factor that every run of a given length has in all three of its numbers.
//
// The product of j values of an + b in a row has as many factors of a prime as j! does, unless the
// prime divides a. Each part of a run of m terms takes j numerators and m - j denominators, so if
// both polynomials have k such factors, it's a multiple of (j! (m - j)!)^k, but for those primes.
import parallel
import ./formula { Ratio }
import ./number { Number }
import ./polynomial { Polynomial }

// Factors an + b are looked for up to this a and b. One that's missed only costs time.
const max_small = 64

// A polynomial is a multiple of `content`, times an + b for each a in `slopes`.
data Factors { content: Int, slopes: List<Int> }

fn Factors.new(polynomial: Polynomial) -> Factors {
  var rest = polynomial.coefficients.filter_map(c => c.to_int())
  if rest.is_empty() or rest.size < polynomial.coefficients.size or rest.has(Int.min_value()) {
    return Factors { content: 1, slopes: [] }
  }

  var content = 0, slopes = List<Int>()
  for c in rest { content = content.gcd(c) }
  rest = rest.map(c => c / content)
  while rest[0] == 0 {
    _ = rest.remove(0)
    slopes.push(1)
  }

  offsets = small_divisors(rest[0]).flat_map(divisor => [divisor, -divisor])
  for slope in small_divisors(rest[rest.size - 1]) {
    for offset in offsets {
      while divided(rest, slope, offset) is some(quotient) {
        rest = quotient
        slopes.push(slope)
      }
    }
  }

  Factors { content, slopes }
}

fn small_divisors(value: Int) -> List<Int> {
  List.filled_by(max_small, i => i + 1).into_filtered(divisor => value % divisor == 0)
}

// Divides by slope * n + offset, if that leaves whole coefficients that fit, and no remainder.
fn divided(coefficients: [Int], slope: Int, offset: Int) -> List<Int>? {
  var quotient = List.filled(coefficients.size - 1, 0), rest = coefficients[coefficients.size - 1]
  for power in reverse 0..quotient.size {
    if rest % slope != 0 { return none }
    quotient[power] = rest / slope
    rest = try Int.of(i128(coefficients[power]) - i128(quotient[power]) * offset)
  }

  if rest == 0 { quotient } else { none }
}

// Returns a k for which j values in a row have k times as many factors of the prime as j! does.
// Since j! has under j / (prime - 1) of them, each one in the content counts that many times.
fn Factors.factorials(self, prime: Int) -> Int {
  if prime > max_small { return @slopes.size }

  var count = @slopes.count(slope => slope % prime != 0), rest = @content
  while rest % prime == 0 { (count, rest) = (count + prime - 1, rest / prime) }
  count
}

pub type CommonFactors { above: Factors, below: Factors }

pub fn CommonFactors.new(ratio: Ratio) -> CommonFactors {
  CommonFactors { above: Factors(ratio.numerator), below: Factors(ratio.denominator) }
}

// Returns how many factors of the prime are in every run of at least `length` terms. For each power
// of the prime, j! (m - j)! has at most one multiple fewer than m! does.
fn CommonFactors.exponent(self, prime: Int, length: Int) -> Int {
  var multiples = 0, rest = length / prime
  while rest > 0 { (multiples, rest) = (multiples + rest - 1, rest / prime) }
  multiples * min(@above.factorials(prime), @below.factorials(prime))
}

// Returns about how many digits the common factor has, without visiting every prime.
pub fn CommonFactors.digits(self, length: Int) -> F64 {
  usual = min(@above.slopes.size, @below.slopes.size)
  m = F64(length)
  var log = F64(usual) * max(m * (m.ln() - 2.0), 0.0)
  for prime in small_primes {
    missing = usual - min(@above.factorials(prime), @below.factorials(prime))
    log -= F64(missing) * m / F64(prime - 1) * F64(prime).ln()
  }

  max(log, 0.0) / 10.0.ln()
}

const small_primes = primes_to(max_small)

fn primes_to(limit: Int) -> List<Int> {
  var is_composite = List.filled(limit / 2 + 1, false), primes: List<Int> = [2]
  for n in 3..=limit by 2 {
    if is_composite[n / 2] { continue }
    primes.push(n)
    var multiple = n * n
    while multiple <= limit {
      is_composite[multiple / 2] = true
      multiple += 2 * n
    }
  }

  primes
}

// Returns the common factor of a run of at least `length` terms, if it's made of `parts` runs that
// have each been divided by the one for `part_length` already.
pub fn CommonFactors.remaining(self, length: Int, parts: Int, part_length: Int) -> Number {
  require parts * part_length <= length

  powers = primes_to(length / 2).map(prime => {
    (prime, @exponent(prime, length) - parts * @exponent(prime, part_length))
  })

  // All of the primes are raised to their powers together, a bit of the exponents at a time.
  highest = powers.map(power => power.1).max() else 0
  by_bit = parallel.filled_by(u64(highest).bit_width(), bit => {
    product_of(powers.filter_map(((prime, exponent)) => if (exponent >> bit) & 1 == 1 {
      prime
    } else {
      none
    }))
  })

  var total = Number(1)
  for factor in reverse by_bit { total = total.times(total).times(factor) }
  total
}

// Four primes below 2^31 fit in an i128.
fn product_of(primes: [Int]) -> Number {
  if primes.size <= 4 {
    var total = i128(1)
    for prime in primes { total *= prime }
    return Number(total)
  }

  half = primes.size / 2
  (low, high) = if primes.size >= min_parallel_primes {
    parallel.both_complete(() => product_of(primes[..half]), () => product_of(primes[half..]))
  } else {
    (product_of(primes[..half]), product_of(primes[half..]))
  }

  low.times(high)
}

const min_parallel_primes = 512
