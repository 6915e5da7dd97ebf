// Finds a factor that every run of a given length has in all three of its numbers.
//
// The product of j values of an + b in a row has as many factors of a prime as j! does, unless the
// prime divides a. Each part of a run of m terms takes j numerators and m - j denominators, so if
// both polynomials have k such factors, it's a multiple of (j! (m - j)!)^k, but for those primes.
part proofs/common_factors

import big { Integer }
import parallel
import ./divisors {
  divides, in_factorial, is_multiple, is_prime, line_product, powers_divide_product,
}
import ./formula { Ratio }
import ./number { Number }
import ./polynomial { Polynomial }
import ./runs { ExactRun, exact_run }
import ./series { Series }

// Factors an + b are looked for up to this a and b. One that's missed only costs time.
const max_small = 64

type Slope = Int where 1 <= it <= max_small

// The factor slope * n + offset.
data Line { slope: Slope, offset: Int }

spec fn lines_at(lines: [Line], n: Int) -> Int {
  last = lines.last() else return 1
  lines_at(lines[..lines.size - 1], n) * (last.slope * n + last.offset)
}

data Factors { content: Int, lines: List<Line> }

spec fn Factors.at(self, n: Int) -> Int { @content * lines_at(@lines, n) }

spec fn Factors.are_of(self, f: Polynomial) -> Bool {
  every n: Int { divides(@at(n), f.value(n)) }
}

fn Factors.new(f: Polynomial) -> Factors {
  claim result.are_of(f)

  (content, primitive) = content_of(f) else return Factors { content: 1, lines: [] }
  var factoring = Factoring { lines: [], rest: primitive }
  factoring.take_out(Line { slope: 1, offset: 0 })
  offsets = small_divisors(factoring.rest[0]).flat_map(divisor => [divisor, -divisor])
  for slope in small_divisors(factoring.rest[factoring.rest.size - 1]) {
    invariant every n: Int { f.value(n) == content * factoring.at(n) }

    for offset in offsets { factoring.take_out(Line { slope, offset }) }
  }

  Factors { content, lines: factoring.lines }
}

// Returns the coefficients' greatest common divisor and what's left of them, if they fit in Ints.
fn content_of(f: Polynomial) -> (Int, List<Int>)? {
  claim if result is some((content, rest)) {
    every n: Int { f.value(n) == content * horner(rest, n) }
  }

  var whole = List<Int>(), content = 0
  for at, c in f.coefficients {
    invariant whole.size == at
    invariant every i in 0..at {
      whole[i] == f.coefficients[i].value() and divides(content, whole[i])
    }

    small = try c.to_int()
    if small == Int.min_value() { return none }
    common = content.gcd(small)
    prove divides(common, content) and divides(common, small)
    prove every i in 0..at { divides(common, whole[i]) } by {
      divisors.divides_through(common, content, whole[i])
    }

    whole.push(small)
    content = common
  }

  if content == 0 { return none }
  rest = whole.map(c => c / content)
  prove every n: Int { f.value(n) == content * horner(rest, n) } by {
    content_comes_out(f.coefficients, rest, content, n)
  }

  (content, rest)
}

// The lines that have been found so far, and the coefficients of what's left.
data Factoring { lines: List<Line>, rest: List<Int> }

spec fn Factoring.at(self, n: Int) -> Int { lines_at(@lines, n) * horner(@rest, n) }

fn Factoring.take_out(edit self, line: Line) {
  claim every n: Int { @at(n) == (old self).at(n) }

  while divided(@rest, line) is some(quotient) {
    @rest = quotient
    @lines.push(line)
  }
}

fn small_divisors(value: Int) -> List<Int> {
  List.filled_by(max_small, i => i + 1).into_filtered(divisor => value % divisor == 0)
}

// Divides by the line, if that leaves whole coefficients that fit, and no remainder.
fn divided(coefficients: [Int], line: Line) -> List<Int>? {
  claim if result is some(quotient) {
    every n: Int {
      horner(coefficients, n) == (line.slope * n + line.offset) * horner(quotient, n)
    }
  }

  var quotient = List.filled(coefficients.size - 1, 0), rest = coefficients[coefficients.size - 1]
  for power in reverse 0..quotient.size {
    invariant every n: Int {
      horner(coefficients[power..], n)
        == (line.slope * n + line.offset) * horner(quotient[power..], n) + rest
    }

    if rest % line.slope != 0 { return none }
    quotient[power] = rest / line.slope
    rest = try Int.of(i128(coefficients[power]) - i128(quotient[power]) * line.offset)
  }

  if rest == 0 { quotient } else { none }
}

// Returns a k for which j values in a row have k times as many factors of the prime as j! does.
// Since j! has under j / (prime - 1) of them, each one in the content counts that many times.
fn Factors.factorials(self, prime: Int) -> Int {
  claim if prime >= 2 { @allow(prime, result) }

  if prime > max_small { return @lines.size }

  var in_content: Size = 0, rest = @content
  while rest % prime == 0 {
    invariant @content == prime.power(in_content) * rest

    (in_content, rest) = (in_content + 1, rest / prime)
  }

  @lines.count(line => line.slope % prime != 0) + (prime - 1) * in_content
}

pub type CommonFactors { above: Factors, below: Factors }

pub spec fn CommonFactors.are_of(self, ratio: Ratio) -> Bool {
  @above.are_of(ratio.numerator) and @below.are_of(ratio.denominator)
}

pub fn CommonFactors.new(ratio: Ratio) -> CommonFactors {
  claim result.are_of(ratio)

  CommonFactors { above: Factors(ratio.numerator), below: Factors(ratio.denominator) }
}

spec fn divides_run(divisor: Int, run: ExactRun) -> Bool {
  divides(divisor, run.product) and divides(divisor, run.sum) and divides(divisor, run.denominator)
}

// Returns how many factors of the prime are in every run of at least `length` terms. For each power
// of the prime, j! (m - j)! has at most one multiple fewer than m! does.
fn CommonFactors.exponent(self, prime: Int, length: Size) -> Int {
  claim every series: Series, start: Int, end: Int {
    if @are_of(series.ratio) and is_prime(prime) and start >= 1 and end - start >= length {
      divides_run(prime.power(result), exact_run(series, start, end))
    }
  }

  var multiples = 0, rest = length / prime
  while rest > 0 {
    invariant if prime >= 2 {
      rest >= 0
        and in_any_split(prime, length) == multiples + max(rest - 1, 0) + in_any_split(prime, rest)
    }

    (multiples, rest) = (multiples + rest - 1, rest / prime)
  }

  (above, below) = (@above.factorials(prime), @below.factorials(prime))
  exponent = multiples * min(above, below)
  prove every series: Series, start: Int, end: Int {
    if @are_of(series.ratio) and is_prime(prime) and start >= 1 and end - start >= length {
      divides_run(prime.power(exponent), exact_run(series, start, end))
    }
  } by {
    power_divides_run(self, series, prime, above, below, length, start, end)
  }

  exponent
}

// Returns about how many digits the common factor has, without visiting every prime.
pub fn CommonFactors.digits(self, length: Int) -> F64 {
  usual = min(@above.lines.size, @below.lines.size)
  m = F64(length)
  var log = F64(usual) * max(m * (m.ln() - 2.0), 0.0)
  for prime in small_primes {
    missing = usual - min(@above.factorials(prime), @below.factorials(prime))
    log -= F64(missing) * m / F64(prime - 1) * F64(prime).ln()
  }

  max(log, 0.0) / 10.0.ln()
}

const small_primes = primes_to(max_small)

fn primes_to(limit: Int) -> List<Int> {
  var is_composite = List.filled(limit / 2 + 1, false), primes: List<Int> = [2]
  for n in 3..=limit by 2 {
    if is_composite[n / 2] { continue }
    primes.push(n)
    var multiple = n * n
    while multiple <= limit {
      is_composite[multiple / 2] = true
      multiple += 2 * n
    }
  }

  primes
}

// Returns the common factor of a run of at least `length` terms.
pub fn CommonFactors.whole(self, length: Int) -> Number {
  product_of_powers(primes_to(length / 2).map(prime => (prime, @exponent(prime, length))))
}

// Returns what's left of that, if the run is made of `parts` runs that have each been divided by
// the whole factor for `part_length` already.
pub fn CommonFactors.remaining(self, length: Int, parts: Int, part_length: Int) -> Number {
  require parts * part_length <= length

  product_of_powers(primes_to(length / 2).map(prime => {
    (prime, @exponent(prime, length) - parts * @exponent(prime, part_length))
  }))
}

// All of the primes are raised to their powers together, a bit of the exponents at a time.
fn product_of_powers(powers: [(Int, Int)]) -> Number {
  highest = powers.map(power => power.1).max() else 0
  by_bit = parallel.filled_by(u64(highest).bit_width(), bit => {
    product_of(powers.filter_map(((prime, exponent)) => if (exponent >> bit) & 1 == 1 {
      prime
    } else {
      none
    }))
  })

  var total = Number(1)
  for factor in reverse by_bit { total = total.times(total).times(factor) }
  total
}

// Four primes below 2^31 fit in an i128.
fn product_of(primes: [Int]) -> Number {
  if primes.size <= 4 {
    var total = i128(1)
    for prime in primes { total *= prime }
    return Number(total)
  }

  half = primes.size / 2
  (low, high) = if primes.size >= min_parallel_primes {
    parallel.both_complete(() => product_of(primes[..half]), () => product_of(primes[half..]))
  } else {
    (product_of(primes[..half]), product_of(primes[half..]))
  }

  low.times(high)
}

const min_parallel_primes = 512
