import ./model { Coefficient, plain_run }
import ./samples { to_integer }

// Returns the content and the slopes.
fn factors_of(ratio: Str) -> (Int, List<Int>) {
  factors = Factors(Series.known(ratio).ratio.numerator)
  (factors.content, factors.lines.map(line => Int(line.slope)))
}

expect factors_of("32(2n+1)^5") == (32, [2, 2, 2, 2, 2])
expect factors_of("-(6n-5)(2n-1)(6n-1)") == (1, [2, 6, 6])
expect factors_of("12n^2(n^2+1)(3n-64)") == (12, [1, 1, 3])
expect factors_of(each("0", "n+65", "10^30n", "-2^63n")) == (1, [])
expect primes_to(30) == [2, 3, 5, 7, 11, 13, 17, 19, 23, 29]

// A content, and two factors an + b.
fn from_factors(c: [Coefficient; 5]) -> Polynomial {
  Polynomial([c[0]]).times(Polynomial([c[1], c[2]])).times(Polynomial([c[3], c[4]]))
}

type Length = Int where 1 <= it <= 70

test "the common factor divides all three numbers of any run" (
  above: [Coefficient; 5],
  below: [Coefficient; 5],
  start: u8,
  length: Length,
) {
  ratio = Ratio { numerator: from_factors(above), denominator: from_factors(below) }
  factor = to_integer(CommonFactors(ratio).whole(length))
  run = plain_run(Series { ..Series.known("1"), ratio }, start, Int(start) + length)
  for number in [run.0, run.1, run.2] {
    expect (number.div_rem_truncated(factor) else panic("it isn't zero")).remainder.is_zero()
  }
}

test "what remains makes up the whole with what was taken from the parts" {
  common = CommonFactors(Series.known("-n/(8n+4)").ratio)
  (whole, part) = (common.whole(2_003), common.whole(500))
  expect to_integer(common.remaining(2_003, 4, 500)).mul(to_integer(part).pow(4))
    == to_integer(whole)
}

test "the estimate of its digits is close" {
  common = CommonFactors(Series.known(each("-n/(8n+4)", "(6n-5)(2n-1)(6n-1)/(72n^3)")).ratio)
  digits = F64(common.whole(2_000).digit_count())
  expect common.digits(2_000).is_near(digits, digits / 50.0)
}

expect CommonFactors(Series.known("1/n").ratio).digits(2_000) == 0.0

// The claim on `exponent` is only about primes, and each has to be counted once.
test "the sieve finds the primes that trial division does" {
  limit = each(2..200)
  numbers = List.filled_by(limit - 1, i => i + 2)
  expect primes_to(limit) == numbers.filter(n => numbers[..n - 2].all(divisor => n % divisor != 0))
}
