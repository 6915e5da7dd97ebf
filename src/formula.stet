// Reads the polynomials and ratios that describe a series, such as "-(2n-1) / (25(2n+1))".
import big { Integer }
import scan { Scanner }
import ./polynomial { Polynomial }

// What counts as small. Within these, a polynomial's value at any term's number fits in a float.
pub const max_degree = 20
pub const max_coefficient_digits = 100

// Any larger power of 2 has too many digits.
const max_exponent = 332
const coefficient_limit = Integer.from_int(10).pow(max_coefficient_digits)
const digits = ascii_set("0123456789")

pub data Ratio { numerator: Polynomial, denominator: Polynomial }

// Where a ratio's magnitude tends as n grows.
pub type Trend = below_one | to_one | above_one | unbounded

pub fn Ratio.trend(self) -> Trend {
  degree = @denominator.degree()
  if @numerator.degree() > degree { return :unbounded }
  match @numerator.coefficient(degree).abs().compare(@denominator.leading().abs()) {
    1 => :above_one
    0 => :to_one
    else => :below_one
  }
}

pub fn parse_polynomial(text: Str) -> Polynomial {
  var input = scan.new(text)
  start = parse_signed_product(edit input)
  sum = parse_rest_of_sum(edit input, start)
  if input.skip_to_token() == '/' { fail input.error("a polynomial can't have a /") }
  input.expect_end()
  sum
}

// People disagree about what "1/2n" means, and "n+1/n" is usually a slip, so both are refused.
pub fn parse_ratio(text: Str) -> Ratio {
  var input = scan.new(text)
  numerator = parse_signed_product(edit input)
  if input.eat_token("/") {
    denominator = parse_power(edit input)
    if input.skip_to_token() is not none {
      fail input.error("put all that's below the / in one pair of parentheses")
    }

    return Ratio { numerator, denominator }
  }

  sum = parse_rest_of_sum(edit input, numerator)
  if input.skip_to_token() == '/' { fail input.error("put the sum above the / in parentheses") }
  input.expect_end()
  Ratio { numerator: sum, denominator: Polynomial([1]) }
}

fn parse_rest_of_sum(edit input: Scanner, take sum: Polynomial) -> Polynomial {
  while input.skip_to_token() is some('+' | '-') {
    addend = parse_signed_product(edit input)
    sum = if_small(input, sum.plus(addend))
  }

  sum
}

fn parse_signed_product(edit input: Scanner) -> Polynomial {
  is_negative = input.eat_token("-")
  if not is_negative { _ = input.eat_token("+") }

  var product = parse_power(edit input)
  while input.eat_token("*") or input.skip_to_token() is some('n' | '(') {
    factor = parse_power(edit input)
    product = if_small(input, product.times(factor))
  }

  if is_negative { product.scaled(Integer.from_int(-1)) } else { product }
}

fn parse_power(edit input: Scanner) -> Polynomial {
  base = parse_atom(edit input)
  if not input.eat_token("^") { return base }

  written = input.eat_word(digits).to_int()
  if written is some(exponent) and exponent <= max_exponent {
    var power = Polynomial([1])
    for _ in 0..exponent { power = if_small(input, power.times(base)) }
    return power
  }

  fail input.error("expected an exponent from 0 to {max_exponent}")
}

fn parse_atom(edit input: Scanner) -> Polynomial {
  max_depth 100

  if input.eat_token("n") { return Polynomial([0, 1]) }
  if input.eat_token("(") {
    start = parse_signed_product(edit input)
    sum = parse_rest_of_sum(edit input, start)
    if input.skip_to_token() == '/' { fail input.error("a / can't be inside parentheses") }
    input.expect_token(")")
    return sum
  }

  written = input.eat_word(digits)
  value = Integer.parse_decimal(written, written.size)
    else fail input.error("expected a whole number, n or (")
  if input.peek_byte() == '.' {
    fail input.error("write a fraction in place of a decimal point")
  }

  if_small(input, Polynomial.constant(value))
}

fn if_small(input: Scanner, take polynomial: Polynomial) -> Polynomial {
  if polynomial.degree() > max_degree { fail input.error("the degree is above {max_degree}") }
  if polynomial.coefficients.any(c => c.abs().compare(coefficient_limit) >= 0) {
    fail input.error("a coefficient has more than {max_coefficient_digits} digits")
  }

  polynomial
}
