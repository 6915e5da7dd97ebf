type Expression =
  | n
  | number(u8)
  | sum(Expression, Expression)
  | difference(Expression, Expression)
  | product(Expression, Expression)
  | negated_square(Expression)

fn Expression.written(self) -> Text {
  match self {
    :n => "n"
    :number(value) => "{value}"
    :sum(a, b) => "({a.written()} + {b.written()})"
    :difference(a, b) => "({a.written()}-{b.written()})"
    :product(a, b) => "{a.written()}*{b.written()}"
    :negated_square(a) => "(-({a.written()})^2)"
  }
}

fn Expression.at(self, n: Int) -> Integer {
  match self {
    :n => Integer.from_int(n)
    :number(value) => Integer.from_int(value)
    :sum(a, b) => a.at(n).add(b.at(n))
    :difference(a, b) => a.at(n).sub(b.at(n))
    :product(a, b) => a.at(n).mul(b.at(n))
    :negated_square(a) => a.at(n).pow(2).neg()
  }
}

fn complaint(text: Str) -> Text {
  _ = parse_ratio(text) catch scan.ParseError(e) { return "{e.column}: {e.message}" }
  "none"
}

test "an expression has the value that it was written with" (expression: Expression, n: i8) {
  parsed = parse_polynomial(expression.written()) catch scan.ParseError {
    message: "the degree is above 20" | "a coefficient has more than 100 digits",
    ..,
  } {
    return
  }

  expect parsed.at(n) == expression.at(n)
}

test "any text is read or refused, without a panic" (text: Text) {
  _ = parse_ratio(text) catch _ {}
}

expect parse_ratio("-(2n-1) / (25(2n + 1))")
  == Ratio { numerator: Polynomial([1, -2]), denominator: Polynomial([25, 50]) }

expect parse_ratio("2n^2/n^3")
  == Ratio { numerator: Polynomial([0, 0, 2]), denominator: Polynomial([0, 0, 0, 1]) }

expect parse_ratio("n - 1")
  == Ratio { numerator: Polynomial([-1, 1]), denominator: Polynomial([1]) }

expect parse_polynomial("n/2") fails scan.ParseError { message: "a polynomial can't have a /", .. }

test "mistakes are named, with their columns" {
  expect complaint("1/2n") == "4: put all that's below the / in one pair of parentheses"
  expect complaint("n+1/n") == "4: put the sum above the / in parentheses"
  expect complaint("(1/2)") == "3: a / can't be inside parentheses"
  expect complaint("0.5") == "2: write a fraction in place of a decimal point"
  expect complaint("1/x") == "3: expected a whole number, n or ("
  expect complaint("") == "1: expected a whole number, n or ("
  expect complaint("2^-1") == "3: expected an exponent from 0 to 332"
}

test "the limits on size are exact" {
  expect complaint(each("n^20", "2^332", "9".repeat(100))) == "none"
  expect complaint("n^21") == "5: the degree is above 20"
  expect complaint("10^100") == "7: a coefficient has more than 100 digits"
  expect parse_ratio("(".repeat(200)) fails TooDeep {}
}

test "a ratio's trend goes by the magnitudes of its highest powers" {
  expect parse_ratio(each("0", "99/n", "-1/2", "(n+99)/(-2n)")).trend() == :below_one
  expect parse_ratio(each("-1", "(1-n)/(n+99)")).trend() == :to_one
  expect parse_ratio(each("-3/2", "3n/(99-2n)")).trend() == :above_one
  expect parse_ratio(each("n/99", "-n^2/(99n)")).trend() == :unbounded
}
