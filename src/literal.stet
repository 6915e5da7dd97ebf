// Reads a float as a library writes it, such as -2.5, 1e-5, 0X0.80P-3 or inf.
import big { Integer, Nat }
import scan { Scanner }
import ./float { Float, Format, Magnitude }
import ./rational { Rational }
import ./rounding

const max_exponent = 10_000_000
const decimal_digits = ascii_set("0123456789")
const hexadecimal_digits = ascii_set("0123456789abcdefABCDEF")

pub table Mistake    | message: Str {
  not_a_float        | "expected a decimal, a hexadecimal float or inf"
  missing_exponent   | "the exponent is missing: a hexadecimal float needs one, as in 0x1.8p+1"
  exponent_too_large | "the exponent has to be from -10,000,000 to 10,000,000"
  does_not_fit       | "a hexadecimal float has to fit the format exactly"
}

pub fn parse(text: Str, format: Format) -> Float {
  var input = scan.new(text)
  is_negative = eat_sign(edit input)
  magnitude: Magnitude = if is_infinity(input.rest) {
    :infinite
  } else if input.eat("0x") or input.eat("0X") {
    parse_hexadecimal(edit input, format)
  } else {
    parse_decimal(edit input, format)
  }

  Float { is_negative, magnitude }
}

fn is_infinity(word: Str) -> Bool {
  word.equals_no_case_ascii("inf") or word.equals_no_case_ascii("infinity")
}

fn parse_decimal(edit input: Scanner, format: Format) -> Magnitude {
  (digits, places) = parse_digits(edit input, decimal_digits, 10)
  exponent = parse_ending(edit input, "e") - places
  ten = Integer.from_int(10)
  exact = Rational {
    above: digits.mul(ten.pow(max(exponent, 0))),
    below: ten.pow(max(-exponent, 0)),
  }

  rounding.rounded(exact, format, :nearest).magnitude
}

fn parse_hexadecimal(edit input: Scanner, format: Format) -> Magnitude {
  (digits, places) = parse_digits(edit input, hexadecimal_digits, 16)

  // A float's raw bits, such as 0x40490fdb, mustn't be taken for a whole number.
  if input.is_at_end() { fail Mistake.missing_exponent }
  exact = Rational(digits).times_two_to(parse_ending(edit input, "p") - 4 * places)
  nearest = rounding.rounded(exact, format, :nearest)
  if nearest.rational() is some(kept) and kept.compare(exact) == 0 { return nearest.magnitude }
  fail Mistake.does_not_fit
}

// Returns the digits as a whole number, and how many of them were after the point.
fn parse_digits(edit input: Scanner, allowed: AsciiSet, radix: Int) -> (Integer, Size) {
  whole = input.eat_while(allowed)
  fraction = if input.eat(".") { input.eat_while(allowed) } else { "" }
  digits = whole + fraction
  value = Nat.parse_radix(digits, radix, digits.size) else fail Mistake.not_a_float
  (value.to_integer(), fraction.size)
}

// Reads the rest of the text, and returns its exponent. That's 0 if none is written.
fn parse_ending(edit input: Scanner, letter: Str) -> Int {
  if input.is_at_end() { return 0 }
  if not (input.eat(letter) or input.eat(letter.upper_ascii())) { fail Mistake.not_a_float }
  is_negative = eat_sign(edit input)
  digits = input.eat_while(decimal_digits)
  if digits.is_empty() or not input.is_at_end() { fail Mistake.not_a_float }
  if digits.to_int() is some(size) and size <= max_exponent {
    return if is_negative { -size } else { size }
  }

  fail Mistake.exponent_too_large
}

// Returns true if there was a minus sign.
fn eat_sign(edit input: Scanner) -> Bool { not input.eat("+") and input.eat("-") }
