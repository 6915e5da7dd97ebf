// Numbers for tests, and helpers for comparing them with the library's integers, which share no
// code with a Number.
import big { Integer }
import ./number { Number }
import ./rational { Rational }

// Carries and borrows go wrong in runs of nines and zeros, so those are made common.
pub type Group = nines | zeros | one | mixed(u32)
pub data Sample { is_negative: Bool, groups: List<Group> }

pub fn Sample.integer(self) -> Integer {
  var value = Integer.from_int(0)
  for group in @groups {
    digits = match group {
      :nines => 999_999_999
      :zeros => 0
      :one => 1
      :mixed(n) => Int(n) % 1_000_000_000
    }

    value = value.mul_int(1_000_000_000).add_int(digits)
  }

  if @is_negative { value.neg() } else { value }
}

pub fn to_number(value: Integer) -> Number { Number.from_integer(value) }

// Returns the digits of the magnitude, with zeros in front if there are fewer than `width`.
pub fn digits_of(value: Number, width: Int = 1) -> Text {
  var digits = List<u8>.filled(max(width, value.digit_count()), 0)
  value.write_digits(edit digits)
  digits.into_text() else panic("digits are text")
}

pub fn to_integer(value: Number) -> Integer {
  digits = digits_of(value)
  magnitude = Integer.parse_decimal(digits, digits.size) else panic("a Number writes plain digits")
  if value.is_negative() { magnitude.neg() } else { magnitude }
}

pub fn small_fraction(above: Int, below: Int = 1) -> Rational {
  Rational.over(Integer.from_int(above), Integer.from_int(below))
}

pub fn power_of_ten(places: Int) -> Integer { Integer.from_int(10).pow(places) }

// Rounds toward zero.
pub fn quotient(a: Integer, b: Integer) -> Integer {
  (a.div_rem_truncated(b) else panic("the divisor is zero")).quotient
}
