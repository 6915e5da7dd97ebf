// Binary floats of any precision, and their formats.
import big { Integer }
import ./fraction { Fraction }
import ./rational { Rational }

pub const max_bits = 10_000_000

pub type Bits = Int where 2 <= it <= max_bits

// The exponents of the last bit, in the subnormals and in the largest float.
pub data Exponents { least: Int, most: Int } where least < most

pub data Format { bits: Bits, exponents: Exponents? = none }

fn ieee(bits: Bits, max_exponent: Int) -> Format {
  exponents = Exponents { least: 2 - max_exponent - bits, most: max_exponent + 1 - bits }
  Format { bits, exponents }
}

pub const binary32 = ieee(24, 127)
pub const binary64 = ieee(53, 1_023)
pub const binary128 = ieee(113, 16_383)

pub fn Format.parse(name: Str) -> Format? {
  match name {
    "binary32" => binary32
    "binary64" => binary64
    "binary128" => binary128
    else => Format { bits: try Bits.of(try name.parse_digits(10)) }
  }
}

// How many decimal places it takes to match the format's precision, for a sum near 1.
pub fn Format.places(self) -> Size { (@bits * 30_103).ceil_div(100_000) }

// A finite magnitude is significand * 2^exponent. The exponent is that of the format's last bit, so
// the significand counts ulps.
pub type Magnitude = finite(significand: Integer, exponent: Int) | infinite

pub data Float { is_negative: Bool, magnitude: Magnitude }

// It's none if the magnitude is infinite.
spec fn Magnitude.value(self) -> Fraction? {
  :finite(significand, exponent) = self else return none
  Fraction { above: significand.value(), below: 1 }.times_two_to(exponent)
}

pub spec fn Float.value(self) -> Fraction? {
  size = try @magnitude.value()
  if @is_negative { Fraction { above: -size.above, below: size.below } } else { size }
}

spec fn Magnitude.is_less(self, other: Magnitude) -> Bool {
  own = @value() else return false
  others = other.value() else return true
  not others.is_at_most(own)
}

// Minus zero is below zero.
pub spec fn Float.is_below(self, other: Float) -> Bool {
  match (@is_negative, other.is_negative) {
    (false, false) => @magnitude.is_less(other.magnitude)
    (true, true) => other.magnitude.is_less(@magnitude)
    else => @is_negative
  }
}

// They have the same sign, and are both infinite or are the same number.
pub spec fn Float.is_same(self, other: Float) -> Bool {
  @is_negative == other.is_negative and match (@value(), other.value()) {
    (some(own), some(others)) => own.gap(others) == 0
    (none, none) => true
    else => false
  }
}

// Returns none if it's infinite.
pub fn Float.rational(self) -> Rational? {
  claim if result is some(exact) { @value() == some(exact.value()) } else { @value() is none }

  :finite(significand, exponent) = @magnitude else return none
  Rational(if @is_negative { significand.neg() } else { significand }).times_two_to(exponent)
}

// Returns -1, 0 or 1 as this float is below the other, the same or above it. Minus zero is below
// zero.
pub fn Float.compare(self, other: Float) -> Int {
  claim (result == 0) == @is_same(other)
  claim (result < 0) == @is_below(other) and (result > 0) == other.is_below(self)

  outward = if @is_negative { -1 } else { 1 }
  if @is_negative != other.is_negative { return outward }
  match (@rational(), other.rational()) {
    (some(own), some(others)) => own.compare(others)
    (none, some(_)) => outward
    (some(_), none) => -outward
    (none, none) => 0
  }
}

pub fn Float.text(self) -> Text {
  sign = if @is_negative { "-" } else { "" }
  match @magnitude {
    :finite(significand, exponent) => "{sign}{hexadecimal(significand, exponent)}"
    :infinite => "{sign}inf"
  }
}

fn hexadecimal(significand: Integer, exponent: Int) -> Text {
  if significand.is_zero() { return "0x0p+0" }

  // The shift leaves the leading 1 alone in its digit.
  fraction_bits = significand.magnitude.bit_length() - 1
  var digits = significand.shl((-fraction_bits).floor_mod(4)).to_radix(16)
  while digits.ends_with("0") { _ = digits.pop() }
  if digits.size > 1 { digits.insert(1, ".") }
  power = exponent + fraction_bits
  "0x{digits}p{if power >= 0 { "+" } else { "" }}{power}"
}
