// The huge signed integers that the fractions are made of.
import big { Integer }
import ./limbs { Limb, digits_per_limb }
import ./product

// Each value has one form, so `==` compares values.
pub type Number { pub readonly is_negative: Bool, limbs: List<Limb> }
  where if limbs.is_empty() { not is_negative } else { limbs[limbs.size - 1] != 0 }

fn normalized(is_negative: Bool, take magnitude: List<Limb>) -> Number {
  while magnitude.last() == 0 { _ = magnitude.pop() }
  Number { is_negative: is_negative and not magnitude.is_empty(), limbs: magnitude }
}

pub fn Number.new(value: i128) -> Number {
  (upper, low) = limbs.split(value.abs())
  if upper == 0 { return normalized(value < 0, [low]) }
  (high, middle) = limbs.split(upper)
  normalized(value < 0, [low, middle, Int(high)])
}

pub fn Number.from_integer(value: Integer) -> Number {
  digits = value.magnitude.decimal()
  var magnitude = List<Limb>(), end = digits.size
  while end > 0 {
    start = max(end - digits_per_limb, 0)
    magnitude.push(digits[start..end].to_int() else panic("the library writes plain digits"))
    end = start
  }

  normalized(value.negative, magnitude)
}

pub fn Number.is_zero(self) -> Bool { @limbs.is_empty() }

pub fn Number.byte_size(self) -> Int { 8 * @limbs.size }

// Returns none if it has more than 18 digits.
pub fn Number.to_int(self) -> Int? {
  if @limbs.size > 1 { return none }
  magnitude = @limbs.first() else return 0
  if @is_negative { -magnitude } else { magnitude }
}

// The magnitude is less than 10^result, and unless it's zero, at least a tenth of that.
pub fn Number.digit_count(self) -> Int {
  top = @limbs.last() else return 0
  (@limbs.size - 1) * digits_per_limb + u64(top).ilog10() + 1
}

// Returns the digits of the magnitude, with zeros in front if there are fewer than `width`.
pub fn Number.digits(self, width: Int = 1) -> Text {
  var text = "0".repeat(max(width - @digit_count(), 0))
  for i, limb in reverse @limbs {
    text.add(limb.zero_pad(if i == @limbs.size - 1 { 1 } else { digits_per_limb }))
  }

  text
}

pub fn Number.negated(take self) -> Number { normalized(not @is_negative, take @limbs) }

pub fn Number.abs(take self) -> Number { normalized(false, take @limbs) }

pub fn Number.is_smaller_in_magnitude(self, other: Number) -> Bool {
  limbs.is_less(@limbs, other.limbs)
}

pub fn Number.plus(take self, take other: Number) -> Number {
  if @is_smaller_in_magnitude(other) { swap(edit self, edit other) }
  var magnitude = take @limbs
  if @is_negative == other.is_negative {
    limbs.add(edit magnitude, other.limbs)
  } else {
    limbs.subtract(edit magnitude, other.limbs)
  }

  normalized(@is_negative, magnitude)
}

pub fn Number.minus(take self, take other: Number) -> Number { @plus(other.negated()) }

pub fn Number.times(self, other: Number) -> Number {
  if @is_zero() or other.is_zero() { return Number(0) }
  normalized(@is_negative != other.is_negative, product.multiply(@limbs, other.limbs))
}

// Multiplies by 10^places. If `places` is negative, the result is cut toward zero.
pub fn Number.shifted(self, places: Int) -> Number {
  if places < 0 {
    return normalized(@is_negative, limbs.drop_digits(@limbs, -places))
  }

  normalized(@is_negative, limbs.append_zeros(@limbs, places))
}
