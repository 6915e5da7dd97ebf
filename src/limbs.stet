// Arithmetic on magnitudes, held as digits in base 10^18 with the lowest first. A decimal base
// means that the result never has to be converted, and that a digit boundary is easy to see.

pub const digits_per_limb = 18
pub const base = 1_000_000_000_000_000_000

pub type Limb = Int where 0 <= it < base

// A column of this many products, with its carry, still fits in an i128.
pub const max_column_height = 160

// Returns the quotient and the remainder by the base.
pub inline fn split(wide: i128) -> (i128, Limb) {
  require wide >= 0

  high = u64(wide >> 64)
  (low_quotient, remainder) = (high % base).div_wide(u64.wrap(wide), base)
  ((i128(high / base) << 64) | i128(low_quotient), Int(remainder))
}

// Both magnitudes must be free of leading zeros.
pub fn is_less(a: [Limb], b: [Limb]) -> Bool {
  if a.size != b.size { return a.size < b.size }
  for i in reverse 0..a.size {
    if a[i] != b[i] { return a[i] < b[i] }
  }

  false
}

pub fn add(edit total: List<Limb>, addend: [Limb]) {
  total.grow_to(max(total.size, addend.size), 0)
  var carry = 0
  for i, edit limb in total {
    if i >= addend.size and carry == 0 { return }
    sum = limb + carry + if i < addend.size { addend[i] } else { 0 }
    carry = Int(sum >= base)
    limb = sum - carry * base
  }

  if carry != 0 { total.push(carry) }
}

// `total` must be at least as large as `subtrahend`.
pub fn subtract(edit total: [Limb], subtrahend: [Limb]) {
  var borrow = 0
  for i, edit limb in total {
    if i >= subtrahend.size and borrow == 0 { return }
    difference = limb - borrow - if i < subtrahend.size { subtrahend[i] } else { 0 }
    borrow = Int(difference < 0)
    limb = difference + borrow * base
  }

  if borrow != 0 { panic("subtracted a larger magnitude") }
}

// Long multiplication, a column at a time, so that each limb of the product costs one division.
pub fn multiply_by_columns(long: [Limb], short: [Limb]) -> List<Limb> {
  require 1 <= short.size <= max_column_height, short.size <= long.size

  var product = List<Limb>.filled(long.size + short.size, 0), carry = i128(0)
  for column in 0..product.size - 1 {
    var sum = i128(0)
    for i in max(0, column + 1 - long.size)..min(short.size, column + 1) {
      sum += i128(short[i]) * long[column - i]
    }

    (carry, product[column]) = split(sum + carry)
  }

  product[product.size - 1] = Int(carry)
  product
}

// Divides by 10^places, rounding down.
pub fn drop_digits(limbs: [Limb], places: Int) -> List<Limb> {
  require places >= 0

  kept = limbs[min(places / digits_per_limb, limbs.size)..]
  divisor = 10.pow(places % digits_per_limb)
  scale = base / divisor
  var quotient = List<Limb>.filled(kept.size, 0), from_above = 0
  for i, limb in reverse kept {
    quotient[i] = from_above * scale + limb / divisor
    from_above = limb % divisor
  }

  quotient
}

// Multiplies by 10^places.
pub fn append_zeros(limbs: [Limb], places: Int) -> List<Limb> {
  require places >= 0

  whole_limbs = places / digits_per_limb
  scale = 10.pow(places % digits_per_limb)
  divisor = base / scale
  var product = List<Limb>.filled(whole_limbs + limbs.size + 1, 0), from_below = 0
  for i, limb in limbs {
    product[whole_limbs + i] = limb % divisor * scale + from_below
    from_below = limb / divisor
  }

  product[product.size - 1] = from_below
  product
}
