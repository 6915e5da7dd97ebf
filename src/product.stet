// Multiplies magnitudes of any size. Large ones are convolved modulo three primes, whose residues
// together fix each column's exact sum.
import parallel
import ./convolution { Field }
import ./limbs { Limb, base }
import ./modular { Modulus, Row, lanes }

const prime_1 = 0x1_fffe_0000_0001
const prime_2 = 0x1_fffc_0000_0001
const prime_3 = 0x1_ffe7_0000_0001
const fields: List<Field> = [Field(prime_1, 11), Field(prime_2, 3), Field(prime_3, 3)]

// A taller column's sum could exceed the product of the primes.
pub const max_limbs = 1 << 27

// These were found by timing.
const min_transform_limbs = 100
const min_parallel_rows = 1 << 10

pub fn multiply(a: [Limb], b: [Limb]) -> List<Limb> {
  require 1 <= min(a.size, b.size) <= max_limbs

  if a.size < b.size { return multiply(b, a) }
  if b.size < min_transform_limbs { limbs.multiply_by_columns(a, b) } else { by_transform(a, b) }
}

fn by_transform(a: [Limb], b: [Limb]) -> List<Limb> {
  size = a.size + b.size
  row_count = max(1 << u64((size - 1) / lanes).bit_width(), 4)
  var residues = if row_count >= min_parallel_rows {
    parallel.map(fields, field => columns_modulo(field, a, b, row_count))
  } else {
    fields.map(field => columns_modulo(field, a, b, row_count))
  }

  used = size.ceil_div(lanes)
  residues.edit_three(0, 1, 2, (first, second, third) => {
    to_mixed_radix(first[..used], edit second[..used], edit third[..used])
  })

  carry_columns(residues[0], residues[1], residues[2], size)
}

fn columns_modulo(field: Field, a: [Limb], b: [Limb], row_count: Size) -> List<Row> {
  var a_rows = to_rows(field.modulus, a, row_count), b_rows = to_rows(field.modulus, b, row_count)
  field.convolve(edit a_rows, edit b_rows)
  a_rows
}

// A limb has more bits than a float, so it's converted in two halves.
inline fn residue(modulus: Modulus, limb: Limb) -> F64 {
  modulus.reduce(F64(i32(limb >> 30)) * F64(1 << 30)) + F64(i32(limb & ((1 << 30) - 1)))
}

simd fn to_rows(modulus: Modulus, magnitude: [Limb], row_count: Size) -> List<Row> {
  var rows = List.filled(row_count, [0.0; lanes])
  whole_rows = magnitude.size / lanes
  for i in 0..whole_rows {
    group = magnitude.chunk(i, lanes)
    var row = [0.0; lanes]
    for k in 0..lanes { row[k] = residue(modulus, group[k]) }
    rows[i] = row
  }

  for k, limb in magnitude[whole_rows * lanes..] { rows[whole_rows][k] = residue(modulus, limb) }
  rows
}

const modulus_2 = Modulus(prime_2)
const modulus_3 = Modulus(prime_3)
const inverse_1_modulo_2 = modulus_2.reduce(F64(modular.inverse(prime_1, prime_2)))
const inverse_1_modulo_3 = modulus_3.reduce(F64(modular.inverse(prime_1, prime_3)))
const inverse_2_modulo_3 = modulus_3.reduce(F64(modular.inverse(prime_2, prime_3)))

// Garner's method. Afterward each column's sum is first + prime_1 * (second + prime_2 * third).
simd fn to_mixed_radix(first: [Row], edit second: [Row], edit third: [Row]) {
  require second.size == first.size, third.size == first.size

  for i, x in first {
    var y = second[i], z = third[i]
    for k in 0..lanes {
      y[k] = modulus_2.nonnegative(modulus_2.multiply(y[k] - x[k], inverse_1_modulo_2))
      rest = modulus_3.multiply(z[k] - x[k], inverse_1_modulo_3)
      z[k] = modulus_3.nonnegative(modulus_3.multiply(rest - y[k], inverse_2_modulo_3))
    }

    (second[i], third[i]) = (y, z)
  }
}

// prime_1 * prime_2, as two limbs.
const weight_low = Int(i128(prime_1) * prime_2 % base)
const weight_high = Int(i128(prime_1) * prime_2 / base)

inline fn column(rows: [Row], i: Int) -> i128 {
  rows[i / lanes][i % lanes].to_int(0, 1 << 49) else panic("a residue is below its prime")
}

fn carry_columns(first: [Row], second: [Row], third: [Row], size: Size) -> List<Limb> {
  var product = List<Limb>.filled(size, 0), carry = i128(0)
  for i in 0..size {
    top = column(third, i)
    low_part = column(first, i) + column(second, i) * prime_1 + top * weight_low
    (carry, product[i]) = limbs.split(low_part + carry)
    carry += top * weight_high
  }

  // A column that came out wrong near the top would almost always show here.
  if carry != 0 { panic("a product has more limbs than its factors") }
  product
}
