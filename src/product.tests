import big { Integer }
import random

// The plain version: one row of long multiplication after another.
fn plain_product(a: [Limb], b: [Limb]) -> List<Limb> {
  var product = List<Limb>.filled(a.size + b.size, 0)
  for i, x in a {
    var carry = i128(0)
    for j, y in b {
      sum = i128(x) * y + product[i + j] + carry
      (carry, product[i + j]) = (sum / base, Int(sum % base))
    }

    product[i + b.size] = Int(carry)
  }

  product
}

fn random_limbs(size: Size, seed: u64) -> List<Limb> {
  var rng = random.new(seed), magnitude = List<Limb>()
  for _ in 0..size { magnitude.push(rng.below(base)) }
  magnitude
}

fn remainder(magnitude: [Limb], divisor: Int) -> i128 {
  var rest = i128(0)
  for limb in reverse magnitude { rest = (rest * base + limb) % divisor }
  rest
}

type Magnitude = List<Limb> where not it.is_empty()

test "both methods match the plain version" (a: Magnitude, b: Magnitude) {
  expect multiply(a, b) == plain_product(a, b)
  expect by_transform(a, b) == plain_product(a, b)
}

test "sizes around the change of method, and around a power of two" {
  a = random_limbs(each(99, 100, 127, 128, 129), 1)
  b = random_limbs(each(1, 100, 128, 385), 2)
  expect multiply(a, b) == plain_product(a, b)
}

// These sizes reach the depth-first passes, with an even and an odd number of levels.
test "a large product has the right remainder by an unrelated prime" {
  size = each(5_000, 9_000)
  (a, b) = (random_limbs(size, 3), random_limbs(size + 1, 4))
  prime = (1 << 61) - 1
  expect remainder(multiply(a, b), prime) == remainder(a, prime) * remainder(b, prime) % prime
}

test "the largest limbs give 99…9800…01" {
  nines = List<Limb>.filled(2_048, base - 1)
  var expected = List<Limb>.filled(2_048, 0) + nines
  (expected[0], expected[2_048]) = (1, base - 2)
  expect multiply(nines, nines) == expected
}

test "the primes can tell apart all the sums that a column can have" {
  range = Integer.from_int(prime_1).mul_int(prime_2).mul_int(prime_3)
  expect Integer.from_int(base).pow(2).mul_int(max_limbs).compare(range) < 0
}

// The factors range as widely as they do in any pass.
test "a modular product is exact, and within its bound" (a: Int, b: Int) {
  prime = each(prime_1, prime_2, prime_3)
  (x, y) = (6 * prime - a.floor_mod(12 * prime), prime / 2 - b.floor_mod(prime))
  answer = Modulus(prime).multiply(F64(x), F64(y)).to_int() else panic("it's finite")
  expect (i128(x) * y - answer) % prime == 0
  expect answer.abs() <= prime / 8 * 7
}
