// Exact arithmetic modulo a prime below 2^49, on whole numbers that are held in floats. Vector
// units have no wide integer multiplication, but a fused multiply-add recovers all of a float
// product.
//
// A residue may be negative, and is only reduced as far as the next step needs. The comments give
// its greatest magnitude as a multiple of the prime p.

// A vector of residues.
pub const lanes = 4
pub type Row = [F64; lanes]

pub data Modulus { prime: F64, reciprocal: F64 }

pub fn Modulus.new(prime: Int) -> Modulus {
  require 2 < prime < 1 << 49

  Modulus { prime: F64(prime), reciprocal: 1.0 / F64(prime) }
}

// 1.5 * 2^52. Adding it to a number below 2^51 leaves no room for a fraction, and so rounds it.
const rounder = 6_755_399_441_055_744.0

// Returns a residue of about p/2 at most. `x` must be below 4p^2.
pub inline fn Modulus.reduce(self, x: F64) -> F64 {
  quotient = x.mul_add(@reciprocal, rounder) - rounder
  (-quotient).mul_add(@prime, x)
}

// If the product is at most k * p^2, where k must be below 4, the result is at most (1/2 + k/8)p.
pub inline fn Modulus.multiply(self, a: F64, b: F64) -> F64 {
  rounded = a * b
  @reduce(rounded) + a.mul_add(b, -rounded)
}

// Returns the residue from 0 to p - 1. `x` must be less than p in magnitude.
pub inline fn Modulus.nonnegative(self, x: F64) -> F64 {
  x + if x < 0.0 { @prime } else { 0.0 }
}

// Returns base^exponent modulo the prime, in plain integers, for working out constants.
pub fn power(base: Int, exponent: Int, prime: Int) -> Int {
  require exponent >= 0, prime > 1

  var total = i128(1)
  for bit in reverse 0..63 {
    total = total * total % prime
    if (exponent >> bit) & 1 == 1 { total = total * base % prime }
  }

  Int(total)
}

pub fn inverse(value: Int, prime: Int) -> Int { power(value, prime - 2, prime) }
