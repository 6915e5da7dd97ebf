// Finds a polynomial's whole roots, and shows where it keeps its sign.
part proofs/roots

import big { Integer }
import ./polynomial {
  Polynomial, coefficient_of, horner, horner_is_nonnegative, horner_is_positive, horner_pushes,
  taylor_at_zero,
}

// Returns the first whole number from `low + 1` to `high` at which the value is zero.
pub fn first_root(f: Polynomial, low: Size, high: Size) -> Int? {
  require low < high
  claim if result is some(root) { low < root <= high and f.value(root) == 0 }
  claim every n in low + 1..(result else high + 1) { f.value(n) != 0 }

  if f.at(low + 1).is_zero() { return low + 1 }
  if high == low + 1 or keeps_its_sign(f, low + 1, high) { return none }
  middle = low + (high - low) / 2
  first_root(f, low, middle) else first_root(f, middle, high)
}

// Returns true only if there's no root from `low` to `high`. This is Descartes' rule of signs for a
// range, which only misses that if there's a complex root nearby.
fn keeps_its_sign(f: Polynomial, low: Size, high: Size) -> Bool {
  require low < high
  claim if result {
    every n in low..=high { f.value(n) != 0 }
  }

  weights = blended(f.shifted(low), high - low)
  first = weights.first() else return false
  sign = first.sign()
  if sign == 0 or weights.any(weight => weight.sign() != sign) { return false }
  prove every n in low..=high { f.value(n) != 0 } by {
    blend_has_their_sign(weights, weights.size, sign, n - low, high - n)
  }

  true
}

// Writes the polynomial, times a power of the width, as a sum of weights[i] * n^i * (width - n)^j,
// where i + j is its degree. No such product is negative from 0 to `width`.
fn blended(f: Polynomial, width: Int) -> List<Integer> {
  claim every n: Int {
    width * blend(result, result.size, n, width - n) == width.power(result.size) * f.value(n)
  }

  var weights = List<Integer>(), scale = Integer.from_int(1)
  for count, c in f.coefficients {
    invariant weights.size == count and scale.value() == width.power(count)
    invariant every n: Int {
      width * blend(weights, count, n, width - n)
        == scale.value() * horner(f.coefficients[..count], n)
    }

    next = with_neighbors(weights, c.mul(scale))
    prove every n: Int {
      width * blend(next, count + 1, n, width - n)
        == width * scale.value() * horner(f.coefficients[..count + 1], n)
    } by {
      blend_grows(next, weights, c.value() * scale.value(), n, width - n)
      horner_pushes(f.coefficients, count, n)
    }

    (weights, scale) = (next, scale.mul_int(width))
  }

  weights
}

// Puts `top` after the weights, and adds to each the one before it.
fn with_neighbors(weights: [Integer], top: Integer) -> List<Integer> {
  claim result.size == weights.size + 1
  claim every i in 0..weights.size {
    coefficient_of(result, i) == coefficient_of(weights, i) + coefficient_of(weights, i - 1)
  }

  claim coefficient_of(result, weights.size)
    == top.value() + coefficient_of(weights, weights.size - 1)

  List.filled_by(weights.size + 1, i => {
    own = if i < weights.size { weights[i] } else { top }
    if i > 0 { own.add(weights[i - 1]) } else { own }
  })
}

// If f is zero anywhere after the start, it's zero all the way.
pub spec fn has_no_lone_root_after(f: Polynomial, start: Int) -> Bool {
  never_zero = every n: Int {
    if n > start { f.value(n) != 0 }
  }

  always_zero = every n: Int {
    if n > start { f.value(n) == 0 }
  }

  never_zero or always_zero
}

// Returns true only if the value is at least 0 at `start` and at every n after it. It may miss that
// for a start that's close to a root.
pub fn is_nonnegative_from(f: Polynomial, start: Size) -> Bool {
  claim if result {
    every n: Int {
      if n >= start { f.value(n) >= 0 }
    }
  }

  claim if result { has_no_lone_root_after(f, start) }

  claim if every k: Size { f.taylor(start, k) >= 0 } { result }

  moved = f.shifted(start)
  if moved.coefficients.find_where(c => c.compare(Integer.from_int(0)) < 0) is some(power) {
    prove f.taylor(start, power) < 0 by { taylor_at_zero(moved.coefficients, power) }
    return false
  }

  prove every n: Int {
    if n >= start { f.value(n) >= 0 }
  } by {
    horner_is_nonnegative(moved.coefficients, n - start)
  }

  prove every n: Int {
    if n > start { f.value(n) > 0 or moved.is_zero() }
  } by {
    if not moved.is_zero() { horner_is_positive(moved.coefficients, n - start) }
  }

  true
}
