part of roots

// The sum of weights[i] * u^i * v^(count - 1 - i), over the first `count` weights.
spec fn blend(weights: [Integer], count: Int, u: Int, v: Int) -> Int {
  decreases count

  if count <= 0 { return 0 }
  v * blend(weights, count - 1, u, v) + coefficient_of(weights, count - 1) * u.power(count - 1)
}

proof fn neighbors_add_up(next: [Integer], weights: [Integer], count: Int, u: Int, v: Int) {
  require count >= 0
  require every i in 0..count {
    coefficient_of(next, i) == coefficient_of(weights, i) + coefficient_of(weights, i - 1)
  }

  claim blend(next, count, u, v)
    == blend(weights, count, u, v) + u * blend(weights, count - 1, u, v)
  decreases count

  if count > 0 { neighbors_add_up(next, weights, count - 1, u, v) }
}

proof fn blend_grows(next: [Integer], weights: [Integer], top: Int, u: Int, v: Int) {
  spec count = weights.size

  require every i in 0..count {
    coefficient_of(next, i) == coefficient_of(weights, i) + coefficient_of(weights, i - 1)
  }

  require coefficient_of(next, count) == top + coefficient_of(weights, count - 1)

  claim blend(next, count + 1, u, v) == (u + v) * blend(weights, count, u, v) + top * u.power(count)

  neighbors_add_up(next, weights, count, u, v)
}

proof fn blend_has_their_sign(weights: [Integer], count: Int, sign: Int, u: Int, v: Int) {
  require 1 <= count <= weights.size, u >= 0, v >= 0
  require every weight in weights { sign * weight.value() > 0 }
  claim sign * blend(weights, count, u, v) >= 0
  claim if u + v > 0 { sign * blend(weights, count, u, v) > 0 }
  decreases count

  power_grows_with_base(0, u, count - 1)
  if count > 1 { blend_has_their_sign(weights, count - 1, sign, u, v) }
}
