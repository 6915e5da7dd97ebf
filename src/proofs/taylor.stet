part of polynomial

// The coefficient of t^power, in the polynomial's value at `at + t`.
spec fn taylor(coefficients: [Integer], at: Int, power: Int) -> Int {
  if coefficients.is_empty() or power < 0 { return 0 }
  constant = if power == 0 { coefficients[0].value() } else { 0 }
  constant + at * taylor(coefficients[1..], at, power) + taylor(coefficients[1..], at, power - 1)
}

pub spec fn Polynomial.taylor(self, at: Int, power: Int) -> Int { taylor(@coefficients, at, power) }

// The first `count` parts of a product's coefficient.
pub spec fn convolved(a: [Integer], b: [Integer], at: Int, power: Int, count: Int) -> Int {
  decreases count

  if count <= 0 { return 0 }
  convolved(a, b, at, power, count - 1)
    + taylor(a, at, count - 1) * taylor(b, at, power - count + 1)
}

pub proof fn taylor_at_zero(coefficients: [Integer], power: Int) {
  claim taylor(coefficients, 0, power) == coefficient_of(coefficients, power)

  if not coefficients.is_empty() { taylor_at_zero(coefficients[1..], power - 1) }
}

proof fn taylor_is_linear(
  sum: [Integer],
  a: [Integer],
  factor: Int,
  b: [Integer],
  at: Int,
  power: Int,
) {
  require every i in 0..sum.size + a.size + b.size {
    coefficient_of(sum, i) == coefficient_of(a, i) + factor * coefficient_of(b, i)
  }

  claim taylor(sum, at, power) == taylor(a, at, power) + factor * taylor(b, at, power)
  decreases sum.size + a.size + b.size

  if sum.size + a.size + b.size > 0 {
    taylor_is_linear(after_first(sum), after_first(a), factor, after_first(b), at, power)
    taylor_is_linear(after_first(sum), after_first(a), factor, after_first(b), at, power - 1)
  }
}

proof fn convolved_with_nothing(a: [Integer], b: [Integer], at: Int, power: Int, count: Int) {
  require a.is_empty()
  claim convolved(a, b, at, power, count) == 0
  decreases count

  if count > 0 { convolved_with_nothing(a, b, at, power, count - 1) }
}

proof fn convolved_step(a: [Integer], b: [Integer], at: Int, power: Int, count: Int) {
  require not a.is_empty(), count >= 1
  claim convolved(a, b, at, power, count)
    == a[0].value() * taylor(b, at, power)
      + at * convolved(a[1..], b, at, power, count)
      + convolved(a[1..], b, at, power - 1, count - 1)
  decreases count

  if count > 1 { convolved_step(a, b, at, power, count - 1) }
}

// The same as `taylor`, for n^degree.
pub spec fn taylor_of_power(degree: Int, at: Size, power: Int) -> Int {
  decreases degree
  claim result >= 0
  claim if power < 0 { result == 0 }
  claim if power == 0 { result == Int(at).power(degree) }

  if degree <= 0 { return Int(power == 0) }
  at * taylor_of_power(degree - 1, at, power) + taylor_of_power(degree - 1, at, power - 1)
}

// The lower parts have no larger a share in any of these coefficients than they have in the value.
proof fn lower_parts_fade(coefficients: [Integer], degree: Int, at: Size, power: Int) {
  spec share = taylor_of_power(degree, at, power)

  require degree >= 0, coefficients.size <= degree + 1

  claim magnitude(taylor(coefficients, at, power) - coefficient_of(coefficients, degree) * share)
      * Int(at).power(degree)
    <= lower_parts(coefficients, degree, at) * share

  decreases degree

  if degree > 0 and not coefficients.is_empty() and power >= 0 {
    (rest, top, scale) =
      (coefficients[1..], coefficient_of(coefficients, degree), Int(at).power(degree - 1))
    lower_parts_fade(rest, degree - 1, at, power)
    lower_parts_fade(rest, degree - 1, at, power - 1)
    (same, before) =
      (taylor_of_power(degree - 1, at, power), taylor_of_power(degree - 1, at, power - 1))
    errors_combine(
      if power == 0 { coefficients[0].value() } else { 0 },
      taylor(rest, at, power) - top * same,
      taylor(rest, at, power - 1) - top * before,
      at,
      scale,
      lower_parts(rest, degree - 1, at) * same,
      lower_parts(rest, degree - 1, at) * before,
    )
  }
}

proof fn errors_combine(
  constant: Int,
  a: Int,
  b: Int,
  at: Int,
  scale: Int,
  a_limit: Int,
  b_limit: Int,
) {
  require at >= 0, scale >= 0, magnitude(a) * scale <= a_limit, magnitude(b) * scale <= b_limit
  claim magnitude(constant + at * a + b) * (at * scale)
    <= magnitude(constant) * (at * scale) + at * (at * a_limit + b_limit)

  mul_monotonic(
    magnitude(constant + at * a + b),
    magnitude(constant) + at * magnitude(a) + magnitude(b),
    at * scale,
  )
}

// If q outweighs p at a point, then each of its coefficients there outweighs p's.
pub proof fn outweighs_throughout(p: Polynomial, q: Polynomial, sign: Int, at: Size, power: Int) {
  spec degree = q.degree()

  require at > 0,
    p.degree() <= degree,
    not q.is_zero(),
    sign == exact.sign_of(q.coefficients[degree].value())
  require 1_000_000 * (p.part(degree, at) + p.lower_parts(degree, at))
    <= 999_999 * (q.part(degree, at) - q.lower_parts(degree, at))

  claim 1_000_000 * magnitude(p.taylor(at, power)) <= 999_999 * sign * q.taylor(at, power)

  (share, scale) = (taylor_of_power(degree, at, power), Int(at).power(degree))
  lower_parts_fade(p.coefficients, degree, at, power)
  lower_parts_fade(q.coefficients, degree, at, power)
  is_bracketed(
    p.taylor(at, power),
    coefficient_of(p.coefficients, degree),
    share,
    scale,
    p.lower_parts(degree, at),
  )
  is_bracketed(
    q.taylor(at, power),
    coefficient_of(q.coefficients, degree),
    share,
    scale,
    q.lower_parts(degree, at),
  )
  mul_monotonic(
    1_000_000 * (p.part(degree, at) + p.lower_parts(degree, at)),
    999_999 * (q.part(degree, at) - q.lower_parts(degree, at)),
    share,
  )

  exact.cancels(
    1_000_000 * magnitude(p.taylor(at, power)),
    999_999 * sign * q.taylor(at, power),
    scale,
  )
}

proof fn is_bracketed(x: Int, top: Int, share: Int, scale: Int, lower: Int) {
  require share >= 0, scale > 0, magnitude(x - top * share) * scale <= lower * share
  claim magnitude(x) * scale <= (magnitude(top) * scale + lower) * share
  claim top == 0 or exact.sign_of(top) * x * scale >= (magnitude(top) * scale - lower) * share
}

// One step back takes at most size / at from each coefficient, if none is negative.
pub proof fn steps_back(coefficients: [Integer], at: Int, power: Int) {
  require at >= 1, every c in coefficients { c.value() >= 0 }
  claim taylor(coefficients, at, power) >= 0
  claim at * taylor(coefficients, at - 1, power)
    >= (at - coefficients.size) * taylor(coefficients, at, power)

  if not coefficients.is_empty() and power >= 0 {
    (rest, size) = (coefficients[1..], coefficients.size)
    steps_back(rest, at, power)
    steps_back(rest, at, power - 1)
  }
}
