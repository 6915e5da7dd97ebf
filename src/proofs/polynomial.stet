part of polynomial

pub proof fn horner_pushes(coefficients: [Integer], count: Int, n: Int) {
  require 0 <= count < coefficients.size
  claim horner(coefficients[..count + 1], n)
    == horner(coefficients[..count], n) + coefficients[count].value() * n.power(count)

  if count > 0 { horner_pushes(coefficients[1..], count - 1, n) }
}

pub proof fn horner_is_positive(coefficients: [Integer], n: Int) {
  require n > 0, every c in coefficients { c.value() >= 0 }
  require coefficient_of(coefficients, coefficients.size - 1) != 0
  claim horner(coefficients, n) > 0

  if coefficients.size > 1 { horner_is_positive(coefficients[1..], n) }
}

spec fn after_first(coefficients: [Integer]) -> [Integer] {
  if coefficients.is_empty() { coefficients } else { coefficients[1..] }
}

proof fn horner_is_linear(sum: [Integer], a: [Integer], factor: Int, b: [Integer], n: Int) {
  require every i in 0..sum.size + a.size + b.size {
    coefficient_of(sum, i) == coefficient_of(a, i) + factor * coefficient_of(b, i)
  }

  claim horner(sum, n) == horner(a, n) + factor * horner(b, n)
  decreases sum.size + a.size + b.size

  if sum.size + a.size + b.size > 0 {
    horner_is_linear(after_first(sum), after_first(a), factor, after_first(b), n)
  }
}

pub proof fn horner_is_nonnegative(coefficients: [Integer], n: Int) {
  require every c in coefficients { c.value() >= 0 }
  claim if n >= 0 { horner(coefficients, n) >= 0 }
}

proof fn horner_is_enveloped(coefficients: [Integer], magnitudes: [Integer], n: Int) {
  require n >= 0, magnitudes.size == coefficients.size
  require every i in 0..coefficients.size {
    magnitudes[i].value() == max(coefficients[i].value(), -coefficients[i].value())
  }

  claim -horner(magnitudes, n) <= horner(coefficients, n) <= horner(magnitudes, n)

  if not coefficients.is_empty() { horner_is_enveloped(coefficients[1..], magnitudes[1..], n) }
}
