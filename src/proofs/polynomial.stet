part of polynomial

pub proof fn horner_pushes(coefficients: [Integer], count: Int, n: Int) {
  require 0 <= count < coefficients.size
  claim horner(coefficients[..count + 1], n)
    == horner(coefficients[..count], n) + coefficients[count].value() * n.power(count)

  if count > 0 { horner_pushes(coefficients[1..], count - 1, n) }
}

pub proof fn horner_is_positive(coefficients: [Integer], n: Int) {
  require n > 0, every c in coefficients { c.value() >= 0 }
  require coefficient_of(coefficients, coefficients.size - 1) != 0
  claim horner(coefficients, n) > 0

  if coefficients.size > 1 { horner_is_positive(coefficients[1..], n) }
}
