part of common_factors

spec fn horner(coefficients: [Int], n: Int) -> Int {
  if coefficients.is_empty() { 0 } else { coefficients[0] + n * horner(coefficients[1..], n) }
}

proof fn content_comes_out(whole: [Integer], rest: [Int], content: Int, n: Int) {
  require whole.size == rest.size, every i in 0..rest.size { whole[i].value() == content * rest[i] }
  claim polynomial.horner(whole, n) == content * horner(rest, n)

  if not rest.is_empty() { content_comes_out(whole[1..], rest[1..], content, n) }
}
