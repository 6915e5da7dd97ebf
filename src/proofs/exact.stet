part of exact

pub proof fn cancels(a: Int, b: Int, factor: Int) {
  require factor > 0, a * factor <= b * factor
  claim a <= b
}

pub proof fn cancels_strictly(a: Int, b: Int, factor: Int) {
  require factor > 0, a * factor < b * factor
  claim a < b
}

pub proof fn products_are_ordered(a: Int, a_limit: Int, b: Int, b_limit: Int) {
  require magnitude(a) <= a_limit, magnitude(b) <= b_limit
  claim magnitude(a * b) <= a_limit * b_limit
}

pub proof fn magnitudes_multiply(a: Int, b: Int) {
  claim magnitude(a * b) == magnitude(a) * magnitude(b)
}

pub proof fn product_is_not_zero(a: Int, b: Int) {
  require a != 0, b != 0
  claim a * b != 0
}
