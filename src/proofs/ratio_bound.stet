part of ratio_bound

proof fn decimal_is_as_long(n: Int) {
  require n >= 0
  claim n < ten_to(decimal(n).size) and (n == 0 or n >= ten_to(decimal(n).size - 1))
  decreases n

  if n >= 10 { decimal_is_as_long(n / 10) }
}

pub proof fn covers_product(
  both: RatioBound,
  first: RatioBound,
  second: RatioBound,
  a: Int,
  b: Int,
  c: Int,
  d: Int,
) {
  require both.is_product(first, second), first.covers(a, b), second.covers(c, d)
  claim both.covers(a * c, b * d)

  products_are_ordered(
    magnitude(a) * first.below.value(),
    first.above.value() * magnitude(b),
    magnitude(c) * second.below.value(),
    second.above.value() * magnitude(d),
  )
}

pub proof fn covers_equal_ratio(bound: RatioBound, a: Int, b: Int, c: Int, d: Int) {
  require bound.covers(a, b), b != 0, a * d == c * b
  claim bound.covers(c, d)
}

pub proof fn covers_small_ratio(bound: RatioBound, a: Int, b: Int, weight: Int, places: Int) {
  require bound.covers(a, b), bound.is_small(weight, places)
  claim magnitude(a) * magnitude(weight) * ten_to(places) <= magnitude(b)

  (above, below, scale) =
    (bound.above.value(), bound.below.value(), magnitude(weight) * ten_to(places))
  mul_monotonic(above * scale, below, magnitude(b))
}
