// Words for claims about exact numbers, of any size.
import big

pub spec fn magnitude(x: Int) -> Int { max(x, -x) }

pub spec fn sign_of(x: Int) -> Int {
  if x > 0 { 1 } else if x < 0 { -1 } else { 0 }
}

pub spec fn ten_to(n: Int) -> Int { 10.power(n) }

// It's 1 if n is negative.
pub spec fn two_to(n: Int) -> Int { big.power(2, n) }

// Zero has no digits.
pub spec fn has_digits(x: Int, count: Int) -> Bool {
  if x == 0 {
    count == 0
  } else {
    count >= 1 and ten_to(count - 1) <= magnitude(x) < ten_to(count)
  }
}

pub proof fn cancels(a: Int, b: Int, factor: Int) {
  require factor > 0, a * factor <= b * factor
  claim a <= b
}

pub proof fn cancels_strictly(a: Int, b: Int, factor: Int) {
  require factor > 0, a * factor < b * factor
  claim a < b
}

pub proof fn products_are_ordered(a: Int, a_limit: Int, b: Int, b_limit: Int) {
  require magnitude(a) <= a_limit, magnitude(b) <= b_limit
  claim magnitude(a * b) <= a_limit * b_limit
}

pub proof fn magnitudes_multiply(a: Int, b: Int) {
  claim magnitude(a * b) == magnitude(a) * magnitude(b)
}

pub proof fn product_is_not_zero(a: Int, b: Int) {
  require a != 0, b != 0
  claim a * b != 0
}
