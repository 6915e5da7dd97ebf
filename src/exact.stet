// Words for claims about exact numbers, of any size.
part proofs/exact

import big

pub spec fn magnitude(x: Int) -> Int { max(x, -x) }

pub spec fn sign_of(x: Int) -> Int {
  if x > 0 { 1 } else if x < 0 { -1 } else { 0 }
}

pub spec fn ten_to(n: Int) -> Int { 10.power(n) }

// It's 1 if n is negative.
pub spec fn two_to(n: Int) -> Int { big.power(2, n) }

// Zero has no digits.
pub spec fn has_digits(x: Int, count: Int) -> Bool {
  if x == 0 {
    count == 0
  } else {
    count >= 1 and ten_to(count - 1) <= magnitude(x) < ten_to(count)
  }
}
