// Words for claims about decimal digits.
part proofs/numerals

import ./exact { ten_to }

// The lowest `count` digits of n, with zeros in front if it has fewer.
pub spec fn last_digits(n: Int, count: Int) -> [u8] {
  require n >= 0
  decreases count
  claim result.size == max(count, 0)
  claim every digit in result { '0' <= digit <= '9' }

  if count <= 0 { [] } else { last_digits(n / 10, count - 1) + [u8(48 + n % 10)] }
}
