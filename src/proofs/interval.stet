part of interval

proof fn reads_back(n: Int, count: Int) {
  require count >= 0, 0 <= n < ten_to(count)
  claim value_of_digits(last_digits(n, count), 10) == n
  decreases count

  if count > 0 { reads_back(n / 10, count - 1) }
}

proof fn powers_agree(n: Int) {
  require n >= 0
  claim big.power(10, n) == ten_to(n)
}
