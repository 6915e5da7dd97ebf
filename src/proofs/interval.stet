part of interval

proof fn powers_agree(n: Int) {
  require n >= 0
  claim big.power(10, n) == ten_to(n)
}
