part of numerals

pub proof fn divides_twice(n: Int, a: Int, b: Int) {
  require n >= 0, a > 0, b > 0
  claim n / a / b == n / (a * b)
}

pub proof fn digits_split(n: Int, high: Int, low: Int) {
  require n >= 0, high >= 0, low >= 0
  claim last_digits(n, high + low) == last_digits(n / ten_to(low), high) + last_digits(n, low)
  decreases low

  if low > 0 {
    digits_split(n / 10, high, low - 1)
    divides_twice(n, 10, ten_to(low - 1))
  }
}

pub proof fn drops_digits(n: Int, first: Int, second: Int) {
  require n >= 0, first >= 0, second >= 0
  claim n / ten_to(first) / ten_to(second) == n / ten_to(first + second)

  power_of_sum(10, first, second)
}

pub proof fn reads_back(n: Int, count: Int) {
  require n >= 0, count >= 0
  claim n == n / ten_to(count) * ten_to(count) + value_of_digits(last_digits(n, count), 10)
  decreases count

  if count > 0 {
    reads_back(n / 10, count - 1)
    divides_twice(n, 10, ten_to(count - 1))
  }
}
