import big { Integer }
import ./samples { Sample, power_of_ten, quotient, to_integer, to_number }

fn divided(a: Integer, b: Integer) -> Integer {
  to_integer(floor_quotient(to_number(a), to_number(b)))
}

test "a quotient matches the library's" (first: Sample, second: Sample) {
  (a, b) = (first.integer().abs(), second.integer().abs().add_int(1))
  expect divided(a, b) == quotient(a, b)
}

test "an exact multiple and the number below it have different quotients" (
  first: Sample,
  second: Sample,
) {
  (a, b) = (first.integer().abs().add_int(1), second.integer().abs().add_int(1))
  expect divided(a.mul(b), b) == a
  expect divided(a.mul(b).sub_int(1), b) == a.sub_int(1)
}

test "a reciprocal is within 2" (sample: Sample, precision: u8) {
  divisor = sample.integer().abs().add_int(1)
  target = power_of_ten(divisor.decimal().size + precision)
  error = to_integer(reciprocal(to_number(divisor), precision)).mul(divisor).sub(target)
  expect error.abs().compare(divisor.mul_int(2)) <= 0
}

test "long divisors beside a power of ten" {
  divisor = power_of_ten(2_500).add_int(each(-1, 0, 1))
  dividend = Integer.from_int(7).pow(7_000)
  expect divided(dividend, divisor) == quotient(dividend, divisor)
}

expect corrected(Number(each(13, 14, 15)), Number(100), Number(7)) == Number(14)
