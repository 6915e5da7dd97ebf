import big { Integer }
import ./samples { Sample, power_of_ten, quotient, to_integer, to_number }

fn divided(a: Integer, b: Integer, shift: Size = 0) -> Integer {
  var no_space = List<Cell>()
  to_integer(floor_quotient(to_number(a), shift, to_number(b), edit no_space))
}

test "a quotient matches the library's" (first: Sample, second: Sample, shift: u8) {
  (a, b) = (first.integer().abs(), second.integer().abs().add_int(1))
  expect divided(a, b) == quotient(a, b)
  expect divided(a, b, shift) == quotient(a.mul(power_of_ten(6 * Int(shift))), b)
}

test "an exact multiple and the number below it have different quotients" (
  first: Sample,
  second: Sample,
) {
  (a, b) = (first.integer().abs().add_int(1), second.integer().abs().add_int(1))
  expect divided(a.mul(b), b) == a
  expect divided(a.mul(b).sub_int(1), b) == a.sub_int(1)
}

test "a reciprocal is within 2" (sample: Sample, precision: u8) {
  divisor = sample.integer().abs().add_int(1)
  target = power_of_ten(6 * (to_number(divisor).size() + precision))
  var no_space = List<Cell>()
  error =
    to_integer(reciprocal(to_number(divisor), precision, edit no_space)).mul(divisor).sub(target)
  expect error.abs().compare(divisor.mul_int(2)) <= 0
}

test "long divisors beside a power of ten" {
  divisor = power_of_ten(2_500).add_int(each(-1, 0, 1))
  dividend = Integer.from_int(7).pow(7_000)
  expect divided(dividend, divisor) == quotient(dividend, divisor)
}

test "long divisors, in two halves" {
  divisor = each(Integer.from_int(7).pow(each(400, 3_000)), power_of_ten(2_399).mul_int(5))
  dividend = Integer.from_int(11).pow(each(1, 2_500))
  expect divided(dividend, divisor, 450) == quotient(dividend.mul(power_of_ten(2_700)), divisor)
}

test "a guess that's one too large is corrected" {
  guess = each(14, 15)
  expect corrected(Number(guess), Number(100 - 7 * guess), Number(7)) == Number(14)
}
