import big { Integer }
import ./samples { Sample, power_of_ten, quotient, to_integer, to_number }

test "a number's digits read back" (sample: Sample) {
  value = sample.integer()
  expect to_integer(to_number(value)) == value
  expect to_number(value).digit_count() == value.abs().decimal().trim_prefix("0").size
}

test "machine integers convert exactly" (value: i128) {
  if value == i128.min_value() { return }
  expect Number(value) == to_number(Integer.from_i128(value))
}

test "sums, differences and products match the library's" (first: Sample, second: Sample) {
  (a, b) = (first.integer(), second.integer())
  expect to_number(a).plus(to_number(b)) == to_number(a.add(b))
  expect to_number(a).minus(to_number(b)) == to_number(a.sub(b))
  expect to_number(a).times(to_number(b)) == to_number(a.mul(b))
}

test "a shift multiplies or divides by a power of ten" (sample: Sample, places: u8) {
  value = sample.integer()
  expect to_number(value).shifted(places) == to_number(value.mul(power_of_ten(places)))
  expect to_number(value).shifted(-Int(places)) == to_number(quotient(value, power_of_ten(places)))
}

test "the tallest column of the largest limbs doesn't overflow" {
  nines = List<Limb>.filled(limbs.max_column_height, limbs.base - 1)
  value = to_integer(normalized(false, nines))
  expect normalized(false, limbs.multiply_by_columns(nines, nines)) == to_number(value.mul(value))
}

expect Number(42).digits(width: 5) == "00042"
expect Number(0).digits() == "0"
