import big { Integer }
import ./panics { panics_with }
import ./piece_samples { Kind, from_kinds, integer, random_pieces }
import ./samples { Sample, digits_of, power_of_ten, quotient, to_integer, to_number }

fn is_exactly(number: Number, value: Integer) -> Bool {
  integer(number.pieces) == value and number == Number.of(number.pieces)
}

test "a number's digits read back" (sample: Sample) {
  value = sample.integer()
  expect is_exactly(to_number(value), value)
  expect to_integer(to_number(value)) == value
  expect to_number(value).digit_count() == value.abs().decimal().trim_prefix("0").size
}

test "every form of a value has the same digits" (kinds: List<Kind>) {
  number = Number.of(from_kinds(kinds))
  value = integer(number.pieces)
  expect digits_of(number) == value.abs().decimal()
  expect number.digit_count() == value.abs().decimal().trim_prefix("0").size
  expect number.is_negative() == value.negative
}

test "digits borrow across the chunks of different cores" {
  count = 2 * chunk_size + each(0, 1)
  nines = Number(-1).plus(Number(1), shift: count)
  expect digits_of(nines) == "9".repeat(6 * count)
  expect digits_of(nines.plus(Number(2))) == "1{"0".repeat(6 * count - 1)}1"
}

test "machine integers convert exactly" (value: i128) {
  expect is_exactly(Number(value), Integer.from_i128(value))
}

test "sums, differences and products match the library's" (first: Sample, second: Sample) {
  (a, b) = (first.integer(), second.integer())
  expect is_exactly(to_number(a).plus(to_number(b)), a.add(b))
  expect is_exactly(to_number(a).minus(to_number(b)), a.sub(b))
  expect is_exactly(to_number(a).times(to_number(b)), a.mul(b))
  expect is_exactly(to_number(a).abs(), a.abs())
  expect is_exactly(
    to_number(a).plus(to_number(b), factor: -base, shift: 2),
    a.sub(b.mul(power_of_ten(18))),
  )
}

test "a shift multiplies or divides by a power of ten" (sample: Sample, places: u8) {
  value = sample.integer()
  expect is_exactly(to_number(value).times_ten_to(places), value.mul(power_of_ten(places)))
  expect is_exactly(
    to_number(value).times_ten_to(-Int(places)),
    quotient(value, power_of_ten(places)),
  )
}

expect digits_of(Number(42), width: 5) == "00042"
expect digits_of(Number(0)) == "0"

test "pieces that don't have the expected residue stop the program" {
  expect Number.checked([7, 1, 0], Residue(base + 7)) == Number(base + 7)
  wrong: List<Piece> = each([8, 1], [7], [7, 1, 1], [-7, -1])
  expect panics_with("a number has the wrong residue", () => {
    _ = Number.checked(wrong, Residue(base + 7))
  })
}
