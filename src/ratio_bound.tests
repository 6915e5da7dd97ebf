import ./samples { Sample, power_of_ten, to_number }

fn has_zeros(above: Integer, below: Integer, zeros: Int) -> Bool {
  above.mul(power_of_ten(max(zeros, 0))).compare(below.mul(power_of_ten(max(-zeros, 0)))) <= 0
}

fn positive(sample: Sample) -> Integer { sample.integer().abs().add_int(1) }

// The claims only say that a bound is never too low.
test "a bound on a product of ratios loses two digits at most" (parts: [Sample; 4], weight: u32) {
  (a, b, c, d) = (positive(parts[0]), positive(parts[1]), positive(parts[2]), positive(parts[3]))
  first = RatioBound(to_number(a), to_number(b.neg()))
  both = first.times(RatioBound(to_number(c.neg()), to_number(d)))
  zeros = both.leading_zeros(Integer.from_int(-1 - Int(weight)))
  above = a.mul(c).mul_int(1 + Int(weight))
  expect has_zeros(above, b.mul(d), zeros) and not has_zeros(above, b.mul(d), zeros + 3)
}
