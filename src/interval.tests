import ./samples { Sample, to_number }

test "a Number keeps its value as an Integer" (sample: Sample) {
  expect to_integer(to_number(sample.integer())) == sample.integer()
}

fn Interval.text(self) -> Text { "{@low.above}/{@low.below} to {@high.above}/{@high.below}" }

test "an expansion reaches one unit toward zero, and two away from it" {
  (is_negative, text) = each((false, "313/100 to 316/100"), (true, "-316/100 to -313/100"))
  expansion = Expansion { is_negative, units: Number(314), places: 2, is_exact: false }
  expect Interval.around(expansion).text() == text
}

test "an exact fraction is a point, with its sign above" {
  exact = Approximation { numerator: Number(2), denominator: Number(-7), accuracy: none }
  expect Interval.at(exact).text() == "-2/7 to -2/7"
}
