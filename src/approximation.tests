import big { Integer }
import ./samples { Sample, power_of_ten, quotient, to_integer, to_number }

fn fraction(a: Integer, b: Integer, accuracy: Size?) -> Approximation {
  Approximation { numerator: to_number(a), denominator: to_number(b), accuracy }
}

test "trimming moves a fraction by a tenth of the accuracy at most" (
  first: Sample,
  second: Sample,
  accuracy: u8,
) {
  (a, b) = (first.integer().pow(3), second.integer().pow(3))
  if b.is_zero() { return }
  short = fraction(a, b, Int(accuracy) + 1).trimmed(accuracy)
  (c, d) = (to_integer(short.numerator), to_integer(short.denominator))
  moved = a.mul(d).sub(c.mul(b)).abs()
  expect moved.mul(power_of_ten(Int(accuracy) + 1)).compare(b.mul(d).abs()) <= 0
}

test "adding a fraction is exact, and keeps the accuracy" (samples: [Sample; 4], accuracy: Size?) {
  (a, b) = (samples[0].integer(), samples[1].integer())
  (c, d) = (samples[2].integer(), samples[3].integer())
  if b.is_zero() or d.is_zero() { return }
  total = fraction(a, b, accuracy).plus(Rational.over(c, d))
  expect to_integer(total.numerator).mul(b.mul(d))
    == a.mul(d).add(c.mul(b)).mul(to_integer(total.denominator))
  expect total.accuracy == accuracy
}

test "an exact fraction is rounded toward zero" (first: Sample, second: Sample, places: u8) {
  (a, b) = (first.integer(), second.integer())
  if b.is_zero() { return }
  var no_space = List<Cell>()
  expansion = fraction(a, b, none).expanded(places, edit no_space)
  expect expansion.is_negative == (a.sign() * b.sign() < 0)
  expect to_integer(expansion.units) == quotient(a.mul(power_of_ten(places)), b).abs()
  expect expansion.places == places and expansion.is_exact
}
