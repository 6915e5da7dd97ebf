import ./float { Exponents, binary32, binary64 }
import ./samples { small_fraction }

// In the order nearest, zero, up and down.
fn in_each_mode(x: Rational, format: Format) -> Text {
  Mode.all.map(mode => rounded(x, format, mode).text()).join(" ")
}

expect in_each_mode(small_fraction(-1, 3), Format { bits: 4 })
  == "-0x1.6p-2 -0x1.4p-2 -0x1.4p-2 -0x1.6p-2"

expect in_each_mode(small_fraction(0), binary32) == "0x0p+0 0x0p+0 0x0p+0 0x0p+0"

expect in_each_mode(small_fraction(-1).times_two_to(-150), binary32)
  == "-0x0p+0 -0x0p+0 -0x0p+0 -0x1p-149"

expect in_each_mode(small_fraction(1).times_two_to(128), binary32)
  == "inf 0x1.fffffep+127 inf 0x1.fffffep+127"

test "a count of bits has no limit on the exponent" {
  expect rounded(small_fraction(5).times_two_to(-99_999), Format { bits: 2 }, :up).text()
    == "0x1.8p-99997"
  expect rounded(small_fraction(7).times_two_to(99_999), Format { bits: 2 }, :nearest).text()
    == "0x1p+100002"
}

const toy = Format { bits: 3, exponents: Exponents { least: 0, most: 2 } }

// The toy format's magnitudes, with 32 for infinity. The even ones are at the even positions.
const toy_floats: List<Int> = [0, 1, 2, 3, 4, 5, 6, 7, 8, 10, 12, 14, 16, 20, 24, 28, 32]

// Rounds a number of twelfths by searching the list.
fn toy_rounded(twelfths: Int, mode: Mode) -> Float {
  (size, is_negative) = (twelfths.abs(), twelfths < 0)
  inner = toy_floats[..16].find_last_where(f => 12 * f <= size) else panic("zero is one")
  outer = toy_floats.find_where(f => 12 * f >= size) else 16
  past_middle = size - 6 * (toy_floats[inner] + toy_floats[outer])
  goes_out = match mode {
    :nearest => past_middle > 0 or (past_middle == 0 and outer % 2 == 0)
    :zero => false
    :up => not is_negative
    :down => is_negative
  }

  value = toy_floats[if goes_out { outer } else { inner }]
  if value == 32 { return Float { is_negative, magnitude: :infinite } }
  exponent = Int(value >= 8) + Int(value >= 16)
  Float { is_negative, magnitude: :finite(Integer.from_int(value >> exponent), exponent) }
}

test "every tie, subnormal and overflow of a small format agrees with a list of its floats" {
  mode = each(Mode.all)
  for twelfths in -900..=900 {
    expect rounded(small_fraction(twelfths, 12), toy, mode) == toy_rounded(twelfths, mode)
  }
}

type Shift = Int where -1_150 <= it <= 1_100

test "the nearest binary64 is the one that the library finds" (
  above: Int,
  below: u32,
  shift: Shift,
) {
  x = small_fraction(above, Int(below) + 1).times_two_to(shift)
  ours: Int? = match rounded(x, binary64, :nearest).magnitude {
    :finite(significand, exponent) => significand.add_int((exponent + 1_074) << 52).to_int()
    :infinite => none
  }

  expect ours == x.above.divide_to_float(x.below).map(theirs => Int(theirs.abs().bits()))
}

// Returns the float between two numbers of twelfths, or the boundary that holds it back.
fn outcome(low: Int, high: Int, mode: Mode, format: Format = toy) -> Text {
  interval = Interval { low: small_fraction(low, 12), high: small_fraction(high, 12) }
  if settled(interval, format, mode) is some(found) { return found.text() }
  "at {nearby_boundary(interval, format, mode).text()}"
}

fn outcomes_around(twelfths: Int) -> Text {
  Mode.all.map(mode => outcome(twelfths - 1, twelfths + 1, mode)).join(", ")
}

test "a midpoint is a boundary of the nearest float, and a float is one of the others" {
  expect outcomes_around(12 * 8) == "0x1p+3, at 0x1p+3, at 0x1p+3, at 0x1p+3"
  expect outcomes_around(12 * -8) == "-0x1p+3, at -0x1p+3, at -0x1p+3, at -0x1p+3"
  expect outcomes_around(12 * -15) == "at -0x1.ep+3, -0x1.cp+3, -0x1.cp+3, -0x1p+4"
  expect outcomes_around(6) == "at 0x1p-1, 0x0p+0, 0x1p+0, 0x0p+0"
}

test "overflow is only a boundary where the float changes" {
  expect outcomes_around(12 * 28) == "0x1.cp+4, at 0x1.cp+4, at 0x1.cp+4, at 0x1.cp+4"
  expect outcomes_around(12 * 30) == "at 0x1.ep+4, 0x1.cp+4, inf, 0x1.cp+4"
  expect outcomes_around(12 * 32) == "inf, 0x1.cp+4, inf, 0x1.cp+4"
}

test "zero is always a boundary" {
  mode = each(Mode.all)
  expect outcome(-99, each(0, 99), mode, each(toy, Format { bits: 3 })) == "at 0x0p+0"
  expect outcome(0, 1, mode, Format { bits: 3 }) == "at 0x0p+0"
}

test "an interval is settled exactly if all of it rounds to one float" {
  mode = each(Mode.all)
  for low in -420..=420 {
    first = toy_rounded(low, mode)
    is_one = [1, 2, 3].all(step => toy_rounded(low + step, mode) == first)
    expect (outcome(low, low + 3, mode) == first.text()) == is_one
  }
}
