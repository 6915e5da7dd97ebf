import ./float { binary32 }
import ./literal
import ./samples { small_fraction }

// From 4 up to 8, an ulp is 1.
const three_bits = Format { bits: 3 }

// The constant is from `low` to `high` hundred-thousandths.
fn line(given: Str, rounded: Str, low: Int, high: Int, format: Format = three_bits) -> Text {
  (value, correct) = (literal.parse(given, format), literal.parse(rounded, format))
  interval = Interval { low: small_fraction(low, 100_000), high: small_fraction(high, 100_000) }
  if settled(value, correct, format, interval) is some(found) { return found.text() }
  "at {nearby_boundary(value, correct, format, interval)}"
}

test "the verdict compares with the float, and the error with the constant" {
  expect line("5", "5", 527_590, 527_610) == "correct, 0.276 ulp"
  expect line("5", "6", 527_590, 527_610) == "too low, 0.276 ulp"
  expect line("-5", "-6", -527_610, -527_590) == "too high, 0.276 ulp"
  expect line("-4096", "5", 527_590, 527_610) == "too low, 4101.276 ulp"
}

test "an ulp is that of the correct float, even if the others are below a power of two" {
  expect line("7", "8", 790_000, 790_000) == "too low, 0.450 ulp"
  expect line("8", "7", 790_000, 790_000) == "too high, 0.100 ulp"
}

test "an error's tie goes to even" {
  expect line("5", "5", 506_250, 506_250) == "correct, 0.062 ulp"
  expect line("5", "5", 481_250, 481_250) == "correct, 0.188 ulp"
}

test "only half a thousandth of an ulp holds the error back" {
  expect line("5", "5", 499_951, 500_049) == "correct, 0.000 ulp"
  expect line("5", "5", 524_999, 525_001) == "correct, 0.250 ulp"
  expect line("5", "5", 506_249, 506_251) == "at 0.0625"
  expect line("6", "5", 506_249, 506_251) == "at 0.9375"
  expect line("5", "5", 490_000, 510_000) == "at 0.0005"
}

test "there's no error for an infinity, or for a zero that has no ulp" {
  expect line("inf", "5", 490_000, 510_000) == "too high"
  expect line("5", "inf", 490_000, 510_000) == "too low"
  expect line("0", "0", 0, 0) == "correct"
  expect line("-0", "0", 0, 0, binary32) == "too low, 0.000 ulp"
  expect line("0x3p-149", "0", 0, 0, binary32) == "too high, 3.000 ulp"
}

test "only the float itself is correct, and the others are in order" {
  rising = ["-inf", "-8", "-7", "-1e-45", "-0", "0", "1e-45", "7", "8", "3e38", "inf"]
  (i, j) = (each(0..rising.size), each(0..rising.size))
  expected: Verdict = if i < j { :too_low } else if i > j { :too_high } else { :correct }
  expect verdict_on(literal.parse(rising[i], binary32), literal.parse(rising[j], binary32))
    == expected
}
