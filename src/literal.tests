import ./float { binary32, binary64 }

const unlimited = Format { bits: 53 }

fn read_as(text: Str, format: Format = binary64) -> Text { parse(text, format).text() }

test "a decimal stands for the nearest float" {
  expect read_as("-2.5") == "-0x1.4p+1"
  expect read_as(each("4", "+4.", "004.00", ".4E1", "400e-02", "4e+000000000000000000000"))
    == "0x1p+2"
  expect read_as("1e-5") == "0x1.4f8b588e368f1p-17"
  expect read_as("16777217", binary32) == "0x1p+24"
  expect read_as("16777217.{"0".repeat(6_000)}1", binary32) == "0x1.000002p+24"
}

test "a decimal may overflow or underflow, and keeps its sign" {
  expect read_as(each("-0", "-0.0", "-1e-400")) == "-0x0p+0"
  expect read_as(each("inf", "+inf", "1e309")) == "inf"
  expect read_as(each("-inf", "-1e309")) == "-inf"
  expect read_as("1e309", unlimited) == "0x1.640306766bac8p+1026"
}

test "infinity may be spelled out, and in any case" {
  word = each("inf", "Inf", "INF", "infinity", "Infinity", "INFINITY", "iNfInItY")
  expect read_as(each("", "+") + word) == "inf"
  expect read_as("-{word}") == "-inf"
}

test "no other word is infinity" {
  text =
    each("NaN", "-NAN", "in", "infinit", "infinityy", "infinf", "inf ", "+-Inf", "İnf", "0xinf")
  expect parse(text, binary64) fails Mistake.not_a_float
}

test "a hexadecimal float may be written in any library's way" {
  expect read_as(each("0X0.80P-3", "0x1p-4", "0x1.p-04", "+0x.1p0", "0x8.000p-7", "0x.1P+0"))
    == "0x1p-4"
  expect read_as("0xC.90FDAA22168Cp-2") == "0x1.921fb54442d18p+1"
  expect read_as("-0x0.0000000000053p-1022") == "-0x1.4cp-1068"
  expect read_as("-0x0.0p+5000") == "-0x0p+0"
}

test "a hexadecimal float has to have its exponent, whether or not it would fit" {
  text = each("0x40490fdb", "0x400921FB54442D18", "0x.1", "-0X1.8", "0x1.", "0x0", "0x1e5")
  expect parse(text, each(binary32, binary64, unlimited)) fails Mistake.missing_exponent
}

test "a hexadecimal float has to fit exactly" {
  text = each("0x1.000001p0", "0x1p128", "0x1p-150", "0x1.8p-149")
  expect parse(text, binary32) fails Mistake.does_not_fit
}

test "the limit is on the exponent as it's written" {
  expect read_as("0x10p10000000", unlimited) == "0x1p+10000004"
  expect read_as("0x.1p-10000000", unlimited) == "0x1p-10000004"
  for text in ["0e10000001", "10e-10000001", "0x.1p+10000001", "1e99999999999999999999"] {
    expect parse(text, unlimited) fails Mistake.exponent_too_large
  }
}

test "nothing else is a float" {
  for text in "|nan|-|.|e5|1e|1e+|+-1|--1|1.2.3| 1|1 |1,5|1_0|1f|1p3|1e3x|0x|0x.p1|0x1p|0x-1".split(
    '|'
  ) {
    expect parse(text, binary64) fails Mistake.not_a_float
  }
}

test "a binary64 is read back from its decimal and from its hexadecimal" (bits: u64) {
  x = F64.from_bits(bits)
  if not x.is_finite() { return }
  (field, fraction) = (Int((bits >> 52) & 0x7ff), Int(bits & 0xf_ffff_ffff_ffff))
  significand = Integer.from_int(if field == 0 { fraction } else { fraction + (1 << 52) })
  expected = Float {
    is_negative: bits >> 63 == 1,
    magnitude: :finite(significand, max(field, 1) - 1_075),
  }

  expect parse("{x}", binary64) == expected
  expect parse(expected.text(), binary64) == expected
}
