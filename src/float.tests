fn written(significand: Int, exponent: Int, is_negative: Bool = false) -> Text {
  Float { is_negative, magnitude: :finite(Integer.from_int(significand), exponent) }.text()
}

expect written(0x19_21fb_5444_2d18, -51, is_negative: true) == "-0x1.921fb54442d18p+1"
expect written(0xad_f855, -22) == "0x1.5bf0aap+1"

test "a float has a leading 1, and no trailing zeros or bare point" {
  expect written(1 << 52, -52) == "0x1p+0"
  expect written(3, 9) == "0x1.8p+10"
  expect written(0x10_1000, 0) == "0x1.01p+20"
  expect written(0x55, -1_074) == "0x1.54p-1068"
}

test "zero and infinity keep their signs" {
  expect written(0, -149) == "0x0p+0"
  expect written(0, -149, is_negative: true) == "-0x0p+0"
  expect Float { is_negative: false, magnitude: :infinite }.text() == "inf"
  expect Float { is_negative: true, magnitude: :infinite }.text() == "-inf"
}

test "the named formats are IEEE 754's" {
  (name, bits, least, most, places) = each(
    ("binary32", 24, -149, 104, 8),
    ("binary64", 53, -1_074, 971, 16),
    ("binary128", 113, -16_494, 16_271, 35),
  )

  format = Format { bits, exponents: Exponents { least, most } }
  expect Format.parse(name) == format
  expect format.places() == places
}

test "any other format is a count of bits, from 2 to ten million" {
  expect Format.parse("2") == Format { bits: 2 }
  expect Format.parse("10000000") == Format { bits: 10_000_000 }
  for name in ["", "1", "10000001", "-53", "5.3", "binary16", "Binary64", "99999999999999999999"] {
    expect Format.parse(name) is none
  }
}
