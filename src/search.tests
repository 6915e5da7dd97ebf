import big { Integer }
import ./constant { Constant, e }
import ./fakes { FakeMemory }
import ./finding { Question }
import ./float { Format, binary32, binary64 }
import ./model { Description, plain_sum }
import ./rational { Rational }
import ./refusal { Refusal }
import ./rounding { Mode }
import ./samples { power_of_ten, quotient, small_fraction }
import ./series { Series }
import ./series_samples { End, ending_at, telescoped }
import ./stages { Memory }

with Memory = FakeMemory {}

const usual = ExtraDigits { most: 400 }

// With one extra digit, a fifth of all runs straddle a boundary at first.
const tight = ExtraDigits { first: 1, most: 400 }

const zero = small_fraction(0)

fn digits_of(
  constant: Constant,
  places: Size,
  extra: ExtraDigits,
  addend: Rational = zero,
) -> Text {
  var stages = Stages.start()
  compute(Total { constant, addend }, :digits(places), extra, edit stages).text
}

fn float_of(
  constant: Constant,
  format: Format,
  mode: Mode,
  extra: ExtraDigits = usual,
  addend: Rational = zero,
) -> Text {
  var stages = Stages.start()
  compute(Total { constant, addend }, :float(Question { format, mode }), extra, edit stages).text
}

fn sum_of(ratio: Str, first: Str = "1") -> Constant { :sum(Series.known(ratio, first)) }

type Places = Int where 1 <= it <= 20

fn numeral(is_negative: Bool, units: Integer, places: Places) -> Text {
  text = units.decimal().pad_start(places + 1, '0')
  sign = if is_negative { "-" } else { "" }
  "{sign}{text[..text.size - places]}.{text[text.size - places..]}"
}

// Returns 10^places * arctan(1/x), to within the number of terms.
fn arctan_of_inverse(x: Int, places: Int) -> Integer {
  var power = quotient(power_of_ten(places), Integer.from_int(x))
  var total = Integer.from_int(0)
  var n = 1
  while not power.is_zero() {
    total = total.add(quotient(power, Integer.from_int(n)))
    power = quotient(power, Integer.from_int(-x * x))
    n += 2
  }

  total
}

// Machin's formula, which has nothing in common with the program's.
fn machin_pi(places: Int) -> Text {
  scaled = arctan_of_inverse(5, places + 20)
    .mul_int(16)
    .sub(arctan_of_inverse(239, places + 20).mul_int(4))
  "3.{scaled.decimal()[1..=places]}"
}

fn machin_fraction() -> Rational {
  above = Integer.parse_decimal(machin_pi(100).replace(".", "")) else panic("they're digits")
  Rational { above, below: power_of_ten(100) }
}

// ---- Pi and e

test "pi agrees with Machin's formula" { expect digits_of(:pi, 4_000, usual) == machin_pi(4_000) }

// Places 762 to 767 are all nines.
test "more digits of pi never change the earlier ones" {
  longest = machin_pi(800)
  places = each(0, 700) + each(1..100)
  expect digits_of(:pi, places, tight) == longest[..places + 2]
}

expect digits_of(:pi, 761, ExtraDigits { most: 5 }) fails Undecided { closeness: 765, .. }
expect digits_of(:pi, 0, usual) == "3"
expect digits_of(e, 50, usual) == "2.71828182845904523536028747135266249775724709369995"
expect digits_of(e, 0, usual) == "2"

test "more digits of e never change the earlier ones" {
  longest = digits_of(e, 200, usual)
  for places in 1..200 { expect digits_of(e, places, tight) == longest[..places + 2] }
}

test "pi's float is that of Machin's formula, however often precision is added" {
  (format, mode) = (Format { bits: each(2..130) }, each(Mode.all))
  expect float_of(:pi, format, mode, tight)
    == rounding.rounded(machin_fraction(), format, mode).text()
}

test "a total with pi has the digits and the float that Machin's formula gives" (
  above: i16,
  below: i8,
  places: Places,
  mode: Mode,
) {
  if below == 0 { return }
  addend = small_fraction(above, below)
  total = machin_fraction().minus(addend.scaled(-1))
  units = quotient(total.above.abs().mul(power_of_ten(places)), total.below)
  expect digits_of(:pi, places, tight, addend) == numeral(total.is_negative(), units, places)
  expect float_of(:pi, binary64, mode, tight, addend)
    == rounding.rounded(total, binary64, mode).text()
}

// ---- Endless series

// The slowest of these series shrinks by 8/9, so its first 1,100 terms give over 32 places. Their
// sum is rounded to that many, since the series may reach a boundary that no partial sum does.
test "the digits are those of a long sum, taken a term at a time" (
  description: Description,
  places: Places,
) {
  series = description.series()
  text = digits_of(:sum(series), places, ExtraDigits { first: 1, most: 8 }) catch _ { return }
  (sum, denominator) = plain_sum(series, 1_100)
  rounded =
    sum.mul(power_of_ten(32)).div_rounded(denominator, :half_even) else panic("it's bounded")
  units = quotient(rounded.abs(), power_of_ten(32 - places))
  expect text == numeral(rounded.negative, units, places)
}

test "precision is added to see which side of a boundary a sum is on" {
  expect digits_of(sum_of("1/(10^90n)"), 5, usual) == "1.00000"
  expect digits_of(sum_of("-1/(10^90n)"), 5, usual) == "0.99999"
  expect digits_of(sum_of("1/n", first: "-1/10^90"), 5, usual) == "-0.00000"
}

// Rounding these to any fewer than 80 places first would make a tie of them.
test "a sum beside a midpoint is only rounded once" {
  expect float_of(sum_of("1/(10^90n)", first: "16777217"), binary32, :nearest) == "0x1.000002p+24"
  expect float_of(sum_of("-1/(10^90n)", first: "16777219"), binary32, :nearest) == "0x1.000002p+24"
}

test "a digit boundary doesn't hold a float back" {
  expect float_of(sum_of("(n+1)/(2n)", first: "1/40"), binary64, :down) == "0x1.9999999999999p-4"
}

expect digits_of(sum_of("2"), 5, usual) fails Refusal.ratio_tends_above_one

// ---- Series that end or telescope

test "a series that ends is exact, even on a boundary" {
  expect digits_of(sum_of("(6-n)/(10n)"), 8, usual) == "1.61051000"  // 1.1^5
  expect digits_of(sum_of("(n-6)/n"), 2, usual) == "0.00"            // (1 - 1)^5
}

test "a series that ends is settled, even if its last terms are beyond all the extra digits" {
  expect digits_of(sum_of("(n-2001)/(2n)"), 5, usual) == "0.00000"  // (1 - 1/2)^2000

  // Each term cancels part of the one before, which leaves exactly a million.
  million = Series.known("(200-n)/(10^6(n+1))", weight: "10^6(n+1)-(199-n)")
  expect digits_of(:sum(million), 5, usual) == "1000000.00000"
}

test "an exact sum is settled on a boundary, however few of its places were found" {
  (format, mode, extra) = (Format { bits: 9 }, each(Mode.all), ExtraDigits { most: 1 })
  expect float_of(sum_of("1/2", first: "-1/2^300"), format, mode, extra) == "-0x1p-299"
  expect float_of(sum_of("(n-2001)/(2n)"), format, mode, extra) == "0x1p-2000"
  expect float_of(sum_of("(n-6)/n", first: "-1"), format, mode, extra) == "0x0p+0"
}

test "a weight of zero ends a series before its ratio divides by zero" {
  series = Series.known("n(n-4)/(3n^2(n-3))", first: "-1/7", weight: "0")
  expect plain_sum(series, 4) == (Integer.from_int(0), Integer.from_int(7))
  expect digits_of(:sum(series), 2, usual) == "0.00"
  expect float_of(:sum(series), binary32, each(Mode.all)) == "0x0p+0"
}

// One extra digit leaves many of these sums to the last resort.
test "a series that ends gets the digits of its exact sum, however low the limit" (
  description: Description,
  end: End,
  places: Places,
) {
  series = ending_at(description.series(), end, slope: 1_000_000)
  text = digits_of(:sum(series), places, ExtraDigits { most: 1 }) catch :divides_by_zero(_) {
    return
  }

  (sum, denominator) = plain_sum(series, end)
  units = quotient(sum.abs().mul(power_of_ten(places)), denominator.abs())
  expect text == numeral(sum.mul(denominator).negative, units, places)
}

test "a series that ends gets the float of its exact sum, however low the limit" (
  description: Description,
  end: End,
  mode: Mode,
) {
  series = ending_at(description.series(), end, slope: 1 << 20)
  text = float_of(:sum(series), binary32, mode, ExtraDigits { most: 1 }) catch :divides_by_zero(_) {
    return
  }

  (sum, denominator) = plain_sum(series, end)
  exact = Rational { above: sum.mul_int(denominator.sign()), below: denominator.abs() }
  expect text == rounding.rounded(exact, binary32, mode).text()
}

// The addend cancels the whole sum, and leaves a number that's on a boundary or well off one.
test "a series that ends gets its exact total, however low the limit" (
  description: Description,
  end: End,
  thirds: i8,
  mode: Mode,
) {
  series = ending_at(description.series(), end, slope: 1_000_000)
  (sum, denominator) = plain_sum(series, end)
  if denominator.is_zero() { return }
  (total, extra) = (small_fraction(thirds, 3), ExtraDigits { most: 1 })
  addend = total.minus(Rational.over(sum, denominator))
  text = digits_of(:sum(series), 2, extra, addend) catch :divides_by_zero(_) { return }
  expect text == numeral(thirds < 0, Integer.from_int(Int(thirds).abs() * 100 / 3), 2)
  expect float_of(:sum(series), binary32, mode, extra, addend)
    == rounding.rounded(total, binary32, mode).text()
}

expect digits_of(sum_of("1/2"), 5, usual) == "2.00000"
expect digits_of(sum_of("1/10", first: "-9/10"), 5, usual) == "-1.00000"

// Those up to 0 leave the series endless.
type Root = Int where -9 <= it <= 4_000_000_000

// The ratio tends to at most 9/10.
test "a series that telescopes gets its exact total at once, wherever it ends" (
  description: Description,
  root: Root,
  thirds: i8,
  mode: Mode,
) {
  series = telescoped(ending_at(description.series(), root, slope: 10, offset: 1))
  (p, q) = (series.ratio.numerator, series.ratio.denominator)
  if p.degree() > q.degree() { return }

  sum = small_fraction(description.first * description.weight[0] * description.denominator[0], 7)
  (total, extra) = (small_fraction(thirds, 3), ExtraDigits { most: 1 })
  asked = Total { constant: :sum(series), addend: total.minus(sum) }
  var stages = Stages.start()
  answer = compute(asked, :digits(2), extra, edit stages) catch :divides_by_zero(term) {
    expect q.at(term).is_zero() and (root <= 0 or term <= root)
    return
  }

  expect stages.finished.map(stage => stage.name) == ["telescope", "divide", "digits"]
  expect answer.text == numeral(thirds < 0, Integer.from_int(Int(thirds).abs() * 100 / 3), 2)
  expect float_of(asked.constant, binary32, mode, extra, asked.addend)
    == rounding.rounded(total, binary32, mode).text()
}

// ---- Giving up

test "an endless sum that's on a boundary is given up" {
  // This is 1 / sqrt(1 - 3/4).
  expect digits_of(sum_of("3(2n-1)/(8n)"), 5, ExtraDigits { most: 50 }) fails Undecided {
    boundary: "2",
    closeness: 54,
    limit: :extra_digits,
  }
}

// The terms drop from 1 to 10^-50, and then hardly shrink. So attempts with 1, 4 and 16 extra
// digits straddle a boundary, and one with 50 or 64 is too large.
test "a search that's given up tells of its last attempt, and of the limit that stopped it" {
  plateau = sum_of("(10^8-1)(10^50(n-1)+1)/(10^58n)")
  expect digits_of(plateau, 5, ExtraDigits { first: 1, most: 16 }) fails Undecided {
    closeness: 20,
    limit: :extra_digits,
    ..,
  }

  expect digits_of(plateau, 5, ExtraDigits { first: 1, most: each(50, 64, 400) }) fails Undecided {
    boundary: "1",
    closeness: 20,
    limit: :fraction_size,
  }

  expect digits_of(plateau, 5, ExtraDigits {
    first: 64,
    most: 400,
  }) fails Refusal.fraction_too_large
}

test "a series that ends is given up at the size limit too" {
  plateau = sum_of("(10^8-1)(10^50(n-1)+1)(10^36-n^4)/(10^58n(10^36+n^4))")
  expect digits_of(plateau, 5, usual) fails Undecided {
    boundary: "1",
    closeness: 24,
    limit: :fraction_size,
  }
}

test "a float is given up at the size limit too" {
  plateau = sum_of("(10^8-1)(10^50(n-1)+1)/(10^58n)")
  expect float_of(plateau, binary32, :nearest) == "0x1p+0"
  expect float_of(plateau, binary32, :up) fails Undecided {
    boundary: "0x1p+0",
    closeness: 27,
    limit: :fraction_size,
  }
}
