part of common_factors

spec fn horner(coefficients: [Int], n: Int) -> Int {
  if coefficients.is_empty() { 0 } else { coefficients[0] + n * horner(coefficients[1..], n) }
}

proof fn content_comes_out(whole: [Integer], rest: [Int], content: Int, n: Int) {
  require whole.size == rest.size, every i in 0..rest.size { whole[i].value() == content * rest[i] }
  claim polynomial.horner(whole, n) == content * horner(rest, n)

  if not rest.is_empty() { content_comes_out(whole[1..], rest[1..], content, n) }
}

// For each power of the prime, this counts one multiple fewer than length! has.
spec fn in_any_split(prime: Int, length: Int) -> Int {
  decreases length
  claim result >= 0

  if prime < 2 or length < prime { return 0 }
  length / prime - 1 + in_any_split(prime, length / prime)
}

proof fn splits_lose_one(prime: Int, length: Int, a: Int, b: Int) {
  require prime >= 2, a >= 0, b >= 0, length <= a + b + 1
  claim in_any_split(prime, length) <= in_factorial(prime, a) + in_factorial(prime, b)
  decreases length

  if length >= prime { splits_lose_one(prime, length / prime, a / prime, b / prime) }
}

// The product of the lines' values, at `count` terms from `start`.
spec fn lines_product(lines: [Line], start: Int, count: Int) -> Int {
  last = lines.last() else return 1
  lines_product(lines[..lines.size - 1], start, count)
    * line_product(last.slope, last.slope * start + last.offset, count)
}

proof fn lines_take_a_term(lines: [Line], start: Int, count: Int) {
  require count >= 0
  claim lines_product(lines, start, 0) == 1
  claim lines_product(lines, start, count + 1)
    == lines_product(lines, start, count) * lines_at(lines, start + count)

  if not lines.is_empty() { lines_take_a_term(lines[..lines.size - 1], start, count) }
}

spec fn usable(lines: [Line], prime: Int) -> Int {
  require prime >= 2

  lines.count(line => line.slope % prime != 0)
}

proof fn lines_have_factorials(lines: [Line], prime: Int, start: Int, count: Int) {
  require is_prime(prime), count >= 0
  claim divides(
    prime.power(usable(lines, prime) * in_factorial(prime, count)),
    lines_product(lines, start, count),
  )

  if lines.last() is some(last) {
    (earlier, each) = (lines[..lines.size - 1], in_factorial(prime, count))
    own = line_product(last.slope, last.slope * start + last.offset, count)
    lines_have_factorials(earlier, prime, start, count)
    (before, added) = (usable(earlier, prime), Int(last.slope % prime != 0))
    if added == 1 {
      divisors.line_has_factorial(last.slope, last.slope * start + last.offset, prime, count)
    }

    powers_divide_product(
      prime,
      before * each,
      lines_product(earlier, start, count),
      added * each,
      own,
    )
  }
}

// The product of the polynomial's values, from `start` up to `end`.
spec fn values_product(f: Polynomial, start: Int, end: Int) -> Int {
  decreases end - start

  if end <= start { 1 } else { values_product(f, start, end - 1) * f.value(end - 1) }
}

proof fn values_split(f: Polynomial, start: Int, end: Int) {
  require start < end
  claim values_product(f, start, end) == f.value(start) * values_product(f, start + 1, end)
  decreases end - start

  if start + 1 < end { values_split(f, start, end - 1) }
}

proof fn factors_divide_values(factors: Factors, f: Polynomial, start: Int, count: Int) {
  spec known = factors.content.power(count) * lines_product(factors.lines, start, count)

  require factors.are_of(f), start >= 0, count >= 0, start + count <= Int.max_value()

  claim divides(known, values_product(f, start, start + count))

  decreases count

  lines_take_a_term(factors.lines, start, max(count - 1, 0))
  if count > 0 {
    n = start + count - 1
    earlier = factors.content.power(count - 1) * lines_product(factors.lines, start, count - 1)
    factors_divide_values(factors, f, start, count - 1)
    divisors.divides_product(earlier, values_product(f, start, n), factors.at(n), f.value(n))
    prove known == earlier * factors.at(n)
  }
}

// `times` is one for each usable line, and prime - 1 for each factor of it in the content.
spec fn Factors.allow(self, prime: Int, times: Int) -> Bool {
  if prime < 2 { return false }
  extra = times - usable(@lines, prime)
  extra >= 0 and extra % (prime - 1) == 0 and divides(prime.power(extra / (prime - 1)), @content)
}

proof fn content_has_factorials(content: Int, prime: Int, in_content: Int, count: Int) {
  spec wanted = (prime - 1) * in_content * in_factorial(prime, count)

  require prime >= 2, in_content >= 0, count >= 0, divides(prime.power(in_content), content)

  claim wanted >= 0 and divides(prime.power(wanted), content.power(count))

  rest = divisors.cofactor(prime.power(in_content), content)
  power_of_product(prime.power(in_content), rest, count)
  power_of_power(prime, in_content, count)
  divisors.lower_power_divides(prime, wanted, in_content * count, content.power(count))
}

proof fn values_have_factorials(
  factors: Factors,
  f: Polynomial,
  prime: Int,
  times: Int,
  start: Int,
  end: Int,
) {
  spec each = in_factorial(prime, end - start)

  require factors.are_of(f), is_prime(prime), factors.allow(prime, times)
  require 0 <= start <= end <= Int.max_value()

  claim times >= 0 and divides(prime.power(times * each), values_product(f, start, end))

  (count, from_lines) = (end - start, usable(factors.lines, prime))
  in_content = (times - from_lines) / (prime - 1)
  (contents, lines) = (factors.content.power(count), lines_product(factors.lines, start, count))
  content_has_factorials(factors.content, prime, in_content, count)
  lines_have_factorials(factors.lines, prime, start, count)
  powers_divide_product(prime, (prime - 1) * in_content * each, contents, from_lines * each, lines)
  factors_divide_values(factors, f, start, count)
}

// Each part of a run takes numerators up to some term n, and denominators from there on.
spec fn part_at(ratio: Ratio, start: Int, n: Int, end: Int) -> Int {
  values_product(ratio.numerator, start, n) * values_product(ratio.denominator, n, end)
}

proof fn parts_make_the_run(divisor: Int, series: Series, start: Int, middle: Int, end: Int) {
  spec (run, q) = (exact_run(series, start, middle), series.ratio.denominator)

  require 1 <= start <= middle <= end
  require every n in start..=end { divides(divisor, part_at(series.ratio, start, n, end)) }

  claim run.product == values_product(series.ratio.numerator, start, middle)
  claim run.denominator == values_product(q, start, middle)
  claim divides(divisor, run.sum * values_product(q, middle, end))

  decreases middle - start

  if start < middle {
    parts_make_the_run(divisor, series, start, middle - 1, end)
    values_split(q, middle - 1, end)
    earlier = exact_run(series, start, middle - 1).sum * values_product(q, middle - 1, end)
    (part, weight) = (part_at(series.ratio, start, middle, end), series.weight.value(middle - 1))
    divisors.divides_sum(divisor, earlier, part, weight)
    prove run.sum * values_product(q, middle, end) == earlier + part * weight
  }
}

proof fn power_divides_run(
  common: CommonFactors,
  series: Series,
  prime: Int,
  above: Int,
  below: Int,
  length: Int,
  start: Int,
  end: Int,
) {
  spec exponent = in_any_split(prime, length) * min(above, below)

  require common.are_of(series.ratio), is_prime(prime)
  require common.above.allow(prime, above), common.below.allow(prime, below)
  require 1 <= start <= end <= Int.max_value(), length <= end - start

  claim divides_run(prime.power(exponent), exact_run(series, start, end))

  (p, q, divisor) = (series.ratio.numerator, series.ratio.denominator, prime.power(exponent))
  prove every n in start..=end { divides(divisor, part_at(series.ratio, start, n, end)) } by {
    (first, second) = (in_factorial(prime, n - start), in_factorial(prime, end - n))
    values_have_factorials(common.above, p, prime, above, start, n)
    values_have_factorials(common.below, q, prime, below, n, end)
    powers_divide_product(
      prime,
      above * first,
      values_product(p, start, n),
      below * second,
      values_product(q, n, end),
    )
    splits_lose_one(prime, length, n - start, end - n)
    divisors.lower_power_divides(
      prime,
      exponent,
      above * first + below * second,
      part_at(series.ratio, start, n, end),
    )
  }

  parts_make_the_run(divisor, series, start, end, end)
  prove divides(divisor, part_at(series.ratio, start, start, end))
}
