part of number

// `head` is the magnitude over base^at, rounded down.
proof fn head_decides(list: [Piece], at: Int, top: Int, head: Int, head_digits: Int) {
  require 0 <= at <= list.size, top == pieces.upper(list, at), head > 0
  require head == magnitude(top) - Int(sign_of(pieces.lower(list, at)) == -sign_of(top))
  require has_digits(head, head_digits)
  claim has_digits(pieces.value(list), at * digits_per_piece + head_digits)

  unit = base.power(at)
  pieces.cuts_at(list, at)
  prove head * unit <= magnitude(pieces.value(list)) < (head + 1) * unit
  pieces.base_is_ten_to_six(at)
  power_of_sum(10, head_digits - 1, at * digits_per_piece)
  power_of_sum(10, head_digits, at * digits_per_piece)
}

// What the piece at `at` has to lend to those below it.
spec fn loan_at(list: [Piece], sign: Int, at: Int) -> Int { Int(sign * pieces.lower(list, at) < 0) }

proof fn loan_passes(list: [Piece], sign: Int, start: Int, end: Int) {
  spec below = sign * sign_of(pieces.value(list[min(start, list.size)..min(end, list.size)]))

  require magnitude(sign) == 1, 0 <= start <= end

  claim loan_at(list, sign, end)
    == if below == 0 { loan_at(list, sign, start) } else { Int(below < 0) }

  (low, high) = (min(start, list.size), min(end, list.size))
  pieces.cuts_at(list[..high], low)
}

proof fn rest_is_quotient(list: [Piece], sign: Int, at: Int) {
  require at >= 0, sign == if pieces.value(list) < 0 { -1 } else { 1 }
  claim sign * pieces.upper(list, at) - loan_at(list, sign, at)
    == magnitude(pieces.value(list)) / ten_to(digits_per_piece * at)

  pieces.cuts_at(list, at)
  pieces.base_is_ten_to_six(at)
}

proof fn higher_digits_are_ignored(low: Int, high: Int, count: Int) {
  require low >= 0, high >= 0, count >= 0
  claim last_digits(low + high * ten_to(count), count) == last_digits(low, count)
  decreases count

  if count > 0 { higher_digits_are_ignored(low / 10, high, count - 1) }
}

proof fn next_group(n: Int, done: Int) {
  spec rest = n / ten_to(digits_per_piece * done)

  require n >= 0, done >= 0

  claim rest / base == n / ten_to(digits_per_piece * (done + 1))
  claim last_digits(n, digits_per_piece * (done + 1))
    == last_digits(rest % base, digits_per_piece) + last_digits(n, digits_per_piece * done)

  numerals.drops_digits(n, digits_per_piece * done, digits_per_piece)
  numerals.digits_split(n, digits_per_piece, digits_per_piece * done)
  higher_digits_are_ignored(rest % base, rest / base, digits_per_piece)
}

spec fn bytes_of(word: u32) -> [u8] {
  [u8(word % 256), u8(word / 256 % 256), u8(word / 65_536 % 256)]
}

proof fn table_has_digits(n: Int) {
  require 0 <= n < 1_000
  claim three_digits[n] < 1 << 24 and bytes_of(three_digits[n]) == last_digits(n, 3)

  prove three_digits[n] == n / 100 + n / 10 % 10 * 0x100 + n % 10 * 0x1_0000 + 0x30_3030
}
