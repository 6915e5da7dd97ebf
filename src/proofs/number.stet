part of number

// `head` is the magnitude over base^at, rounded down.
proof fn head_decides(list: [Piece], at: Int, top: Int, head: Int, head_digits: Int) {
  require 0 <= at <= list.size, top == pieces.upper(list, at), head > 0
  require head == magnitude(top) - Int(sign_of(pieces.lower(list, at)) == -sign_of(top))
  require has_digits(head, head_digits)
  claim has_digits(pieces.value(list), at * digits_per_piece + head_digits)

  unit = base.power(at)
  pieces.cuts_at(list, at)
  prove head * unit <= magnitude(pieces.value(list)) < (head + 1) * unit by { cases top > 0 }
  pieces.base_is_ten_to_six(at)
  power_of_sum(10, head_digits - 1, at * digits_per_piece)
  power_of_sum(10, head_digits, at * digits_per_piece)
  mul_monotonic(ten_to(head_digits - 1), head, unit)
  mul_monotonic(head + 1, ten_to(head_digits), unit)
}
