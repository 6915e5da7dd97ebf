part of pieces

pub proof fn splits_at(list: [Piece], at: Int) {
  require 0 <= at <= list.size
  claim value(list) == value(list[..at]) + base.power(at) * value(list[at..])

  if at > 0 { splits_at(list[1..], at - 1) }
}

// Pieces never add up to more than 0.52 of the unit above them.
pub proof fn is_small(list: [Piece]) {
  claim 100 * magnitude(value(list)) <= 52 * (base.power(list.size) - 1)

  if not list.is_empty() { is_small(list[1..]) }
}

pub proof fn pushes(list: [Piece], piece: Piece) {
  claim value(list + [piece]) == value(list) + base.power(list.size) * piece
}

// The value of the pieces from `at` on, and of those before it. It may be past the end.
pub spec fn upper(list: [Piece], at: Int) -> Int { value(list[min(max(at, 0), list.size)..]) }

pub spec fn lower(list: [Piece], at: Int) -> Int { value(list[..min(max(at, 0), list.size)]) }

pub proof fn cuts_at(list: [Piece], at: Int) {
  require at >= 0
  claim value(list) == lower(list, at) + base.power(at) * upper(list, at)
  claim 100 * magnitude(lower(list, at)) < 52 * base.power(at)

  splits_at(list, min(at, list.size))
  is_small(list[..min(at, list.size)])
}

pub proof fn upper_step(list: [Piece], at: Int) {
  require at >= 0
  claim upper(list, at) == (list.get(at) else 0) + base * upper(list, at + 1)
}

pub proof fn base_is_ten_to_six(count: Int) {
  require count >= 0
  claim base.power(count) == ten_to(digits_per_piece * count)
}

// Once the pieces from `at` on differ by two, the rest can only make up 1.04.
proof fn uppers_decide(a: [Piece], b: [Piece], at: Int, difference: Int) {
  require at >= 0, magnitude(difference) > 1
  require difference == sign_of(value(a)) * upper(a, at) - sign_of(value(b)) * upper(b, at)
  claim sign_of(magnitude(value(a)) - magnitude(value(b))) == sign_of(difference)

  cuts_at(a, at)
  cuts_at(b, at)
  mul_monotonic(2, magnitude(difference), base.power(at))
}

pub proof fn zeros_are_zero(list: [Piece]) {
  require every piece in list { piece == 0 }
  claim value(list) == 0
}

pub proof fn top_has_the_sign(list: [Piece]) {
  require is_trimmed(list)
  claim sign_of(value(list)) == sign_of(list.last() else 0)

  if list.size > 1 { top_has_the_sign(list[1..]) }
}
