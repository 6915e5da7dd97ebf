part of pieces

pub proof fn splits_at(list: [Piece], at: Int) {
  require 0 <= at <= list.size
  claim value(list) == value(list[..at]) + base.power(at) * value(list[at..])

  if at > 0 { splits_at(list[1..], at - 1) }
}

// Pieces never add up to more than 0.52 of the unit above them.
pub proof fn is_small(list: [Piece]) {
  claim 100 * magnitude(value(list)) <= 52 * (base.power(list.size) - 1)

  if not list.is_empty() { is_small(list[1..]) }
}

pub proof fn zeros_are_zero(list: [Piece]) {
  require every piece in list { piece == 0 }
  claim value(list) == 0
}

pub proof fn top_has_the_sign(list: [Piece]) {
  require is_trimmed(list)
  claim sign_of(value(list)) == sign_of(list.last() else 0)

  if list.size > 1 { top_has_the_sign(list[1..]) }
}
