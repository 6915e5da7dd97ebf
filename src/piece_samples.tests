// Lists of pieces for tests, and their values in the library's integers.
import big { Integer }
import random
import ./pieces { Piece, base, max_piece }

// Carries go wrong at the ends of a piece's range, so those are made common.
pub type Kind = highest | lowest | half | minus_half | zero | one | minus_one | mixed(u32)

pub fn from_kinds(kinds: [Kind]) -> List<Piece> {
  kinds.map(kind => Piece(match kind {
    :highest => max_piece
    :lowest => -max_piece
    :half => base / 2
    :minus_half => -base / 2
    :zero => 0
    :one => 1
    :minus_one => -1
    :mixed(n) => Int(n) * 7_919 % base - base / 2
  }))
}

pub fn random_pieces(size: Int, seed: u64) -> List<Piece> {
  var rng = random.new(seed), list = List<Piece>()
  for _ in 0..size { list.push(Piece(rng.below(base + 1) - base / 2)) }
  list
}

pub fn integer(list: [Piece]) -> Integer {
  var total = Integer.from_int(0)
  for piece in reverse list { total = total.mul_int(base).add_int(piece) }
  total
}

// A prime that the program doesn't use, for lists that are too long to convert.
pub const prime = (1 << 61) - 1

pub fn remainder(list: [Piece]) -> i128 {
  var rest = i128(0)
  for piece in reverse list { rest = (rest * base + piece).floor_mod(prime) }
  rest
}
