import ./piece_samples { Kind, from_kinds, random_pieces }
import ./pieces { max_piece }

fn plain_residue(list: [Piece]) -> Residue {
  var first = 0, second = 0
  for piece in reverse list {
    first = (first * base + piece).floor_mod(first_prime)
    second = (second * base + piece).floor_mod(second_prime)
  }

  Residue { first, second }
}

test "a residue matches the plain version" (kinds: List<Kind>, shift: u8) {
  list = from_kinds(kinds)
  expect of(list) == plain_residue(list)
  expect of(list).times_base_to(shift) == plain_residue(List.filled(shift, Piece(0)) + list)
}

test "sizes around a block, and one that's shared between cores" {
  size = each(1_023, 1_024, 1_025, 2_048, 2 * chunk_size + 19)
  list = each(random_pieces(size, 1), List.filled(size, Piece(max_piece)))
  expect of(list) == plain_residue(list)
}

test "sums and products have the residues of their values" (a: i32, b: i32) {
  expect Residue(a).plus(Residue(b)) == Residue(Int(a) + b)
  expect Residue(a).times(Residue(b)) == Residue(Int(a) * b)
}
