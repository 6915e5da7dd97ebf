import ./piece_samples { Kind, from_kinds, integer, prime, random_pieces, remainder }

type Factor = Int where -base <= it <= base

fn with_room(list: [Piece], size: Int) -> List<Piece> {
  var longer = copy list
  longer.grow_to(size, 0)
  longer
}

test "signs and comparisons match the library's" (first: List<Kind>, second: List<Kind>) {
  (a, b) = (from_kinds(first), from_kinds(second))
  expect sign(a) == integer(a).sign()
  expect compare_magnitudes(a, b) == integer(a).abs().compare(integer(b).abs())
  expect compare_magnitudes(a + b, b + b) == integer(a + b).abs().compare(integer(b + b).abs())
}

expect compare_magnitudes([Piece(-500_000), 1], [Piece(500_000)]) == 0

test "sums and multiples match the library's" (
  first: List<Kind>,
  second: List<Kind>,
  factor: Factor,
) {
  (a, b) = (from_kinds(first), from_kinds(second))
  var total = with_room(a, max(a.size, b.size) + 2)
  expect add(edit total, b, factor) == 0.0
  expect integer(total) == integer(a).add(integer(b).mul_int(factor))

  total = with_room(a, a.size + 2)
  expect scale(edit total, factor) == 0.0
  expect integer(total) == integer(a).mul_int(factor)
}

test "long multiplication matches the library's" (first: List<Kind>, second: List<Kind>) {
  (a, b) = (from_kinds(first).repeat(3), from_kinds(second.first_items(max_short)))
  expect integer(short_product(a, b)) == integer(a).mul(integer(b))
}

test "the tallest columns of the largest pieces are exact" {
  (a, b) = (List.filled(300, Piece(max_piece)), List.filled(max_short, Piece(-max_piece)))
  expect integer(short_product(a, b)) == integer(a).mul(integer(b))
}

test "a carry runs through any number of pieces, and wraps around" {
  var list = List.filled(20, Piece(max_piece))
  before = integer(list)
  wrap_around(edit list, -1.0)
  modulus = integer(with_room([], 20) + [Piece(1)]).add_int(1)
  expect integer(list) == before.add_int(1).sub(modulus)
}

test "carries pass between the chunks of different cores" {
  size = 2 * chunk_size + 77
  (a, b) = (random_pieces(size, 1), random_pieces(size - 5, 2))
  var total = with_room(a, size + 2)
  expect add(edit total, b, 999_999) == 0.0
  expect scale(edit total, 3) == 0.0
  expect remainder(total) == (remainder(a) + remainder(b) * 999_999) * 3 % prime
  expect remainder(short_product(a, b[..3])) == remainder(a) * remainder(b[..3]) % prime
}

test "coefficients are rounded and carried, with the top one wrapped around" {
  var block = List.filled(each(1, 3), cells.zero)
  block[0].re[1] = 2.0 * 1_234_567_890_123.3
  block[0].re[7] = 2.0 * 2_999_999.8
  block[block.size - 1].im[7] = 2.0 * -5e12
  expected = integer([Piece(0), 5])
    .add_int(1_234_567_890_123 * base)
    .add(integer(with_room([], 8) + [Piece(3)]))
  expect integer(from_coefficients(block, 0.5, 2 * lanes * block.size)) == expected
}

test "leaving out the zeros at the top changes nothing else" {
  var block = List.filled(each(3, 5_000, 9_000), cells.zero)
  half = lanes * block.size
  size = each(half - 5, half + 9, 2 * half - 20)
  for i, piece in random_pieces(size - 2, 1) {
    edit cell = block[i % half / lanes]
    edit row = if i < half { cell.re } else { cell.im }
    row[i % lanes] = F64(piece) * 999_999.0
  }

  expect remainder(from_coefficients(block, 1.0, size))
    == remainder(random_pieces(size - 2, 1)) * 999_999 % prime
}
