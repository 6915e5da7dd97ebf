import ./panics { panics_with }
import ./piece_samples { Kind, from_kinds, integer, prime, random_pieces, remainder }
import ./pieces { max_piece }

fn product_of(a: [Piece], b: [Piece], space_size: Int = 0) -> List<Piece> {
  var space = List.filled(space_size, cells.zero)
  multiply(Number.of(copy a).whole(), Number.of(copy b).whole(), edit space).pieces
}

test "every method matches the library's" (first: List<Kind>, second: List<Kind>, space: u8) {
  (a, b) = (from_kinds(first).repeat(4), from_kinds(second).repeat(4))
  expected = integer(a).mul(integer(b))
  expect integer(product_of(a, b, space)) == expected

  var no_space = List<Cell>()
  expect integer(with_both_cut(Shape.holding(a.size + b.size + 1), a, b, edit no_space)) == expected
}

test "sizes around the change of method, and around a shape's size" {
  a = random_pieces(each(max_short, max_short + 1, 127, 128, 129), 1)
  b = random_pieces(each(1, max_short + 1, 127, 128, 383), 2)
  expect integer(product_of(a, b)) == integer(a).mul(integer(b))
}

// These sizes reach the passes that cores share.
test "a large product has the right remainder by an unrelated prime" {
  size = each(9_000, 17_000, 36_000)
  (a, b) = (random_pieces(size, 3), random_pieces(size + 1, 4))
  expect remainder(product_of(a, b)) == remainder(a) * remainder(b) % prime
}

test "the largest pieces defeat the quick transform, and are multiplied again" {
  largest = List.filled(20_000, Piece(max_piece))
  shape = Shape.holding(2 * largest.size + 1)
  var space = List.filled(shape.cells(), cells.zero), no_space = List<Cell>()
  shape.transform(largest, Steps {}, edit space)
  proposed = rounded(shape, largest, Steps { factor: space }, shape.size(), edit no_space)
  expected = remainder(largest) * remainder(largest) % prime
  expect remainder(proposed) != expected
  expect remainder(product_of(largest, largest)) == expected
}

test "a sum of two products is right, even if it defeats the quick transform" {
  a = Number.of(each(random_pieces(200, 1), List.filled(20_000, Piece(max_piece))))
  b = Number.of(random_pieces(150, 2))
  shape = Shape.holding(product_size(a.whole(), a.whole()))
  var held = List.filled(shape.cells(), cells.zero), no_space = List<Cell>()
  sum = with_factor(a.whole(), shape, edit no_space, (factor, edit rest) => {
    factor.start_product(b.whole(), edit held)
    factor.times_plus(a.whole(), Started { a: a.whole(), b: b.whole(), spectrum: held }, edit rest)
  })

  expect remainder(sum.pieces)
    == remainder(a.pieces) * (remainder(a.pieces) + remainder(b.pieces)) % prime
}

test "a product wraps around when only its excess over a target is needed" {
  a = Number.of(
    each(random_pieces(3, 1), random_pieces(250, 1), List.filled(20_000, Piece(max_piece)))
  )
  (shift, whole) = (each(0, 100), a.times(a))
  target = whole.without_lowest(shift)
  var no_space = List<Cell>()
  excess = with_factor(
    a.whole(),
    Shape.holding(max(a.size(), shift) + 2),
    edit no_space,
    (factor, edit rest) => { factor.excess(a.whole(), target, shift, edit rest) },
  )

  expect integer(excess.pieces) == integer(whole.pieces.first_items(shift))
}

test "a shared factor suits products of any size" {
  a = Number.of(random_pieces(each(0, 3, 200), 1))
  b = Number.of(random_pieces(each(0, 3, 50, 311, 312, 900), 2))
  var space = List.filled(each(0, 32, 64), cells.zero)
  product = with_factor(a.whole(), Shape.holding(512), edit space, (factor, edit rest) => {
    factor.times(b.whole(), edit rest)
  })

  expect integer(product.pieces) == integer(a.pieces).mul(integer(b.pieces))
}

test "a product that doesn't fit its factors' residues stops the program, whatever the method" {
  (a, b) = (Number.of(random_pieces(200, 1)), Number.of(random_pieces(each(3, 200), 2)))
  expect panics_with("has the wrong residue", () => {
    var no_space = List<Cell>()
    _ = multiply(
      Span { ..a.whole(), residue: a.residue.plus(Residue(1)) },
      b.whole(),
      edit no_space,
    )
  })
}
