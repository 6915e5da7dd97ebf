import ./piece_samples { random_pieces }

// The plain version, for one coefficient of the product modulo x^size + 1. It's exact in these
// tests.
fn plain_coefficient(a: [Piece], b: [Piece], size: Int, power: Int) -> F64 {
  var sum = 0.0
  for i, x in a {
    if b.get(power - i) is some(y) { sum += F64(x) * F64(y) }
    if b.get(power + size - i) is some(y) { sum -= F64(x) * F64(y) }
  }

  sum
}

fn spectrum(shape: Shape, coefficients: [Piece], steps: Steps = Steps {}) -> List<Cell> {
  var block = List.filled(shape.cells(), zero)
  shape.transform(coefficients, steps, edit block)
  block
}

fn coefficient(shape: Shape, block: [Cell], power: Int) -> F64 {
  cell = block[power / lanes % block.size]
  shape.scale()
    * if power < shape.size() / 2 { cell.re[power % lanes] } else { cell.im[power % lanes] }
}

fn matches_plain_product(shape: Shape) -> Bool {
  size = shape.size()
  (a, b) = (random_pieces(size - 3, 1), random_pieces(size / 3, 2))
  product = spectrum(shape, a, Steps { factor: spectrum(shape, b), goes_back: true })
  List.filled_by(40, i => i * (size - 1) / 39).all(power => {
    coefficient(shape, product, power).is_near(plain_coefficient(a, b, size, power), 0.03)
  })
}

test "a product is close to the plain one, for every length of run" {
  expect matches_plain_product(Shape { run: each(1..8), levels: each(3, 4) })
}

test "a product is close to the plain one, for every mix of passes" {
  expect matches_plain_product(Shape { run: 2, levels: each(5..12) })
}

test "two products are added before they go back" {
  shape = Shape.holding(300)
  (a, b) = (random_pieces(100, 1), random_pieces(200, 2))
  first = spectrum(shape, a, Steps { factor: spectrum(shape, a) })
  sum = spectrum(shape, a, Steps { factor: spectrum(shape, b), addend: first, goes_back: true })
  for power in 0..shape.size() {
    expected = plain_coefficient(a, a, 384, power) + plain_coefficient(a, b, 384, power)
    expect coefficient(shape, sum, power).is_near(expected, 0.01)
  }
}

test "a shape has room, and at most a quarter to spare" (size: u32) {
  expect size <= Shape.holding(size).size() <= Int(size) + max(Int(size) / 4, 128)
}
