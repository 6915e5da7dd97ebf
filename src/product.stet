// Multiplies numbers of any size. Long ones go through a transform in floats, whose rounding errors
// stay far below a half for all but very long or very regular pieces. So the transform only
// proposes: every product is checked by its residue, and redone with smaller pieces if it's wrong.
//
// The transforms work in the `space` that's passed in, which saves clearing and mapping new memory
// each time. If that's too small, they allocate their own.
import ./cells { Cell, nearest }
import ./number { Number, Span }
import ./pieces { Piece, max_short }
import ./residue { Residue }
import ./transform { Shape, Steps }

// If both factors are longer than this, some rounding error is likely to pass a half.
pub const max_quick_pieces = 4_000_000

pub fn multiply(a: Span, b: Span, edit space: [Cell]) -> Number {
  if a.pieces.size < b.pieces.size { return multiply(b, a, edit space) }
  if b.pieces.size <= max_short { return Number.of(pieces.short_product(a.pieces, b.pieces)) }

  shape = Shape.holding(product_size(a, b))
  with_factor(b, shape, edit space, (factor, edit rest) => factor.times_modulo(a, edit rest))
}

// This leaves room for the carries of a sum of two products.
pub fn product_size(a: Span, b: Span) -> Int { a.pieces.size + b.pieces.size + 1 }

// Makes sure that the space has `size` cells. The system only maps those that get used.
pub fn make_room(edit space: List<Cell>, size: Int) {
  if space.size >= size { return }
  space = []
  space = List.filled(size, cells.zero)
}

inline fn with_room<R: Owned>(edit space: [Cell], size: Int, f: fn(edit [Cell]) -> R) -> R {
  var own = List.filled(if space.size < size { size } else { 0 }, cells.zero)
  f(edit if space.size < size { own[..] } else { space[..] })
}

// A number that several products share, and its spectrum, unless a transform doesn't suit it.
pub data Factor { span: Span, shape: Shape, spectrum: [Cell] }

pub fn suits_transform(span: Span) -> Bool { max_short < span.pieces.size <= max_quick_pieces }

// Passes the factor to `f`, along with the space that's left.
pub inline fn with_factor<R: Owned>(
  span: Span,
  shape: Shape,
  edit space: [Cell],
  f: fn(Factor, edit [Cell]) -> R,
) -> R {
  size = if suits_transform(span) { shape.cells() } else { 0 }
  with_room(edit space, size, (edit room) => room.edit_split(size, (edit spectrum, edit rest) => {
    if size > 0 { shape.transform(span.pieces, Steps {}, edit spectrum) }
    f(Factor { span, shape, spectrum }, edit rest)
  }))
}

pub fn Factor.times(self, other: Span, edit space: [Cell]) -> Number {
  // Starting afresh takes three transforms in place of two, which pays if they're much smaller.
  size = product_size(@span, other)
  if @spectrum.is_empty()
      or @is_short(other)
      or size > @shape.size()
      or 3 * Shape.holding(size).size() < 2 * @shape.size() {
    return multiply(@span, other, edit space)
  }

  @times_modulo(other, edit space)
}

// Returns self * other - target * base^shift, which has to fit the shape with two pieces to spare.
// So the product may wrap around, and only needs half of the usual size. The residue confirms that.
pub fn Factor.excess(self, other: Span, target: Number, shift: Size, edit space: [Cell]) -> Number {
  if @is_short(other) {
    return multiply(@span, other, edit space).plus(target, -1, shift)
  }

  expected =
    @span.residue.times(other.residue).plus(target.residue.times(Residue(-1)).shifted(shift))
  @checked_product(other, expected, edit space, (edit product) => {
    var done = 0
    while done < target.size() {
      (laps, start) = ((shift + done) / product.size, (shift + done) % product.size)
      part = target.pieces[done..].first_items(product.size - start)
      carry = pieces.add(edit product[start..], part, if laps % 2 == 0 { -1 } else { 1 })
      pieces.wrap_around(edit product, carry)
      done += part.size
    }
  })
}

// The product of a and b, which hasn't been transformed back yet.
pub data Started { a: Span, b: Span, spectrum: [Cell] }

pub fn Factor.start_product(self, other: Span, edit spectrum: [Cell]) {
  require not @spectrum.is_empty(), product_size(@span, other) <= @shape.size()

  @shape.transform(other.pieces, Steps { factor: @spectrum }, edit spectrum)
}

// Returns self * other, plus a product that was started in the same shape.
pub fn Factor.times_plus(self, other: Span, started: Started, edit space: [Cell]) -> Number {
  require not @spectrum.is_empty(), product_size(@span, other) <= @shape.size()

  steps = Steps { factor: @spectrum, addend: started.spectrum }
  sum = Number.of(rounded(@shape, other.pieces, steps, edit space))
  expected = @span.residue.times(other.residue).plus(started.a.residue.times(started.b.residue))
  if sum.residue == expected { return sum }
  @times(other, edit space).plus(multiply(started.a, started.b, edit space))
}

fn Factor.is_short(self, other: Span) -> Bool {
  min(@span.pieces.size, other.pieces.size) <= max_short
}

fn Factor.times_modulo(self, other: Span, edit space: [Cell]) -> Number {
  @checked_product(other, @span.residue.times(other.residue), edit space, (edit _) => {})
}

// Multiplies modulo base^size + 1, and lets `adjust` change the pieces. The result has to have the
// expected residue.
fn Factor.checked_product(
  self,
  other: Span,
  expected: Residue,
  edit space: [Cell],
  adjust: fn(edit [Piece]),
) -> Number {
  if not @spectrum.is_empty() {
    var proposed = rounded(@shape, other.pieces, Steps { factor: @spectrum }, edit space)
    adjust(edit proposed)
    product = Number.of(proposed)
    if product.residue == expected { return product }
  }

  var redone = cautious_product(@shape, @span.pieces, other.pieces, edit space)
  adjust(edit redone)
  product = Number.of(redone)
  if product.residue != expected { panic("a product has the wrong residue") }
  product
}

fn rounded(shape: Shape, list: [Piece], steps: Steps, edit space: [Cell]) -> List<Piece> {
  with_room(edit space, shape.cells(), (edit room) => {
    edit block = room[..shape.cells()]
    shape.transform(list, Steps { ..steps, goes_back: true }, edit block)
    pieces.from_coefficients(block, shape.scale())
  })
}

// Cuts each piece into two of three digits, which makes the rounding errors a million times
// smaller. That's enough for any pieces, up to several billion digits.
fn cautious_product(shape: Shape, a: [Piece], b: [Piece], edit space: [Cell]) -> List<Piece> {
  var total = List<Piece>.filled(shape.size(), 0.0)
  with_room(edit space, shape.cells(), (edit room) => {
    room.edit_split(shape.cells(), (edit spectrum, edit rest) => {
      for a_weight in [1, 1_000] {
        shape.transform(three_digits(a, a_weight), Steps {}, edit spectrum)
        for b_weight in [1, 1_000] {
          part = rounded(shape, three_digits(b, b_weight), Steps { factor: spectrum }, edit rest)
          pieces.wrap_around(edit total, pieces.add(edit total, part, a_weight * b_weight))
        }
      }
    })
  })

  total
}

// Returns each piece's units if the weight is 1, and otherwise its thousands.
fn three_digits(list: [Piece], weight: Int) -> List<Piece> {
  var parts = List<Piece>.filled(list.size, 0.0)
  parts.parallel_chunks(pieces.chunk_size, (start, edit chunk) => {
    copy_three_digits(list[start..start + chunk.size], weight, edit chunk)
  })

  parts
}

simd fn copy_three_digits(list: [Piece], weight: Int, edit parts: [Piece]) {
  require list.size == parts.size

  for i, piece in list {
    thousands = nearest(F64(piece), 0.001)
    parts[i] = F32(if weight == 1 { F64(piece) - 1_000.0 * thousands } else { thousands })
  }
}
