// Multiplies numbers of any size. Long ones go through a transform in floats, whose rounding errors
// stay far below a half for all but very long or very regular pieces. So the transform only
// proposes: every product is checked by its residue, and redone with smaller pieces if it's wrong.
//
// The transforms work in the `space` that's passed in, which saves clearing and mapping new memory
// each time. If that's too small, they allocate their own.
import ./cells { Cell, nearest }
import ./number { Number, Span }
import ./pieces { Piece, max_short }
import ./residue { Residue }
import ./transform { Shape, Steps }

// The rounding errors grow with how many products of pieces a column adds up. Beyond this many on
// average, one of them is likely to pass a half.
pub const max_column_height = 2_300_000

pub fn multiply(a: Span, b: Span, edit space: [Cell]) -> Number {
  claim result.residue == a.residue.times(b.residue)

  if a.pieces.size < b.pieces.size { return multiply(b, a, edit space) }
  if b.pieces.size <= max_short {
    return Number.checked(pieces.short_product(a.pieces, b.pieces), a.residue.times(b.residue))
  }

  shape = Shape.holding(product_size(a, b))
  with_factor(b, shape, edit space, (factor, edit rest) => factor.whole_product(a, edit rest))
}

// This leaves room for the carries of a sum of two products.
pub fn product_size(a: Span, b: Span) -> Int { a.pieces.size + b.pieces.size + 1 }

// Makes sure that the space has `size` cells. The system only maps those that get used.
pub fn make_room(edit space: List<Cell>, size: Int) {
  if space.size >= size { return }
  space = []
  space = List.filled(size, cells.zero)
}

inline fn with_room<R: Owned>(edit space: [Cell], size: Int, f: fn(edit [Cell]) -> R) -> R {
  var own = List.filled(if space.size < size { size } else { 0 }, cells.zero)
  f(edit if space.size < size { own[..] } else { space[..] })
}

// A number that several products share, and its spectrum, unless it's too short for a transform.
pub data Factor { span: Span, shape: Shape, spectrum: [Cell] }

pub fn suits_transform(span: Span) -> Bool { span.pieces.size > max_short }

pub fn column_height(a: Span, b: Span, shape: Shape) -> Int {
  a.pieces.size * b.pieces.size / shape.size()
}

// Passes the factor to `f`, along with the space that's left.
pub inline fn with_factor<R: Owned>(
  span: Span,
  shape: Shape,
  edit space: [Cell],
  f: fn(Factor, edit [Cell]) -> R,
) -> R {
  size = if suits_transform(span) { shape.cells() } else { 0 }
  with_room(edit space, size, (edit room) => room.edit_split(size, (edit spectrum, edit rest) => {
    if size > 0 { shape.transform(span.pieces, Steps {}, edit spectrum) }
    f(Factor { span, shape, spectrum }, edit rest)
  }))
}

// A product takes two transforms if a factor's spectrum is ready, and otherwise three. So leaving
// that spectrum unused only pays if the product needs a much smaller shape.
pub fn pays_to_start_afresh(needed: Shape, ready: Shape) -> Bool {
  3 * needed.size() < 2 * ready.size()
}

pub fn Factor.times(self, other: Span, edit space: [Cell]) -> Number {
  claim result.residue == @span.residue.times(other.residue)

  size = product_size(@span, other)
  if @spectrum.is_empty()
      or @is_short(other)
      or size > @shape.size()
      or pays_to_start_afresh(Shape.holding(size), @shape) {
    return multiply(@span, other, edit space)
  }

  @whole_product(other, edit space)
}

// Returns self * other - target * base^shift, which has to fit the shape with two pieces to spare.
// So the product may wrap around, and only needs half of the usual size. The residue confirms that.
pub fn Factor.excess(self, other: Span, target: Number, shift: Size, edit space: [Cell]) -> Number {
  claim result.residue == @span.residue.times(other.residue)
    .plus(target.residue.times(Residue(-1)).times_base_to(shift))

  if @is_short(other) {
    return multiply(@span, other, edit space).plus(target, -1, shift)
  }

  expected =
    @span.residue.times(other.residue).plus(target.residue.times(Residue(-1)).times_base_to(shift))
  @checked_product(other, @shape.size(), expected, edit space, (edit product) => {
    var done = 0
    while done < target.size() {
      (laps, start) = ((shift + done) / product.size, (shift + done) % product.size)
      part = target.pieces[done..].first_items(product.size - start)
      carry = pieces.add(edit product[start..], part, if laps % 2 == 0 { -1 } else { 1 })
      pieces.wrap_around(edit product, carry)
      done += part.size
    }
  })
}

// The product of a and b, which hasn't been transformed back yet.
pub data Started { a: Span, b: Span, spectrum: [Cell] }

pub fn Factor.start_product(self, other: Span, edit spectrum: [Cell]) {
  require not @spectrum.is_empty(), product_size(@span, other) <= @shape.size()

  @shape.transform(other.pieces, Steps { factor: @spectrum }, edit spectrum)
}

// Returns self * other, plus a product that was started in the same shape.
pub fn Factor.times_plus(self, other: Span, started: Started, edit space: [Cell]) -> Number {
  require not @spectrum.is_empty(), product_size(@span, other) <= @shape.size()
  claim result.residue
    == @span.residue.times(other.residue).plus(started.a.residue.times(started.b.residue))

  steps = Steps { factor: @spectrum, addend: started.spectrum }
  size = max(product_size(@span, other), product_size(started.a, started.b))
  sum = Number.of(rounded(@shape, other.pieces, steps, size, edit space))
  expected = @span.residue.times(other.residue).plus(started.a.residue.times(started.b.residue))
  if sum.residue == expected { return sum }
  @times(other, edit space).plus(multiply(started.a, started.b, edit space))
}

fn Factor.is_short(self, other: Span) -> Bool {
  min(@span.pieces.size, other.pieces.size) <= max_short
}

fn Factor.whole_product(self, other: Span, edit space: [Cell]) -> Number {
  expected = @span.residue.times(other.residue)
  @checked_product(other, product_size(@span, other), expected, edit space, (edit _) => {})
}

// How many of the factors have their pieces cut in two. Each cut doubles the work and makes the
// rounding errors smaller, so they're tried in this order.
type Method = uncut | one_cut | both_cut

// Finds the lowest `size` pieces of the product modulo base^shape.size() + 1, and lets `adjust`
// change them. It tries each method until the residue is right.
fn Factor.checked_product(
  self,
  other: Span,
  size: Int,
  expected: Residue,
  edit space: [Cell],
  adjust: fn(edit [Piece]),
) -> Number {
  claim result.residue == expected

  is_uncut_likely_wrong = column_height(@span, other, @shape) > max_column_height
  for method in Method.all {
    if method is :uncut and is_uncut_likely_wrong { continue }
    var proposed = match method {
      :uncut => rounded(@shape, other.pieces, Steps { factor: @spectrum }, size, edit space)
      :one_cut => with_one_cut(@shape, @spectrum, other.pieces, edit space)
      :both_cut => with_both_cut(@shape, @span.pieces, other.pieces, edit space)
    }

    adjust(edit proposed)
    product = Number.of(proposed)
    if product.residue == expected { return product }
  }

  panic("a product has the wrong residue")
}

fn rounded(
  shape: Shape,
  list: [Piece],
  steps: Steps,
  size: Int,
  edit space: [Cell],
) -> List<Piece> {
  with_room(edit space, shape.cells(), (edit room) => {
    edit block = room[..shape.cells()]
    shape.transform(list, Steps { ..steps, goes_back: true }, edit block)
    pieces.from_coefficients(block, shape.scale(), size)
  })
}

// Cutting a factor's pieces into two of three digits makes the errors a thousand times smaller.
fn with_one_cut(shape: Shape, spectrum: [Cell], list: [Piece], edit space: [Cell]) -> List<Piece> {
  by_cutting(
    list,
    half => rounded(shape, half, Steps { factor: spectrum }, shape.size(), edit space),
  )
}

// This is enough for any pieces, up to several billion digits.
fn with_both_cut(shape: Shape, a: [Piece], b: [Piece], edit space: [Cell]) -> List<Piece> {
  var spectrum = List.filled(shape.cells(), cells.zero)
  by_cutting(a, half => {
    shape.transform(half, Steps {}, edit spectrum)
    with_one_cut(shape, spectrum, b, edit space)
  })
}

fn by_cutting(list: [Piece], multiplied: fn([Piece]) -> List<Piece>) -> List<Piece> {
  var total = multiplied(three_digits(list, :units))
  thousands = multiplied(three_digits(list, :thousands))
  pieces.wrap_around(edit total, pieces.add(edit total, thousands, 1_000))
  total
}

// A piece is its units plus 1,000 times its thousands.
type Half = units | thousands

fn three_digits(list: [Piece], half: Half) -> List<Piece> {
  var parts = pieces.zeros(list.size)
  parts.parallel_chunks(pieces.chunk_size, (start, edit chunk) => {
    copy_three_digits(list[start..start + chunk.size], half, edit chunk)
  })

  parts
}

simd fn copy_three_digits(list: [Piece], half: Half, edit parts: [Piece]) {
  require list.size == parts.size

  for i, piece in list {
    thousands = nearest(F64(piece), 0.001)
    parts[i] =
      pieces.from_float(if half is :units { F64(piece) - 1_000.0 * thousands } else { thousands })
  }
}
