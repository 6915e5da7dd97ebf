// Arithmetic on signed numbers that are held as pieces in base 10^6, with the lowest first. A
// decimal base means that the result never has to be converted.
//
// A piece may be negative, and a little over half the base. That keeps a transform's rounding
// errors small, and stops a carry after two pieces, so that a whole row is carried at once. A
// number has several forms, but its sign is always that of its highest piece that isn't zero.
part proofs/pieces

import parallel
import ./cells { Cell, Row, lanes, nearest }
import ./exact { magnitude, sign_of, ten_to }

pub type Piece = i32 where -max_piece <= it <= max_piece

pub const digits_per_piece = 6
pub const base = 1_000_000
pub const max_piece = 510_000

// A column can add up this many products of two pieces, and a carry. A float holds every whole
// number up to 2^53, so each such sum is exact.
pub const max_height = 30_000

claim max_height * max_piece * max_piece + (1 << 53) / base + 1 < 1 << 53

// The same goes for a column of `add` or `scale`.
claim base * max_piece + max_piece + (1 << 53) / base + 1 < 1 << 53

// How many pieces a core takes at a time.
pub const chunk_size = 1 << 14

pub spec fn value(pieces: [Piece]) -> Int {
  if pieces.is_empty() { 0 } else { pieces[0] + base * value(pieces[1..]) }
}

pub spec fn is_trimmed(pieces: [Piece]) -> Bool {
  pieces.is_empty() or pieces[pieces.size - 1] != 0
}

// Stores what `split` has kept. A guard here would stop the vectors, so a float that isn't a piece
// becomes a wrong one, which shows in the number's residue.
pub inline fn from_float(kept: F64) -> Piece { i32(kept.to_int_clamped(-max_piece, max_piece)) }

// Returns the carry and the piece that a whole number below 2^53 splits into.
pub inline fn split(column: F64) -> (F64, F64) {
  carry = nearest(column, 1.0 / F64(base))
  (carry, carry.mul_add(-F64(base), column))
}

pub fn zeros(size: Int) -> List<Piece> { List.filled(size, 0) }

// Leaves out the zeros at the top.
pub fn significant(pieces: [Piece]) -> [Piece] {
  claim result.size <= pieces.size and result == pieces[..result.size]
  claim is_trimmed(result) and value(result) == value(pieces)

  size = (pieces.find_last_where(piece => piece != 0) else -1) + 1
  proof zeros_are_zero(pieces[size..])
  pieces[..size]
}

pub fn sign(pieces: [Piece]) -> Int {
  claim result == sign_of(value(pieces))

  trimmed = significant(pieces)
  Int(trimmed.last() else 0).sign()
}

// Returns the sign of |a| - |b|.
pub fn compare_magnitudes(a: [Piece], b: [Piece]) -> Int {
  claim result == sign_of(magnitude(value(a)) - magnitude(value(b)))

  (a_sign, b_sign) = (sign(a), sign(b))
  var difference = 0
  for i in reverse 0..max(a.size, b.size) {
    invariant difference == a_sign * upper(a, i) - b_sign * upper(b, i)

    proof upper_step(a, i)
    proof upper_step(b, i)
    difference = difference * base + a_sign * (a.get(i) else 0) - b_sign * (b.get(i) else 0)
    if difference.abs() > 1 {
      proof uppers_decide(a, b, i, difference)
      break
    }
  }

  difference.sign()
}

// Adds `carry` to the lowest piece. Like the functions below, it returns what's carried out.
pub fn ripple(edit pieces: [Piece], take carry: F64) -> F64 {
  for edit piece in pieces {
    sum = F64(piece) + carry
    if sum.abs() <= F64(max_piece) {
      piece = from_float(sum)
      return 0.0
    }

    (above, kept) = split(sum)
    (carry, piece) = (above, from_float(kept))
  }

  carry
}

// Modulo base^size + 1, what's carried out comes back in with its sign changed.
pub fn wrap_around(edit pieces: [Piece], take carry: F64) {
  while carry != 0.0 { carry = ripple(edit pieces, -carry) }
}

// Lets each core work on chunks as if nothing were carried into them, and then passes the carries.
inline fn by_chunks(edit pieces: [Piece], work: pure fn(Int, edit [Piece]) -> F64) -> F64 {
  if pieces.size < 2 * chunk_size { return work(0, edit pieces) }

  var carries = List.filled(pieces.size.ceil_div(chunk_size), 0.0)
  parallel.each_index(carries.size, i => {
    edit chunk = pieces.chunk_up_to(i, chunk_size)
    carries[i] = work(i * chunk_size, edit chunk)
  })

  pass_on(edit pieces, carries, chunk_size)
}

fn pass_on(edit pieces: [Piece], carries: [F64], size: Size) -> F64 {
  var carry = 0.0
  for i, own in carries {
    carry = own + ripple(edit pieces.chunk_up_to(i, size), carry)
  }

  carry
}

// What the row before has carried, in each of the two steps.
data Carries { first: Row = [0.0; lanes], second: Row = [0.0; lanes] }

inline fn moved_up(before: Row, row: Row) -> Row {
  [before[7], row[0], row[1], row[2], row[3], row[4], row[5], row[6]]
}

// Turns the next row of columns, which are whole numbers below 2^53, into pieces.
inline fn Carries.write(edit self, columns: Row, edit pieces: [Piece]) {
  require pieces.size == lanes

  var first = [0.0; lanes], second = [0.0; lanes], kept = [0.0; lanes]
  for k in 0..lanes { (first[k], kept[k]) = split(columns[k]) }
  first_in = moved_up(@first, first)
  for k in 0..lanes { (second[k], kept[k]) = split(kept[k] + first_in[k]) }
  second_in = moved_up(@second, second)
  for k in 0..lanes { pieces[k] = from_float(kept[k] + second_in[k]) }
  (@first, @second) = (first, second)
}

inline fn Carries.out(self) -> F64 { @first[lanes - 1] + @second[lanes - 1] }

// Sets each piece to `column(piece, its index)`, and carries.
inline fn rewrite(edit pieces: [Piece], column: fn(Piece, Int) -> F64) -> F64 {
  var carries = Carries {}
  for i in 0..pieces.size / lanes {
    edit part = pieces.chunk(i, lanes)
    var columns = [0.0; lanes]
    for k in 0..lanes { columns[k] = column(part[k], i * lanes + k) }
    carries.write(columns, edit part)
  }

  var carry = carries.out()
  for i in pieces.size / lanes * lanes..pieces.size {
    (above, kept) = split(column(pieces[i], i) + carry)
    (carry, pieces[i]) = (above, from_float(kept))
  }

  carry
}

// Adds factor * addend. The factor is at most a million in magnitude.
pub fn add(edit total: [Piece], addend: [Piece], factor: Int) -> F64 {
  require addend.size <= total.size, factor.abs() <= base

  carry = by_chunks(edit total[..addend.size], (start, edit chunk) => {
    add_chunk(edit chunk, addend[start..start + chunk.size], F64(factor))
  })

  ripple(edit total[addend.size..], carry)
}

simd fn add_chunk(edit total: [Piece], addend: [Piece], factor: F64) -> F64 {
  require addend.size == total.size

  rewrite(edit total, (piece, i) => F64(addend[i]).mul_add(factor, F64(piece)))
}

pub fn scale(edit pieces: [Piece], factor: Int) -> F64 {
  require factor.abs() <= base

  by_chunks(edit pieces, (_, edit chunk) => scale_chunk(edit chunk, F64(factor)))
}

simd fn scale_chunk(edit pieces: [Piece], factor: F64) -> F64 {
  rewrite(edit pieces, (piece, _) => F64(piece) * factor)
}

// Rounds the coefficients that a transform has left, and returns their pieces modulo
// base^(2 * half) + 1. If only the lowest `size` aren't zero, it may leave out the others.
pub fn from_coefficients(block: [Cell], scale: F64, size: Int) -> List<Piece> {
  half = lanes * block.size
  var pieces = zeros(size.clamp(half, 2 * half).round_up(lanes))
  paired = pieces.size - half
  carry = pieces.edit_split(half, (edit low, edit high) => {
    (inner, top) = round_pairs(block[..paired / lanes], scale, edit low[..paired], edit high)
    middle = by_chunks(edit low[paired..], (start, edit chunk) => {
      round_reals(block[(paired + start) / lanes..], scale, edit chunk)
    })

    top + ripple(edit high, middle + ripple(edit low[paired..], inner))
  })

  wrap_around(edit pieces, carry)
  pieces
}

simd fn round_reals(block: [Cell], scale: F64, edit pieces: [Piece]) -> F64 {
  var carries = Carries {}
  for i, cell in block[..pieces.size / lanes] {
    rounded = cells.by_lane(k => (nearest(cell.re[k], scale), 0.0))
    carries.write(rounded.re, edit pieces.chunk(i, lanes))
  }

  carries.out()
}

// The real and the imaginary parts are done together, so that the cells are only fetched once.
fn round_pairs(block: [Cell], scale: F64, edit low: [Piece], edit high: [Piece]) -> (F64, F64) {
  if low.size < 2 * chunk_size { return round_chunks(block, scale, edit low, edit high) }

  size = chunk_size / 4
  count = low.size.ceil_div(size)
  var low_carries = List.filled(count, 0.0), high_carries = List.filled(count, 0.0)
  parallel.each_index(count, i => {
    (low_carries[i], high_carries[i]) = round_chunks(
      block.chunk_up_to(i, size / lanes),
      scale,
      edit low.chunk_up_to(i, size),
      edit high.chunk_up_to(i, size),
    )
  })

  (pass_on(edit low, low_carries, size), pass_on(edit high, high_carries, size))
}

simd fn round_chunks(
  block: [Cell],
  scale: F64,
  edit low: [Piece],
  edit high: [Piece],
) -> (F64, F64) {
  require low.size == lanes * block.size, high.size == low.size

  var low_carries = Carries {}, high_carries = Carries {}
  for i, cell in block {
    rounded = cells.by_lane(k => (nearest(cell.re[k], scale), nearest(cell.im[k], scale)))
    low_carries.write(rounded.re, edit low.chunk(i, lanes))
    high_carries.write(rounded.im, edit high.chunk(i, lanes))
  }

  (low_carries.out(), high_carries.out())
}

// Up to this many pieces, long multiplication is quicker than a transform.
pub const max_short = 40

claim max_short <= max_height

// How many columns are summed at once, and how many are prepared at once.
const group = 4 * lanes
const stretch = 4 * group

// Long multiplication, whose columns fit `max_height`. The product may have zeros at the top.
pub fn short_product(long: [Piece], short: [Piece]) -> List<Piece> {
  require short.size <= max_short

  var product = zeros((long.size + short.size + 1).round_up(group))
  carry =
    by_chunks(edit product, (start, edit chunk) => sum_columns(long, short, start, edit chunk))
  if carry != 0.0 { panic("a product has more pieces than its factors") }
  product
}

simd fn sum_columns(long: [Piece], short: [Piece], start: Int, edit product: [Piece]) -> F64 {
  require short.size <= max_short

  var carries = Carries {}, window = [0.0; max_short + stretch]
  for at in 0..product.size by stretch {
    // The window holds the part of `long` that reaches these columns, and zeros beyond its ends.
    first = start + at - max_short
    (low, high) = ((-first).clamp(0, window.size), (long.size - first).clamp(0, window.size))
    if high < window.size { window.fill(0.0) }
    for i in low..high { window[i] = F64(long[first + i]) }

    for offset in 0..min(stretch, product.size - at) by group {
      var sums = [[0.0; lanes]; 4]
      for i, piece in short {
        part = window[offset + max_short - i..][..group]
        for j in 0..4 {
          for k in 0..lanes {
            sums[j][k] = part[lanes * j + k].mul_add(F64(piece), sums[j][k])
          }
        }
      }

      edit done = product[at + offset..][..group]
      for j in 0..4 { carries.write(sums[j], edit done.chunk(j, lanes)) }
    }
  }

  carries.out()
}
