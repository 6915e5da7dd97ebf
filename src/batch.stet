// Sums 32 short runs of terms side by side, one in each lane. Their numbers are too small to fill
// a vector by themselves, but their trees all have the same shape.
import ./cells { Row, lanes }
import ./leaf_check { LeafCheck }
import ./merging { Run }
import ./number { Number }
import ./pieces { base, max_height, max_piece, split }
import ./polynomial { Polynomial }
import ./refusal
import ./series { Series }

pub const levels = 5
pub const width = 1 << levels

// A leaf's sum adds up two products in its columns, so each may only be half of the height.
const max_pieces = max_height / 2

// A lane evaluates a polynomial exactly up to this n. Horner's rule multiplies a piece by n, and
// adds a piece and a carry.
const max_exact_n = 1 << 32

claim max_piece * max_exact_n + max_piece + (1 << 53) / base + 1 < 1 << 53

// That has to cover every term of a series that isn't refused.
claim refusal.max_terms <= max_exact_n

type Lanes = [F64; width]
const zeros: Lanes = [0.0; width]

// A number in each lane, with the lowest piece first. There's always at least one.
type Numbers = List<Lanes>

data Runs { product: Numbers = [], sum: Numbers = [], denominator: Numbers = [] }

// The pieces of each of a polynomial's coefficients.
type Coefficients = List<List<F64>>

pub type Terms {
  numerator: Coefficients,
  denominator: Coefficients,
  weight: Coefficients,
  check: LeafCheck,
}

pub fn Terms.new(series: Series) -> Terms {
  Terms {
    numerator: coefficients(series.ratio.numerator),
    denominator: coefficients(series.ratio.denominator),
    weight: coefficients(series.weight),
    check: LeafCheck(series),
  }
}

fn coefficients(polynomial: Polynomial) -> Coefficients {
  polynomial.coefficients.map(c => Number.from_integer(c).pieces.map(piece => F64(piece)))
}

// Returns the runs from each bound up to the next, which start at term 1 or later. Their lengths
// may differ by one.
pub fn Terms.runs(self, bounds: [Int]) -> List<Run> {
  require bounds.size == width + 1, bounds[width] <= max_exact_n
  claim @check.passes(result)

  var starts = zeros, ends = zeros, longest = 1
  for k in 0..width {
    (starts[k], ends[k]) = (F64(bounds[k]), F64(bounds[k + 1]))
    longest = max(longest, bounds[k + 1] - bounds[k])
  }

  var runs = Runs {}, spare = List.filled(2 * u64(longest).bit_width() + 2, Runs {})
  Batch { terms: self, starts, ends, longest }.sum(0, longest, edit runs, edit spare)
  leaves = List.filled_by(width, k => Run {
    start: bounds[k],
    end: bounds[k + 1],
    product: in_lane(runs.product, k),
    sum: in_lane(runs.sum, k),
    denominator: in_lane(runs.denominator, k),
  })

  if not @check.passes(leaves) { panic("a leaf has the wrong residues") }
  leaves
}

fn in_lane(numbers: [Lanes], lane: Int) -> Number {
  require 0 <= lane < width

  Number.of(numbers.map(piece => pieces.from_float(piece[lane])))
}

type Batch { terms: read Terms, starts: Lanes, ends: Lanes, longest: Int }

// Sums each lane's terms from `start` up to `end`. Each level keeps its halves in two spare runs.
fn Batch.sum(self, start: Int, end: Int, edit runs: Runs, edit spare: [Runs]) {
  if end - start == 1 { return @single(start, edit runs, edit spare[0].sum) }

  middle = start + (end - start) / 2
  @sum(start, middle, edit spare[0], edit spare[2..])
  @sum(middle, end, edit spare[1], edit spare[2..])
  merge(spare[0], spare[1], edit runs)
}

simd fn Batch.single(self, offset: Int, edit runs: Runs, edit weight: Numbers) {
  var n = zeros
  for k in 0..width { n[k] = @starts[k] + F64(offset) }
  evaluate(@terms.numerator, n, edit runs.product)
  evaluate(@terms.denominator, n, edit runs.denominator)
  evaluate(@terms.weight, n, edit weight)

  // A lane that has run out of terms gets a ratio of 1 and a weight of 0, which change nothing.
  if offset == @longest - 1 {
    @replace_beyond_end(n, edit runs.product, 1.0)
    @replace_beyond_end(n, edit runs.denominator, 1.0)
    @replace_beyond_end(n, edit weight, 0.0)
  }

  multiply(runs.product, weight, edit runs.sum)
  carry(edit runs.sum)
}

inline fn Batch.replace_beyond_end(self, n: Lanes, edit numbers: [Lanes], value: F64) {
  for i, edit piece in numbers {
    replacement = if i == 0 { value } else { 0.0 }
    for k in 0..width {
      piece[k] = if n[k] < @ends[k] { piece[k] } else { replacement }
    }
  }
}

// Horner's rule.
inline fn evaluate(polynomial: Coefficients, n: Lanes, edit values: Numbers) {
  values.clear()
  values.push(zeros)
  for power, coefficient in reverse polynomial {
    for i, edit piece in values {
      addend = coefficient.get(i) else 0.0
      for k in 0..width { piece[k] = piece[k].mul_add(n[k], addend) }
    }

    for i in values.size..coefficient.size { values.push([coefficient[i]; width]) }
    if power < polynomial.size - 1 { carry(edit values) }
  }
}

simd fn merge(left: Runs, right: Runs, edit both: Runs) {
  multiply(left.product, right.product, edit both.product)
  multiply(left.denominator, right.denominator, edit both.denominator)
  multiply(left.sum, right.denominator, edit both.sum)
  add_product(left.product, right.sum, edit both.sum)
  carry(edit both.product)
  carry(edit both.denominator)
  carry(edit both.sum)
}

inline fn multiply(a: [Lanes], b: [Lanes], edit columns: Numbers) {
  columns.clear()
  add_product(a, b, edit columns)
}

simd fn add_product(a: [Lanes], b: [Lanes], edit columns: Numbers) {
  require min(a.size, b.size) <= max_pieces

  while columns.size < a.size + b.size - 1 { columns.push(zeros) }
  (short, long) = if a.size <= b.size { (a, b) } else { (b, a) }
  for i in 0..short.size - 3 by 4 { add_rows<4>(short[i..], long, edit columns[i..]) }
  done = short.size / 4 * 4
  if short.size - done == 3 { add_rows<3>(short[done..], long, edit columns[done..]) }
  if short.size - done == 2 { add_rows<2>(short[done..], long, edit columns[done..]) }
  if short.size - done == 1 { add_rows<1>(short[done..], long, edit columns[done..]) }
}

// Adds `count` rows of long multiplication at once, with their open columns kept in registers.
inline fn add_rows<count>(short: [Lanes], long: [Lanes], edit columns: [Lanes]) {
  require short.size >= count, columns.size >= long.size + count - 1

  for start in 0..width by 2 * lanes {
    var factors = [[0.0; lanes]; 2 * count], open = [[0.0; lanes]; 2 * count]
    for i in 0..2 * count { factors[i] = row(short[i / 2], start, i % 2) }
    for i in 2..2 * count { open[i] = row(columns[i / 2 - 1], start, i % 2) }
    for j, piece in long {
      for i in 2..2 * count { open[i - 2] = open[i] }
      for half in 0..2 {
        open[2 * count - 2 + half] = row(columns[j + count - 1], start, half)
      }

      for i in 0..2 * count {
        x = row(piece, start, i % 2)
        for k in 0..lanes { open[i][k] = factors[i][k].mul_add(x[k], open[i][k]) }
      }

      for half in 0..2 {
        for k in 0..lanes { columns[j][start + half * lanes + k] = open[half][k] }
      }
    }

    for i in 2..2 * count {
      for k in 0..lanes {
        columns[long.size + i / 2 - 1][start + i % 2 * lanes + k] = open[i][k]
      }
    }
  }
}

inline fn row(piece: Lanes, start: Int, half: Int) -> Row {
  var part = [0.0; lanes]
  for k in 0..lanes { part[k] = piece[start + half * lanes + k] }
  part
}

// Turns columns into pieces, as many as the longest lane needs.
inline fn carry(edit columns: Numbers) {
  var carries = zeros
  for edit column in columns {
    for k in 0..width { (carries[k], column[k]) = split(column[k] + carries[k]) }
  }

  while not are_zeros(carries) {
    var piece = zeros
    for k in 0..width { (carries[k], piece[k]) = split(carries[k]) }
    columns.push(piece)
  }

  while columns.size > 1 and are_zeros(columns[columns.size - 1]) { _ = columns.pop() }
}

inline fn are_zeros(piece: Lanes) -> Bool {
  var others: u32 = 0
  for k in 0..width {
    others |= if piece[k] != 0.0 { u32(1) << k } else { 0 }
  }

  others == 0
}
