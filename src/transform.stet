// Multiplies polynomials modulo x^size + 1, by a fast Fourier transform in floats. The result is
// only close to the true one, so the caller has to round it and check it.
//
// The upper half of the coefficients become imaginary parts, which leaves a complex polynomial
// modulo x^(size/2) - i. Any block of cells stands for a polynomial modulo x^n - w, where w is the
// point at the block's angle. A forward pass splits it into its remainders by x^(n/8) - r for the
// eight roots r of w, and a backward pass joins them again. The splitting stops at a run of up to 7
// coefficients, which are multiplied directly, so a size needn't be a power of two.
import parallel
import ./cells { Cell, Row, fixed_powers, lanes, root_powers, transposed, zero }
import ./pieces { Piece }

// These were found by timing, and count cells.
const min_parallel_cells = 1 << 12
const strip_cells = 1 << 9
const min_uncached_stride = 1 << 9
const prefetch_distance = 4

type Count = Int where 0 <= it < 1 << 48

// A transform of `run << levels` cells.
pub type Shape { run: Int, levels: Int } where 1 <= run <= 7 and 3 <= levels <= 40

// Returns the smallest shape that has at least `size` coefficients.
pub fn Shape.holding(size: Int) -> Shape {
  needed = max(size.ceil_div(2 * lanes), 1)
  var levels = 3
  while 7 << levels < needed { levels += 1 }
  Shape { run: needed.ceil_div(1 << levels), levels }
}

pub fn Shape.cells(self) -> Int { @run << @levels }

pub fn Shape.size(self) -> Int { 2 * lanes * @cells() }

// What a product's coefficients have to be multiplied by.
pub fn Shape.scale(self) -> F64 { 1.0 / F64(lanes << @levels) }

// What becomes of a spectrum. Each step is done on a block while it's still in a cache.
pub data Steps {
  factor: [Cell] = [],      // another spectrum to multiply it by, if any
  addend: [Cell] = [],      // a product of two spectra to add then, if any
  goes_back: Bool = false,  // whether it's turned back into coefficients
}

// Fills `block` with the coefficients' spectrum, and takes the steps. If those go back, coefficient
// j ends up as the jth real part, or beyond those as an imaginary part.
pub fn Shape.transform(self, coefficients: [Piece], steps: Steps, edit block: [Cell]) {
  require block.size == @cells(), coefficients.size <= @size()

  source = Source(coefficients, @size() / 2)
  job = Job { run: @run, steps }
  if @levels < 6 {
    source.load(edit block)
    job.descend(edit block, 0, first_angle)
  } else {
    job.by_eighths(:load(source), edit block, 0, first_angle)
  }
}

// The angle of i.
const first_angle = 0.25

// Coefficients that go on as zeros, and where the imaginary parts start among them.
type Source { coefficients: [Piece], last_row: Row, half: Count }

fn Source.new(coefficients: [Piece], half: Int) -> Source {
  var last_row = [0.0; lanes]
  for k, c in coefficients.last_items(coefficients.size % lanes) { last_row[k] = F64(c) }
  Source { coefficients, last_row, half }
}

inline fn Source.row(self, at: Size) -> Row {
  var row = [0.0; lanes]
  if at <= @coefficients.size - lanes {
    part = @coefficients[at..at + lanes]
    for k in 0..lanes { row[k] = F64(part[k]) }
  } else if at < @coefficients.size {
    row = @last_row
  }

  row
}

inline fn Source.cell(self, index: Size) -> Cell {
  Cell { re: @row(lanes * index), im: @row(lanes * index + @half) }
}

simd fn Source.load(self, edit block: [Cell]) {
  for i in 0..block.size { block[i] = @cell(i) }
}

type Job { run: Int, steps: Steps }

// Going depth first finishes each block while it's still in a cache. It starts at cell `start`.
fn Job.descend(self, edit block: [Cell], start: Int, angle: F64) {
  if block.size >= 64 * @run { return @by_eighths(:forward, edit block, start, angle) }
  if block.size == 8 * @run { return @finish(edit block, start, angle) }

  half = block.size / 2
  split_in_two(edit block[..half], edit block[half..], angle)
  @descend(edit block[..half], start, angle / 2.0)
  @descend(edit block[half..], start + half, (angle + 1.0) / 2.0)
  if @steps.goes_back { join_two(edit block[..half], edit block[half..], angle) }
}

fn Job.by_eighths(self, first: Pass, edit block: [Cell], start: Int, angle: F64) {
  first.run(edit block, angle)
  size = block.size / 8
  if block.size >= min_parallel_cells {
    block.parallel_chunks(size, (at, edit part) => {
      @descend(edit part, start + at, (angle + F64(at / size)) / 8.0)
    })
  } else {
    for i in 0..8 {
      @descend(edit block.chunk(i, size), start + i * size, (angle + F64(i)) / 8.0)
    }
  }

  if @steps.goes_back { Pass.backward.run(edit block, angle) }
}

simd fn split_in_two(edit low: [Cell], edit high: [Cell], angle: F64) {
  require low.size == high.size

  root = root_powers(angle).spread(4)
  for i in 0..low.size { (low[i], high[i]) = low[i].butterfly(high[i], root) }
}

simd fn join_two(edit low: [Cell], edit high: [Cell], angle: F64) {
  require low.size == high.size

  root = root_powers(angle).spread(4)
  for i in 0..low.size {
    (low[i], high[i]) = (low[i].plus(high[i]), low[i].minus(high[i]).over(root))
  }
}

// A pass over the eighths of a block. The first of a transform reads the coefficients as it goes.
type Pass = load(Source) | forward | backward

fn Pass.run(self, edit block: [Cell], angle: F64) {
  n = block.size / 8
  @run_in_strips(
    angle,
    edit block[..n],
    edit block[n..2 * n],
    edit block[2 * n..3 * n],
    edit block[3 * n..4 * n],
    edit block[4 * n..5 * n],
    edit block[5 * n..6 * n],
    edit block[6 * n..7 * n],
    edit block[7 * n..],
  )
}

// A core may only edit its own chunk of a slice, so each eighth has to be a slice of its own.
fn Pass.run_in_strips(
  self,
  angle: F64,
  edit a: [Cell],
  edit b: [Cell],
  edit c: [Cell],
  edit d: [Cell],
  edit e: [Cell],
  edit f: [Cell],
  edit g: [Cell],
  edit h: [Cell],
) {
  size = a.size
  if 8 * size < min_parallel_cells {
    return @run_strip(
      angle,
      0,
      size,
      edit a,
      edit b,
      edit c,
      edit d,
      edit e,
      edit f,
      edit g,
      edit h,
    )
  }

  n = min(size / 8, strip_cells)
  parallel.each_index(
    size / n,
    i => @run_strip(
      angle,
      i * n,
      size,
      edit a.chunk(i, n),
      edit b.chunk(i, n),
      edit c.chunk(i, n),
      edit d.chunk(i, n),
      edit e.chunk(i, n),
      edit f.chunk(i, n),
      edit g.chunk(i, n),
      edit h.chunk(i, n),
    ),
  )
}

simd fn Pass.run_strip(
  self,
  angle: F64,
  start: Count,
  stride: Count,
  edit a: [Cell],
  edit b: [Cell],
  edit c: [Cell],
  edit d: [Cell],
  edit e: [Cell],
  edit f: [Cell],
  edit g: [Cell],
  edit h: [Cell],
) {
  require b.size == a.size, c.size == a.size, d.size == a.size, e.size == a.size
  require f.size == a.size, g.size == a.size, h.size == a.size

  powers = root_powers(angle)
  for i in 0..a.size {
    if stride >= min_uncached_stride {
      ahead = i + prefetch_distance
      a.prefetch(ahead)
      b.prefetch(ahead)
      c.prefetch(ahead)
      d.prefetch(ahead)
      e.prefetch(ahead)
      f.prefetch(ahead)
      g.prefetch(ahead)
      h.prefetch(ahead)
    }

    x = match self {
      :load(source) => split(j => source.cell(start + i + j * stride), j => powers.spread(j))
      :forward => {
        y = [a[i], b[i], c[i], d[i], e[i], f[i], g[i], h[i]]
        split(j => y[j], j => powers.spread(j))
      }
      :backward => joined([a[i], b[i], c[i], d[i], e[i], f[i], g[i], h[i]], j => powers.spread(j))
    }

    (a[i], b[i], c[i], d[i], e[i], f[i], g[i], h[i]) =
      (x[0], x[1], x[2], x[3], x[4], x[5], x[6], x[7])
  }
}

const half_root_two = 0.5.sqrt()

// Evaluates the polynomial whose coefficients are x(0) to x(7) at the eight roots, given the powers
// of the first of them.
inline fn split(x: fn(Int) -> Cell, power: fn(Int) -> Cell) -> [Cell; 8] {
  (a0, b0) = x(0).butterfly(x(4), power(4))
  (a2, b2) = x(2).times(power(2)).butterfly(x(6), power(6))
  (a1, b1) = x(1).times(power(1)).butterfly(x(5), power(5))
  (a3, b3) = x(3).times(power(3)).butterfly(x(7), power(7))
  (even, odd, even_gap, odd_gap) = (a0.plus(a2), a1.plus(a3), a0.minus(a2), a1.minus(a3))
  (up, down) = (b0.plus_turned(b2), b0.minus_turned(b2))
  (left, right) = (b1.plus_turned(b3), b1.minus_turned(b3))
  (left_turned, right_turned) = (left.plus_turned(left), right.minus_turned(right))
  [
    even.plus(odd),
    up.plus_scaled(left_turned, half_root_two),
    even_gap.plus_turned(odd_gap),
    down.plus_scaled(right_turned, -half_root_two),
    even.minus(odd),
    up.plus_scaled(left_turned, -half_root_two),
    even_gap.minus_turned(odd_gap),
    down.plus_scaled(right_turned, half_root_two),
  ]
}

// Undoes `split`, but for a factor of 8.
inline fn joined(x: [Cell; 8], power: fn(Int) -> Cell) -> [Cell; 8] {
  (a0, a1, a2, a3) = (x[0].plus(x[4]), x[1].plus(x[5]), x[2].plus(x[6]), x[3].plus(x[7]))
  (b0, b1, b2, b3) = (x[0].minus(x[4]), x[1].minus(x[5]), x[2].minus(x[6]), x[3].minus(x[7]))
  (even, odd, even_gap, odd_gap) = (a0.plus(a2), a1.plus(a3), a0.minus(a2), a1.minus(a3))
  (up, down) = (b0.minus_turned(b2), b0.plus_turned(b2))
  (left, right) = (b1.minus_turned(b3), b1.plus_turned(b3))
  (left_turned, right_turned) = (left.minus_turned(left), right.plus_turned(right))
  [
    even.plus(odd),
    up.plus_scaled(left_turned, half_root_two).over(power(1)),
    even_gap.minus_turned(odd_gap).over(power(2)),
    down.plus_scaled(right_turned, -half_root_two).over(power(3)),
    even.minus(odd).over(power(4)),
    up.plus_scaled(left_turned, -half_root_two).over(power(5)),
    even_gap.plus_turned(odd_gap).over(power(6)),
    down.plus_scaled(right_turned, half_root_two).over(power(7)),
  ]
}

fn Job.finish(self, edit block: [Cell], start: Int, angle: F64) {
  match @run {
    1 => finish_runs<1>(@steps, edit block, start, angle)
    2 => finish_runs<2>(@steps, edit block, start, angle)
    3 => finish_runs<3>(@steps, edit block, start, angle)
    4 => finish_runs<4>(@steps, edit block, start, angle)
    5 => finish_runs<5>(@steps, edit block, start, angle)
    6 => finish_runs<6>(@steps, edit block, start, angle)
    else => finish_runs<7>(@steps, edit block, start, angle)
  }
}

// Does the last two passes on a block of eight runs, and the steps. Between the passes, cells and
// lanes are swapped, so that each lane holds a remainder of its own.
simd fn finish_runs<run>(steps: Steps, edit block: [Cell], start: Int, angle: F64) {
  require block.size == 8 * run

  (outer, inner) = (root_powers(angle), root_powers(angle / 8.0))
  var powers = [zero; 8]
  for j in 1..8 { powers[j] = fixed_powers(j).times(inner.spread(j)) }

  for i in 0..run {
    prefetch(steps.factor, start + 8 * i)
    x = transposed(split(j => block[i + run * j], j => outer.spread(j)))
    for j in 0..8 { block[i + run * j] = x[j] }
  }

  for i in 0..run {
    prefetch(steps.addend, start + 8 * i)
    x = split(j => block[place<run>(i + run * j)], j => powers[j])
    for j in 0..8 { block[place<run>(i + run * j)] = x[j] }
  }

  if not steps.factor.is_empty() {
    multiply_runs<run>(edit block, steps.factor[start..start + 8 * run], powers[1])
  }

  if not steps.addend.is_empty() {
    for i, cell in steps.addend[start..start + 8 * run] { block[i] = block[i].plus(cell) }
  }

  if not steps.goes_back { return }
  for i in 0..run {
    var x = [zero; 8]
    for j in 0..8 { x[j] = block[place<run>(i + run * j)] }
    y = joined(x, j => powers[j])
    for j in 0..8 { block[place<run>(i + run * j)] = y[j] }
  }

  for i in 0..run {
    var x = [zero; 8]
    for j in 0..8 { x[j] = block[i + run * j] }
    y = joined(transposed(x), j => outer.spread(j))
    for j in 0..8 { block[i + run * j] = y[j] }
  }
}

// Another spectrum is seldom in a cache, so eight of its cells are fetched while others are split.
inline fn prefetch(spectrum: [Cell], start: Int) {
  if spectrum.is_empty() { return }
  for i in 0..8 { spectrum.prefetch(start + i) }
}

// Where the swap leaves a coefficient.
inline fn place<run>(coefficient: Int) -> Int { (coefficient >> 3) + run * (coefficient & 7) }

// Multiplies each pair of runs as polynomials. The first are modulo x^run - root.
inline fn multiply_runs<run>(edit block: [Cell], factor: [Cell], root: Cell) {
  require block.size == 8 * run, factor.size == 8 * run

  for j in 0..8 {
    wrap = root.times(fixed_powers(8).spread(j))
    var x = [zero; run]
    for i in 0..run { x[i] = block[place<run>(run * j + i)] }

    // Each step multiplies x by the variable, so its last coefficient wraps around.
    var sum = [zero; run]
    first = factor[place<run>(run * j)]
    for i in 0..run { sum[i] = x[i].times(first) }
    for step in 1..run {
      x[run - step] = x[run - step].times(wrap)
      y = factor[place<run>(run * j + step)]
      for i in 0..run { sum[i] = sum[i].plus_product(x[(i + run - step) % run], y) }
    }

    for i in 0..run { block[place<run>(run * j + i)] = sum[i] }
  }
}
