// Vectors of complex numbers, and the roots of unity that a transform multiplies them by. Angles
// are in turns, so that they're exact binary fractions.
import math

pub const lanes = 8
pub type Row = [F64; lanes]
pub data Cell { re: Row, im: Row }

pub const zero = Cell { re: [0.0; lanes], im: [0.0; lanes] }

// 1.5 * 2^52. Adding it to a number below 2^51 leaves no room for a fraction, and so rounds it.
const rounder = 6_755_399_441_055_744.0

// Returns the whole number that's nearest to x * scale, which must be below 2^51.
pub inline fn nearest(x: F64, scale: F64) -> F64 { x.mul_add(scale, rounder) - rounder }

// Returns the cell that has the given number in each lane.
pub inline fn by_lane(number: fn(Int) -> (F64, F64)) -> Cell {
  var re = [0.0; lanes], im = [0.0; lanes]
  for k in 0..lanes { (re[k], im[k]) = number(k) }
  Cell { re, im }
}

// Returns one lane's number in every lane.
pub inline fn Cell.spread(self, lane: Int) -> Cell {
  Cell { re: [@re[lane]; lanes], im: [@im[lane]; lanes] }
}

pub inline fn Cell.plus(self, b: Cell) -> Cell {
  by_lane(k => (@re[k] + b.re[k], @im[k] + b.im[k]))
}

pub inline fn Cell.minus(self, b: Cell) -> Cell {
  by_lane(k => (@re[k] - b.re[k], @im[k] - b.im[k]))
}

// Returns self + i * b.
pub inline fn Cell.plus_turned(self, b: Cell) -> Cell {
  by_lane(k => (@re[k] - b.im[k], @im[k] + b.re[k]))
}

// Returns self - i * b.
pub inline fn Cell.minus_turned(self, b: Cell) -> Cell {
  by_lane(k => (@re[k] + b.im[k], @im[k] - b.re[k]))
}

pub inline fn Cell.plus_scaled(self, b: Cell, scale: F64) -> Cell {
  by_lane(k => (b.re[k].mul_add(scale, @re[k]), b.im[k].mul_add(scale, @im[k])))
}

pub inline fn Cell.times(self, b: Cell) -> Cell {
  by_lane(
    k => ((-@im[k]).mul_add(b.im[k], @re[k] * b.re[k]), @im[k].mul_add(b.re[k], @re[k] * b.im[k]))
  )
}

// Divides by a root of unity.
pub inline fn Cell.over(self, root: Cell) -> Cell {
  by_lane(
    k => (
      @im[k].mul_add(root.im[k], @re[k] * root.re[k]),
      (-@re[k]).mul_add(root.im[k], @im[k] * root.re[k]),
    )
  )
}

// Returns self + a * b.
pub inline fn Cell.plus_product(self, a: Cell, b: Cell) -> Cell {
  by_lane(
    k => (
      (-a.im[k]).mul_add(b.im[k], a.re[k].mul_add(b.re[k], @re[k])),
      a.im[k].mul_add(b.re[k], a.re[k].mul_add(b.im[k], @im[k])),
    )
  )
}

// Returns self + a * b and self - a * b.
pub inline fn Cell.butterfly(self, a: Cell, b: Cell) -> (Cell, Cell) {
  sum = @plus_product(a, b)
  (sum, by_lane(k => (@re[k].mul_add(2.0, -sum.re[k]), @im[k].mul_add(2.0, -sum.im[k]))))
}

// Swaps the cells with the lanes.
pub inline fn transposed(square: [Cell; lanes]) -> [Cell; lanes] {
  (re, im) = (transposed_rows(i => square[i].re), transposed_rows(i => square[i].im))
  var swapped = [zero; lanes]
  for i in 0..lanes { swapped[i] = Cell { re: re[i], im: im[i] } }
  swapped
}

inline fn transposed_rows(row: fn(Int) -> Row) -> [Row; lanes] {
  var rows = [[0.0; lanes]; lanes], swapped = [[0.0; lanes]; lanes]
  for i in 0..lanes { rows[i] = row(i) }
  for i in 0..lanes {
    for k in 0..lanes { swapped[i][k] = rows[k][i] }
  }

  swapped
}

const steps = 64

// Lane k of entry j is the point at j * k / 512 of a turn.
const coarse_powers: List<Cell> = List.filled_by(steps + 1, j => by_lane(k => point(j * k)))

// Returns the point at `step` 512ths of a turn. A small angle is rounded least, so the others are
// found by symmetry.
fn point(step: Int) -> (F64, F64) {
  if step <= 64 {
    return ((F64(step) * math.pi / 256.0).cos(), (F64(step) * math.pi / 256.0).sin())
  }

  if step <= 128 {
    (x, y) = point(128 - step)
    return (y, x)
  }

  (x, y) = point(step - 128)
  (-y, x)
}

// Lane k is the point at k * eighths / 64 of a turn.
pub inline fn fixed_powers(eighths: Int) -> Cell { coarse_powers[8 * eighths] }

// Returns the powers 0 to 7 of the eighth root of the point at `angle`, which is from 0 to 1. The
// table gives a nearby angle's, and a short series turns them the rest of the way.
pub inline fn root_powers(angle: F64) -> Cell {
  step = (angle * F64(steps) + 0.5).to_int(0, steps) else panic("an angle is at most one turn")
  near = coarse_powers[step]
  rest = (angle - F64(step) / F64(steps)) * (math.tau / 8.0)
  exponents = [0.0, 1.0, 2.0, 3.0, 4.0, 5.0, 6.0, 7.0]
  nudge = by_lane(k => {
    x = rest * exponents[k]
    s = x * x
    cosine = s.mul_add(1.0 / 40_320.0, -1.0 / 720.0).mul_add(s, 1.0 / 24.0).mul_add(s, -0.5)
    sine = s.mul_add(-1.0 / 5_040.0, 1.0 / 120.0).mul_add(s, -1.0 / 6.0)
    (cosine * s, (sine * s).mul_add(x, x))
  })

  near.plus(near.times(nudge))
}
