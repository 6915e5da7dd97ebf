// Multiplies two polynomials modulo a prime, by a number-theoretic transform.
//
// A block of coefficients stands for a polynomial modulo x^size - w^2. A forward pass splits it
// into its remainders by x^half - w and x^half + w, where w is `roots[block]`, and those halves are
// the blocks 2 * block and 2 * block + 1 of the next level. The splitting stops at one vector,
// where the remainders are multiplied directly, so no pass has to shuffle lanes.
import ./modular { Modulus, Row, lanes }

// Each prime is one more than a multiple of 2^32, so it has roots of unity of that order.
const max_levels = 32

// Blocks of up to this many rows fit in the fastest cache, and are finished level by level.
const cached_rows = 256

pub type Field {
  pub readonly modulus: Modulus,
  prime: Int,
  unit_roots: List<F64>,  // The root at i has order 2^(i + 2).
  inverse_unit_roots: List<F64>,
}

// `non_square` is any number that has no square root modulo the prime.
pub fn Field.new(prime: Int, non_square: Int) -> Field {
  Field {
    modulus: Modulus(prime),
    prime,
    unit_roots: unit_roots(prime, non_square),
    inverse_unit_roots: unit_roots(prime, modular.inverse(non_square, prime)),
  }
}

fn unit_roots(prime: Int, non_square: Int) -> List<F64> {
  List.filled_by(max_levels - 1, i => {
    Modulus(prime).reduce(F64(modular.power(non_square, (prime - 1) >> (i + 2), prime)))
  })
}

// Replaces `a` with its cyclic convolution with `b`, from 0 to p - 1, and uses `b` up. The inputs
// may be at most 2p in magnitude.
pub fn Field.convolve(self, edit a: [Row], edit b: [Row]) {
  require a.size == b.size, a.size.is_power_of_two(), a.size >= 4

  plan = Plan {
    modulus: @modulus,
    roots: block_roots(@modulus, @unit_roots, a.size / 2),
    inverse_roots: block_roots(@modulus, @inverse_unit_roots, a.size / 2),
  }

  // The other passes do two levels each, so an odd level is done here. Its root is 1.
  if a.size.trailing_zeros() % 2 == 1 {
    half = a.size / 2
    add_and_subtract(@modulus, edit a[..half], edit a[half..])
    add_and_subtract(@modulus, edit b[..half], edit b[half..])
    plan.convolve_block(edit a[..half], edit b[..half], 0)
    plan.convolve_block(edit a[half..], edit b[half..], 1)
    add_and_subtract(@modulus, edit a[..half], edit a[half..])
  } else {
    plan.convolve_block(edit a, edit b, 0)
  }

  // Each level of the inverse has doubled the values.
  scale(@modulus, edit a, @modulus.reduce(F64(@prime - (@prime - 1) / a.size)))
}

// The roots are in bit-reversed order, so one table serves every level. Each is at most p/2.
type Plan { modulus: Modulus, roots: List<F64>, inverse_roots: List<F64> }

fn block_roots(modulus: Modulus, steps: [F64], count: Size) -> List<F64> {
  var roots = List.filled(count, 1.0)
  for level in 0..count.trailing_zeros() {
    done = 1 << level
    multiply_each(modulus, roots[..done], steps[level], edit roots[done..2 * done])
  }

  roots
}

simd fn multiply_each(modulus: Modulus, values: [F64], factor: F64, edit products: [F64]) {
  require values.size == products.size

  for i, value in values {
    products[i] = modulus.reduce(modulus.multiply(value, factor))
  }
}

simd fn add_and_subtract(modulus: Modulus, edit low: [Row], edit high: [Row]) {
  require low.size == high.size

  for i in 0..low.size {
    var x = low[i], y = high[i]
    for k in 0..lanes {
      (x[k], y[k]) = (modulus.reduce(x[k] + y[k]), modulus.reduce(x[k] - y[k]))
    }

    (low[i], high[i]) = (x, y)
  }
}

simd fn scale(modulus: Modulus, edit rows: [Row], factor: F64) {
  for edit row in rows {
    for k in 0..lanes {
      row[k] = modulus.nonnegative(modulus.multiply(row[k], factor))
    }
  }
}

// Going depth first finishes each block while it's still in a cache. Its size is a power of 4.
fn Plan.convolve_block(self, edit a: [Row], edit b: [Row], block: Int) {
  @forward(edit a, a.size, block)
  @forward(edit b, b.size, block)
  quarter = a.size / 4
  if quarter > cached_rows {
    for i in 0..4 {
      @convolve_block(edit a.chunk(i, quarter), edit b.chunk(i, quarter), 4 * block + i)
    }
  } else {
    @convolve_by_levels(edit a, edit b, quarter, 4 * block)
  }

  @backward(edit a, a.size, block)
}

// Convolves each block of `block_size` rows.
fn Plan.convolve_by_levels(self, edit a: [Row], edit b: [Row], block_size: Int, first_block: Int) {
  if block_size == 1 { return @multiply_rows(edit a, b, first_block) }
  @forward(edit a, block_size, first_block)
  @forward(edit b, block_size, first_block)
  @convolve_by_levels(edit a, edit b, block_size / 4, 4 * first_block)
  @backward(edit a, block_size, first_block)
}

// Splits each block into four. The values are at most 2p, before and after.
simd fn Plan.forward(self, edit rows: [Row], block_size: Int, first_block: Int) {
  modulus = @modulus
  quarter = block_size / 4
  for index in 0..rows.size / block_size {
    block = first_block + index
    (outer, left, right) = (@roots[block], @roots[2 * block], @roots[2 * block + 1])
    edit part = rows.chunk(index, block_size)
    for i in 0..quarter {
      var a = part[i], b = part[i + quarter], c = part[i + 2 * quarter], d = part[i + 3 * quarter]
      for k in 0..lanes {
        reduced = modulus.reduce(a[k])
        (c_turned, d_turned) = (modulus.multiply(c[k], outer), modulus.multiply(d[k], outer))
        (sum, difference) = (reduced + c_turned, reduced - c_turned)
        left_turned = modulus.multiply(b[k] + d_turned, left)
        right_turned = modulus.multiply(b[k] - d_turned, right)
        (a[k], b[k]) = (sum + left_turned, sum - left_turned)
        (c[k], d[k]) = (difference + right_turned, difference - right_turned)
      }

      (part[i], part[i + quarter], part[i + 2 * quarter], part[i + 3 * quarter]) = (a, b, c, d)
    }
  }
}

// Undoes `forward`, but for a factor of 4. The values are at most 1.5p, before and after.
simd fn Plan.backward(self, edit rows: [Row], block_size: Int, first_block: Int) {
  modulus = @modulus
  quarter = block_size / 4
  for index in 0..rows.size / block_size {
    block = first_block + index
    outer = @inverse_roots[block]
    (left, right) = (@inverse_roots[2 * block], @inverse_roots[2 * block + 1])
    edit part = rows.chunk(index, block_size)
    for i in 0..quarter {
      var a = part[i], b = part[i + quarter], c = part[i + 2 * quarter], d = part[i + 3 * quarter]
      for k in 0..lanes {
        (left_sum, right_sum) = (a[k] + b[k], c[k] + d[k])
        left_turned = modulus.multiply(a[k] - b[k], left)
        right_turned = modulus.multiply(c[k] - d[k], right)
        a[k] = modulus.reduce(left_sum + right_sum)
        b[k] = left_turned + right_turned
        c[k] = modulus.multiply(left_sum - right_sum, outer)
        d[k] = modulus.multiply(left_turned - right_turned, outer)
      }

      (part[i], part[i + quarter], part[i + 2 * quarter], part[i + 3 * quarter]) = (a, b, c, d)
    }
  }
}

// Multiplies each pair of rows as polynomials modulo x^lanes - w, and leaves at most p/2.
simd fn Plan.multiply_rows(self, edit a: [Row], b: [Row], first_block: Int) {
  require a.size == b.size

  modulus = @modulus
  for index in 0..a.size {
    block = first_block + index
    wrap = if block & 1 == 0 { @roots[block >> 1] } else { -@roots[block >> 1] }
    var x = copy a[index], wrapped = [0.0; lanes], sum = [0.0; lanes]
    y = b[index]
    for k in 0..lanes {
      x[k] = modulus.reduce(x[k])
      wrapped[k] = modulus.multiply(y[k], wrap)
    }

    y1 = [wrapped[3], y[0], y[1], y[2]]
    y2 = [wrapped[2], wrapped[3], y[0], y[1]]
    y3 = [wrapped[1], wrapped[2], wrapped[3], y[0]]
    for k in 0..lanes {
      low = modulus.multiply(x[0], y[k]) + modulus.multiply(x[1], y1[k])
      high = modulus.multiply(x[2], y2[k]) + modulus.multiply(x[3], y3[k])
      sum[k] = modulus.reduce(low + high)
    }

    a[index] = sum
  }
}
