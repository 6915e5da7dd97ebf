// A number's remainders by two primes. They're quick to find and to multiply, and a wrong product
// has one chance in 10^16 of having the right ones.
import parallel
import ./cells { nearest }
import ./pieces { Piece, base, chunk_size }

// These are below 2^27, so that floats can multiply two remainders. Each is twice a prime plus one,
// so the base's powers don't repeat for 67 million pieces, and those of the pair never do.
const first_prime = 134_217_323
const second_prime = 134_216_987

pub type Residue {
  first: Int where 0 <= it < first_prime,
  second: Int where 0 <= it < second_prime,
}

pub Residue is Equal

pub fn Residue.new(value: Int) -> Residue {
  Residue { first: value.floor_mod(first_prime), second: value.floor_mod(second_prime) }
}

pub fn Residue.plus(self, other: Residue) -> Residue {
  Residue {
    first: (@first + other.first) % first_prime,
    second: (@second + other.second) % second_prime,
  }
}

pub fn Residue.times(self, other: Residue) -> Residue {
  Residue {
    first: @first * other.first % first_prime,
    second: @second * other.second % second_prime,
  }
}

// Multiplies by base^count.
pub fn Residue.times_base_to(self, count: Size) -> Residue {
  var power = Residue(1)
  for bit in reverse 0..u64(count).bit_width() {
    power = power.times(power)
    if (count >> bit) & 1 == 1 { power = power.times(Residue(base)) }
  }

  @times(power)
}

pub fn of(pieces: [Piece]) -> Residue {
  if pieces.size < 2 * chunk_size { return of_chunk(pieces) }

  parts = parallel.filled_by(pieces.size.ceil_div(chunk_size), i => {
    of_chunk(pieces.chunk_up_to(i, chunk_size))
  })

  var total = Residue(0)
  for part in reverse parts { total = total.times(chunk_weight).plus(part) }
  total
}

const chunk_weight = Residue(1).times_base_to(chunk_size)

// Each lane sums every 16th piece. It has room for this many before it has to be reduced.
const width = 16
const rows_per_block = 64

// The powers of base^step, as the remainders that are nearest to zero.
fn weights(step: Size, count: Size) -> List<(F64, F64)> {
  List.filled_by(count, i => {
    power = Residue(1).times_base_to(step * i)
    (reduced(F64(power.first), first_prime), reduced(F64(power.second), second_prime))
  })
}

const row_weights = weights(width, rows_per_block + 1)
const first_lane_weights = weights(1, width).map(pair => pair.0)
const second_lane_weights = weights(1, width).map(pair => pair.1)

inline fn reduced(x: F64, prime: Int) -> F64 {
  nearest(x, 1.0 / F64(prime)).mul_add(-F64(prime), x)
}

// Residues side by side, one in each lane, as the remainders that are nearest to zero.
pub type Residues<count> { first: [F64; count], second: [F64; count] }

pub inline fn Residues.filled_by(residue: fn(Int) -> Residue) -> Residues<count> {
  var first = [0.0; count], second = [0.0; count]
  for k in 0..count {
    each = residue(k)
    first[k] = reduced(F64(each.first), first_prime)
    second[k] = reduced(F64(each.second), second_prime)
  }

  Residues { first, second }
}

pub inline fn Residues.times_plus(
  self,
  factor: Residues<count>,
  addend: Residues<count>,
) -> Residues<count> {
  var first = [0.0; count], second = [0.0; count]
  for k in 0..count {
    first[k] = reduced(@first[k].mul_add(factor.first[k], addend.first[k]), first_prime)
    second[k] = reduced(@second[k].mul_add(factor.second[k], addend.second[k]), second_prime)
  }

  Residues { first, second }
}

pub fn Residues.in_lane(self, lane: Int) -> Residue {
  Residue {
    first: (@first[lane].to_int() else panic("it's reduced")).floor_mod(first_prime),
    second: (@second[lane].to_int() else panic("it's reduced")).floor_mod(second_prime),
  }
}

data Sums { first: [F64; width], second: [F64; width] }

inline fn Sums.add(edit self, row: [Piece], weight: (F64, F64)) {
  require row.size == width

  for k in 0..width {
    @first[k] = F64(row[k]).mul_add(weight.0, @first[k])
    @second[k] = F64(row[k]).mul_add(weight.1, @second[k])
  }
}

inline fn Sums.multiply(edit self, weight: fn(Int) -> (F64, F64)) {
  for k in 0..width {
    (first, second) = weight(k)
    @first[k] = reduced(reduced(@first[k], first_prime) * first, first_prime)
    @second[k] = reduced(reduced(@second[k], second_prime) * second, second_prime)
  }
}

simd fn of_chunk(pieces: [Piece]) -> Residue {
  rows = pieces.size / width
  var last_row: [Piece; width] = [0; width]
  last_row[..pieces.size % width].copy_from(pieces[rows * width..])

  var sums = Sums { first: [0.0; width], second: [0.0; width] }
  sums.add(last_row, row_weights[rows % rows_per_block])
  for block in reverse 0..=rows / rows_per_block {
    start = block * rows_per_block
    for i in 0..min(rows_per_block, rows - start) {
      sums.add(pieces.chunk(start + i, width), row_weights[i])
    }

    if block > 0 { sums.multiply(_ => row_weights[rows_per_block]) }
  }

  sums.multiply(k => (first_lane_weights[k], second_lane_weights[k]))
  Residue {
    first: total(sums.first).floor_mod(first_prime),
    second: total(sums.second).floor_mod(second_prime),
  }
}

inline fn total(sums: [F64; width]) -> Int {
  var quarters = [0.0; 4]
  for k in 0..4 {
    quarters[k] = (sums[k] + sums[k + 8]) + (sums[k + 4] + sums[k + 12])
  }

  ((quarters[0] + quarters[1]) + (quarters[2] + quarters[3])).to_int() else panic("it's reduced")
}
