// Divides runs by their common factor, which makes every later merge smaller and keeps it exact.
// That costs more than a merge does, so it's only done at a few depths of the tree.
import parallel
import ./cells { Cell }
import ./common_factors { CommonFactors }
import ./division { Reciprocal, estimate_shape, guard_pieces }
import ./merging { Run }
import ./number { Number }
import ./pieces { digits_per_piece }
import ./product { Factor, max_column_height }
import ./series { Series }
import ./transform { Shape, Steps }

// All runs at a depth are divided by one number, so its reciprocal is found and transformed once.
pub type Reduction {
  pub readonly depth: Int,
  pub readonly divisor: Number,
  precision: Int,
  inverse: Number,
  spectrum: List<Cell>,
}

// Returns the reductions that should save the most time, the deepest first. The tree has `count`
// terms, and `sizes` has about how long its numbers would be at each depth without them.
pub fn plan(common: CommonFactors, count: Int, sizes: [Int]) -> List<Reduction> {
  removed =
    List.filled_by(sizes.size, depth => common.digits(count >> depth) / F64(digits_per_piece))
  depths = best_depths(sizes.map(size => F64(size)), removed)
  parallel.filled_by(depths.size, i => {
    depth = depths[i]
    divisor = if i == 0 {
      common.whole(count >> depth)
    } else {
      common.remaining(count >> depth, 1 << (depths[i - 1] - depth), count >> depths[i - 1])
    }

    // What's removed is only estimated, so this leaves a little to spare.
    size = (F64(sizes[depth]) - 0.99 * removed[depth]).to_int() else panic("it's finite")
    Reduction(depth, divisor, max(size, 1) + guard_pieces + 4)
  })
}

// These count transforms of a run's size. A reduction really takes about 13, but calling it
// cheaper timed the same, and left smaller fractions.
const merge_cost = 9.0
const reduction_cost = 9.0
const preparation_cost = 25.0

// Finds the cheapest way to reach each depth with a reduction there, from the leaves up. A run at
// `depth` has sizes[depth] pieces, of which removed[depth] can be taken out.
fn best_depths(sizes: [F64], removed: [F64]) -> List<Int> {
  leaves = sizes.size - 1
  var best = List.filled(sizes.size, (F64.infinity(), List<Int>()))
  best[leaves] = (0.0, [])
  for last in reverse 1..=leaves {
    (so_far, depths) = copy best[last]
    var cost = so_far
    for depth in reverse 0..last {
      taken = if last == leaves { 0.0 } else { removed[last] * F64(1 << (last - depth)) }
      cost += F64(1 << depth) * merge_cost * transform_cost(sizes[depth] - taken)

      // The whole fraction is left as it is, since only its leading digits are used.
      transforms = if depth == 0 {
        0.0
      } else {
        F64(1 << depth) * reduction_cost + preparation_cost
      }

      total = cost + transforms / 2.0 * transform_cost(2.0 * (sizes[depth] - removed[depth]))
      if total < best[depth].0 and (depth == 0 or removed[depth] > 0.0) {
        best[depth] = (total, if depth == 0 { depths } else { depths + [depth] })
      }
    }
  }

  best[0].1
}

// No transform is smaller than this, however few pieces it's given.
const min_transform_pieces = F64(Shape.holding(1).size())

// A transform passes over its pieces once for each time that its cells can be halved.
const log2_pieces_per_cell = F64(2 * cells.lanes).log2()

// Two factors that each fill half of a transform make columns a quarter of its size high. So beyond
// this size one of them is cut in two, which doubles the work.
const max_uncut_pieces = 4.0 * F64(max_column_height)

fn transform_cost(size: F64) -> F64 {
  repeats = if size > max_uncut_pieces { 2.0 } else { 1.0 }
  padded = max(size, min_transform_pieces)
  repeats * padded * (padded.log2() - log2_pieces_per_cell)
}

fn Reduction.new(depth: Int, take divisor: Number, precision: Int) -> Reduction {
  shape = estimate_shape(precision)
  var spectrum = List.filled(shape.cells(), cells.zero)
  inverse = division.reciprocal(divisor, precision, edit spectrum)
  if product.suits_transform(inverse.whole()) {
    shape.transform(inverse.pieces, Steps {}, edit spectrum)
  } else {
    spectrum = []
  }

  Reduction { depth, divisor, precision, inverse, spectrum }
}

pub fn Reduction.apply(self, edit run: Run, edit space: [Cell]) {
  // Unless a quotient was wrong and still had the right residue, the run keeps its fractions.
  claim if every Reduction.quotient(_, multiple, _) returned quotient {
    quotient.value() * @divisor.value() == multiple.value()
  } {
    every series: Series {
      if (old run).is_of(series) { run.is_of(series) }
    }
  }

  spec given = run
  run.product = @quotient(run.product, edit space)
  run.sum = @quotient(run.sum, edit space)
  run.denominator = @quotient(run.denominator, edit space)
  prove every series: Series {
    if given.is_of(series) and run.is_divided(given, @divisor.value()) { run.is_of(series) }
  } by {
    merging.division_keeps_sum(run, given, @divisor.value(), series)
  }
}

// The division is exact, so the nearest whole number to an estimate is the quotient.
fn Reduction.quotient(self, multiple: Number, edit space: [Cell]) -> Number {
  claim if multiple.is_zero() { result.is_zero() }
  claim if not multiple.is_zero() { result.residue.times(@divisor.residue) == multiple.residue }

  if multiple.is_zero() { return Number(0) }

  // The sizes were only estimated, so a run may need a longer reciprocal, or a much shorter one.
  divisor_size = @divisor.size()
  needed = max(multiple.size() - divisor_size + 1, 1) + guard_pieces
  if needed > @precision {
    return Reduction(@depth, copy @divisor, needed).quotient(multiple, edit space)
  }

  shape = estimate_shape(@precision)
  reciprocal = if product.pays_to_start_afresh(estimate_shape(needed), shape) {
    span = @inverse.leading(@inverse.size() - (@precision - needed))
    Reciprocal { factor: Factor { span, shape, spectrum: [] }, precision: needed, divisor_size }
  } else {
    factor = Factor { span: @inverse.whole(), shape, spectrum: @spectrum }
    Reciprocal { factor, precision: @precision, divisor_size }
  }

  quotient = reciprocal.estimate(multiple, 0, edit space)
  if quotient.residue.times(@divisor.residue) != multiple.residue {
    panic("a run isn't a multiple of its common factor")
  }

  quotient
}
