// Binary splitting: sums a series' first terms exactly, by merging halves in a balanced tree. That
// keeps the factors of each multiplication about the same size, which is where a transform pays.
import parallel
import ./batch { Terms }
import ./gauge { Gauge }
import ./merging { Run, merged }
import ./number { Number }
import ./pieces { digits_per_piece }
import ./series { Series }

// Runs of up to this many pieces are summed side by side. It was found by timing.
const max_lane_pieces = 190

// Returns the run of the terms from 0 to count - 1.
pub fn sum_terms(series: Series, count: Int) -> Run {
  require count >= 1

  if count <= batch.width { return few_terms(series, 0, count) }
  Tree(series, count).run(0, 0)
}

fn few_terms(series: Series, start: Int, end: Int) -> Run {
  if end - start > 1 {
    middle = start + (end - start) / 2
    return merged(few_terms(series, start, middle), few_terms(series, middle, end))
  }

  factor = if start == 0 { series.first } else { series.ratio }
  product = factor.numerator.at(start)
  Run {
    product: Number.from_integer(product),
    sum: Number.from_integer(product.mul(series.weight.at(start))),
    denominator: Number.from_integer(factor.denominator.at(start)),
  }
}

// The terms after the first are shared out evenly among the 2^depth runs at each depth. The first
// has a ratio of its own, and is put in front of the leftmost leaf.
type Tree { first: Run, terms: Terms, later_terms: Int, batch_depth: Int }

fn Tree.new(series: Series, count: Int) -> Tree {
  later_terms = count - 1
  var leaf_depth = batch.levels
  while later_terms >> leaf_depth > 1
      and estimated_size(series, count, later_terms >> leaf_depth) > max_lane_pieces {
    leaf_depth += 1
  }

  Tree {
    first: few_terms(series, 0, 1),
    terms: Terms(series),
    later_terms,
    batch_depth: leaf_depth - batch.levels,
  }
}

// Returns about how many pieces the longest number has in the last `length` of `count` terms.
fn estimated_size(series: Series, count: Int, length: Int) -> Int {
  above = Gauge(series.ratio.numerator.envelope()).log10_at(count)
  below = Gauge(series.ratio.denominator.envelope()).log10_at(count)
  (F64(length) * max(max(above, below), 1.0) / F64(digits_per_piece)).to_int()
    else panic("it's finite")
}

fn Tree.start(self, depth: Int, index: Int) -> Int {
  1 + Int((i128(@later_terms) * index) >> depth)
}

fn Tree.run(self, depth: Int, index: Int) -> Run {
  if depth == @batch_depth { return @batch(index) }

  (left, right) =
    parallel.both_complete(() => @run(depth + 1, 2 * index), () => @run(depth + 1, 2 * index + 1))

  merged(left, right)
}

fn Tree.batch(self, index: Int) -> Run {
  leaf_depth = @batch_depth + batch.levels
  bounds = List.filled_by(batch.width + 1, k => @start(leaf_depth, batch.width * index + k))
  var runs = @terms.runs(bounds)
  if index == 0 { runs[0] = merged(@first, runs[0]) }
  while runs.size > 1 {
    runs = List.filled_by(runs.size / 2, i => merged(runs[2 * i], runs[2 * i + 1]))
  }

  runs.remove(0)
}
