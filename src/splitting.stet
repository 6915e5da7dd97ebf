// Binary splitting: sums a series' first terms exactly, by merging halves in a balanced tree. That
// keeps the factors of each multiplication about the same size, which is where a transform pays.
import parallel
import ./batch { Terms }
import ./cells { Cell }
import ./common_factors { CommonFactors }
import ./gauge { Gauge }
import ./merging { Run, merged, spectra }
import ./number { Number }
import ./pieces { digits_per_piece }
import ./product
import ./reduction { Reduction }
import ./runs { exact_run }
import ./series { Series }
import ./transform { Shape }

// Runs of up to this many pieces are summed side by side. It was found by timing.
const max_lane_pieces = 230

// Sharing out runs down to this depth keeps the cores evenly busy.
const max_parallel_depth = 6

// Returns the run of the terms from 0 to count - 1, which may leave out its product. It adds to the
// space if the last merge needs more.
pub fn sum_terms(series: Series, count: Int, edit space: List<Cell>) -> Run {
  require count >= 1

  if count <= batch.width { return few_terms(series, 0, count, edit space) }
  tree = Tree(series, count)
  product.make_room(edit space, 2 * tree.cells_at(0))
  if tree.is_batch(0) { return tree.batch(0, 0, edit space) }

  // The last merge needs the most memory, so the tree's reciprocals are freed before it.
  (left, right) = tree.halves(0, 0, edit space)
  _ = take tree
  merged(left, right, is_last: true, edit space)
}

fn few_terms(series: Series, start: Int, end: Int, edit space: [Cell]) -> Run {
  if end - start == 1 { return single(series, start) }
  middle = start + (end - start) / 2
  left = few_terms(series, start, middle, edit space)
  merged(left, few_terms(series, middle, end, edit space), is_last: false, edit space)
}

fn single(series: Series, n: Int) -> Run {
  claim result.start == n and result.end == n + 1 and result.last_ratio is none
  claim result.parts() == exact_run(series, n, n + 1)

  factor = if n == 0 { series.first } else { series.ratio }
  above = factor.numerator.at(n)
  Run {
    start: n,
    end: n + 1,
    product: Number.from_integer(above),
    sum: Number.from_integer(above.mul(series.weight.at(n))),
    denominator: Number.from_integer(factor.denominator.at(n)),
  }
}

// The terms after the first are shared out evenly among the 2^depth runs at each depth. The first
// has a ratio of its own, and is put in front of the leftmost leaf.
type Tree {
  first: Run,
  terms: Terms,
  later_terms: Int,
  reductions: List<Reduction>,
  // About how many pieces the longest number has, at each depth down to the leaves.
  sizes: List<Int>,
}

fn Tree.new(series: Series, count: Int) -> Tree {
  first = single(series, 0)
  later_terms = count - 1
  growth = Growth(series)
  var sizes = List<Int>()
  for depth in 0..u64(later_terms).bit_width() {
    size = growth.pieces(count - later_terms.ceil_div(1 << depth), count)
    sizes.push(size + max(first.sum.size(), first.denominator.size()))
    if depth >= batch.levels and size <= max_lane_pieces { break }
  }

  reductions = reduction.plan(CommonFactors(series.ratio), later_terms, sizes)
  for done in reductions {
    for depth in 0..done.depth {
      sizes[depth] -= max(done.divisor.size() - 1, 0) << (done.depth - depth)
    }
  }

  Tree { first, terms: Terms(series), later_terms, reductions, sizes }
}

// Estimates how long a run's numbers are.
type Growth { numerator: Gauge, denominator: Gauge, weight: Gauge }

fn Growth.new(series: Series) -> Growth {
  Growth {
    numerator: Gauge(series.ratio.numerator.envelope()),
    denominator: Gauge(series.ratio.denominator.envelope()),
    weight: Gauge(series.weight.envelope()),
  }
}

// A ratio's digits grow with log n. So if n more than doubles along a run, they're averaged over
// this many terms, and otherwise the middle one stands for all.
const long_run_samples = 16

// A term counts as one bit at least. That keeps the estimate finite, and growing with the run, even
// if both parts of the ratio are 0 or 1.
const min_digits_per_term = 0.3

// These allow for rounding the estimate down, and for carries. It only plans the work, so being a
// few pieces out changes no answer.
const spare_pieces = 4

fn Growth.pieces(self, start: Int, end: Int) -> Int {
  samples = if start < end / 2 { long_run_samples } else { 1 }
  var per_term = 0.0
  for i in 0..samples {
    n = start + ((end - start) * (2 * i + 1)).ceil_div(2 * samples)
    longer_part = max(@numerator.log10_at(n), @denominator.log10_at(n))
    per_term += max(longer_part, min_digits_per_term) / F64(samples)
  }

  digits = per_term * F64(end - start) + max(@weight.log10_at(end), 0.0)
  ((digits / F64(digits_per_piece)).to_int() else panic("it's finite")) + spare_pieces
}

// Returns about how many cells a spectrum has, in a merge that makes a run at this depth.
fn Tree.cells_at(self, depth: Int) -> Int { Shape.holding(@sizes[depth]).cells() }

fn Tree.start(self, depth: Int, index: Int) -> Int {
  1 + Int((i128(@later_terms) * index) >> depth)
}

fn Tree.is_batch(self, depth: Int) -> Bool { depth + batch.levels == @sizes.size - 1 }

fn Tree.run(self, depth: Int, index: Int, edit space: [Cell]) -> Run {
  if @is_batch(depth) { return @batch(depth, index, edit space) }
  (left, right) = @halves(depth, index, edit space)
  @joined(depth, index, left, right, edit space)
}

// The halves are summed at the same time if each has enough space to itself. Otherwise they take
// turns, and the cores share each transform.
fn Tree.halves(self, depth: Int, index: Int, edit space: [Cell]) -> (Run, Run) {
  (below, first, half) = (depth + 1, 2 * index, space.size / 2)
  if depth >= max_parallel_depth or half < spectra * @cells_at(below) {
    return (@run(below, first, edit space), @run(below, first + 1, edit space))
  }

  space.edit_split(half, (edit low, edit high) => {
    parallel.both_complete(
      () => @run(below, first, edit low),
      () => @run(below, first + 1, edit high),
    )
  })
}

fn Tree.batch(self, depth: Int, index: Int, edit space: [Cell]) -> Run {
  bounds =
    List.filled_by(batch.width + 1, k => @start(depth + batch.levels, batch.width * index + k))
  var leaves = @terms.runs(bounds)
  if index == 0 {
    leaves[0] = merged(@first, copy leaves[0], is_last: false, edit space)
  }

  leaves.reverse()
  @run_of_leaves(depth, index, edit leaves, edit space)
}

// Takes the leaves that it needs from the end of the list.
fn Tree.run_of_leaves(
  self,
  depth: Int,
  index: Int,
  edit leaves: List<Run>,
  edit space: [Cell],
) -> Run {
  if depth == @sizes.size - 1 {
    return leaves.pop() else panic("a batch has a leaf for each lane")
  }

  left = @run_of_leaves(depth + 1, 2 * index, edit leaves, edit space)
  right = @run_of_leaves(depth + 1, 2 * index + 1, edit leaves, edit space)
  @joined(depth, index, left, right, edit space)
}

fn Tree.joined(
  self,
  depth: Int,
  index: Int,
  take left: Run,
  take right: Run,
  edit space: [Cell],
) -> Run {
  var run = merged(left, right, is_last: index + 1 == 1 << depth, edit space)
  if @reductions.first_where(r => r.depth == depth) is some(planned) {
    planned.apply(edit run, edit space)
  }

  run
}
