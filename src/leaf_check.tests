import ./model { Description, plain_run }

fn bounds_of(start: Int, count: Int) -> List<Int> {
  List.filled_by(width + 1, k => start + count * k / width)
}

fn plain_leaves(series: Series, bounds: [Int]) -> List<Run> {
  List.filled_by(width, k => {
    (product, sum, denominator) = plain_run(series, bounds[k], bounds[k + 1])
    Run {
      start: bounds[k],
      end: bounds[k + 1],
      product: Number.from_integer(product),
      sum: Number.from_integer(sum),
      denominator: Number.from_integer(denominator),
    }
  })
}

// The second start passes both primes, and the third is as far as a series can go.
test "the right leaves pass" (description: Description, extra: u8) {
  series = description.series()
  bounds = bounds_of(each(1, 134_216_980, 134_217_320, (1 << 32) - 300), width + extra)
  expect LeafCheck(series).passes(plain_leaves(series, bounds))
}

test "a leaf that's off by one, in any part and any lane, is caught" {
  (series, bounds) = (Series.known("-n/(8n+4)", weight: "n^2+10^30"), bounds_of(1, 80))
  var leaves = plain_leaves(series, bounds)
  edit leaf = leaves[each(0..width)]
  edit part = match each(0..3) {
    0 => leaf.product
    1 => leaf.sum
    else => leaf.denominator
  }

  part = part.plus(Number(1))
  expect not LeafCheck(series).passes(leaves)
}

test "the leaves of other terms are caught" {
  series = Series.known("1/n")
  moved = plain_leaves(series, bounds_of(2, 80))
    .map(leaf => Run { ..leaf, start: leaf.start - 1, end: leaf.end - 1 })
  expect not LeafCheck(series).passes(moved)
}

// A batch only leaves out a lane's last term, so it would sum too many in a much shorter lane.
test "a lane that's two terms short is caught" {
  series = Series.known("1/n")
  var bounds = bounds_of(1, 3 * width)
  bounds[width] -= 1
  var leaves = plain_leaves(series, bounds)
  leaves[width - 1].end -= 1
  expect not LeafCheck(series).passes(leaves)
}
