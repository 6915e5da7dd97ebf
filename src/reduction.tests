import ./panics { panics_with }
import ./piece_samples { integer, random_pieces }

test "a multiple of any length is divided exactly" {
  divisor = Number.of(random_pieces(each(1, 90), 1)).abs()
  quotient = Number.of(random_pieces(each(0, 1, 60, 290, 297, 298, 400), each(2, 3)))
  var no_space = List<Cell>()
  found = Reduction(1, divisor, 300).quotient(quotient.times(divisor), edit no_space)
  expect integer(found.pieces) == integer(quotient.pieces)
}

test "reductions are only planned where they save enough" {
  sizes = List.filled_by(14, depth => F64(1 << (20 - depth)))
  expect best_depths(sizes, sizes.map(_ => 0.0)).is_empty()
  expect best_depths(sizes, sizes.map(size => size / 100.0)).is_empty()
  expect best_depths(sizes, sizes.map(size => size / 2.0)) == [12]
}

test "a run that isn't a multiple stops the program" {
  divisor = Number.of(random_pieces(each(1, 90), 1)).abs()
  almost = Number.of(random_pieces(each(1, 290), 2)).times(divisor).plus(Number(each(-1, 1)))
  expect panics_with("a run isn't a multiple of its common factor", () => {
    var no_space = List<Cell>()
    _ = Reduction(1, copy divisor, 300).quotient(almost, edit no_space)
  })
}

expect transform_cost(each(1.0, 128.0)) == 128.0 * 3.0
expect transform_cost(F64(1 << 23)) == F64(19 << 23)
expect transform_cost(F64(1 << 24)) == F64(40 << 24)
