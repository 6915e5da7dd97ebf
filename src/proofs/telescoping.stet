part of telescoping

proof fn drops_add_up(sum: Approximation, series: Series, x: Polynomial, scale: Int, count: Int) {
  require count >= 1, every n in 0..count { scale * series.weight.value(n) == drop(x, series, n) }
  require sum.numerator.value()
    == series.first.numerator.value(0) * x.value(0) * series.ratio.denominator.value(0)
  require sum.denominator.value() == series.first.denominator.value(0) * scale
  claim falls_short(sum, series, x, count)
  decreases count

  prove scale * series.weight.value(count - 1) == drop(x, series, count - 1)

  if count > 1 {
    drops_add_up(sum, series, x, scale, count - 1)

    // The last term makes up its drop of what the others lack.
    (n, run, earlier) = (count - 1, exact_run(series, 0, count), exact_run(series, 0, count - 1))
    (above, below) = (sum.numerator.value(), sum.denominator.value())
    prove above * run.denominator - run.sum * below
      == (above * earlier.denominator - earlier.sum * below) * series.ratio.denominator.value(n)
        - series.first.denominator.value(0) * run.product * drop(x, series, n)
  }
}
