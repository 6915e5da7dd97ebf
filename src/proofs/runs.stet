part of runs

pub proof fn runs_join(series: Series, start: Int, middle: Int, end: Int) {
  require start <= middle <= end
  claim exact_run(series, start, end)
    == exact_run(series, start, middle).then(exact_run(series, middle, end))
  decreases end - middle

  if middle < end { runs_join(series, start, middle, end - 1) }
}
