// Makes a generated series into one that ends, or one that telescopes.
import ./polynomial { Polynomial }
import ./series { Series }

// Few enough terms for the slow model to sum them all.
pub type End = Int where 1 <= it <= 80

// Multiplies the ratio by (end - n) / (slope * n + offset). That makes term `end` zero if it's 1 or
// more, and divides what the ratio's magnitude tends to by `slope`.
pub fn ending_at(take series: Series, end: Int, slope: Int, offset: Int = 0) -> Series {
  series.ratio.numerator = series.ratio.numerator.times(Polynomial([end, -1]))
  series.ratio.denominator = series.ratio.denominator.times(Polynomial([offset, slope]))
  series
}

// With x for the given weight and p/q for the ratio, the new terms are the drops in
// x(n)q(n)term(n). So they add up to x(0)q(0)term(0).
pub fn telescoped(given: Series) -> Series {
  (p, q, x) = (given.ratio.numerator, given.ratio.denominator, given.weight)
  Series { ..given, weight: x.times(q).minus(x.times(p).shifted(1)) }
}
