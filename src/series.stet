import ./formula { Ratio }
import ./polynomial { Polynomial }

// The sum of weight(n) * term(n) for n from 0, where term(0) is `first`, and each later term(n) is
// term(n - 1) * ratio(n).
//
// `first` never depends on n, but it's a Ratio and not a Rational, for two reasons. It's term 0's
// ratio, so the tree and the claims evaluate it just as they do any other term's. And it may divide
// by zero, which no Rational can: `tail.bound` refuses the series for that, as for any other term.
pub data Series { first: Ratio, ratio: Ratio, weight: Polynomial }

// For series that are written in the source.
pub fn Series.known(ratio: Str, first: Str = "1", weight: Str = "1") -> Series {
  Series {
    first: formula.parse_ratio(first),
    ratio: formula.parse_ratio(ratio),
    weight: formula.parse_polynomial(weight),
  } catch _ {
    panic("a formula in the source is wrong")
  }
}
