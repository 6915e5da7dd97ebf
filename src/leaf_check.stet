// Finds the residues that a batch's leaves should have, a term at a time. This shares none of their
// arithmetic, so a leaf that's summed wrongly stops the program.
import ./batch { width }
import ./merging { Run }
import ./number { Number }
import ./polynomial { Polynomial }
import ./residue { Residue, Residues }
import ./series { Series }

type Lanes = Residues<width>

// The residues of each polynomial's coefficients, with the highest power first.
pub type LeafCheck { numerator: List<Lanes>, denominator: List<Lanes>, weight: List<Lanes> }

pub fn LeafCheck.new(series: Series) -> LeafCheck {
  LeafCheck {
    numerator: coefficients(series.ratio.numerator),
    denominator: coefficients(series.ratio.denominator),
    weight: coefficients(series.weight),
  }
}

fn coefficients(polynomial: Polynomial) -> List<Lanes> {
  List.filled_by(max(polynomial.coefficients.size, 1), i => {
    coefficient = Number.from_integer(polynomial.coefficient(polynomial.degree() - i))
    Lanes.filled_by(_ => coefficient.residue)
  })
}

// Returns true if each leaf has the residues of its terms, and their lengths differ by one at most.
pub fn LeafCheck.passes(self, leaves: [Run]) -> Bool {
  require leaves.size == width

  longest = leaves.map(leaf => leaf.end - leaf.start).max() else 0
  (zero, one) = (Lanes.filled_by(_ => Residue(0)), Lanes.filled_by(_ => Residue(1)))
  next = Lanes.filled_by(k => Residue(leaves[k].start))
  shorter = @after(Progress { product: one, sum: zero, denominator: one, next }, longest - 1)
  longer = @after(shorter, 1)
  for k, leaf in leaves {
    missing = longest - (leaf.end - leaf.start)
    if missing > 1 { return false }
    expected = if missing == 0 { longer } else { shorter }
    if leaf.product.residue != expected.product.in_lane(k)
        or leaf.sum.residue != expected.sum.in_lane(k)
        or leaf.denominator.residue != expected.denominator.in_lane(k) {
      return false
    }
  }

  true
}

// Each lane's run so far, and the number of its next term.
data Progress { product: Lanes, sum: Lanes, denominator: Lanes, next: Lanes }

simd fn LeafCheck.after(self, take run: Progress, count: Int) -> Progress {
  (zero, one) = (Lanes.filled_by(_ => Residue(0)), Lanes.filled_by(_ => Residue(1)))
  for _ in 0..count {
    below = evaluate(@denominator, run.next)
    run.product = run.product.times_plus(evaluate(@numerator, run.next), zero)
    run.sum = run.sum.times_plus(below, run.product.times_plus(evaluate(@weight, run.next), zero))
    run.denominator = run.denominator.times_plus(below, zero)
    run.next = run.next.times_plus(one, one)
  }

  run
}

inline fn evaluate(polynomial: [Lanes], n: Lanes) -> Lanes {
  var value = polynomial[0]
  for coefficient in polynomial[1..] { value = value.times_plus(n, coefficient) }
  value
}
