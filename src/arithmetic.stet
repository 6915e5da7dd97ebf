// The one thing that claims about huge numbers may have to suppose. The operations here work in
// floats, which a proof can't follow. Each checks its answer's residue instead, and has a claim
// that says so.
import ./number { Number }
import ./pieces { base }
import ./product { Factor }

// No sum or product so far has been wrong and still had the right residue.
pub spec fn is_exact() -> Bool {
  sums = every Number.plus(a, b, factor, shift) returned sum {
    sum.value() == a.value() + factor * b.value() * base.power(shift)
  }

  multiples = every Number.scaled(a, factor) returned c { c.value() == a.value() * factor }
  products = every product.multiply(a, b, _) returned c { c.value() == a.value() * b.value() }
  shared_products = every Factor.times(a, b, _) returned c {
    c.value() == a.span.value() * b.value()
  }

  sums_of_products = every Factor.times_plus(a, b, started, _) returned c {
    c.value() == a.span.value() * b.value() + started.a.value() * started.b.value()
  }

  excesses = every Factor.excess(a, b, target, shift, _) returned c {
    c.value() == a.span.value() * b.value() - target.value() * base.power(shift)
  }

  sums and multiples and products and shared_products and sums_of_products and excesses
}
