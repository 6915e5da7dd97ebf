// Polynomials in n with whole coefficients. These use the library's integers and not Number, since
// speed doesn't matter here, and the library's exact claims let the tail bound be proved.
part proofs/polynomial, proofs/taylor

import big { Integer }
import ./exact { magnitude }

// The constant comes first.
pub type Polynomial { pub readonly coefficients: List<Integer> }
  claim @coefficients.is_empty() or @coefficients[@coefficients.size - 1].value() != 0

pub spec fn horner(coefficients: [Integer], n: Int) -> Int {
  if coefficients.is_empty() { return 0 }
  coefficients[0].value() + n * horner(coefficients[1..], n)
}

pub spec fn Polynomial.value(self, n: Int) -> Int { horner(@coefficients, n) }

// The magnitudes of its parts below n^degree, added up.
pub spec fn Polynomial.lower_parts(self, degree: Int, n: Int) -> Int {
  lower_parts(@coefficients, degree, n)
}

spec fn lower_parts(coefficients: [Integer], degree: Int, n: Int) -> Int {
  if degree <= 0 or coefficients.is_empty() { return 0 }
  magnitude(coefficients[0].value()) + n * lower_parts(coefficients[1..], degree - 1, n)
}

// The magnitude of its part in n^degree.
pub spec fn Polynomial.part(self, degree: Int, n: Int) -> Int {
  magnitude(coefficient_of(@coefficients, degree)) * n.power(degree)
}

pub spec fn coefficient_of(coefficients: [Integer], power: Int) -> Int {
  if 0 <= power < coefficients.size { coefficients[power].value() } else { 0 }
}

fn trimmed(coefficients: [Integer]) -> Polynomial {
  claim every n: Int { result.value(n) == horner(coefficients, n) }
  claim result.coefficients.is_prefix_of(coefficients)
  claim every at: Int, k: Size { result.taylor(at, k) == taylor(coefficients, at, k) }

  size = (coefficients.find_last_where(c => not c.is_zero()) else -1) + 1
  kept = copy coefficients[..size]
  prove every n: Int { horner(kept, n) == horner(coefficients, n) } by {
    horner_is_linear(kept, coefficients, 0, [], n)
  }

  prove every at: Int, k: Size { taylor(kept, at, k) == taylor(coefficients, at, k) } by {
    taylor_is_linear(kept, coefficients, 0, [], at, k)
  }

  Polynomial { coefficients: kept }
}

// `Polynomial([1, 2])` is 1 + 2n.
pub fn Polynomial.new(coefficients: [Int]) -> Polynomial {
  trimmed(coefficients.map(c => Integer.from_int(c)))
}

pub fn Polynomial.constant(value: Integer) -> Polynomial {
  claim every n: Int { result.value(n) == value.value() }

  trimmed([value])
}

// Returns value * n^power.
pub fn Polynomial.monomial(value: Integer, power: Size) -> Polynomial {
  trimmed(List.filled(power, Integer.from_int(0)) + [value])
}

pub fn Polynomial.is_zero(self) -> Bool { @coefficients.is_empty() }

// Zero has degree -1.
pub fn Polynomial.degree(self) -> Int { @coefficients.size - 1 }

// Returns the coefficient of n^power.
pub fn Polynomial.coefficient(self, power: Int) -> Integer {
  claim result.value() == coefficient_of(@coefficients, power)

  if 0 <= power < @coefficients.size { @coefficients[power] } else { Integer.from_int(0) }
}

pub fn Polynomial.leading(self) -> Integer { @coefficient(@degree()) }

pub fn Polynomial.at(self, n: Int) -> Integer {
  claim result.value() == @value(n)

  var total = Integer.from_int(0)
  for c in reverse @coefficients { total = total.mul_int(n).add(c) }

  total
}

// Returns self + factor * other.
pub fn Polynomial.plus_multiple(self, factor: Integer, other: Polynomial) -> Polynomial {
  claim every n: Int {
    result.value(n) == @value(n) + factor.value() * other.value(n)
  }

  claim every at: Int, k: Size {
    result.taylor(at, k) == @taylor(at, k) + factor.value() * other.taylor(at, k)
  }

  var sum = List<Integer>()
  for i in 0..max(@coefficients.size, other.coefficients.size) {
    invariant sum.size == i
    invariant every j in 0..i {
      sum[j].value()
        == coefficient_of(@coefficients, j) + factor.value() * coefficient_of(other.coefficients, j)
    }

    sum.push(@coefficient(i).add(factor.mul(other.coefficient(i))))
  }

  prove every n: Int {
    horner(sum, n) == @value(n) + factor.value() * other.value(n)
  } by {
    horner_is_linear(sum, @coefficients, factor.value(), other.coefficients, n)
  }

  prove every at: Int, k: Size {
    taylor(sum, at, k) == @taylor(at, k) + factor.value() * other.taylor(at, k)
  } by {
    taylor_is_linear(sum, @coefficients, factor.value(), other.coefficients, at, k)
  }

  trimmed(sum)
}

pub fn Polynomial.plus(self, other: Polynomial) -> Polynomial {
  claim every n: Int { result.value(n) == @value(n) + other.value(n) }

  @plus_multiple(Integer.from_int(1), other)
}

pub fn Polynomial.minus(self, other: Polynomial) -> Polynomial {
  claim every n: Int { result.value(n) == @value(n) - other.value(n) }

  @plus_multiple(Integer.from_int(-1), other)
}

pub fn Polynomial.scaled(self, factor: Integer) -> Polynomial {
  claim every n: Int { result.value(n) == factor.value() * @value(n) }

  Polynomial { coefficients: [] }.plus_multiple(factor, self)
}

// Returns constant + n * self, which is one step of Horner's rule.
fn Polynomial.times_n_plus(self, constant: Integer) -> Polynomial {
  claim every n: Int { result.value(n) == constant.value() + n * @value(n) }
  claim every at: Int, k: Size {
    result.taylor(at, k)
      == (if k == 0 { constant.value() } else { 0 }) + at * @taylor(at, k) + @taylor(at, k - 1)
  }

  var coefficients: List<Integer> = [constant]
  coefficients.extend(@coefficients)
  trimmed(coefficients)
}

pub fn Polynomial.times(self, other: Polynomial) -> Polynomial {
  claim every n: Int { result.value(n) == @value(n) * other.value(n) }
  claim every at: Int, k: Size {
    result.taylor(at, k) == convolved(@coefficients, other.coefficients, at, k, k + 1)
  }

  var product = Polynomial { coefficients: [] }
  prove every at: Int, k: Size {
    convolved(@coefficients[@coefficients.size..], other.coefficients, at, k, k + 1) == 0
  } by {
    convolved_with_nothing(@coefficients[@coefficients.size..], other.coefficients, at, k, k + 1)
  }

  for i, c in reverse @coefficients {
    invariant every at: Int, k: Size {
      product.taylor(at, k) == convolved(@coefficients[i..], other.coefficients, at, k, k + 1)
    }

    product = product.times_n_plus(Integer.from_int(0)).plus_multiple(c, other)
    prove every at: Int, k: Size {
      product.taylor(at, k) == convolved(@coefficients[i..], other.coefficients, at, k, k + 1)
    } by {
      convolved_step(@coefficients[i..], other.coefficients, at, k, k + 1)
    }
  }

  product
}

// Returns the polynomial whose value at n is this one's at n + offset.
pub fn Polynomial.shifted(self, offset: Int) -> Polynomial {
  claim every n: Int { result.value(n) == @value(n + offset) }
  claim every at: Int, k: Size { result.taylor(at, k) == @taylor(at + offset, k) }

  var moved = Polynomial { coefficients: [] }
  for i, c in reverse @coefficients {
    invariant every at: Int, k: Size {
      moved.taylor(at, k) == taylor(@coefficients[i..], at + offset, k)
    }

    moved = moved.times_n_plus(c).plus_multiple(Integer.from_int(offset), moved)
  }

  moved
}

// Returns a polynomial that's at least as large in magnitude, and has no roots above 0.
pub fn Polynomial.envelope(self) -> Polynomial {
  claim every n: Int {
    if n >= 0 { -result.value(n) <= @value(n) <= result.value(n) }
  }

  claim every n: Int {
    if n > 0 and not @is_zero() { result.value(n) > 0 }
  }

  claim result.degree() <= @degree() and every c in result.coefficients { c.value() >= 0 }

  magnitudes = @coefficients.map(c => c.abs())
  prove every n: Int {
    if n > 0 and not @is_zero() { horner(magnitudes, n) > 0 }
  } by {
    horner_is_positive(magnitudes, n)
  }

  prove every n: Int {
    if n >= 0 { -horner(magnitudes, n) <= @value(n) <= horner(magnitudes, n) }
  } by {
    horner_is_enveloped(@coefficients, magnitudes, n)
  }

  trimmed(magnitudes)
}
