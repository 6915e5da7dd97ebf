// Polynomials in n with whole coefficients. These use the library's integers and not Number, since
// speed doesn't matter here, and the library's exact claims let the tail bound be proved.
import big { Integer }

// The constant comes first, and the last coefficient is never zero.
pub type Polynomial { pub readonly coefficients: List<Integer> }

spec fn horner(coefficients: [Integer], n: Int) -> Int {
  if coefficients.is_empty() { return 0 }
  coefficients[0].value() + n * horner(coefficients[1..], n)
}

pub spec fn Polynomial.value(self, n: Int) -> Int { horner(@coefficients, n) }

spec fn coefficient(coefficients: [Integer], power: Int) -> Int {
  if 0 <= power < coefficients.size { coefficients[power].value() } else { 0 }
}

spec fn after_first(coefficients: [Integer]) -> [Integer] {
  if coefficients.is_empty() { coefficients } else { coefficients[1..] }
}

proof fn horner_is_linear(sum: [Integer], a: [Integer], factor: Int, b: [Integer], n: Int) {
  require every i in 0..sum.size + a.size + b.size {
    coefficient(sum, i) == coefficient(a, i) + factor * coefficient(b, i)
  }

  claim horner(sum, n) == horner(a, n) + factor * horner(b, n)
  decreases sum.size + a.size + b.size

  if sum.size + a.size + b.size > 0 {
    horner_is_linear(after_first(sum), after_first(a), factor, after_first(b), n)
  }
}

fn trimmed(coefficients: [Integer]) -> Polynomial {
  claim every n: Int { result.value(n) == horner(coefficients, n) }

  size = (coefficients.find_last_where(c => not c.is_zero()) else -1) + 1
  kept = copy coefficients[..size]
  prove every n: Int { horner(kept, n) == horner(coefficients, n) } by {
    horner_is_linear(kept, coefficients, 0, [], n)
  }

  Polynomial { coefficients: kept }
}

// `Polynomial([1, 2])` is 1 + 2n.
pub fn Polynomial.new(coefficients: [Int]) -> Polynomial {
  trimmed(coefficients.map(c => Integer.from_int(c)))
}

pub fn Polynomial.constant(value: Integer) -> Polynomial {
  claim every n: Int { result.value(n) == value.value() }

  trimmed([value])
}

// Returns value * n^power.
pub fn Polynomial.monomial(value: Integer, power: Size) -> Polynomial {
  trimmed(List.filled(power, Integer.from_int(0)) + [value])
}

pub fn Polynomial.is_zero(self) -> Bool { @coefficients.is_empty() }

// Zero has degree -1.
pub fn Polynomial.degree(self) -> Int { @coefficients.size - 1 }

// Returns the coefficient of n^power.
pub fn Polynomial.coefficient(self, power: Int) -> Integer {
  claim result.value() == coefficient(@coefficients, power)

  if 0 <= power < @coefficients.size { @coefficients[power] } else { Integer.from_int(0) }
}

pub fn Polynomial.leading(self) -> Integer { @coefficient(@degree()) }

pub fn Polynomial.at(self, n: Int) -> Integer {
  claim result.value() == @value(n)

  var total = Integer.from_int(0)
  for c in reverse @coefficients { total = total.mul_int(n).add(c) }

  total
}

// Returns self + factor * other.
pub fn Polynomial.plus_multiple(self, factor: Integer, other: Polynomial) -> Polynomial {
  claim every n: Int {
    result.value(n) == @value(n) + factor.value() * other.value(n)
  }

  var sum = List<Integer>()
  for i in 0..max(@coefficients.size, other.coefficients.size) {
    invariant sum.size == i
    invariant every j in 0..i {
      sum[j].value()
        == coefficient(@coefficients, j) + factor.value() * coefficient(other.coefficients, j)
    }

    sum.push(@coefficient(i).add(factor.mul(other.coefficient(i))))
  }

  prove every n: Int {
    horner(sum, n) == @value(n) + factor.value() * other.value(n)
  } by {
    horner_is_linear(sum, @coefficients, factor.value(), other.coefficients, n)
  }

  trimmed(sum)
}

pub fn Polynomial.plus(self, other: Polynomial) -> Polynomial {
  claim every n: Int { result.value(n) == @value(n) + other.value(n) }

  @plus_multiple(Integer.from_int(1), other)
}

pub fn Polynomial.minus(self, other: Polynomial) -> Polynomial {
  claim every n: Int { result.value(n) == @value(n) - other.value(n) }

  @plus_multiple(Integer.from_int(-1), other)
}

pub fn Polynomial.scaled(self, factor: Integer) -> Polynomial {
  claim every n: Int { result.value(n) == factor.value() * @value(n) }

  Polynomial { coefficients: [] }.plus_multiple(factor, self)
}

// Returns constant + n * self, which is one step of Horner's rule.
fn Polynomial.raised(self, constant: Integer) -> Polynomial {
  claim every n: Int { result.value(n) == constant.value() + n * @value(n) }

  var coefficients: List<Integer> = [constant]
  coefficients.extend(@coefficients)
  trimmed(coefficients)
}

pub fn Polynomial.times(self, other: Polynomial) -> Polynomial {
  claim every n: Int { result.value(n) == @value(n) * other.value(n) }

  var product = Polynomial { coefficients: [] }
  for c in reverse @coefficients {
    product = product.raised(Integer.from_int(0)).plus_multiple(c, other)
  }

  product
}

// Returns the polynomial whose value at n is this one's at n + offset.
pub fn Polynomial.shifted(self, offset: Int) -> Polynomial {
  claim every n: Int { result.value(n) == @value(n + offset) }

  var moved = Polynomial { coefficients: [] }
  for c in reverse @coefficients {
    moved = moved.raised(c).plus_multiple(Integer.from_int(offset), moved)
  }

  moved
}

proof fn horner_is_nonnegative(coefficients: [Integer], n: Int) {
  require every c in coefficients { c.value() >= 0 }
  claim if n >= 0 { horner(coefficients, n) >= 0 }
}

// Returns true only if the value is at least 0 at `start` and at every n after it. It may miss that
// for a start that's close to a root.
pub fn Polynomial.is_nonnegative_from(self, start: Size) -> Bool {
  claim if result {
    every n: Int {
      if n >= start { @value(n) >= 0 }
    }
  }

  moved = @shifted(start)
  if moved.coefficients.any(c => c.negative) { return false }
  prove every n: Int {
    if n >= start { @value(n) >= 0 }
  } by {
    horner_is_nonnegative(moved.coefficients, n - start)
  }

  true
}

proof fn horner_is_enveloped(coefficients: [Integer], magnitudes: [Integer], n: Int) {
  require n >= 0, magnitudes.size == coefficients.size
  require every i in 0..coefficients.size {
    magnitudes[i].value() == max(coefficients[i].value(), -coefficients[i].value())
  }

  claim -horner(magnitudes, n) <= horner(coefficients, n) <= horner(magnitudes, n)

  if not coefficients.is_empty() { horner_is_enveloped(coefficients[1..], magnitudes[1..], n) }
}

// Returns a polynomial that's at least as large in magnitude, and has no roots above 0.
pub fn Polynomial.envelope(self) -> Polynomial {
  claim every n: Int {
    if n >= 0 { -result.value(n) <= @value(n) <= result.value(n) }
  }

  magnitudes = @coefficients.map(c => c.abs())
  prove every n: Int {
    if n >= 0 { -horner(magnitudes, n) <= @value(n) <= horner(magnitudes, n) }
  } by {
    horner_is_enveloped(@coefficients, magnitudes, n)
  }

  trimmed(magnitudes)
}

// Returns the first whole number from `low + 1` to `high` at which the value is zero.
pub fn Polynomial.first_root(self, low: Size, high: Size) -> Int? {
  require low < high
  claim if result is some(root) { low < root <= high and @value(root) == 0 }

  if @at(low + 1).is_zero() { return low + 1 }

  // By Budan's theorem, each root in the range takes away a change of sign.
  if high == low + 1 or @shifted(low).sign_changes() == @shifted(high).sign_changes() {
    return none
  }

  middle = low + (high - low) / 2
  @first_root(low, middle) else @first_root(middle, high)
}

fn Polynomial.sign_changes(self) -> Int {
  var signs = @coefficients.filter(c => not c.is_zero()).map(c => c.negative)
  signs.dedup()
  max(signs.size - 1, 0)
}
