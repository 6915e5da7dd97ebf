import ./polynomial { Polynomial }

// Measures a polynomial's values quickly, to about eight digits.
pub type Gauge { exact: Polynomial, coefficients: List<F64> }

pub fn Gauge.new(exact: Polynomial) -> Gauge {
  Gauge { exact, coefficients: exact.coefficients.map(c => c.to_float() else panic("it's small")) }
}

pub fn Gauge.log10_at(self, n: Int) -> F64 {
  var value = 0.0, envelope = 0.0
  for c in reverse @coefficients {
    value = value * F64(n) + c
    envelope = envelope * F64(n) + c.abs()
  }

  // Near a root the parts cancel, and may leave nothing but rounding error.
  if value.abs() < envelope * 1e-6 { value = @exact.at(n).to_float() else panic("it's small") }
  value.abs().log10()
}

// No root is further from zero than this, even a complex one. It's Fujiwara's bound.
pub fn Gauge.root_radius(self) -> F64 {
  leading = @coefficients.last() else return 0.0
  degree = @coefficients.size - 1
  var radius = 0.0
  for power, c in @coefficients[..degree] {
    radius = max(radius, 2.0 * (c / leading).abs().pow(1.0 / F64(degree - power)))
  }

  radius
}

// Estimates the sum of `log10_at` over the `length` numbers after n, from two points between them.
// That's Gauss's rule, which is exact for a cubic. They have to be beyond `root_radius`.
pub fn Gauge.log10_sum(self, n: Int, length: Int) -> F64 {
  middle = F64(n) + F64(length + 1) / 2.0
  offset = ((F64(length) * F64(length) - 1.0) / 12.0).sqrt()
  var low = 0.0, high = 0.0
  for c in reverse @coefficients {
    (low, high) = (low * (middle - offset) + c, high * (middle + offset) + c)
  }

  F64(length) / 2.0 * (low.abs().log10() + high.abs().log10())
}
