import ./polynomial { Polynomial }

// Measures a polynomial's values quickly, to about eight digits.
pub type Gauge { exact: Polynomial, coefficients: List<F64> }

pub fn Gauge.new(exact: Polynomial) -> Gauge {
  Gauge { exact, coefficients: exact.coefficients.map(c => c.to_float() else panic("it's small")) }
}

pub fn Gauge.log10_at(self, n: Int) -> F64 {
  var value = 0.0, envelope = 0.0
  for c in reverse @coefficients {
    value = value * F64(n) + c
    envelope = envelope * F64(n) + c.abs()
  }

  // Near a root the parts cancel, and may leave nothing but rounding error.
  if value.abs() < envelope * 1e-6 { value = @exact.at(n).to_float() else panic("it's small") }
  value.abs().log10()
}
