// Numerical routines that the standard library doesn't have.

// Finds where `is_below` turns from true to false between `low` and `high`, to the last bit.
pub fn bisect(low: F64, high: F64, is_below: fn(F64) -> Bool) -> F64 {
  require 0.0 <= low <= high

  // Floats that aren't negative are in the same order as their bits, so halving the range of bits
  // takes at most 63 steps whatever the answer's size.
  var below = low.abs().bits(), above = high.abs().bits()
  while below + 1 < above {
    middle = below + (above - below) / 2
    if is_below(F64.from_bits(middle)) { below = middle } else { above = middle }
  }

  F64.from_bits(above)
}

// The regularized incomplete beta function, I_x(a, b), for positive a and b. `rest` is 1 - x, which
// the caller can often work out more accurately than a subtraction would.
pub fn incomplete_beta(a: F64, b: F64, x: F64, rest: F64) -> F64 {
  if x <= 0.0 { return 0.0 }
  if rest <= 0.0 { return 1.0 }
  ln_beta = a.ln_gamma() + b.ln_gamma() - (a + b).ln_gamma()
  factor = (a * x.ln() + b * rest.ln() - ln_beta).exp()

  // The fraction converges quickly only on one side of the mean, so the other is reflected.
  if x < (a + 1.0) / (a + b + 2.0) {
    factor * beta_fraction(a, b, x) / a
  } else {
    1.0 - factor * beta_fraction(b, a, rest) / b
  }
}

// The fraction needs about sqrt(max(a, b)) terms, so this covers any count that fits in memory.
const max_terms = 10_000_000

// Evaluates the continued fraction of DLMF 8.17.22 by Lentz's method.
fn beta_fraction(a: F64, b: F64, x: F64) -> F64 {
  var upper = 1.0, lower = 0.0, value = 1.0
  for term in 1..max_terms {
    m = F64(term / 2)
    top = if term % 2 == 0 { m * (b - m) } else { -(a + m) * (a + b + m) }
    numerator = top * x / ((a + F64(term) - 1.0) * (a + F64(term)))
    upper = 1.0 + numerator / upper
    lower = 1.0 / (1.0 + numerator * lower)
    value *= upper * lower
    if (upper * lower).is_near(1.0, 1e-15) { return 1.0 / value }
  }

  panic("the incomplete beta function didn't converge")
}
