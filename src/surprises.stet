// The proof that a larger surprise never gives a smaller variance, rounding included.
import ./recurrence { Parameters, Response, Step, Variance }
import ./textbook { next_level, term }

// Each surprise is at least as large as its counterpart, on the same side, and all else is equal.
pub spec fn has_larger_surprises(wilder: [Step], calmer: [Step]) -> Bool {
  wilder.size == calmer.size and every i, step in wilder { is_larger(step, calmer[i]) }
}

spec fn is_larger(wilder: Step, calmer: Step) -> Bool {
  wilder.variance == calmer.variance
    and (0.0 <= calmer.surprise <= wilder.surprise or wilder.surprise <= calmer.surprise <= 0.0)
}

// An overflow can make a level NaN, which is then refused as a variance. So these say `not <`.
pub proof fn level_never_falls(parameters: Parameters, calmer: [Step], wilder: [Step], lags: Int) {
  require calmer.size > 0, has_larger_surprises(wilder, calmer), lags <= parameters.responses.size
  require every response in parameters.responses { parameters.recurrence.allows(response) }

  claim not (next_level(parameters, wilder, lags) < next_level(parameters, calmer, lags))

  if lags > 0 {
    at = max(calmer.size - lags, 0)
    response = parameters.responses[lags - 1]
    level_never_falls(parameters, calmer, wilder, lags - 1)
    term_never_falls(parameters, response, calmer[at], wilder[at])
    sum_never_falls(
      next_level(parameters, calmer, lags - 1),
      next_level(parameters, wilder, lags - 1),
      term(parameters, response, calmer[at]),
      term(parameters, response, wilder[at]),
    )
  }
}

proof fn term_never_falls(parameters: Parameters, response: Response, calmer: Step, wilder: Step) {
  require parameters.recurrence.allows(response), is_larger(wilder, calmer)

  claim not (term(parameters, response, wilder) < term(parameters, response, calmer))

  Response { alpha, gamma } = response
  if parameters.recurrence is :egarch {
    small = (calmer.surprise / calmer.variance.sqrt()).abs()
    large = (wilder.surprise / calmer.variance.sqrt()).abs()
    size_grows(calmer.surprise, wilder.surprise, calmer.variance)
    calmer_weight = if calmer.surprise < 0.0 { alpha - gamma } else { alpha + gamma }
    wilder_weight = if wilder.surprise < 0.0 { alpha - gamma } else { alpha + gamma }

    // The term is the side's weight times |z|, less a constant.
    product_never_falls(calmer_weight, wilder_weight, small, large)
    difference_never_falls(
      calmer_weight * small,
      wilder_weight * large,
      alpha * parameters.distribution.mean_size(),
    )
  } else {
    square_grows(calmer.surprise, wilder.surprise)
    product_never_falls(
      if calmer.surprise < 0.0 { alpha + gamma } else { alpha },
      if wilder.surprise < 0.0 { alpha + gamma } else { alpha },
      calmer.surprise * calmer.surprise,
      wilder.surprise * wilder.surprise,
    )
  }
}

// A surprise of 0 is on both sides, so its weight may differ from a larger one's.
proof fn product_never_falls(weight: F64, larger_weight: F64, small: F64, large: F64) {
  require not (weight < 0.0), not (larger_weight < 0.0), 0.0 <= small <= large
  require small == 0.0 or identical(weight, larger_weight)

  claim not (larger_weight * large < weight * small)

  prove not (larger_weight * large < 0.0)

  if small == 0.0 {
    prove not (weight * small > 0.0)
  } else if weight.is_finite() and large.is_finite() {
    prove weight * small <= weight * large
  } else {
    prove not (weight * large < F64.infinity())
  }
}

proof fn difference_never_falls(a: F64, larger_a: F64, b: F64) {
  require not (larger_a < a)

  claim not (larger_a - b < a - b)
}

proof fn size_grows(small: F64, large: F64, variance: Variance) {
  require 0.0 <= small <= large or large <= small <= 0.0

  claim 0.0 <= (small / variance.sqrt()).abs() <= (large / variance.sqrt()).abs()
}

proof fn square_grows(small: F64, large: F64) {
  require 0.0 <= small <= large or large <= small <= 0.0

  claim 0.0 <= small * small <= large * large

  prove not (small * large < small * small)
  prove not (large * large < small * large)
}

proof fn sum_never_falls(a: F64, larger_a: F64, b: F64, larger_b: F64) {
  require not (larger_a < a), not (larger_b < b)

  claim not (larger_a + larger_b < a + b)

  // One part grows.
  prove not (larger_a + b < a + b)

  // Then the other does.
  prove not (larger_a + larger_b < larger_a + b)
}
