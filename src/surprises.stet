// The proofs of when a larger surprise can't give a smaller variance, rounding included.
import ./recurrence { Parameters, Recurrence, Response, Step, Variance }
import ./textbook { next_level, steps_through, term, variance_after }

// The wilder is the same surprise, or a larger one on the same side.
pub spec fn is_as_large(wilder: F64, calmer: F64) -> Bool {
  identical(wilder, calmer) or 0.0 <= calmer <= wilder or wilder <= calmer <= 0.0
}

// Each surprise is at least as large as its counterpart, and so is the variance that it came with.
// EGARCH divides by that variance, so there it has to be equal.
pub spec fn has_larger_surprises(recurrence: Recurrence, wilder: [Step], calmer: [Step]) -> Bool {
  wilder.size == calmer.size and every i, step in wilder { is_larger(recurrence, step, calmer[i]) }
}

spec fn is_larger(recurrence: Recurrence, wilder: Step, calmer: Step) -> Bool {
  is_as_large(wilder.surprise, calmer.surprise)
    and if recurrence is :egarch {
      wilder.variance == calmer.variance
    } else {
      wilder.variance >= calmer.variance
    }
}

// In GARCH and GJR, each larger surprise leaves a larger variance for the next to build on.
pub proof fn variance_never_falls(
  parameters: Parameters,
  first: Variance,
  calmer: [F64],
  wilder: [F64],
) {
  require parameters.recurrence is not :egarch, parameters.beta >= 0.0, wilder.size == calmer.size
  require every response in parameters.responses { parameters.recurrence.allows(response) }
  require every i, change in wilder {
    is_as_large(change - parameters.mean, calmer[i] - parameters.mean)
  }

  claim if steps_through(parameters, first, calmer) is some(calm)
      and steps_through(parameters, first, wilder) is some(wild) {
    has_larger_surprises(parameters.recurrence, wild, calm)
  }

  claim if variance_after(parameters, first, calmer) is some(calm)
      and variance_after(parameters, first, wilder) is some(wild) {
    wild >= calm
  }

  if calmer.size > 0 {
    variance_never_falls(parameters, first, calmer[..calmer.size - 1], wilder[..wilder.size - 1])
    if steps_through(parameters, first, calmer) is some(calm)
        and steps_through(parameters, first, wilder) is some(wild) {
      level_never_falls(parameters, calm, wild, parameters.responses.size)
    }
  }
}

// An overflow can make a level NaN, which is then refused as a variance. So these say `not <`.
pub proof fn level_never_falls(parameters: Parameters, calmer: [Step], wilder: [Step], lags: Int) {
  require calmer.size > 0, has_larger_surprises(parameters.recurrence, wilder, calmer)
  require lags <= parameters.responses.size, parameters.beta >= 0.0
  require every response in parameters.responses { parameters.recurrence.allows(response) }

  claim not (next_level(parameters, wilder, lags) < next_level(parameters, calmer, lags))

  if lags > 0 {
    at = max(calmer.size - lags, 0)
    response = parameters.responses[lags - 1]
    level_never_falls(parameters, calmer, wilder, lags - 1)
    term_never_falls(parameters, response, calmer[at], wilder[at])
    sum_never_falls(
      next_level(parameters, calmer, lags - 1),
      next_level(parameters, wilder, lags - 1),
      term(parameters, response, calmer[at]),
      term(parameters, response, wilder[at]),
    )
  } else if parameters.recurrence is not :egarch {
    Parameters { omega, beta, .. } = parameters
    small = calmer[calmer.size - 1].variance
    large = wilder[wilder.size - 1].variance
    product_never_falls(beta, beta, small, large)
  }
}

proof fn term_never_falls(parameters: Parameters, response: Response, calmer: Step, wilder: Step) {
  require parameters.recurrence.allows(response), is_larger(parameters.recurrence, wilder, calmer)

  claim not (term(parameters, response, wilder) < term(parameters, response, calmer))

  if identical(wilder.surprise, calmer.surprise) { return }
  Response { alpha, gamma } = response
  if parameters.recurrence is :egarch {
    small = (calmer.surprise / calmer.variance.sqrt()).abs()
    large = (wilder.surprise / calmer.variance.sqrt()).abs()
    size_grows(calmer.surprise, wilder.surprise, calmer.variance)
    calmer_weight = if calmer.surprise < 0.0 { alpha - gamma } else { alpha + gamma }
    wilder_weight = if wilder.surprise < 0.0 { alpha - gamma } else { alpha + gamma }

    // The term is the side's weight times |z|, less a constant.
    product_never_falls(calmer_weight, wilder_weight, small, large)
    difference_never_falls(
      calmer_weight * small,
      wilder_weight * large,
      alpha * parameters.distribution.mean_size(),
    )
  } else {
    square_grows(calmer.surprise, wilder.surprise)
    product_never_falls(
      if calmer.surprise < 0.0 { alpha + gamma } else { alpha },
      if wilder.surprise < 0.0 { alpha + gamma } else { alpha },
      calmer.surprise * calmer.surprise,
      wilder.surprise * wilder.surprise,
    )
  }
}

// A surprise of 0 is on both sides, so its weight may differ from a larger one's.
proof fn product_never_falls(weight: F64, larger_weight: F64, small: F64, large: F64) {
  require not (weight < 0.0), not (larger_weight < 0.0), 0.0 <= small <= large
  require small == 0.0 or identical(weight, larger_weight)

  claim not (larger_weight * large < weight * small)

  prove not (larger_weight * large < 0.0)

  if small == 0.0 {
    prove not (weight * small > 0.0)
  } else if weight.is_finite() and large.is_finite() {
    prove weight * small <= weight * large
  } else {
    prove not (weight * large < F64.infinity())
  }
}

proof fn difference_never_falls(a: F64, larger_a: F64, b: F64) {
  require not (larger_a < a)

  claim not (larger_a - b < a - b)
}

proof fn size_grows(small: F64, large: F64, variance: Variance) {
  require 0.0 <= small <= large or large <= small <= 0.0

  claim 0.0 <= (small / variance.sqrt()).abs() <= (large / variance.sqrt()).abs()
}

proof fn square_grows(small: F64, large: F64) {
  require 0.0 <= small <= large or large <= small <= 0.0

  claim 0.0 <= small * small <= large * large

  prove not (small * large < small * small)
  prove not (large * large < small * large)
}

proof fn sum_never_falls(a: F64, larger_a: F64, b: F64, larger_b: F64) {
  require not (larger_a < a), not (larger_b < b)

  claim not (larger_a + larger_b < a + b)

  // One part grows.
  prove not (larger_a + b < a + b)

  // Then the other does.
  prove not (larger_a + larger_b < larger_a + b)
}

pub proof fn roots_keep_order(a: Variance, b: Variance) {
  claim if a <= b { a.sqrt() <= b.sqrt() }
}
