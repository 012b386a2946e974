// What a recurrence expects of the future: coming variances, how fast shocks fade, and the long
// run.
import ./recurrence { Course, ExpectedVariance, Parameters, Response, Variance, lagged }
import ./special
import ./textbook

// The share of a step's level that's expected to come back through this response. Half of all
// surprises are falls, and EGARCH's impacts average 0.
fn feedback(parameters: Parameters, response: Response) -> F64 {
  if parameters.recurrence is :egarch { 0.0 } else { response.alpha + response.gamma / 2.0 }
}

// How much of a shock is passed on. Shocks fade only if this is less than 1.
pub fn persistence(parameters: Parameters) -> F64 {
  claim identical(result, textbook.persistence(parameters, parameters.responses))

  var total = parameters.beta
  for response in parameters.responses { total += feedback(parameters, response) }

  total
}

pub spec fn shocks_fade(parameters: Parameters) -> Bool {
  textbook.persistence(parameters, parameters.responses) < 1.0
}

pub spec fn ignores_surprises(parameters: Parameters) -> Bool {
  every response in parameters.responses { response.alpha == 0.0 and response.gamma == 0.0 }
}

// The steps that it takes for what's left of a shock to halve, or none if shocks never fade. A
// shock that has no effect takes 0, whatever the persistence is.
pub fn half_life(parameters: Parameters) -> F64? {
  claim (result is not none) == (shocks_fade(parameters) or ignores_surprises(parameters))
  claim if ignores_surprises(parameters) { result == 0.0 }

  last_weighed = parameters.responses.find_last_where(
    response => response.alpha != 0.0 or response.gamma != 0.0
  ) else return 0.0
  passed_on = persistence(parameters)
  if not (passed_on < 1.0) { return none }

  // EGARCH's lags feed nothing back, so the rate below doesn't allow for them. A shock's slowest
  // part waits for the last lag that has any weight, and only then starts to fade.
  delay = if parameters.recurrence is :egarch { F64(last_weighed) } else { 0.0 }
  if passed_on <= 0.0 { return delay }

  // A shock dies away at the rate of the recurrence's largest root. With one lag that's the
  // persistence, and with more it's slower, since part of the shock comes back late.
  rate = special.bisect(passed_on, F64(1).nextafter(0.0), root => {
    var total = parameters.beta / root
    for lag, response in parameters.responses {
      total += feedback(parameters, response) / root.powi(lag + 1)
    }

    total > 1.0
  })

  delay + F64(0.5).ln() / rate.ln()
}

// The variance that forecasts settle at. It's none if shocks never fade, or if it's beyond an F64.
pub fn long_run_variance(parameters: Parameters) -> Variance? {
  claim if not shocks_fade(parameters) { result is none }
  claim if shocks_fade(parameters) and parameters.recurrence is not :egarch {
    identical(
      result,
      Variance.of(
        parameters.omega / (1.0 - textbook.persistence(parameters, parameters.responses))
      ),
    )
  }

  passed_on = persistence(parameters)
  if not (passed_on < 1.0) { return none }
  level = parameters.omega / (1.0 - passed_on)
  if parameters.recurrence is not :egarch { return Variance.of(level) }

  // After the last lag, each spread is beta² times the one before.
  spreads = log_spreads(parameters, parameters.responses.size)
  var spread = 0.0
  for lag, part in spreads {
    spread += if lag + 1 < spreads.size { part } else { part / (1.0 - parameters.beta.powi(2)) }
  }

  Variance.of((level + spread / 2.0).exp())
}

// The expected variance at each of the next `horizon` steps. One that's too large for an F64 is
// infinite. It's none if the parameters give one that's negative or isn't a number.
pub fn expected_variances(
  parameters: Parameters,
  course: Course,
  horizon: Size,
) -> List<ExpectedVariance>? {
  require course.steps.size > 0

  claim if result is none {
    any ahead in 1..horizon {
      textbook.expected_variance(parameters, course.steps, course.next_variance, ahead) is none
    }
  }

  claim if result is some(variances) { variances.size == horizon }
  claim if result is some(variances) {
    every ahead, variance in variances {
      identical(
        textbook.expected_variance(parameters, course.steps, course.next_variance, ahead),
        some(variance),
      )
    }
  }

  Parameters { recurrence, omega, responses, beta, distribution, .. } = parameters
  mean_size = distribution.mean_size()
  spreads = log_spreads(parameters, horizon)
  var levels: List<F64> = [recurrence.level_of(course.next_variance)], spread = 0.0
  var variances: List<ExpectedVariance> = [course.next_variance]
  for ahead in 1..horizon {
    invariant levels.size == ahead and variances.size == ahead
    invariant identical(
      spread,
      if recurrence is :egarch { textbook.spread(parameters, ahead - 1) } else { 0.0 },
    )
    invariant every i, earlier in levels {
      identical(
        earlier,
        textbook.expected_level(parameters, course.steps, course.next_variance, i, responses.size),
      )
    }

    invariant every i, variance in variances {
      identical(
        textbook.expected_variance(parameters, course.steps, course.next_variance, i),
        some(variance),
      )
    }

    var level = omega + weighed(beta, levels[ahead - 1])
    for lag, response in responses {
      invariant identical(
        level,
        textbook.expected_level(parameters, course.steps, course.next_variance, ahead, lag),
      )

      if lag < ahead {
        level += weighed(feedback(parameters, response), levels[ahead - 1 - lag])
      } else {
        seen = course.steps[lagged(course.steps.size, lag - ahead)]
        level += recurrence.effect(response, seen, mean_size)
      }
    }

    levels.push(level)
    spread += spreads[ahead - 1]
    variance = if recurrence is :egarch { (level + spread / 2.0).exp() } else { level }
    variances.push(try ExpectedVariance.of(variance))
  }

  variances.truncate(horizon)
  variances
}

// A weight of 0 takes nothing from a level that has overflowed, where their product would be NaN.
fn weighed(weight: F64, level: F64) -> F64 {
  if weight == 0.0 { 0.0 } else { weight * level }
}

// How much an unseen surprise adds to the variance of EGARCH's ln h, at each of the `count` steps
// after it. The other recurrences are linear in h itself, so theirs are 0.
//
// The exponential of the expected ln h would understate the expected h, so half of this spread is
// added first, as for a lognormal. Under Student's t the exact expectation would be no use, since
// it's infinite.
fn log_spreads(parameters: Parameters, count: Size) -> List<F64> {
  claim result.size == count
  claim every lag, part in result {
    identical(
      part,
      if parameters.recurrence is :egarch { textbook.spread_at(parameters, lag + 1) } else { 0.0 },
    )
  }

  if parameters.recurrence is not :egarch { return List.filled(count, 0.0) }
  size_variance = 1.0 - parameters.distribution.mean_size().powi(2)
  var spreads = List<F64>(), alpha = 0.0, gamma = 0.0
  for lag in 0..count {
    invariant identical(Response { alpha, gamma }, textbook.echo(parameters, lag))

    alpha *= parameters.beta
    gamma *= parameters.beta
    if parameters.responses.get(lag) is some(response) {
      alpha += response.alpha
      gamma += response.gamma
    }

    spreads.push(alpha * alpha * size_variance + gamma * gamma)
  }

  spreads
}
