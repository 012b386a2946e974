// The log-likelihood of a series, and how it changes with each parameter.
import ./distribution { Distribution }
import ./recurrence { Parameters, Response, Step, lagged }
import ./textbook

pub fn log_likelihood(distribution: Distribution, steps: [Step]) -> F64 {
  claim identical(result, textbook.log_likelihood(distribution, steps, steps.size))

  var total = F64(steps.size) * distribution.ln_peak()
  for step in steps {
    z_squared = step.surprise * step.surprise / step.variance
    cost = match distribution {
      :normal => z_squared
      :student_t(nu) => (nu + 1.0) * (z_squared / (nu - 2.0)).log1p()
    }

    total -= 0.5 * (step.variance.ln() + cost)
  }

  total
}

// The derivative of the log-likelihood with respect to each parameter.
pub data Slopes {
  mean: F64 = 0.0,
  omega: F64 = 0.0,
  responses: List<Response>,
  beta: F64 = 0.0,
  degrees_of_freedom: F64 = 0.0,
}

// `steps` has to be what `parameters.run` gave. This goes through them backward, so that all that a
// step's level does to later steps is known by the time it's reached. That takes one pass however
// many parameters there are.
pub fn slopes(parameters: Parameters, steps: [Step]) -> Slopes {
  Parameters { recurrence, responses, beta, distribution, .. } = parameters
  mean_size = distribution.mean_size()
  var total = Slopes { responses: List.filled(responses.size, Response { alpha: 0.0 }) }
  var level_slopes = List.filled(steps.size, 0.0), mean_size_slope = 0.0
  for at, step in reverse steps {
    level_slope = level_slopes[at] + total.add_density(parameters, step)

    // The first variance is given, so no parameter moves it unless it's the constant.
    if at == 0 and recurrence is not :constant { break }
    total.omega += level_slope
    if recurrence is :constant { continue }

    total.beta += level_slope * recurrence.level_of(steps[at - 1].variance)
    level_slopes[at - 1] += level_slope * beta
    for lag, response in responses {
      source = lagged(at, lag)
      earlier = steps[source]
      (size, tilt) = recurrence.impacts(earlier, mean_size)
      total.responses[lag].alpha += level_slope * size
      total.responses[lag].gamma += level_slope * tilt
      if recurrence is :egarch {
        z_slope = level_slope * (response.alpha * earlier.surprise.sign() + response.gamma)
        total.mean -= z_slope / earlier.variance.sqrt()
        level_slopes[source] -= 0.5 * z_slope * earlier.standardized()
        mean_size_slope -= level_slope * response.alpha
      } else {
        weight = response.alpha + if earlier.surprise < 0.0 { response.gamma } else { 0.0 }
        total.mean -= level_slope * 2.0 * weight * earlier.surprise
      }
    }
  }

  if distribution is :student_t(nu) {
    total.degrees_of_freedom += F64(steps.size) * slope_by_degrees(nu, it => it.ln_peak())
      + mean_size_slope * slope_by_degrees(nu, it => it.mean_size())
  }

  total
}

// Adds the slopes of one step's own density, and returns its slope with respect to its level.
fn Slopes.add_density(edit self, parameters: Parameters, step: Step) -> F64 {
  precision = 1.0 / step.variance
  z_squared = step.surprise * step.surprise * precision

  // Heavy tails give less weight to a large surprise.
  var weight = 1.0
  if parameters.distribution is :student_t(nu) {
    ratio = z_squared / (nu - 2.0)
    weight = (nu + 1.0) / (nu - 2.0 + z_squared)
    @degrees_of_freedom += 0.5 * (weight * ratio - ratio.log1p())
  }

  @mean += weight * step.surprise * precision
  by_ln_variance = 0.5 * (weight * z_squared - 1.0)
  if parameters.recurrence is :egarch { by_ln_variance } else { by_ln_variance * precision }
}

// A central difference, since the exact derivatives would need the digamma function.
fn slope_by_degrees(nu: F64, constant: fn(Distribution) -> F64) -> F64 {
  nudge = 1e-4 * (nu - 2.0)
  (constant(:student_t(nu + nudge)) - constant(:student_t(nu - nudge))) / (2.0 * nudge)
}
