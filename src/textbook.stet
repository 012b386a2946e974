// The formulas of README.md, for claims to compare the code with. Nothing here is built, and
// nothing here calls the code that it judges. A distribution's constants are the only part that's
// shared.
import ./distribution { Distribution }
import ./recurrence { ExpectedVariance, Parameters, Response, Step, Variance }

// The variance of the step that follows `seen`, by a recurrence that started from `first`. It isn't
// given that step's change. It's none if a variance has left an F64's range.
pub spec fn variance_after(parameters: Parameters, first: Variance, seen: [F64]) -> Variance? {
  steps = try steps_through(parameters, first, seen)
  if steps.size == 0 { first } else { next_variance(parameters, steps) }
}

// Each change's surprise, with the variance that came before it.
pub spec fn steps_through(parameters: Parameters, first: Variance, seen: [F64]) -> [Step]? {
  claim if result is some(steps) { steps.size == seen.size }

  change = seen.last() else return some([])
  earlier = try steps_through(parameters, first, seen[..seen.size - 1])
  variance = if earlier.size == 0 { first } else { try next_variance(parameters, earlier) }
  earlier + [Step { surprise: change - parameters.mean, variance }]
}

pub spec fn next_variance(parameters: Parameters, history: [Step]) -> Variance? {
  require history.size > 0

  level = next_level(parameters, history, parameters.responses.size)
  Variance.of(if parameters.recurrence is :egarch { level.exp() } else { level })
}

// h', or in EGARCH ln h', counting only the latest `lags` surprises.
pub spec fn next_level(parameters: Parameters, history: [Step], lags: Int) -> F64 {
  require history.size > 0, lags <= parameters.responses.size

  if lags <= 0 {
    h: F64 = history[history.size - 1].variance
    return parameters.omega
      + parameters.beta * if parameters.recurrence is :egarch { h.ln() } else { h }
  }

  step = history[max(history.size - lags, 0)]
  next_level(parameters, history, lags - 1) + term(parameters, parameters.responses[lags - 1], step)
}

// One lag's term. Alpha and gamma are gathered into one weight for each side, to fix the rounding.
pub spec fn term(parameters: Parameters, response: Response, step: Step) -> F64 {
  Response { alpha, gamma } = response
  e = step.surprise
  if parameters.recurrence is not :egarch {
    return if e < 0.0 { (alpha + gamma) * (e * e) } else { alpha * (e * e) }
  }

  z = e / step.variance.sqrt()
  expected = alpha * parameters.distribution.mean_size()
  if e < 0.0 { (alpha - gamma) * z.abs() - expected } else { (alpha + gamma) * z.abs() - expected }
}

// The sum of the logarithms of each surprise's density at its own variance. The constant that every
// step has comes first, and then the first `count` steps' own parts.
pub spec fn log_likelihood(distribution: Distribution, steps: [Step], count: Int) -> F64 {
  require count <= steps.size <= Int.max_value()

  if count <= 0 { return F64(steps.size) * distribution.ln_peak() }
  e = steps[count - 1].surprise
  h: F64 = steps[count - 1].variance
  log_likelihood(distribution, steps, count - 1) - match distribution {
    :normal => 0.5 * (h.ln() + e * e / h)
    :student_t(nu) => 0.5 * (h.ln() + (nu + 1.0) * (e * e / h / (nu - 2.0)).log1p())
  }
}

// How many of the first `count` changes lie outside limits that are so many standard deviations
// from the mean, each by the variance of its own step.
pub spec fn count_outside(
  changes: [F64],
  mean: F64,
  variances: [Variance],
  deviations: F64,
  count: Int,
) -> Int {
  require count <= changes.size, count <= variances.size

  if count <= 0 { return 0 }
  lower = mean - deviations * variances[count - 1].sqrt()
  upper = mean + deviations * variances[count - 1].sqrt()
  earlier = count_outside(changes, mean, variances, deviations, count - 1)
  if changes[count - 1] < lower or changes[count - 1] > upper { earlier + 1 } else { earlier }
}

// More than three, and more than 5%.
pub spec fn is_too_many(outside: Int, fitted: Int) -> Bool {
  outside > 3 and 100 * outside > 5 * fitted
}

// Beta for EGARCH, and otherwise beta plus each lag's alpha and half of its gamma.
pub spec fn persistence(parameters: Parameters, responses: [Response]) -> F64 {
  last = responses.last() else return parameters.beta
  earlier = persistence(parameters, responses[..responses.size - 1])
  earlier + if parameters.recurrence is :egarch { 0.0 } else { last.alpha + last.gamma / 2.0 }
}

// The variance that's expected `ahead` steps after the next one, whose own is `next`. EGARCH treats
// h as lognormal.
pub spec fn expected_variance(
  parameters: Parameters,
  history: [Step],
  next: Variance,
  ahead: Int,
) -> ExpectedVariance? {
  require history.size > 0

  if ahead <= 0 { return next }
  level = expected_level(parameters, history, next, ahead, parameters.responses.size)
  if parameters.recurrence is not :egarch { return ExpectedVariance.of(level) }
  ExpectedVariance.of((level + spread(parameters, ahead) / 2.0).exp())
}

// The recurrence again, with each surprise that hasn't come yet replaced by what's expected of it.
pub spec fn expected_level(
  parameters: Parameters,
  history: [Step],
  next: Variance,
  ahead: Int,
  lags: Int,
) -> F64 {
  require history.size > 0, lags <= parameters.responses.size
  decreases (ahead, lags)

  Parameters { recurrence, omega, beta, responses, .. } = parameters
  if ahead <= 0 {
    return if recurrence is :egarch { next.ln() } else { next }
  }

  if lags <= 0 {
    return omega + times(beta, expected_level(parameters, history, next, ahead - 1, responses.size))
  }

  response = responses[lags - 1]
  so_far = expected_level(parameters, history, next, ahead, lags - 1)
  if lags > ahead {
    return so_far + term(parameters, response, history[max(history.size + ahead - lags, 0)])
  }

  // Half of all surprises are falls, and EGARCH's terms average 0.
  share = if recurrence is :egarch { 0.0 } else { response.alpha + response.gamma / 2.0 }
  so_far + times(share, expected_level(parameters, history, next, ahead - lags, responses.size))
}

// An infinite level stands for a number that's beyond a float, and 0 times that is 0.
spec fn times(weight: F64, level: F64) -> F64 {
  if weight != 0.0 { weight * level } else { 0.0 }
}

// The variance of EGARCH's ln h, from `count` surprises that haven't come yet.
pub spec fn spread(parameters: Parameters, count: Int) -> F64 {
  if count <= 0 { 0.0 } else { spread(parameters, count - 1) + spread_at(parameters, count) }
}

// The part of that which is from the surprise of `age` steps ago.
pub spec fn spread_at(parameters: Parameters, age: Int) -> F64 {
  Response { alpha, gamma } = echo(parameters, age)
  alpha * alpha * (1.0 - parameters.distribution.mean_size().powi(2)) + gamma * gamma
}

// How ln h responds to the surprise of `age` steps ago, both directly and through beta.
pub spec fn echo(parameters: Parameters, age: Int) -> Response {
  if age <= 0 { return Response { alpha: 0.0 } }
  earlier = echo(parameters, age - 1)
  alpha = earlier.alpha * parameters.beta
  gamma = earlier.gamma * parameters.beta
  direct = parameters.responses.get(age - 1) else return Response { alpha, gamma }
  Response { alpha: alpha + direct.alpha, gamma: gamma + direct.gamma }
}

// Whatever is left of a history, if that's all of it or a step for each lag, gives the same future.
pub spec fn is_enough_of(recent: [Step], history: [Step], parameters: Parameters) -> Bool {
  0 < recent.size <= history.size
    and (recent.size == history.size or recent.size >= parameters.responses.size)
    and identical(recent, history[history.size - recent.size..])
}

pub proof fn recent_steps_expect_the_same(
  parameters: Parameters,
  recent: [Step],
  history: [Step],
  next: Variance,
  ahead: Int,
  lags: Int,
) {
  require is_enough_of(recent, history, parameters), lags <= parameters.responses.size
  decreases (ahead, lags)

  claim identical(
    expected_level(parameters, recent, next, ahead, lags),
    expected_level(parameters, history, next, ahead, lags),
  )

  if ahead > 0 {
    recent_steps_expect_the_same(
      parameters,
      recent,
      history,
      next,
      ahead - max(lags, 1),
      parameters.responses.size,
    )
    if lags > 0 {
      recent_steps_expect_the_same(parameters, recent, history, next, ahead, lags - 1)
    }
  }
}

pub proof fn recent_steps_give_the_same(
  parameters: Parameters,
  recent: [Step],
  history: [Step],
  lags: Int,
) {
  require is_enough_of(recent, history, parameters), lags <= parameters.responses.size

  claim identical(next_level(parameters, recent, lags), next_level(parameters, history, lags))

  if lags > 0 {
    recent_steps_give_the_same(parameters, recent, history, lags - 1)
  }
}
