import math { pi, tau }
import ./recurrence { Recurrence }

const changes = [0.3, -1.7, 2.9, 0.4, -0.2, -4.1, 1.2, 0.8, -0.6, 0.05]

fn steps_of(parameters: Parameters) -> List<Step> {
  parameters.run(changes, 1.5)?.steps else panic("out of range")
}

test "the likelihood is the density of each surprise at its own variance" {
  steps = [Step { surprise: 2.0, variance: 4.0 }, Step { surprise: 0.0, variance: 9.0 }]
  expect log_likelihood(:normal, steps).exp().is_near(F64(-0.5).exp() / tau / 6.0, 1e-15)

  // With three degrees and a variance of 1, the density is 2 / (pi (1 + z²)²).
  expect log_likelihood(:student_t(3.0), steps).exp().is_near(1.0 / (pi * pi * 6.0), 1e-15)
}

fn expect_slope(slope: F64, parameters: Parameters, nudge: fn(edit Parameters, F64)) {
  values = [1e-6, -1e-6].map(amount => {
    var nudged = copy parameters
    nudge(edit nudged, amount)
    log_likelihood(nudged.distribution, steps_of(nudged))
  })

  expect slope.is_near((values[0] - values[1]) / 2e-6, 1e-6)
}

test "each slope matches a finite difference" {
  recurrence = each(Recurrence.all)
  responses = [Response { alpha: 0.2, gamma: -0.1 }, Response { alpha: 0.05, gamma: 0.15 }]
  parameters = Parameters {
    recurrence,
    mean: 0.1,
    omega: 0.4,
    responses: responses[..if recurrence is :constant { 0 } else { each(1, 2) }],
    beta: if recurrence is :constant { 0.0 } else { 0.7 },
    distribution: each(Distribution.normal, Distribution.student_t(5.0)),
  }

  found = slopes(parameters, steps_of(parameters))
  expect_slope(found.mean, parameters, (edit p, amount) => p.mean += amount)
  expect_slope(found.omega, parameters, (edit p, amount) => p.omega += amount)
  if recurrence is not :constant {
    expect_slope(found.beta, parameters, (edit p, amount) => p.beta += amount)
  }

  for lag, slope in found.responses {
    expect_slope(slope.alpha, parameters, (edit p, amount) => p.responses[lag].alpha += amount)
    expect_slope(slope.gamma, parameters, (edit p, amount) => p.responses[lag].gamma += amount)
  }

  expect_slope(found.degrees_of_freedom, parameters, (edit p, amount) => {
    if p.distribution is :student_t(nu) { p.distribution = :student_t(nu + amount) }
  })
}
