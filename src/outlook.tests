import random
import ./helpers { LagCount }
import ./made_up
import ./recurrence { Recurrence }

const changes = [0.5, -3.0, 2.0]

fn with_second_lag(parameters: Parameters) -> Parameters {
  responses = parameters.responses + [Response { alpha: 0.06, gamma: 0.04 }]
  Parameters { ..parameters, responses, beta: parameters.beta - 0.1 }
}

fn each_fading_model() -> Parameters {
  parameters = each(made_up.garch, made_up.gjr, made_up.egarch)
  if each(false, true) { with_second_lag(parameters) } else { parameters }
}

fn forecasts(parameters: Parameters, horizon: Size) -> List<ExpectedVariance>? {
  expected_variances(parameters, try parameters.run(changes, 1.0), horizon)
}

test "the textbook's GARCH has the textbook's outlook" {
  expect persistence(made_up.garch).is_near(0.95, 1e-15)
  expect half_life(made_up.garch) is some(steps) and steps.is_near(13.513407334, 1e-8)
  expect long_run_variance(made_up.garch) is some(variance) and variance.is_near(1.0, 1e-13)
  expect persistence(made_up.gjr).is_near(0.95, 1e-15) and persistence(made_up.egarch) == 0.95
}

test "a constant variance forgets a shock at once" {
  expect half_life(made_up.steady) == 0.0 and long_run_variance(made_up.steady) == 4.0
  expect forecasts(made_up.steady, 3) is some([a, b, c]) and a == b == c == 4.0
  expect forecasts(made_up.steady, 0) is some([])
}

test "forecasts match the average of simulated futures" {
  parameters = each_fading_model()
  course = parameters.run(changes, 1.0) else panic("out of range")
  var rng = random.new(8), averages = [0.0; 8]
  for _ in 0..20_000 {
    var history = course.steps.map(step => (step.surprise, F64(step.variance)))
    for edit average in averages {
      variance = made_up.plain_variance(parameters, history)
      average += variance / 20_000.0
      history.push((variance.sqrt() * made_up.draw(edit rng, parameters.distribution), variance))
    }
  }

  expected = forecasts(parameters, 8) else panic("out of range")
  for ahead, average in averages { expect (expected[ahead] / average).is_near(1.0, 0.015) }
}

test "forecasts settle at the long-run variance, and close half the gap in a half-life" {
  parameters = each_fading_model()
  expected = forecasts(parameters, 1000) else panic("out of range")
  long_run = long_run_variance(parameters) else panic("never fades")
  expect (expected[999] / long_run).is_near(1.0, 1e-12)

  steps = half_life(parameters) else panic("never fades")
  left = (expected[101] - long_run) / (expected[100] - long_run)

  // EGARCH's half-life also counts the wait for its last lag.
  wait = if parameters.recurrence is :egarch { F64(parameters.responses.size - 1) } else { 0.0 }
  expect left.pow(steps - wait).is_near(0.5, 0.005)
}

test "shocks that never fade have no half-life and no long-run variance" {
  parameters = each(
    Parameters { ..made_up.garch, responses: [Response { alpha: 0.25 }], beta: 0.75 },
    Parameters { ..made_up.garch, beta: 0.95 },
    Parameters { ..made_up.gjr, responses: [Response { alpha: 0.0, gamma: 0.5 }], beta: 0.75 },
    Parameters { ..made_up.garch, responses: [Response { alpha: 0.1 }, Response { alpha: 0.1 }] },
    Parameters { ..made_up.egarch, beta: 1.0 },
  )

  expect half_life(parameters) is none and long_run_variance(parameters) is none
  expect forecasts(parameters, 1000) is some(expected) and expected[999] > expected[998] + 0.01
}

test "a model may have more lags than there are steps, behind it or ahead" {
  responses = List.filled(64, Response { alpha: 1.0 / 64.0 })
  parameters = Parameters { recurrence: :garch, omega: 1.0, responses }

  // The squares of 2 and -3 count once each, and the first change stands in for all the rest.
  next = 1.0 + (4.0 + 9.0 + 62.0 * 0.25) / 64.0
  later = 1.0 + (next + 4.0 + 9.0 + 61.0 * 0.25) / 64.0
  expect forecasts(parameters, 2) is some([a, b]) and a == next and b == later
}

test "a forecast that overflows is infinite" {
  expect forecasts(Parameters { ..made_up.garch, beta: 1.0 }, 10_000) is some(expected)
    and expected[9999] == F64.infinity()
}

// Sixteenths add up exactly, so many of these sit right on the edge of fading.
type Sixteenths = Int where 0 <= it <= 16
type LagWeights = List<(Sixteenths, Sixteenths)> where 1 <= it.size <= 3

test "a long-run variance is reported exactly when forecasts settle" (
  beta: Sixteenths,
  lags: LagWeights,
) {
  responses =
    lags.map(((rise, fall)) => Response { alpha: F64(rise) / 16.0, gamma: F64(fall - rise) / 16.0 })
  parameters = Parameters { recurrence: :gjr, omega: 1.0, responses, beta: F64(beta) / 16.0 }
  far = forecasts(parameters, 3000) else panic("not a number")
  if not far[2999].is_finite() {
    expect long_run_variance(parameters) is none
    return
  }

  match long_run_variance(parameters) {
    some(variance) => expect far[2999].is_near(variance, 1e-6)
    // Up to three lags can make forecasts zigzag, with a period that divides 6.
    none => expect far[2999] > far[2993] + 0.6
  }
}

test "a shock that only comes back through the second lag zigzags, and never fades" {
  responses: List<Response> = [Response { alpha: 0.0 }, Response { alpha: 1.0 }]
  parameters = Parameters { recurrence: :garch, omega: 1.0, responses }
  expect forecasts(parameters, 4) is some(next) and next == [10.0, 5.0, 11.0, 6.0]
  expect long_run_variance(parameters) is none
}

// The persistence is shared out at random among beta and the lags.
fn drawn_model(recurrence: Recurrence, lags: LagCount, passed_on: F64, seed: Int) -> Parameters {
  var rng = random.new(seed)
  shares = List.filled_by(lags + 1, _ => 0.5 + rng.float())
  parts = shares.map(share => passed_on * share / shares.sum())
  Parameters {
    recurrence,
    omega: 0.01,
    responses: parts[1..].map(part => Response { alpha: part / 2.0, gamma: part }),
    beta: parts[0],
  }
}

test "at any lags, what's left of a shock halves in a half-life" (lags: LagCount, seed: Int) {
  parameters = drawn_model(:gjr, lags, each(0.05, 0.5, 0.95, 0.99999), seed)

  // This is how much of a shock is left in recent variances, as a share of the latest, which is
  // first. After many steps only its slowest part remains.
  var left = List.filled(lags, 1.0), rate = 1.0
  for _ in 0..2000 {
    rate = parameters.beta
    for lag, Response { alpha, gamma } in parameters.responses {
      rate += (alpha + gamma / 2.0) * left[lag]
    }

    left = [1.0] + left[..lags - 1].map(share => share / rate)
  }

  steps = half_life(parameters) else panic("never fades")
  expect rate.pow(steps).is_near(0.5, 1e-6)
}

test "at any lags, EGARCH's forecasts settle at its long-run variance" (lags: LagCount, seed: Int) {
  parameters = Parameters { ..drawn_model(:egarch, lags, 0.5, seed), beta: each(0.0, 0.5, 0.9) }
  expected = forecasts(parameters, 400) else panic("out of range")
  long_run = long_run_variance(parameters) else panic("never fades")
  expect (expected[399] / long_run).is_near(1.0, 1e-12)
}

type Weight = Int where 0 <= it <= 1
type SparseWeights = List<(Weight, Weight)> where 1 <= it.size <= 3

test "a half-life is 0 just when no shock moves any forecast" (
  beta: Sixteenths,
  lags: SparseWeights,
) {
  recurrence = each(Recurrence.garch, :gjr, :egarch)
  responses = lags.map(((rise, fall)) => match recurrence {
    :constant | :garch => Response { alpha: F64(rise) / 8.0 }
    :gjr => Response { alpha: F64(rise) / 8.0, gamma: F64(fall - rise) / 8.0 }
    :egarch => Response { alpha: F64(rise + fall) / 8.0, gamma: F64(rise - fall) / 8.0 }
  })

  // With a beta of 0, EGARCH passes no shock on, however it responds.
  parameters = Parameters { recurrence, omega: 0.1, responses, beta: F64(max(beta, 1)) / 16.0 }
  outlooks = [0.0, 5.0, -5.0].map(shock => {
    course = parameters.run(changes + [shock], 1.0) else panic("out of range")
    expected_variances(parameters, course, 4)
  })

  expect (half_life(parameters) == 0.0) == (outlooks[0] == outlooks[1] == outlooks[2])
}

test "in EGARCH, the last part of a shock has arrived and halved in a half-life" (
  beta: Sixteenths,
  lags: SparseWeights,
) {
  responses = lags.map(((rise, fall)) => Response {
    alpha: F64(rise + fall) / 8.0,
    gamma: F64(rise - fall) / 8.0,
  })

  parameters = Parameters { recurrence: :egarch, omega: 0.1, responses, beta: F64(beta) / 16.0 }
  levels = [0.0, 5.0, -5.0].map(shock => {
    course = parameters.run(changes + [shock], 1.0) else panic("out of range")
    expected = expected_variances(parameters, course, 5) else panic("not a number")
    expected.map(variance => variance.ln())
  })

  // What a rise and a fall together do to ln h at each step, and the last step that isn't just
  // beta's share of the one before.
  effects = [0.0] + List.filled_by(5, at => levels[1][at] + levels[2][at] - 2.0 * levels[0][at])
  arrivals = List.filled_by(5, at => effects[at + 1] - parameters.beta * effects[at])
  last = arrivals.find_last_where(arrival => arrival > 1e-9) else {
    expect half_life(parameters) == 0.0
    return
  }

  match beta {
    0 => expect half_life(parameters) == F64(last)
    16 => expect half_life(parameters) is none
    else => expect half_life(parameters) is some(steps)
      and parameters.beta.pow(steps - F64(last)).is_near(0.5, 1e-9)
  }
}
