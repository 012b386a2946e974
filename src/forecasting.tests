// A fit's forecasts, and how they're raised to its floor and cut to its ceiling. The figures for a
// period are tested in periods.tests.
import random
import ./helpers { best_fit, expect_forecast, is_within }
import ./made_up
import ./model { Tails }
import ./recurrence { Recurrence, Response, Step }
import ./storm

// Limits and shortfalls

test "the first forecast carries the recurrence on by a step, and sets a limit on each side" {
  changes = made_up.series(made_up.gjr, 200, 9)
  found = fit(changes, Model { recurrence: each(Recurrence.all), lags: each(1, 3) })
  mean = found.parameters.mean
  history = List.filled_by(200, i => (changes[i] - mean, F64(found.variances[i])))
  variance = made_up.plain_variance(found.parameters, history)
  forecasts = found.forecast(0.025, 5)
  expect forecasts.size == 5 and forecasts[0].variance.is_near(variance, 1e-12)
  for forecast in forecasts {
    expect forecast.lower.is_near(mean - 1.959964 * forecast.variance.sqrt(), 1e-6)
    expect forecast.upper.is_near(mean + 1.959964 * forecast.variance.sqrt(), 1e-6)
  }
}

test "heavy tails put a rare limit further out than normal ones would" {
  found = fit(made_up.series(made_up.gjr, 1000, 9), Model { recurrence: :gjr, tails: :student_t })
  next = found.forecast(0.001)[0]
  expect (found.parameters.mean - next.lower) / next.variance.sqrt() > 3.6
}

test "each forecast has a shortfall on each side" {
  best = best_fit(storm.changes)
  expect best.model == Model { recurrence: :gjr }
  forecasts = best.forecast(0.01, 10)
  expect_forecast(forecasts[0], limits: (-3.854, 3.962), shortfalls: (-4.424, 4.531))
  expect_forecast(forecasts[9], limits: (-3.984, 4.092), shortfalls: (-4.572, 4.680))
}

test "heavy tails put a shortfall far past its limit" {
  found = fit(storm.changes, Model { recurrence: :constant, tails: :student_t })
  expect found.parameters.distribution is :student_t(nu) and nu.is_near(3.36, 0.005)
  expect_forecast(found.forecast(0.01)[0], limits: (-3.084, 3.155), shortfalls: (-4.561, 4.633))
}

// Raised forecasts

test "forecasts don't vanish after a trading halt, and the fit isn't altered to stop them" {
  best = best_fit(storm.halted[..250])
  expect best.model == Model { recurrence: :egarch } and best.log_likelihood.is_near(-233.262, 1e-3)
  expect best.variances[249].is_near(3.47e-8, 3e-10)

  forecasts = best.forecast(0.01, 40)
  expect forecasts.map(forecast => forecast.is_raised) == List.filled_by(40, ahead => ahead < 37)
  expect forecasts[39].variance.is_near(0.149, 0.001)
  for forecast in forecasts[..37] {
    expect forecast.variance.is_near(0.0625, 6e-4)
    expect forecast.lower.is_near(-0.582, 0.005) and forecast.upper.is_near(0.582, 0.005)
  }
}

test "a raised forecast's shortfalls are at the floor's variance" {
  next = best_fit(storm.halted[..250]).forecast(0.01)[0]
  expect next.is_raised
  expect_forecast(next, limits: (-0.5816, 0.5816), shortfalls: (-0.6663, 0.6663))
}

test "wherever a series stands still, no forecast is under the floor" (seed: Int) {
  changes = made_up.halted_series(seed)
  model = Model { recurrence: each(Recurrence.all), tails: each(Tails.all) }
  forecasts = fit(changes, model).forecast(0.01, 50) catch _ { return }
  floor = made_up.plain_floor(changes)
  for forecast in forecasts { expect forecast.variance.sqrt() / floor > 1.0 - 1e-12 }
}

test "a forecast that's too small for a float is raised like any other under the floor" {
  // This fit's variance falls by about 4% a step, for ever.
  found = fit(storm.changes[150..210], Model { recurrence: :egarch })
  forecasts = found.forecast(0.01, 20_000)
  expect forecasts[19_999].is_raised and forecasts[19_999] == forecasts[1000]
}

// Cut forecasts

test "no forecast from an ordinary series is cut" {
  expect best_fit(storm.changes).forecast(0.01, 250).all(forecast => not forecast.is_cut)
}

test "a forecast beyond the next step is cut to the ceiling" {
  best = best_fit(storm.changes.map(change => change.round()))
  expect best.model == Model { recurrence: :egarch, tails: :student_t }
  forecasts = best.forecast(0.01, 10)
  expect forecasts.map(forecast => forecast.is_cut) == List.filled_by(10, ahead => ahead >= 3)
  for ahead, variance in [19.20, 45.84, 109.4] {
    expect is_within(forecasts[ahead].variance, variance, 0.005)
  }

  for forecast in forecasts[3..] {
    expect is_within(forecast.variance, 225.0, 0.005)
    expect_forecast(forecast, limits: (-20.65, 20.65), shortfalls: (-40.02, 40.02))
  }

  expect is_within(best.period_limits(0.01, 10).lower, -31.7, 0.03)
}

test "a carried fit's forecasts are cut to the ceiling of all the changes that it has seen" {
  best = best_fit(storm.changes.map(change => change.round()))
  lifted = best.carried_through([8.0]).forecast(0.01, 10)
  for ahead, variance in [22.21, 53.03, 126.6, 302.3] {
    expect not lifted[ahead].is_cut and is_within(lifted[ahead].variance, variance, 0.005)
  }

  for forecast in lifted[4..] {
    expect forecast.is_cut and is_within(forecast.variance, 576.0, 0.005)
    expect is_within(forecast.lower, -33.04, 0.005) and is_within(forecast.upper, 33.04, 0.005)
  }

  // A change of 0 leaves the ceiling where it was.
  kept = best.carried_through([0.0]).forecast(0.01, 10)
  expect not kept[3].is_cut and is_within(kept[3].variance, 195.1, 0.005)
  expect kept[4..].all(forecast => forecast.is_cut and is_within(forecast.variance, 225.0, 0.005))
}

test "a forecast that's beyond a float is cut too, and isn't refused" {
  best = best_fit(List.filled_by(600, step => if step % 2 == 0 { 1.0 } else { -1.0 }))
  expect best.model == Model { recurrence: :gjr, tails: :student_t }
  forecasts = best.forecast(0.01, 100)
  expect forecasts.map(forecast => forecast.is_cut) == List.filled_by(100, ahead => ahead >= 2)
  expect forecasts[0].is_raised and is_within(forecasts[0].variance, 0.25, 0.005)
  expect not forecasts[1].is_raised and is_within(forecasts[1].variance, 1.008, 0.005)
  for forecast in forecasts[2..] {
    expect is_within(forecast.variance, 35.99, 0.005) and not forecast.is_raised
    expect is_within(forecast.lower, -12.97, 0.005)
    expect is_within(forecast.upper, 14.97, 0.005)
  }
}

test "whatever the series and its units, forecasts are given, and are under the ceiling" (
  seed: Int,
) {
  var rng = random.new(seed)
  explosive = Parameters { ..made_up.garch, responses: [Response { alpha: 0.5 }] }
  drawn = made_up.series(if rng.chance(0.5) { explosive } else { made_up.gjr }, 40, seed)
  unit = F64(10).pow(each(-162.0, 0.0, 150.0) + 3.0 * rng.float())
  changes = drawn.map(change => change.round() * unit)
  model = Model {
    recurrence: each(Recurrence.garch, :gjr, :egarch),
    tails: if rng.chance(0.5) { :normal } else { :student_t },
    lags: 1 + rng.below(2),
  }

  found = fit(changes, model) catch _ { return }
  distance = changes.map(change => (change - found.parameters.mean).abs()).max() else 0.0
  for forecast in found.forecast(0.01, 200) { expect forecast.variance.sqrt() <= 3.0 * distance }
}

// A fit whose next variance is 1, with a ceiling of 6 and a floor of 0.5.
fn fit_with(parameters: Parameters, last_surprise: F64) -> Fit {
  Fit {
    ..fit([-1.0, 0.0, 1.0], Model { recurrence: :constant }),
    parameters,
    ending: Course { steps: [Step { surprise: last_surprise, variance: 1.0 }], next_variance: 1.0 },
    ceiling: Ceiling.new(0.0, [2.0]),
  }
}

test "a forecast that's exactly on the ceiling isn't cut" {
  (omega, is_cut) = each((36.0, false), (36.000001, true))
  later = fit_with(Parameters { recurrence: :constant, omega }, 0.0).forecast(0.01, 2)[1]
  expect later.variance == 36.0 and later.is_cut == is_cut
}

test "later forecasts run on from the uncut variances, and can come back under the ceiling" {
  responses: List<Response> = [Response { alpha: 0.0 }, Response { alpha: 0.25 }]
  found = fit_with(Parameters { recurrence: :garch, omega: 1.0, responses, beta: 0.25 }, 20.0)

  // The second's own is 1 + 1 / 4 + 400 / 4, and the third's is 1 + 101.25 / 4 + 1 / 4.
  expect found.forecast(0.01, 3).map(next => (F64(next.variance), next.is_cut))
    == [(1.0, false), (36.0, true), (26.5625, false)]
}

test "a forecast that's beyond a float doesn't spoil a later one that gives it no weight" {
  responses: List<Response> = [Response { alpha: 0.0 }, Response { alpha: 1e200 }]
  found = fit_with(Parameters { recurrence: :garch, omega: 0.0, responses }, 0.0)
  for ahead, forecast in found.forecast(0.01, 10)[1..] {
    expect forecast.is_cut == (ahead % 2 == 1) and forecast.is_raised == (ahead % 2 == 0)
  }
}
