import random
import ./helpers { LagCount, best_fit, expect_forecast, is_within, refusal_of }
import ./made_up
import ./model { Tails }
import ./recurrence { Recurrence, Response, Step }
import ./storm

test "each variance follows from the parameters and the steps before it" {
  changes = made_up.series(made_up.gjr, 200, 2)
  found = fit(changes, Model { recurrence: each(Recurrence.all), tails: :student_t, lags: 2 })
  history = List.filled_by(200, i => (changes[i] - found.parameters.mean, F64(found.variances[i])))
  for i in 1..200 {
    expect found.variances[i].is_near(made_up.plain_variance(found.parameters, history[..i]), 1e-12)
  }
}

test "a series that can't be fitted is refused, with the reason" {
  model = Model { recurrence: :garch }
  expect fit([], model) fails :too_few_changes(5)
  expect fit([1.0, 2.0, 3.0, 4.0], model) fails :too_few_changes(5)
  expect fit([1.0, 2.0, F64.nan(), 4.0, 5.0], model) fails :not_finite(2)
  expect fit([1.0, 2.0, 3.0, 4.0, F64.infinity()], model) fails :not_finite(4)
  expect fit(List.filled(50, 0.1), model) fails :no_variation
  for factor in [1e-200, 1e200] {
    expect fit([1.0, 2.0, 4.0, 3.0, 0.0].map(change => change * factor), model) fails :out_of_range
  }
}

test "one change more than the parameters is enough, and so is one that differs" {
  expect fit([1.0, 2.0, 4.0, 3.0, 0.0], Model { recurrence: :garch }).variances.size == 5
  expect fit([1.0, 1.0, 4.0], Model { recurrence: :constant }).variances[0].is_near(2.0, 1e-4)
}

test "the first forecast carries the recurrence on by a step, and sets a limit on each side" {
  changes = made_up.series(made_up.gjr, 200, 9)
  found = fit(changes, Model { recurrence: each(Recurrence.all), lags: each(1, 3) })
  mean = found.parameters.mean
  history = List.filled_by(200, i => (changes[i] - mean, F64(found.variances[i])))
  variance = made_up.plain_variance(found.parameters, history)
  forecasts = found.forecast(0.025, 5)
  expect forecasts.size == 5 and forecasts[0].variance.is_near(variance, 1e-12)
  for forecast in forecasts {
    expect forecast.lower.is_near(mean - 1.959964 * forecast.variance.sqrt(), 1e-6)
    expect forecast.upper.is_near(mean + 1.959964 * forecast.variance.sqrt(), 1e-6)
  }
}

test "heavy tails put a rare limit further out than normal ones would" {
  found = fit(made_up.series(made_up.gjr, 1000, 9), Model { recurrence: :gjr, tails: :student_t })
  next = found.forecast(0.001)[0]
  expect (found.parameters.mean - next.lower) / next.variance.sqrt() > 3.6
}

test "a fit to a series whose shocks never fade says so" {
  explosive = Parameters { ..made_up.garch, responses: [Response { alpha: 0.2 }] }
  found =
    fit(made_up.series(explosive, 500, 10), Model { recurrence: each(Recurrence.garch, :gjr) })
  expect found.persistence() >= 1.0
  expect found.half_life() is none and found.long_run_variance() is none
  expect found.forecast(0.01, 100_000)[99_999].is_cut
}

test "a fit to a series whose shocks fade says how fast, and to what" {
  found = fit(made_up.series(made_up.garch, 5000, 1), Model { recurrence: :garch })
  expect found.half_life() is some(steps) and steps.is_near(13.5, 4.0)
  expect found.long_run_variance() is some(variance) and variance.is_near(1.0, 0.15)
}

type ShortSeries = List<F64> where it.size <= 40

test "any series is either refused or given positive variances" (
  changes: ShortSeries,
  tails: Tails,
) {
  for recurrence in Recurrence.all {
    found = fit(changes, Model { recurrence, tails }) catch _ { continue }
    expect found.variances.size == changes.size and found.log_likelihood.is_finite()
    expect found.variances.all(variance => variance > 0.0)
    expect found.forecast(0.01).all(next => next.variance > 0.0 and next.lower <= next.upper)
  }
}

test "a fit is refused just when its most likely variances go over the ceiling" (seed: Int) {
  var rng = random.new(seed), changes = made_up.series(made_up.gjr, 60, seed)
  changes[each(30, 59)] *= F64(100).pow(rng.float())
  model = Model { recurrence: each(Recurrence.garch, :gjr, :egarch), tails: :student_t }
  sample = Sample.new(changes)
  parameters = sample.most_likely(model) catch _ { return }

  var history = List<(F64, F64)>()
  var variances: List<F64> = [sample.first_variance() else panic("out of range")]
  for at, change in changes {
    history.push((change - parameters.mean, variances[at]))
    variances.push(made_up.plain_variance(parameters, history))
  }

  if variances.any(variance => history.all(((surprise, _)) => variance > 9.0 * surprise.powi(2))) {
    expect fit(changes, model) fails :over_ceiling
  } else {
    found = fit(changes, model)
    expect found.parameters == parameters
    for at, variance in found.variances { expect (variance / variances[at]).is_near(1.0, 1e-9) }
  }
}

test "wherever a series stands still, no forecast is under the floor" (seed: Int) {
  changes = made_up.halted_series(seed)
  model = Model { recurrence: each(Recurrence.all), tails: each(Tails.all) }
  forecasts = fit(changes, model).forecast(0.01, 50) catch _ { return }
  floor = made_up.plain_floor(changes)
  for forecast in forecasts { expect forecast.variance.sqrt() / floor > 1.0 - 1e-12 }
}

test "the floor is half the median distance from the median, of the changes that differ from it" {
  // The median is 1 and the others are 1, 2, 4 and 8 from it. A hair's breadth is only rounding.
  changes = [1.0, 1.0, 1.0, each(1.0, 1.0 + 1e-13), 0.0, 3.0, -3.0, 9.0, 1.0]
  expect fit(changes, Model { recurrence: :constant }).floor.variance == 1.5 * 1.5
  expect fit(storm.halted[..250], Model { recurrence: :egarch }).floor.variance == 0.25 * 0.25
}

test "at the ends of a float's range, a fit's floor is still under its ceiling" {
  unit = F64(10).pow(each(-163.0, 152.0) + F64(each(0..30)) / 10.0)
  changes = each(storm.halted[200..250], [-1.0, 1.0, -1.0, 1.0, -1.0, 1.0, -1.0][..])
    .map(change => change * unit)
  found = fit(changes, Model { recurrence: each(Recurrence.constant, :garch) }) catch _ { return }
  expect found.ceiling.allows(found.floor.variance)
  expect found.forecast(0.01)[0].variance.sqrt() >= made_up.plain_floor(changes)
}

test "a forecast that's too small for a float is raised like any other under the floor" {
  // This fit's variance falls by about 4% a step, for ever.
  found = fit(storm.changes[150..210], Model { recurrence: :egarch })
  forecasts = found.forecast(0.01, 20_000)
  expect forecasts[19_999].is_raised and forecasts[19_999] == forecasts[1000]
}

test "a long-run variance that's exactly on the floor or the ceiling is reported" {
  var found = fit([-1.0, 0.0, 1.0], Model { recurrence: :constant })
  found.ceiling = Ceiling.new(0.0, [1.0])
  (omega, is_reported) = each((0.2499999, false), (0.25, true), (9.0, true), (9.0000001, false))
  found.parameters.omega = omega
  expect (found.long_run_variance() == omega) == is_reported
}

test "a long-run variance that was over the ceiling is reported once a new change lifts it" {
  // No fitted change is as much as 3 from the mean.
  var found = fit(storm.changes[..250], Model { recurrence: :garch })
  found.parameters.omega = 100.0 * (1.0 - found.persistence())
  expect found.carried_through([2.0]).long_run_variance() is none
  expect found.carried_through([4.0]).long_run_variance() is some(variance)
    and variance.is_near(100.0, 1e-9)
}

test "a fit that ignores surprises has a half-life of 0, and keeps its persistence" {
  fading = fit(storm.changes[..150], Model { recurrence: :garch })
  expect fading.parameters.responses[0].alpha == 0.0 and fading.persistence().is_near(0.987, 1e-3)
  expect fading.long_run_variance() is some(variance) and variance.is_near(0.935, 1e-3)
  expect fading.half_life() == 0.0

  lasting = fit(storm.changes[..160], Model { recurrence: :garch })
  expect lasting.parameters.responses[0].alpha == 0.0 and lasting.persistence() == 1.0
  expect lasting.long_run_variance() is none and lasting.half_life() == 0.0
}

test "each forecast has a shortfall on each side" {
  best = best_fit(storm.changes)
  expect best.model == Model { recurrence: :gjr }
  forecasts = best.forecast(0.01, 10)
  expect_forecast(forecasts[0], limits: (-3.854, 3.962), shortfalls: (-4.424, 4.531))
  expect_forecast(forecasts[9], limits: (-3.984, 4.092), shortfalls: (-4.572, 4.680))
}

test "heavy tails put a shortfall far past its limit" {
  found = fit(storm.changes, Model { recurrence: :constant, tails: :student_t })
  expect found.parameters.distribution is :student_t(nu) and nu.is_near(3.36, 0.005)
  expect_forecast(found.forecast(0.01)[0], limits: (-3.084, 3.155), shortfalls: (-4.561, 4.633))
}

test "a raised forecast's shortfalls are at the floor's variance" {
  next = best_fit(storm.halted[..250]).forecast(0.01)[0]
  expect next.is_raised
  expect_forecast(next, limits: (-0.5816, 0.5816), shortfalls: (-0.6663, 0.6663))
}

test "a forecast beyond the next step is cut to the ceiling" {
  best = best_fit(storm.changes.map(change => change.round()))
  expect best.model == Model { recurrence: :egarch, tails: :student_t }
  forecasts = best.forecast(0.01, 10)
  expect forecasts.map(forecast => forecast.is_cut) == List.filled_by(10, ahead => ahead >= 3)
  for ahead, variance in [19.20, 45.84, 109.4] {
    expect is_within(forecasts[ahead].variance, variance, 0.005)
  }

  for forecast in forecasts[3..] {
    expect is_within(forecast.variance, 225.0, 0.005)
    expect_forecast(forecast, limits: (-20.65, 20.65), shortfalls: (-40.02, 40.02))
  }

  expect is_within(best.period_limits(0.01, 10).lower, -31.7, 0.03)
}

test "a forecast that's beyond a float is cut too, and isn't refused" {
  best = best_fit(List.filled_by(600, step => if step % 2 == 0 { 1.0 } else { -1.0 }))
  expect best.model == Model { recurrence: :gjr, tails: :student_t }
  forecasts = best.forecast(0.01, 100)
  expect forecasts.map(forecast => forecast.is_cut) == List.filled_by(100, ahead => ahead >= 2)
  expect forecasts[0].is_raised and is_within(forecasts[0].variance, 0.25, 0.005)
  expect not forecasts[1].is_raised and is_within(forecasts[1].variance, 1.008, 0.005)
  for forecast in forecasts[2..] {
    expect is_within(forecast.variance, 35.99, 0.005) and not forecast.is_raised
    expect is_within(forecast.lower, -12.97, 0.005)
    expect is_within(forecast.upper, 14.97, 0.005)
  }
}

test "whatever the series and its units, forecasts are given, and are under the ceiling" (
  seed: Int,
) {
  var rng = random.new(seed)
  explosive = Parameters { ..made_up.garch, responses: [Response { alpha: 0.5 }] }
  drawn = made_up.series(if rng.chance(0.5) { explosive } else { made_up.gjr }, 40, seed)
  unit = F64(10).pow(each(-162.0, 0.0, 150.0) + 3.0 * rng.float())
  changes = drawn.map(change => change.round() * unit)
  model = Model {
    recurrence: each(Recurrence.garch, :gjr, :egarch),
    tails: if rng.chance(0.5) { :normal } else { :student_t },
    lags: 1 + rng.below(2),
  }

  found = fit(changes, model) catch _ { return }
  distance = changes.map(change => (change - found.parameters.mean).abs()).max() else 0.0
  for forecast in found.forecast(0.01, 200) { expect forecast.variance.sqrt() <= 3.0 * distance }
}

test "no forecast from an ordinary series is cut" {
  expect best_fit(storm.changes).forecast(0.01, 250).all(forecast => not forecast.is_cut)
}

// A fit whose next variance is 1, with a ceiling of 6 and a floor of 0.5.
fn fit_with(parameters: Parameters, last_surprise: F64) -> Fit {
  Fit {
    ..fit([-1.0, 0.0, 1.0], Model { recurrence: :constant }),
    parameters,
    ending: Course { steps: [Step { surprise: last_surprise, variance: 1.0 }], next_variance: 1.0 },
    ceiling: Ceiling.new(0.0, [2.0]),
  }
}

test "a forecast that's exactly on the ceiling isn't cut" {
  (omega, is_cut) = each((36.0, false), (36.000001, true))
  later = fit_with(Parameters { recurrence: :constant, omega }, 0.0).forecast(0.01, 2)[1]
  expect later.variance == 36.0 and later.is_cut == is_cut
}

test "later forecasts run on from the uncut variances, and can come back under the ceiling" {
  responses: List<Response> = [Response { alpha: 0.0 }, Response { alpha: 0.25 }]
  found = fit_with(Parameters { recurrence: :garch, omega: 1.0, responses, beta: 0.25 }, 20.0)

  // The second's own is 1 + 1 / 4 + 400 / 4, and the third's is 1 + 101.25 / 4 + 1 / 4.
  expect found.forecast(0.01, 3).map(next => (F64(next.variance), next.is_cut))
    == [(1.0, false), (36.0, true), (26.5625, false)]
}

test "a forecast that's beyond a float doesn't spoil a later one that gives it no weight" {
  responses: List<Response> = [Response { alpha: 0.0 }, Response { alpha: 1e200 }]
  found = fit_with(Parameters { recurrence: :garch, omega: 0.0, responses }, 0.0)
  for ahead, forecast in found.forecast(0.01, 10)[1..] {
    expect forecast.is_cut == (ahead % 2 == 1) and forecast.is_raised == (ahead % 2 == 0)
  }
}

test "EGARCH's half-life counts the steps until a shock's last part arrives" {
  (size, lags, expected) = each((200, 5, 4.0), (250, 1, 19.18), (250, 2, 18.79), (250, 3, 18.79))
  found = fit(storm.changes[..size], Model { recurrence: :egarch, lags })
  expect (found.parameters.beta == 0.0) == (lags == 5)
  expect found.half_life() is some(steps) and is_within(steps, expected, 0.005)
}

test "a fit names too few changes before one that isn't finite" {
  expect refusal_of(() => fit([1.0, F64.nan(), 2.0], Model { recurrence: :garch }))
    == "at least 5 changes are needed"
}
