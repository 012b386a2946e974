import random
import ./helpers { LagCount, best_fit, expect_forecast, is_within, refusal_of }
import ./made_up
import ./model { Tails }
import ./recurrence { Recurrence, Response, Step }
import ./storm

test "each variance follows from the parameters and the steps before it" {
  changes = made_up.series(made_up.gjr, 200, 2)
  found = fit(changes, Model { recurrence: each(Recurrence.all), tails: :student_t, lags: 2 })
  history = List.filled_by(200, i => (changes[i] - found.parameters.mean, F64(found.variances[i])))
  for i in 1..200 {
    expect found.variances[i].is_near(made_up.plain_variance(found.parameters, history[..i]), 1e-12)
  }
}

test "a series that can't be fitted is refused, with the reason" {
  model = Model { recurrence: :garch }
  expect fit([], model) fails :too_few_changes(5)
  expect fit([1.0, 2.0, 3.0, 4.0], model) fails :too_few_changes(5)
  expect fit([1.0, 2.0, F64.nan(), 4.0, 5.0], model) fails :not_finite(2)
  expect fit([1.0, 2.0, 3.0, 4.0, F64.infinity()], model) fails :not_finite(4)
  expect fit(List.filled(50, 0.1), model) fails :no_variation
  for factor in [1e-200, 1e200] {
    expect fit([1.0, 2.0, 4.0, 3.0, 0.0].map(change => change * factor), model) fails :out_of_range
  }
}

test "one change more than the parameters is enough, and so is one that differs" {
  expect fit([1.0, 2.0, 4.0, 3.0, 0.0], Model { recurrence: :garch }).variances.size == 5
  expect fit([1.0, 1.0, 4.0], Model { recurrence: :constant }).variances[0].is_near(2.0, 1e-4)
}

test "a fit to a series whose shocks never fade says so" {
  explosive = Parameters { ..made_up.garch, responses: [Response { alpha: 0.2 }] }
  found =
    fit(made_up.series(explosive, 500, 10), Model { recurrence: each(Recurrence.garch, :gjr) })
  expect found.persistence() >= 1.0
  expect found.half_life() is none and found.long_run_variance() is none
  expect found.forecast(0.01, 100_000)[99_999].is_cut
}

test "a fit to a series whose shocks fade says how fast, and to what" {
  found = fit(made_up.series(made_up.garch, 5000, 1), Model { recurrence: :garch })
  expect found.half_life() is some(steps) and steps.is_near(13.5, 4.0)
  expect found.long_run_variance() is some(variance) and variance.is_near(1.0, 0.15)
}

type ShortSeries = List<F64> where it.size <= 40

test "any series is either refused or given positive variances" (
  changes: ShortSeries,
  tails: Tails,
) {
  for recurrence in Recurrence.all {
    found = fit(changes, Model { recurrence, tails }) catch _ { continue }
    expect found.variances.size == changes.size and found.log_likelihood.is_finite()
    expect found.variances.all(variance => variance > 0.0)
    expect found.forecast(0.01).all(next => next.variance > 0.0 and next.lower <= next.upper)
  }
}

test "a fit is refused just when its most likely variances go over the ceiling" (seed: Int) {
  var rng = random.new(seed), changes = made_up.series(made_up.gjr, 60, seed)
  changes[each(30, 59)] *= F64(100).pow(rng.float())
  model = Model { recurrence: each(Recurrence.garch, :gjr, :egarch), tails: :student_t }
  sample = Sample.new(changes)
  parameters = sample.most_likely(model) catch _ { return }

  var history = List<(F64, F64)>()
  var variances: List<F64> = [sample.first_variance() else panic("out of range")]
  for at, change in changes {
    history.push((change - parameters.mean, variances[at]))
    variances.push(made_up.plain_variance(parameters, history))
  }

  if variances.any(variance => history.all(((surprise, _)) => variance > 9.0 * surprise.powi(2))) {
    expect fit(changes, model) fails :over_ceiling
  } else {
    found = fit(changes, model)
    expect found.parameters == parameters
    for at, variance in found.variances { expect (variance / variances[at]).is_near(1.0, 1e-9) }
  }
}

test "the floor is half the median distance from the median, of the changes that differ from it" {
  // The median is 1 and the others are 1, 2, 4 and 8 from it. A hair's breadth is only rounding.
  changes = [1.0, 1.0, 1.0, each(1.0, 1.0 + 1e-13), 0.0, 3.0, -3.0, 9.0, 1.0]
  expect fit(changes, Model { recurrence: :constant }).floor.variance == 1.5 * 1.5
  expect fit(storm.halted[..250], Model { recurrence: :egarch }).floor.variance == 0.25 * 0.25
}

test "at the ends of a float's range, a fit's floor is still under its ceiling" {
  unit = F64(10).pow(each(-163.0, 152.0) + F64(each(0..30)) / 10.0)
  changes = each(storm.halted[200..250], [-1.0, 1.0, -1.0, 1.0, -1.0, 1.0, -1.0][..])
    .map(change => change * unit)
  found = fit(changes, Model { recurrence: each(Recurrence.constant, :garch) }) catch _ { return }
  expect found.ceiling.allows(found.floor.variance)
  expect found.forecast(0.01)[0].variance.sqrt() >= made_up.plain_floor(changes)
}

test "a long-run variance that's exactly on the floor or the ceiling is reported" {
  var found = fit([-1.0, 0.0, 1.0], Model { recurrence: :constant })
  found.ceiling = Ceiling.new(0.0, [1.0])
  (omega, is_reported) = each((0.2499999, false), (0.25, true), (9.0, true), (9.0000001, false))
  found.parameters.omega = omega
  expect (found.long_run_variance() == omega) == is_reported
}

test "a long-run variance that was over the ceiling is reported once a new change lifts it" {
  // No fitted change is as much as 3 from the mean.
  var found = fit(storm.changes[..250], Model { recurrence: :garch })
  found.parameters.omega = 100.0 * (1.0 - found.persistence())
  expect found.carried_through([2.0]).long_run_variance() is none
  expect found.carried_through([4.0]).long_run_variance() is some(variance)
    and variance.is_near(100.0, 1e-9)
}

test "a fit that ignores surprises has a half-life of 0, and keeps its persistence" {
  fading = fit(storm.changes[..150], Model { recurrence: :garch })
  expect fading.parameters.responses[0].alpha == 0.0 and fading.persistence().is_near(0.987, 1e-3)
  expect fading.long_run_variance() is some(variance) and variance.is_near(0.935, 1e-3)
  expect fading.half_life() == 0.0

  lasting = fit(storm.changes[..160], Model { recurrence: :garch })
  expect lasting.parameters.responses[0].alpha == 0.0 and lasting.persistence() == 1.0
  expect lasting.long_run_variance() is none and lasting.half_life() == 0.0
}

test "EGARCH's half-life counts the steps until a shock's last part arrives" {
  (size, lags, expected) = each((200, 5, 4.0), (250, 1, 19.18), (250, 2, 18.79), (250, 3, 18.79))
  found = fit(storm.changes[..size], Model { recurrence: :egarch, lags })
  expect (found.parameters.beta == 0.0) == (lags == 5)
  expect found.half_life() is some(steps) and is_within(steps, expected, 0.005)
}

test "a fit names too few changes before one that isn't finite" {
  expect refusal_of(() => fit([1.0, F64.nan(), 2.0], Model { recurrence: :garch }))
    == "at least 5 changes are needed"
}
