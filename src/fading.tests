// The half-lives and long-run variances of real fits. Their formulas are tested in outlook.tests.
import ./helpers { best_fit, is_within }
import ./made_up
import ./recurrence { Recurrence, Response }
import ./storm

// Half-lives

test "a fit to a series whose shocks fade says how fast, and to what" {
  found = fit(made_up.series(made_up.garch, 5000, 1), Model { recurrence: :garch })
  expect found.half_life() is some(steps) and steps.is_near(13.5, 4.0)
  expect found.long_run_variance() is some(variance) and variance.is_near(1.0, 0.15)
}

test "a fit to a series whose shocks never fade says so" {
  explosive = Parameters { ..made_up.garch, responses: [Response { alpha: 0.2 }] }
  found =
    fit(made_up.series(explosive, 500, 10), Model { recurrence: each(Recurrence.garch, :gjr) })
  expect found.persistence() >= 1.0
  expect found.half_life() is none and found.long_run_variance() is none
  expect found.forecast(0.01, 100_000)[99_999].is_cut
}

test "a fit that ignores surprises has a half-life of 0, and keeps its persistence" {
  fading = fit(storm.changes[..150], Model { recurrence: :garch })
  expect fading.parameters.responses[0].alpha == 0.0 and fading.persistence().is_near(0.987, 1e-3)
  expect fading.long_run_variance() is some(variance) and variance.is_near(0.935, 1e-3)
  expect fading.half_life() == 0.0

  lasting = fit(storm.changes[..160], Model { recurrence: :garch })
  expect lasting.parameters.responses[0].alpha == 0.0 and lasting.persistence() == 1.0
  expect lasting.long_run_variance() is none and lasting.half_life() == 0.0
}

test "EGARCH's half-life counts the steps until a shock's last part arrives" {
  (size, lags, expected) = each((200, 5, 4.0), (250, 1, 19.18), (250, 2, 18.79), (250, 3, 18.79))
  found = fit(storm.changes[..size], Model { recurrence: :egarch, lags })
  expect (found.parameters.beta == 0.0) == (lags == 5)
  expect found.half_life() is some(steps) and is_within(steps, expected, 0.005)
}

// Long-run variances

test "an ordinary long-run variance is reported" {
  best = best_fit(storm.changes[..250])
  expect best.half_life() is some(steps) and steps.is_near(19.2, 0.1)
  expect best.long_run_variance() is some(variance) and variance.is_near(0.722, 0.001)
}

test "a long-run variance that's far from anything in the series is withheld" {
  (start, end, half_life) = each((150, 300, 305.0), (90, 210, 330.0))
  best = best_fit(storm.changes[start..end])
  expect best.half_life() is some(steps) and steps.is_near(half_life, 1.0)
  expect best.long_run_variance() is none
}

test "a long-run variance that's exactly on the floor or the ceiling is reported" {
  var found = fit([-1.0, 0.0, 1.0], Model { recurrence: :constant })
  found.ceiling = Ceiling.new(0.0, [1.0])
  (omega, is_reported) = each((0.2499999, false), (0.25, true), (9.0, true), (9.0000001, false))
  found.parameters.omega = omega
  expect (found.long_run_variance() == omega) == is_reported
}

test "a long-run variance that was over the ceiling is reported once a new change lifts it" {
  // No fitted change is as much as 3 from the mean.
  var found = fit(storm.changes[..250], Model { recurrence: :garch })
  found.parameters.omega = 100.0 * (1.0 - found.persistence())
  expect found.carried_through([2.0]).long_run_variance() is none
  expect found.carried_through([4.0]).long_run_variance() is some(variance)
    and variance.is_near(100.0, 1e-9)
}
