// Carrying a fit through the changes that have come since it was fitted.
import random
import ./backtesting { backtest }
import ./comparing { Candidates }
import ./helpers { LagCount, best_fit, expect_estimate, expect_forecast, is_within, refusal_of }
import ./made_up
import ./model { Tails }
import ./problem { Overrun }
import ./recurrence { Recurrence }
import ./storm
import ./tracking { Plan, Side }

test "a carried fit has a variance for each new change, and forecasts from the last" {
  fitted = best_fit(storm.changes[..250])
  expect fitted.model == Model { recurrence: :egarch }
  expect fitted.log_likelihood.is_near(-278.39, 0.005)

  carried = fitted.carried_through(storm.changes[250..260])
  expect carried.model == fitted.model and carried.parameters == fitted.parameters
  expect carried.log_likelihood == fitted.log_likelihood and carried.floor == fitted.floor
  expect carried.variances.size == 260 and carried.variances[..250] == fitted.variances
  expect is_within(carried.variances[250], 2.187, 0.002)
  expect is_within(carried.variances[259], 1.754, 0.002)
  next = carried.forecast(0.01)[0]
  expect is_within(next.variance, 1.508, 0.002)
  expect_forecast(next, limits: (-2.817, 2.897), shortfalls: (-3.233, 3.313))
  ten_steps = carried.period_limits(0.01, 10)
  expect_estimate(ten_steps, limits: (-10.1, 7.90), shortfalls: (-12.5, 8.88))
}

test "carrying at once, one at a time and in two parts all give the same fit" {
  fitted = best_fit(storm.changes[..250])
  carried = fitted.carried_through(storm.changes[250..])
  var daily = copy fitted
  for change in storm.changes[250..] { daily = daily.carried_through([change]) }
  expect daily == carried
  expect fitted.carried_through(storm.changes[250..270]).carried_through(storm.changes[270..])
    == carried

  expect carried.variances.size == 300 and is_within(carried.variances[299], 1.913, 0.002)
  next = carried.forecast(0.01)[0]
  expect is_within(next.variance, 1.640, 0.002)
  expect_forecast(next, limits: (-2.939, 3.019), shortfalls: (-3.373, 3.453))
  expect carried.half_life() is some(steps) and steps.is_near(19.18, 0.005)
  expect carried.long_run_variance() is some(variance) and variance.is_near(0.7217, 5e-5)
}

test "the fit that was carried doesn't change, and no new changes give the same fit" {
  fitted = best_fit(storm.changes[..250])
  expect fitted.carried_through(storm.changes[250..]) != fitted
  expect fitted.variances.size == 250
  next = fitted.forecast(0.01)[0]
  expect is_within(next.variance, 2.187, 0.002)
  expect_forecast(next, limits: (-3.400, 3.480), shortfalls: (-3.901, 3.981))
  expect fitted.carried_through([]) == fitted
}

test "a second lag reaches back to the changes from before a carry" {
  fitted = fit(storm.changes[..250], Model { recurrence: :garch, lags: 2 })
  carried = fitted.carried_through([storm.changes[250]])
  next = carried.forecast(0.01)[0]
  expect is_within(next.variance, 2.121, 0.002)
  expect_forecast(next, limits: (-3.317, 3.459), shortfalls: (-3.810, 3.953))

  last = carried.carried_through(storm.changes[251..]).forecast(0.01)[0]
  expect is_within(last.variance, 2.118, 0.002)
  expect_forecast(last, limits: (-3.314, 3.457), shortfalls: (-3.808, 3.950))
}

test "a new crash raises the ceiling, for the next step and for a period's futures" {
  fitted = fit(storm.changes[..250], Model { recurrence: :gjr })
  carried = fitted.carried_through(storm.changes[250..265] + [-40.0])
  expect carried.variances.size == 266 and is_within(carried.variances[265], 1.761, 0.002)
  next = carried.forecast(0.01)[0]
  expect is_within(next.variance, 298.5, 0.002)
  expect_forecast(next, limits: (-40.14, 40.25), shortfalls: (-45.99, 46.10))
  ten_steps = carried.period_limits(0.01, 10)
  expect_estimate(ten_steps, limits: (-152.0, 110.0), shortfalls: (-191.0, 125.0))
}

test "through a halt, the recurrence runs on under the floor, and the forecast is raised" {
  carried = best_fit(storm.halted[..250]).carried_through(storm.halted[250..265])
  expect carried.variances[264] < 1e-10 and carried.forecast(0.01)[0].is_raised
  next = carried.forecast(0.01)[0]
  expect is_within(next.variance, 0.0625, 0.002)
  expect_forecast(next, limits: (-0.5816, 0.5816), shortfalls: (-0.6663, 0.6663))
}

test "a new change that isn't finite is refused, with its position among the new ones" {
  fitted = best_fit(storm.changes[..250]).carried_through(storm.changes[250..260])
  expect refusal_of(() => fitted.carried_through([0.3, -0.2, F64.nan()]))
    == "the change at position 2 isn't a finite number"
  expect fitted.carried_through([F64.infinity()]) fails :not_finite(0)
  expect fitted.carried_through([-90.0, -F64.infinity()]) fails :not_finite(1)
}

test "a change that takes the variance over the ceiling is refused, whatever follows it" {
  fitted = best_fit(storm.changes[..250])
  expect fitted.carried_through([-90.0]) fails :uncarried_change(0, :over_ceiling)

  // This fit ignores rises, so the second change would only lift the ceiling.
  expect fitted.carried_through([-90.0, 1e6]) fails :uncarried_change(0, :over_ceiling)
  expect fitted.carried_through([1e6, -90.0]) succeeds
}

test "a variance that overflows or shrinks to 0 is refused" {
  expect best_fit(storm.changes[..250]).carried_through([0.5, -1e200]) fails :uncarried_change(
    1,
    :out_of_range,
  )

  // In the halt, this fit's variance more than halves at each step, so the next move is a vast one.
  halted = best_fit(storm.halted[..250])
  expect halted.carried_through(storm.halted[250..295]) succeeds
  expect halted.carried_through(storm.halted[250..296]) fails :uncarried_change(45, :out_of_range)
  expect halted.carried_through(List.filled(1000, 0.0)) fails :uncarried_change(_, :out_of_range)
}

test "any fit is carried as the plain recurrence runs, and alike in parts" (
  seed: Int,
  lags: LagCount,
) {
  var rng = random.new(seed), changes = made_up.series(made_up.gjr, 70, seed)
  for _ in 0..2 { changes[50 + rng.below(20)] *= F64(100).pow(rng.float()) }
  model = Model { recurrence: each(Recurrence.all), tails: each(Tails.all), lags }
  fitted = fit(changes[..50], model) catch _ { return }
  mean = fitted.parameters.mean

  var history = List.filled_by(50, i => (changes[i] - mean, F64(fitted.variances[i])))
  var daily = copy fitted
  for step in 50..70 {
    history.push((changes[step] - mean, F64(daily.ending.next_variance)))
    next = made_up.plain_variance(fitted.parameters, history)
    is_in_range = 0.0 < next < F64.infinity()
    if not is_in_range or history.all(((surprise, _)) => next > 9.0 * surprise.powi(2)) {
      overrun: Overrun = if is_in_range { :over_ceiling } else { :out_of_range }
      expect daily.carried_through([changes[step]]) fails :uncarried_change(0, overrun)
      expect fitted.carried_through(changes[50..]) fails :uncarried_change(step - 50, overrun)
      return
    }

    daily = daily.carried_through([changes[step]])
    expect daily == fitted.carried_through(changes[50..=step])
    expect daily.variances.map(variance => F64(variance)) == history.map(seen => seen.1)
    expect daily.ending.next_variance.is_near(next, 1e-9 * next)
  }
}

test "the default backtest's limit for step 260 is exactly the carried fit's" {
  period = each(1, 10)
  own = best_fit(storm.changes[..250])
    .carried_through(storm.changes[250..260])
    .period_limits(0.01, period)
  limit = backtest(storm.changes, 0.01, Plan { period }).limits[10 / period]
  expect limit.step == 260 and limit.value == own.lower and limit.shortfall == own.lower_shortfall
}

test "on either side and at every lag, a backtest's limits are exactly its carried fit's" {
  set_time_limit(120s)
  changes = storm.changes[..250] + [0.5, -20.0, 0.5, 0.5]
  model = Model { recurrence: :gjr, tails: :student_t, lags: 3 }
  plan = Plan {
    candidates: Candidates { models: [model] },
    side: each(Side.all),
    period: each(1, 2),
  }

  fitted = fit(changes[..250], model)
  for limit in backtest(changes, 0.05, plan).limits {
    own = fitted.carried_through(changes[250..limit.step]).period_limits(0.05, plan.period)
    expect (limit.value, limit.shortfall) == match plan.side {
      :lower => (own.lower, own.lower_shortfall)
      :upper => (own.upper, own.upper_shortfall)
    }
  }
}

test "a refused carry says which change did it, and what it did" {
  fitted = best_fit(storm.changes[..250])
  expect refusal_of(() => fitted.carried_through([0.1, 0.2, -90.0, 0.1]))
    == "the change at position 2 sends the variance over the ceiling"
  expect refusal_of(() => fitted.carried_through([0.1]).carried_through([0.2, -90.0, 0.1]))
    == "the change at position 1 sends the variance over the ceiling"
  expect refusal_of(() => fitted.carried_through([0.1, -1e200]))
    == "the change at position 1 sends the variance out of range"
  expect refusal_of(() => fitted.carried_through([-90.0, F64.nan()]))
    == "the change at position 1 isn't a finite number"
}

test "any refused carry names the first change that can't be carried by itself" (
  seed: Int,
  lags: LagCount,
) {
  var rng = random.new(seed), changes = made_up.series(made_up.egarch, 60, seed)
  for _ in 0..2 {
    changes[50 + rng.below(10)] *= F64(10).pow(200.0 * rng.float().powi(6))
  }

  fitted = fit(changes[..50], Model { recurrence: each(Recurrence.all), lags }) catch _ { return }
  var daily = copy fitted
  for at, change in changes[50..] {
    daily = daily.carried_through([change]) catch _ {
      message = refusal_of(() => fitted.carried_through(changes[50..]))
      expect message.starts_with("the change at position {at} ")
      return
    }
  }

  expect fitted.carried_through(changes[50..]) succeeds
}
