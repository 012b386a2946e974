import ./ceiling { Ceiling }
import ./distribution { Distribution }
import ./fitting { Forecast, fit }
import ./floor { Floor }
import ./helpers { best_fit, expect_estimate }
import ./made_up
import ./model { Model }
import ./recurrence { Parameters, Response }
import ./storm

test "for a period of 1, the figures are exactly the next forecast's" {
  best = best_fit(each(storm.changes[..], storm.halted[..250]))
  probability = each(0.01, 0.0009)
  Forecast { lower, upper, lower_shortfall, upper_shortfall, .. } = best.forecast(probability)[0]
  expect best.period_limits(probability, 1)
    == PeriodLimits { lower, upper, lower_shortfall, upper_shortfall }
}

test "a lopsided model's total can fall further than it can rise" {
  found = best_fit(storm.changes).period_limits(0.01, 10)
  expect_estimate(found, limits: (-14.9, 11.4), shortfalls: (-19.0, 12.9))
}

test "a constant variance's total has the sum of its steps' tails" {
  normal = fit(storm.changes, Model { recurrence: :constant }).period_limits(0.01, 10)
  expect_estimate(normal, limits: (-7.66, 8.53), shortfalls: (-8.83, 9.71))
  heavy =
    fit(storm.changes, Model { recurrence: :constant, tails: :student_t }).period_limits(0.01, 10)
  expect_estimate(heavy, limits: (-8.76, 9.48), shortfalls: (-11.5, 12.2))
}

test "the floor keeps a period's limits from vanishing during a halt" {
  found = best_fit(storm.halted[..250]).period_limits(0.01, 10)
  expect_estimate(found, limits: (-1.84, 1.84), shortfalls: (-2.11, 2.11))
}

test "the ceiling keeps a period's shortfalls within reason after a crash" {
  set_time_limit(120s)
  best = best_fit(storm.changes[..250] + [-90.0])
  expect best.model == Model { recurrence: :gjr, tails: :student_t }
  expect best.ceiling.nearest_square().sqrt().is_near(270.0, 0.5)
  found = best.period_limits(0.01, 60)
  expect_estimate(found, limits: (-2305.0, 1057.0), shortfalls: (-3050.0, 1432.0))
}

test "a tail probability under 0.001 is refused for a period over 1" {
  best = best_fit(storm.changes)
  expect best.period_limits(0.0009, each(2, 250)) fails :too_rare_for_period
  expect best.period_limits(0.001, 2).lower < best.period_limits(0.001, 1).lower
}

test "a period is 1 to 250 steps" { expect Period.of(each(-1, 0, 251)) is none }

test "a total of normal steps has the exact normal figures, at any probability and in any units" {
  set_time_limit(120s)
  (probability, period, unit) = each((0.001, 2, 1.0), (0.2, 3, 1e-150), (0.025, 25, 1e150))
  found = fit(storm.changes.map(change => change * unit), Model { recurrence: :constant })
  mean = F64(period) * found.parameters.mean
  deviation = (F64(period) * found.variances[0]).sqrt()
  reach = deviation * Distribution.normal.critical_value(probability)
  far = reach + deviation * Distribution.normal.mean_excess(probability)
  expect_estimate(
    found.period_limits(probability, period),
    limits: (mean - reach, mean + reach),
    shortfalls: (mean - far, mean + far),
  )
}

test "the figures are in order, even where the two limits meet" {
  model = each(Model { recurrence: :garch }, Model { recurrence: :egarch, tails: :student_t })
  found = fit(storm.changes, model).period_limits(0.5, 2)
  expect found.lower_shortfall < found.lower <= found.upper < found.upper_shortfall
}

test "the figures match those of plain futures, with heavy tails and several lags" {
  set_time_limit(120s)
  truth = each(made_up.gjr, Parameters { ..made_up.egarch, distribution: :student_t(5.0) })
  parameters = Parameters { ..truth, responses: truth.responses + [Response { alpha: 0.1 }] }
  course = parameters.run([0.5, -1.0, -3.0], 1.0) else panic("out of range")
  history = course.steps.map(step => (step.surprise, F64(step.variance)))
  var rng = random.new(2)
  totals = List
    .filled_by(200_000, _ => {
      draws = List.filled_by(4, _ => made_up.draw(edit rng, parameters.distribution))
      made_up.plain_total(parameters, history, 9.0, 0.5, draws)
    })
    .sorted()

  (lowest, highest) = (totals.first_items(10_000), totals.last_items(10_000))
  futures = Futures.new(parameters, course, Ceiling.new(0.0, [3.0]), Floor.new(0.5), 4)
  expect_estimate(
    estimate(futures, 0.05),
    limits: (lowest[9999], highest[0]),
    shortfalls: (lowest.sum() / 10_000.0, highest.sum() / 10_000.0),
  )
}
