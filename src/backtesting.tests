import ./comparing { Candidates }
import ./helpers { best_fit, is_within }
import ./made_up
import ./model { Model }
import ./storm

fn only(model: Model) -> Plan {
  Plan { candidates: Candidates { models: [model] }, refit_every: 250 }
}

test "the right model's limits pass, on either side" {
  changes = made_up.series(made_up.gjr, 3000, 17)
  plan = Plan { ..only(Model { recurrence: :gjr, tails: :student_t }), side: each(Side.all) }
  tested = backtest(changes, 0.05, plan)
  expect tested.limits.size == 2750 and tested.expected_breach_count.is_near(137.5, 1e-9)
  expect not tested.checks.is_too_frequent() and not tested.checks.is_bunched()
  expect tested.checks.conditional_coverage.p_value > 0.05
  expect tested.depth is some(depth) and depth.is_near(1.0, 0.2)
}

test "a constant variance's breaches are bunched in the storms" {
  changes = made_up.series(made_up.gjr, 3000, 17)
  expect backtest(changes, 0.05, only(Model { recurrence: :constant })).checks.is_bunched(0.01)
}

test "normal tails are breached too often when the real ones are heavy" {
  changes = made_up.series(made_up.gjr, 3000, 17)
  expect backtest(changes, 0.001, only(Model { recurrence: :gjr })).checks.is_too_frequent(0.01)
}

test "a step is listed only if its change went past its limit" {
  var changes = made_up.series(made_up.steady, 250, 18) + [1.0]
  (side, outward) = each((Side.lower, -F64.infinity()), (Side.upper, F64.infinity()))
  plan = Plan { ..only(Model { recurrence: :constant }), side }
  Limit { value: limit, shortfall, .. } = backtest(changes, 0.01, plan).limits[0]
  change = limit.nextafter(outward)
  changes.extend([limit, change, -100.0 * limit])
  tested = backtest(changes, 0.01, plan)
  expect tested.breaches == [Breach { step: 252, change, limit, shortfall }]
  expect tested.breach_count == 1
}

test "the checks are judged from the listed breaches" {
  plan = Plan { ..only(Model { recurrence: :constant }), side: each(Side.all) }
  tested = backtest(storm.changes, 0.05, plan)
  breached = List.filled_by(50, i => tested.breaches.any(breach => breach.step == 250 + i))
  expect tested.breach_count > 1 and tested.checks == judge(breached, 0.05)
}

test "a backtest needs a finite change to test, and a warm-up that can be fitted" {
  changes = made_up.series(made_up.garch, 250, 19)
  expect backtest(changes, 0.01, Plan {}) fails :too_few_changes(251)
  expect backtest(changes + [F64.nan()], 0.01, Plan {}) fails :not_finite(250)
  expect backtest(List.filled(250, 0.0) + changes, 0.01, Plan {}) fails :unfitted_window(
    250,
    0,
    249,
    :no_variation,
  )
}

test "a window that's too short is blamed, and a series only if it's too short for the warm-up" {
  expect backtest(storm.changes, 0.01, Plan { window: 2 }) fails :unfitted_window(
    250,
    248,
    249,
    :too_few_changes(3),
  )
  expect backtest(storm.changes, 0.01, Plan { warm_up: 2, window: none }) fails :unfitted_window(
    2,
    0,
    1,
    :too_few_changes(3),
  )
  expect backtest(storm.changes[..250], 0.01, only(Model {
    recurrence: :egarch,
  })) fails :too_few_changes(251)
}

// The limit for a step of a backtest at 1%, with the default plan.
fn limit_at(step: Size, changes: [F64]) -> Limit {
  backtest(changes, 0.01, Plan {}).limits[step - 250]
}

test "limits neither vanish nor explode in a storm" {
  tested = backtest(storm.changes, 0.01, Plan {})
  expect tested.limits.size == 50 and tested.limits.all(limit => -4.7 <= limit.value <= -2.1)
  expect tested.limits.all(limit => not limit.is_raised)
  expect tested.limits[289 - 250].value.is_near(-2.12, 0.02)
  expect tested.limits[290 - 250].value.is_near(-2.55, 0.02)
  expect tested.breaches.map(breach => breach.step) == [250, 265, 269, 274, 292]
}

test "a big rise doesn't make the next limit narrower" {
  changes = storm.changes[..250] + [each(2.0, 5.0, 10.0), 0.5]
  expect limit_at(251, changes).value.is_near(-3.14, 0.03)
}

test "limits stay within reason after a trading halt" {
  changes = storm.changes[..230] + List.filled(20, 0.0) + storm.changes[250..]
  expect backtest(changes, 0.01, Plan {}).limits.all(limit => limit.value >= -25.0)
}

test "a crash that takes the model over its ceiling brings a new model at once" {
  changes = storm.changes[..250] + [-90.0, 0.5]
  [before, after] = backtest(changes, 0.01, Plan {}).limits else panic("not two limits")
  expect before.value.is_near(-3.40, 0.03) and before.model == Model { recurrence: :egarch }
  expect after.value.is_near(-143.8, 1.4)
  expect after.model == Model { recurrence: :gjr, tails: :student_t }
}

test "limits don't vanish during a trading halt" {
  (side, value) = each((Side.lower, -0.582), (Side.upper, 0.582))
  found = backtest(storm.halted, 0.01, Plan { side }).limits
  for limit in found[..46] {
    expect limit.variance.is_near(0.0625, 6e-4) and limit.value.is_near(value, 0.005)
  }

  expect found.map(limit => limit.is_raised) == List.filled_by(50, i => i < 46)
  if side is :lower { expect found[46].value.is_near(-3.27, 0.03) }
}

test "breaches after a halt go by the limits as they're reported" {
  var changes = copy storm.halted
  [breach] = backtest(changes, 0.01, Plan {}).breaches else panic("not one breach")
  expect breach.step == 295 and breach.change == -1.2 and breach.limit.is_near(-0.582, 0.005)

  changes[295] = -0.5
  tested = backtest(changes, 0.01, Plan {})
  expect tested.breach_count == 0 and tested.checks == judge(List.filled(50, false), 0.01)
}

test "each breach has its shortfall, and the depth compares the two" {
  tested = backtest(storm.changes, 0.01, Plan {})
  expect tested.breaches.map(breach => breach.step) == [250, 265, 269, 274, 292]
  for i, expected in [-3.901, -2.730, -2.924, -3.503, -3.185] {
    breach = tested.breaches[i]
    expect is_within(breach.shortfall, expected, 0.002)
    expect breach.shortfall == tested.limits[breach.step - 250].shortfall
  }

  expect tested.depth is some(depth) and is_within(depth, 1.597, 0.002)
}

test "with no breach, there's no depth" {
  tested = backtest(storm.changes[..250] + [0.0], 0.01, Plan { side: each(Side.all) })
  expect tested.breach_count == 0 and tested.depth is none
}

const ten_days = Plan { period: 10 }

test "periods lie end to end from the warm-up, each with a limit for its total" {
  tested = backtest(storm.changes, 0.01, ten_days)
  expect tested.limits.map(limit => limit.step) == [250, 260, 270, 280, 290]
  for i, expected in [-11.9, -10.1, -12.6, -12.9, -9.26] {
    expect is_within(tested.limits[i].value, expected, 0.03)
  }

  first = tested.limits[0]
  own = best_fit(storm.changes[..250]).period_limits(0.01, 10)
  expect is_within(first.shortfall, -14.7, 0.04)
  expect first.value == own.lower and first.shortfall == own.lower_shortfall
  expect tested.breaches.is_empty() and tested.depth is none
}

test "each whole period is one trial, and an incomplete one gets no limit" {
  tested = backtest(storm.changes, 0.01, Plan { period: 20, side: :upper })
  [first, second] = tested.limits else panic("not two limits")
  expect first.step == 250 and is_within(first.value, 11.9, 0.03)
  expect second.step == 270 and is_within(second.value, 12.5, 0.03)

  [breach] = tested.breaches else panic("not one breach")
  expect breach.step == 270 and breach.change.is_near(18.26, 1e-9) and breach.limit == second.value
  expect is_within(breach.shortfall, 13.9, 0.04)
  expect tested.expected_breach_count == 0.02 and tested.checks == judge([false, true], 0.01)
  expect tested.checks.frequency_p_value.is_near(0.0199, 1e-9)
  expect tested.depth is some(depth) and 3.5 <= depth <= 4.7
}

test "a crash within a period breaches its limit, and moves only later ones" {
  set_time_limit(120s)
  var changes = copy storm.changes
  changes[265] = -40.0
  tested = backtest(changes, 0.01, ten_days)
  expect tested.limits[..2] == backtest(storm.changes[..270], 0.01, ten_days).limits
  [breach] = tested.breaches else panic("not one breach")
  expect breach.step == 260 and breach.change.is_near(-41.02, 1e-9)

  after = tested.limits[2]
  expect after.model == Model { recurrence: :gjr, tails: :student_t }
  expect is_within(after.variance, 288.7, 0.002)
  expect is_within(after.value, -177.0, 0.03) and is_within(after.shortfall, -254.0, 0.04)
}

test "a change counts in just the period that it falls in" {
  var changes = storm.changes[..250] + List.filled(5, 0.0)
  (step, breached) = each((250, 250), (251, 250), (252, 252), (253, 252), (254, -1))
  changes[step] = -40.0
  tested = backtest(changes, 0.01, Plan { ..only(Model { recurrence: :constant }), period: 2 })
  expect tested.breaches.map(breach => (breach.step, breach.change))
    == if breached < 0 { [] } else { [(breached, -40.0)] }
}

test "a backtest needs the warm-up and one whole period" {
  expect backtest(storm.changes[..259], 0.01, ten_days) fails :too_few_changes(260)
  expect backtest(storm.changes[..260], 0.01, ten_days).limits.size == 1
}

test "a backtest refuses a tail probability under 0.001 for a period over 1" {
  changes = storm.changes[..252]
  expect backtest(changes, 0.0009, Plan { period: 2 }) fails :too_rare_for_period
  expect backtest(changes, 0.001, Plan { period: 2 }).limits.size == 1
  expect backtest(changes, 0.0009, Plan {}).limits.size == 2
}

test "a backtest fails at the same step whatever its period, even in an incomplete one" {
  changes = storm.changes[..250] + [-90.0] + List.filled(9, 0.5)
  plan = Plan { ..only(Model { recurrence: :egarch }), period: each(1, 10) }
  expect backtest(changes, 0.01, plan) fails :unfitted_window(251, 0, 250, :over_ceiling)

  // Here the only whole period of 10 is from step 240 to step 249.
  earlier = Plan { ..plan, warm_up: 240, refit_every: 10 }
  expect backtest(changes[..252], 0.01, earlier) fails :unfitted_window(251, 0, 250, :over_ceiling)
}

test "on the upper side, it's the large rises that are breaches" {
  tested = backtest(storm.changes, 0.01, Plan { side: :upper })
  expect tested.limits.size == 50
  expect is_within(tested.limits[0].value, 3.480, 0.005)
  expect is_within(tested.limits[49].value, 3.257, 0.005)
  expect tested.breaches.map(breach => breach.step) == [271, 285]
  expect tested.depth is some(depth) and is_within(depth, 2.512, 0.005)
  expect is_within(tested.checks.frequency_p_value, 0.0894, 0.005)
  expect not tested.checks.is_too_frequent() and not tested.checks.is_bunched()
}

test "a total and a depth that are beyond a float are infinite" {
  plan = Plan { candidates: Candidates { models: [Model { recurrence: :constant }] }, period: 2 }
  tested = backtest(storm.changes[..250] + [-1e308, -1e308], 0.01, plan)
  [breach] = tested.breaches else panic("not one breach")
  expect tested.limits.size == 1 and breach.step == 250
  expect breach.change == -F64.infinity() and tested.depth == F64.infinity()
}
