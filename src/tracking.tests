import random
import ./ceiling { Ceiling }
import ./comparing { Criterion, Models }
import ./futures { Futures }
import ./made_up
import ./periods
import ./recurrence { Parameters, Recurrence }
import ./storm

fn plan_for(model: Model) -> Plan {
  Plan { candidates: Candidates { models: [model] }, warm_up: 60, refit_every: 7, window: 70 }
}

// The limit for `step` by a model that was chosen at `refit`, worked out from the start of its
// window. It's none if the variance is out of range or over the ceiling.
fn plain_limit(changes: [F64], fitted: Fit, refit: Size, step: Size, side: Side) -> Limit? {
  Parameters { mean, distribution, .. } = fitted.parameters
  var history = List<(F64, F64)>(), variance = F64(fitted.variances[0]), distance = 0.0
  for at, change in changes[refit - fitted.variances.size..step] {
    // EGARCH can multiply a rounding error at every step, so those in the window don't add up.
    if fitted.variances.get(at) is some(own) {
      expect own.is_near(variance, 1e-11 * variance)
      variance = own
    }

    history.push((change - mean, variance))
    variance = made_up.plain_variance(fitted.parameters, history)
    distance = max(distance, (change - mean).abs())
  }

  if variance > 9.0 * distance * distance { return none }
  floor = made_up.plain_floor(changes[refit - fitted.variances.size..refit])
  is_raised = variance.sqrt() < floor
  if is_raised { variance = floor * floor }
  reach = distribution.critical_value(0.05) * variance.sqrt()
  value = if side is :lower { mean - reach } else { mean + reach }
  excess = distribution.mean_excess(0.05) * variance.sqrt()
  Limit {
    step,
    value,
    shortfall: if side is :lower { value - excess } else { value + excess },
    variance: try Variance.of(variance),
    is_raised,
    model: fitted.model,
    failed_refit: none,
  }
}

// A backtest at 5% that starts again at each step.
fn plain_limits(changes: [F64], plan: Plan) -> List<Limit> fails Problem {
  var refit: Size = plan.warm_up
  var fitted = plain_choice(changes[..refit], plan) catch problem {
    fail plain_refusal(refit, plan, problem)
  }

  var found = List<Limit>(), failed_refit: Problem? = none
  for step in plan.warm_up..changes.size {
    is_usable = plain_limit(changes, fitted, refit, step, plan.side) is not none
    if (step - plan.warm_up) % plan.refit_every == 0 or not is_usable {
      {
        fitted = plain_choice(changes[..step], plan)
        refit = step
        failed_refit = none
      } catch problem {
        if not is_usable { fail plain_refusal(step, plan, problem) }
        failed_refit = problem
      }
    }

    limit = plain_limit(changes, fitted, refit, step, plan.side) else panic("a bad fit was chosen")
    found.push(Limit { ..limit, failed_refit })
  }

  found
}

fn plain_choice(past: [F64], plan: Plan) -> Fit fails Problem {
  start = if plan.window is some(size) { max(past.size - size, 0) } else { 0 }
  compare(past[start..], plan.candidates).best()
}

fn plain_refusal(step: Size, plan: Plan, problem: Problem) -> Problem {
  first = if plan.window is some(size) { max(step - size, 0) } else { 0 }
  :unfitted_window(step, first, step - 1, problem)
}

fn expect_same_limits(found: [Limit], expected: [Limit]) {
  expect found.size == expected.size
  for i, limit in found {
    Limit { value, shortfall, variance, .. } = expected[i]
    expect Limit { ..limit, value, shortfall, variance } == expected[i]
    expect limit.value.is_near(value, 1e-11 * variance.sqrt())
    expect limit.shortfall.is_near(shortfall, 1e-11 * variance.sqrt())
    expect limit.variance.is_near(variance, 1e-11 * variance)
  }
}

fn expect_plain_backtest(changes: [F64], plan: Plan) {
  expected = plain_limits(changes, plan) catch problem {
    expect limits(changes, 0.05, plan) fails problem
    return
  }

  expect_same_limits(limits(changes, 0.05, plan), expected)
}

test "the limits match a plain backtest that starts again at each step" {
  changes = made_up.series(made_up.gjr, 90, 12)
  model = Model { recurrence: each(Recurrence.all), tails: :student_t, lags: each(1, 2) }
  side = each(Side.all)
  window: Count? = if each(false, true) { 70 } else { none }
  plan = Plan { ..plan_for(model), side, window }
  found = limits(changes, 0.05, plan)
  expect found.map(limit => limit.step) == List.filled_by(30, i => 60 + i)
  expect found.all(limit => limit.failed_refit is none)
  expect_same_limits(found, plain_limits(changes, plan))
}

fn expect_plain_backtest_after_wild_changes(seed: Int) {
  var rng = random.new(seed), changes = made_up.series(made_up.egarch, 80, seed)
  for _ in 0..3 { changes[rng.below(80)] *= F64(100).pow(rng.float()) }

  // With a constant variance to fall back on, a refit seldom fails.
  models: Models = [Model { recurrence: :egarch }, Model { recurrence: :constant }]
  candidates = Candidates { models: models[..each(1, 2)] }
  plan = Plan { candidates, warm_up: 60, refit_every: 7, window: 50 }
  expect_plain_backtest(changes, plan)
}

test "after wild changes, a backtest refits or fails just when a plain one does" (seed: Int) {
  expect_plain_backtest_after_wild_changes(seed)
}

test "a backtest matches a plain one even where EGARCH magnifies rounding errors" {
  expect_plain_backtest_after_wild_changes(-277431465745579)
}

test "wherever a series stands still, a backtest's limits are a plain one's" (seed: Int) {
  candidates = Candidates { models: [Model { recurrence: each(Recurrence.garch, :egarch) }] }
  plan = Plan { candidates, side: each(Side.all), warm_up: 50, refit_every: 10, window: 40 }
  expect_plain_backtest(made_up.halted_series(seed), plan)
}

test "a limit is the same whatever comes at or after its step, and the next one isn't" {
  plan = Plan { warm_up: 60, refit_every: 10 }
  changes = made_up.series(made_up.gjr, 85, 13)
  step = each(60, 69, 70, 71, 79)
  altered = changes[..step] + [-9.0, 30.0, 0.0, 1.0, -2.0, 8.0, 3.0, -1.0, 5.0, 2.0, 4.0, 6.0]
  before = limits(changes, 0.05, plan)
  after = limits(altered, 0.05, plan)
  expect before[..=step - 60] == after[..=step - 60]

  next_refit = (step - 60) / 10 * 10 + 10
  expect before[next_refit].value != after[next_refit].value
}

test "the model is chosen again at each refit" {
  calm = made_up.series(made_up.steady, 200, 14)
  changes = calm + made_up.series(made_up.garch, 201, 14).map(change => 10.0 * change)
  found = limits(changes, 0.01, Plan { warm_up: 200, refit_every: 200 })
  expect found[199].model.recurrence is :constant and found[200].model.recurrence is not :constant
}

test "each refit chooses by the plan's criterion" {
  // GARCH gains enough here to pay AIC's penalty, and not BIC's.
  changes = made_up.series(made_up.garch, 202, 5)
  (criterion, recurrence) =
    each((Criterion.aic, Recurrence.garch), (Criterion.bic, Recurrence.constant))
  models: Models = [Model { recurrence: :constant }, Model { recurrence: :garch }]
  plan = Plan { candidates: Candidates { models, criterion }, warm_up: 200, refit_every: 1 }
  expect limits(changes, 0.05, plan).map(limit => limit.model.recurrence)
    == [recurrence, recurrence]
}

test "if a refit fails, the earlier fit is used, and its limits say why" {
  changes =
    made_up.series(made_up.steady, 10, 15) + List.filled(10, 0.0) + List.filled_by(11, i => F64(i))
  plan = Plan {
    ..plan_for(Model { recurrence: :constant }),
    warm_up: 10,
    refit_every: 10,
    window: 10,
  }

  found = limits(changes, 0.01, plan)
  expect found[..10].all(limit => limit.failed_refit is none)
  expect found[10..20].all(
    limit => limit.failed_refit == :no_variation and limit.value == found[0].value
  )
  expect found[20].failed_refit is none
}

test "if a refit fails, the earlier fit keeps its floor" {
  changes = storm.halted[..250] + List.filled(251, 0.0)
  candidates = Candidates { models: [Model { recurrence: :egarch }] }
  found = limits(changes, 0.05, Plan { candidates, refit_every: 250, window: 250 })
  expect found[250].failed_refit == :no_variation
  expect found.all(limit => limit.is_raised and limit.variance == 0.0625)
}

test "a change that overflows the variance brings the refit forward" {
  var changes = made_up.series(made_up.egarch, 505, 16)
  changes[501] = -1e5
  models: List<Model> = [Model { recurrence: :egarch }, Model { recurrence: :constant }]
  found = limits(changes, 0.01, Plan { candidates: Candidates { models }, warm_up: 500 })
  expect found[1].model.recurrence is :egarch and found[2].variance > 1e6

  changes[501] = -1e200
  expect limits(changes, 0.01, Plan {
    candidates: Candidates { models },
    warm_up: 500,
  }) fails :unfitted_window(502, 0, 501, :out_of_range)
}

test "if a change takes the model over its ceiling and the refit fails, so does the backtest" {
  changes = storm.changes[..250] + [-90.0, 0.5]
  candidates = Candidates { models: [Model { recurrence: :egarch }] }
  expect limits(changes[..251], 0.01, Plan { candidates }).size == 1
  expect limits(changes, 0.01, Plan {
    candidates,
    refit_every: each(1, 50),
  }) fails :unfitted_window(251, 0, 250, :over_ceiling)
}

test "a crash that the model was carried through goes on holding its ceiling up" {
  changes = storm.changes[..250] + [-60.0, 0.5, 0.5, 0.5]
  plan = Plan { candidates: Candidates { models: [Model { recurrence: :garch }] } }
  found = limits(changes, 0.05, plan)
  expect_same_limits(found, plain_limits(changes, plan))

  // No change before the crash is as much as 3 from the mean.
  expect found[1..].all(limit => limit.variance.sqrt() > 9.0)
}

test "a crash from before the window doesn't hold the ceiling up" {
  changes = [-1e9] + storm.changes[..250] + [-90.0, 0.5]
  candidates = Candidates { models: [Model { recurrence: :egarch }] }
  plan = Plan { candidates, warm_up: 251, window: 250 }
  expect limits(changes[..252], 0.01, plan).size == 1
  expect limits(changes, 0.01, plan) fails :unfitted_window(252, 2, 251, :over_ceiling)
}

test "a period's limit is marked as its first step's is, with refits that fall inside periods" {
  set_time_limit(120s)

  // The halt raises limits, and then makes a refit fail.
  changes = storm.changes[..60] + List.filled(23, 0.0)
  plan = Plan { ..plan_for(Model { recurrence: :constant }), window: 8, period: 3 }
  single = limits(changes, 0.05, Plan { ..plan, period: 1 })
  found = limits(changes, 0.05, plan)
  expect found.size == 7 and found.any(limit => limit.failed_refit is not none)
  expect found.any(limit => limit.is_raised) and not found[0].is_raised
  for i, limit in found {
    expect limit == Limit { ..single[3 * i], value: limit.value, shortfall: limit.shortfall }
  }
}

test "straight after any refit, a period's figures are exactly the fit's own" {
  changes = made_up.series(made_up.gjr, 66, 12)
  model = Model { recurrence: each(Recurrence.gjr, :egarch), tails: :student_t, lags: 2 }
  plan = Plan { ..plan_for(model), side: :upper, refit_every: 4, window: 60, period: 2 }
  limit = limits(changes, 0.05, plan)[2]
  own = compare(changes[4..64], plan.candidates).best().period_limits(0.05, 2)
  expect limit.value == own.upper and limit.shortfall == own.upper_shortfall
}

test "a period's futures start from the carried fit, under the ceiling that a crash has raised" {
  changes = storm.changes[..250] + [0.5, -60.0, 0.5, 0.5]
  candidates = Candidates { models: [Model { recurrence: :garch }] }
  fitted = compare(changes[..250], candidates).best()
  parameters = fitted.parameters
  course = parameters.run(changes[..252], fitted.variances[0]) else panic("out of range")
  ceiling = Ceiling.new(parameters.mean, changes[..252])
  own = periods.estimate(Futures.new(parameters, course, ceiling, fitted.floor, 2), 0.05)
  limit = limits(changes, 0.05, Plan { candidates, period: 2 })[1]
  expect limit.value == own.lower and limit.shortfall == own.lower_shortfall
  expect limit.value < -2.0 * limit.variance.sqrt()
}
