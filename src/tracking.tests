import ./fitting { fit }
import ./made_up
import ./recurrence { Recurrence }
import ./storm

fn plan_for(model: Model) -> Plan {
  Plan { candidates: Candidates { models: [model] }, warm_up: 60, refit_every: 7, window: 70 }
}

test "the limits match a plain backtest that starts again at each step" {
  changes = made_up.series(made_up.gjr, 90, 12)
  model = Model { recurrence: each(Recurrence.all), tails: :student_t, lags: each(1, 2) }
  side = each(Side.all)
  window: Count? = if each(false, true) { 70 } else { none }
  found = limits(changes, 0.05, Plan { ..plan_for(model), side, window })
  expect found.map(limit => limit.step) == List.filled_by(30, i => 60 + i)
  for limit in found {
    refit = 60 + (limit.step - 60) / 7 * 7
    start = if window is none { 0 } else { max(refit - 70, 0) }
    fitted = fit(changes[start..refit], model)
    Parameters { mean, distribution, .. } = fitted.parameters
    var history = List<(F64, F64)>(), variance = F64(fitted.variances[0])
    for change in changes[start..limit.step] {
      history.push((change - mean, variance))
      variance = made_up.plain_variance(fitted.parameters, history)
    }

    reach = distribution.critical_value(0.05) * variance.sqrt()
    expect limit.value.is_near(if side is :lower { mean - reach } else { mean + reach }, 1e-9)
    expect limit.variance.is_near(variance, 1e-9) and limit.failed_refit is none
  }
}

test "a limit is the same whatever comes at or after its step, and the next one isn't" {
  plan = Plan { warm_up: 60, refit_every: 10 }
  changes = made_up.series(made_up.gjr, 85, 13)
  step = each(60, 69, 70, 71, 79)
  altered = changes[..step] + [-9.0, 30.0, 0.0, 1.0, -2.0, 8.0, 3.0, -1.0, 5.0, 2.0, 4.0, 6.0]
  before = limits(changes, 0.05, plan)
  after = limits(altered, 0.05, plan)
  expect before[..=step - 60] == after[..=step - 60]

  next_refit = (step - 60) / 10 * 10 + 10
  expect before[next_refit].value != after[next_refit].value
}

test "the model is chosen again at each refit" {
  calm = made_up.series(made_up.steady, 200, 14)
  changes = calm + made_up.series(made_up.garch, 201, 14).map(change => 10.0 * change)
  found = limits(changes, 0.01, Plan { warm_up: 200, refit_every: 200 })
  expect found[199].model.recurrence is :constant and found[200].model.recurrence is not :constant
}

test "if a refit fails, the earlier fit is used, and its limits say why" {
  changes =
    made_up.series(made_up.steady, 10, 15) + List.filled(10, 0.0) + List.filled_by(11, i => F64(i))
  plan = Plan {
    ..plan_for(Model { recurrence: :constant }),
    warm_up: 10,
    refit_every: 10,
    window: 10,
  }

  found = limits(changes, 0.01, plan)
  expect found[..10].all(limit => limit.failed_refit is none)
  expect found[10..20].all(
    limit => limit.failed_refit == :no_variation and limit.value == found[0].value
  )
  expect found[20].failed_refit is none
}

test "a change that overflows the variance brings the refit forward" {
  var changes = made_up.series(made_up.egarch, 505, 16)
  changes[501] = -1e5
  models: List<Model> = [Model { recurrence: :egarch }, Model { recurrence: :constant }]
  found = limits(changes, 0.01, Plan { candidates: Candidates { models }, warm_up: 500 })
  expect found[1].model.recurrence is :egarch and found[2].variance > 1e6

  changes[501] = -1e200
  expect limits(changes, 0.01, Plan {
    candidates: Candidates { models },
    warm_up: 500,
  }) fails :out_of_range
}

test "if a change takes the model over its ceiling and the refit fails, so does the backtest" {
  changes = storm.changes[..250] + [-90.0, 0.5]
  candidates = Candidates { models: [Model { recurrence: :egarch }] }
  expect limits(changes[..251], 0.01, Plan { candidates }).size == 1
  expect limits(changes, 0.01, Plan { candidates, refit_every: each(1, 50) }) fails :over_ceiling
}
