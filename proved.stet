// Laws about the calls that a user makes. This file is only here for its proofs, and can't be
// imported.
import ./spells { Model, Plan, TailProbability, backtest, fit }
import ./src/ceiling { is_under_ceiling }

// If two series agree before a step, their backtests set the same limit for it, by the same model,
// whatever comes at that step or later.
pub proof fn no_limit_looks_ahead(
  a: [F64],
  b: [F64],
  step: Size,
  tail_probability: TailProbability,
  plan: Plan,
) {
  require plan.warm_up <= step < min(a.size, b.size), identical(a[..step], b[..step])

  claim if backtest(a, tail_probability, plan) returns first
      and backtest(b, tail_probability, plan) returns second {
    identical(first.limits[step - plan.warm_up], second.limits[step - plan.warm_up])
  }
}

// A forecast for the next step is under the ceiling of the changes that were fitted.
pub proof fn no_next_forecast_is_over_the_ceiling(
  changes: [F64],
  model: Model,
  tail_probability: TailProbability,
  horizon: Size,
) {
  require horizon > 0

  claim if fit(changes, model) returns fitted
      and fitted.forecast(tail_probability, horizon) returns forecasts {
    is_under_ceiling(forecasts[0].variance, fitted.parameters.mean, changes)
  }
}
