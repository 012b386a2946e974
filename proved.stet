// Laws about the calls that a user makes. This file is only here for its proofs, and can't be
// imported.
import ./spells { Plan, TailProbability, backtest }

// If two series agree before a step, their backtests set the same limit for it, by the same model,
// whatever comes at that step or later.
pub proof fn no_limit_looks_ahead(
  a: [F64],
  b: [F64],
  step: Size,
  tail_probability: TailProbability,
  plan: Plan,
) {
  require plan.warm_up <= step < min(a.size, b.size), identical(a[..step], b[..step])

  claim if backtest(a, tail_probability, plan) returns first
      and backtest(b, tail_probability, plan) returns second {
    identical(first.limits[step - plan.warm_up], second.limits[step - plan.warm_up])
  }
}
