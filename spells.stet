// Calm and stormy spells: GARCH models of changing variability, and risk limits made from them.

pub module

import ./src/backtesting
import ./src/comparing
import ./src/distribution
import ./src/fitting
import ./src/futures
import ./src/judging
import ./src/model
import ./src/outlook
import ./src/periods
import ./src/problem
import ./src/recurrence
import ./src/tracking

// What you give.
pub type Candidates = comparing.Candidates
pub type Count = model.Count
pub type Criterion = comparing.Criterion
pub type Model = model.Model
pub type Models = comparing.Models
pub type Period = futures.Period
pub type Plan = tracking.Plan
pub type Recurrence = recurrence.Recurrence
pub type Side = tracking.Side
pub type Significance = judging.Significance
pub type TailProbability = distribution.TailProbability
pub type Tails = model.Tails

// What you get back.
pub type Backtest = backtesting.Backtest
pub type Breach = backtesting.Breach
pub type Checks = judging.Checks
pub type Comparison = comparing.Comparison
pub type DegreesOfFreedom = distribution.DegreesOfFreedom
pub type Distribution = distribution.Distribution
pub type Fit = fitting.Fit
pub type Forecast = fitting.Forecast
pub type Limit = tracking.Limit
pub type Overrun = problem.Overrun
pub type Parameters = recurrence.Parameters
pub type PeriodLimits = periods.PeriodLimits
pub type Problem = problem.Problem
pub type Ranked = comparing.Ranked
pub type RatioTest = judging.RatioTest
pub type Response = recurrence.Response
pub type Unfitted = comparing.Unfitted
pub type Variance = recurrence.Variance

// Fits one model to the changes, which go from oldest to newest, by maximum likelihood.
pub fn fit(changes: [F64], model: Model) -> Fit fails Problem {
  claim same as fitting.fit

  fitting.fit(changes, model)
}

// Fits each candidate model, and ranks them. It fails only if none of them can be fitted.
pub fn compare(changes: [F64], candidates: Candidates = Candidates {}) -> Comparison fails Problem {
  claim same as comparing.compare

  comparing.compare(changes, candidates)
}

// Every recurrence with each kind of tails, and with each number of lags up to `max_lags`.
pub fn all_models(max_lags: Count = 1) -> Models { comparing.all_models(max_lags) }

// Sets a limit for each period after a warm-up, from the earlier changes alone, and checks how
// often and how closely together the limits were breached.
pub fn backtest(changes: [F64], tail_probability: TailProbability, plan: Plan = Plan {}) -> Backtest
    fails Problem {
  claim same as backtesting.backtest

  backtesting.backtest(changes, tail_probability, plan)
}

// Everything but `comparison` and `backtest` is from the best model for the whole series.
pub data Report {
  comparison: Comparison,
  variances: List<Variance>,  // One for each change.
  forecasts: List<Forecast>,  // One for each step of the horizon.
  period_limits: PeriodLimits,  // For the plan's period.
  half_life: F64?,  // In steps. It's 0 if shocks have no effect, or none if they never fade.
  long_run_variance: Variance?,  // None unless shocks fade, and it's from the floor to the ceiling.
  backtest: Backtest,
}

// Does it all in one call: compares the plan's candidates, forecasts by the best, and backtests.
pub fn analyze(
  changes: [F64],
  tail_probability: TailProbability,
  horizon: Size = 10,
  plan: Plan = Plan {},
) -> Report fails Problem {
  // In particular, the backtest isn't told which model is best for the whole series.
  claim if succeeds {
    identical(result.backtest, backtest(changes, tail_probability, plan))
  }

  claim if succeeds {
    identical(result.comparison, compare(changes, plan.candidates))
  }

  claim if succeeds {
    result.variances.size == changes.size and result.forecasts.size == horizon
  }

  // These are the best fit's own, so its ceiling holds for them too.
  claim if succeeds {
    identical(result.variances, result.comparison.best().variances)
      and identical(result.forecasts, result.comparison.best().forecast(tail_probability, horizon))
  }

  claim if succeeds {
    identical(
      result.period_limits,
      result.comparison.best().period_limits(tail_probability, plan.period),
    )
  }

  claim if succeeds {
    identical(result.half_life, result.comparison.best().half_life())
      and identical(result.long_run_variance, result.comparison.best().long_run_variance())
  }

  claim if succeeds {
    if outlook.ignores_surprises(result.comparison.best().parameters) {
      result.half_life == 0.0
    } else {
      (result.half_life is not none) == (result.comparison.best().persistence() < 1.0)
    }
  }

  claim if succeeds and not outlook.shocks_fade(result.comparison.best().parameters) {
    result.long_run_variance is none
  }

  // A backtest's problem is passed on as it is.
  claim if backtest(changes, tail_probability, plan) fails problem { fails problem }

  // It fails only if one of its parts does.
  claim if backtest(changes, tail_probability, plan) succeeds
      and compare(changes, plan.candidates) returns compared
      and compared.best().forecast(tail_probability, horizon) succeeds {
    succeeds
  }

  // This goes first because it needs the most changes, so its refusal names a number that will do.
  tested = backtest(changes, tail_probability, plan)
  comparison = compare(changes, plan.candidates)
  best = comparison.best()
  Report {
    variances: best.variances,
    forecasts: best.forecast(tail_probability, horizon),
    period_limits: best.period_limits(tail_probability, plan.period),
    half_life: best.half_life(),
    long_run_variance: best.long_run_variance(),
    comparison,
    backtest: tested,
  }
}
