import ./src/helpers { is_within, refusal_of }
import ./src/made_up
import ./src/storm

test "a report has the best model's answers, and a backtest" {
  changes = made_up.series(made_up.garch, 600, 20)
  report = analyze(changes, 0.05, horizon: 3)
  best = fit(changes, report.comparison.best().model)
  expect best.model.recurrence is not :constant
  expect report.variances == best.variances and report.forecasts == best.forecast(0.05, 3)
  expect report.half_life is not none and report.half_life == best.half_life()
  expect report.long_run_variance == best.long_run_variance()
  expect report.backtest.limits.size == 350
  expect report.backtest.breaches == backtest(changes, 0.05).breaches
}

test "a report has no long-run variance if shocks never fade" {
  explosive = Parameters { ..made_up.garch, responses: [Response { alpha: 0.2 }] }
  plan = Plan { candidates: Candidates { models: [Model { recurrence: :garch }] } }
  report = analyze(made_up.series(explosive, 500, 10), 0.01, plan: plan)
  expect report.half_life is none and report.long_run_variance is none
}

test "the defaults are the README's" {
  candidates = Candidates { models: all_models(), criterion: :bic }
  expect Plan {}
    == Plan { candidates, side: :lower, warm_up: 250, refit_every: 50, window: 1000, period: 1 }
  expect analyze(made_up.series(made_up.garch, 251, 20), 0.05).forecasts.size == 10
}

test "all the models are each recurrence with each kind of tails and each number of lags" {
  max_lags = each(1, 2, 9)
  models = all_models(max_lags)
  expect models.size == 2 + 6 * max_lags and Set.of(models).size == models.size
  expect models.all(model => model.lags <= if model.recurrence is :constant { 1 } else { max_lags })
}

test "a refusal can be shown to a person" {
  expect refusal_of(() => analyze([1.0, 2.0], 0.01)) == "at least 251 changes are needed"
  expect "{Problem.not_finite(7)}" == "the change at position 7 isn't a finite number"
  expect "{Problem.over_ceiling}".contains("standard deviation is more than three times")
  expect "{Problem.too_rare_for_period}".contains("must be at least 0.001, because too few")
}

test "a tail probability is more than 0, and at most a half" {
  expect TailProbability.of(each(0.0, -0.1, 0.99, F64.nan())) is none
}

type Few = Int where 1 <= it <= 2
type ShortSeries = List<F64> where it.size <= 3

// The proofs are about calls that return, so this is what looks for a panic.
test "any series and plan are either refused or given a sound report" (
  ending: ShortSeries,
  recurrence: Recurrence,
  tails: Tails,
  lags: Few,
  refit_every: Few,
  tail_probability: TailProbability,
) {
  changes = made_up.series(made_up.gjr, 21, 23) + ending
  candidates = Candidates {
    models: [Model { recurrence, tails, lags }, Model { recurrence: :constant }],
  }

  plan = Plan { candidates, warm_up: 20, refit_every, window: 20 }
  report = analyze(changes, tail_probability, 5, plan) catch _ { return }
  mean = report.comparison.best().parameters.mean
  expect report.comparison.ranking.all(ranked => ranked.score.is_finite())
  expect report.forecasts.all(next => next.lower <= mean <= next.upper)
  expect report.backtest.limits.all(limit => limit.value.is_finite())
  expect report.forecasts.all(
    next => next.lower_shortfall <= next.lower and next.upper <= next.upper_shortfall
  )
  expect report.backtest.limits.all(limit => limit.shortfall <= limit.value)
  expect (report.half_life else 0.0) >= 0.0
}

test "a refusal for one window says which window, and doesn't blame the whole series" {
  changes = List.filled(250, 0.0) + storm.changes
  expected = "step 250 got no limit, because the window from step 0 to step 249 can't be fitted: "
    + "all of the changes are the same"
  expect refusal_of(() => backtest(changes, 0.01)) == expected
  expect refusal_of(() => analyze(changes, 0.01)) == expected
}

test "a report has its best fit's figures for the plan's period" {
  period: Period = each(1, 10)
  report = analyze(storm.changes, 0.01, plan: Plan { period })
  expect report.period_limits == compare(storm.changes).best().period_limits(0.01, period)
  expect report.backtest.limits.size == 50 / period
}

test "a report is refused as its backtest is, for a period that it can't answer" {
  expect refusal_of(() => analyze(storm.changes[..259], 0.01, plan: Plan { period: 10 }))
    == "at least 260 changes are needed"

  changes = storm.changes[..252]
  expect analyze(changes, 0.0009, plan: Plan { period: 2 }) fails :too_rare_for_period
  expect analyze(changes, 0.001, plan: Plan { period: 2 }) succeeds
  expect analyze(changes, 0.0009) succeeds
}

test "at the ends of a float's range, a period's figures are finite and in order" {
  set_time_limit(120s)
  unit = each(1e-160, 1e153)
  changes = storm.changes[200..].map(change => change * unit)
  found = fit(changes, Model { recurrence: each(Recurrence.gjr, :egarch), tails: :student_t })
  PeriodLimits { lower, upper, lower_shortfall, upper_shortfall } = found.period_limits(0.001, 3)
  expect lower_shortfall < lower < 0.0 < upper < upper_shortfall
  expect lower_shortfall.is_finite() and upper_shortfall.is_finite()
}

// This is the README's routine.
fn refit(changes: [F64]) -> Fit { compare(changes.last_items(1000)).best() }

// `changes` ends with today's, and `yesterdays` has seen the rest.
fn this_evening(yesterdays: Fit, changes: [F64]) -> Fit {
  // If today's change is too wild for the model, refit at once.
  carried = yesterdays.carried_through(changes.last_items(1)) catch _ { return refit(changes) }
  if (changes.size - 250) % 50 != 0 { return carried }

  // If a regular refit fails, the earlier fit goes on.
  refit(changes) catch _ { carried }
}

test "the evening's routine sets the default backtest's limits, through a crash or a halt" {
  set_time_limit(120s)
  crashed = storm.changes[..255] + [-90.0] + storm.changes[256..]
  changes = each(storm.changes[..], crashed[..], storm.halted[..]) + storm.changes[..3]
  var fitted = refit(changes[..250])
  for limit in backtest(changes, 0.01).limits {
    if limit.step > 250 { fitted = this_evening(fitted, changes[..limit.step]) }
    next = fitted.forecast(0.01)[0]
    expect next.lower == limit.value and next.lower_shortfall == limit.shortfall
  }
}

test "a report with several faults names a bad number, then too few changes, then the tail" {
  plan = Plan { period: 2 }
  expect refusal_of(() => analyze([1.0, F64.nan(), 2.0], 0.0009, plan: plan))
    == "the change at position 1 isn't a finite number"
  expect refusal_of(() => analyze([1.0, 3.0, 2.0], 0.0009, plan: plan))
    == "at least 252 changes are needed"
  expect analyze(storm.changes, 0.0009, plan: plan) fails :too_rare_for_period
}

test "at a tail probability of a half, both limits are the mean" {
  report = analyze(storm.changes, 0.5)
  mean = report.comparison.best().parameters.mean
  next = report.forecasts[0]
  expect is_within(mean, 0.05381, 0.005) and next.lower == mean and next.upper == mean
  expect is_within(next.lower_shortfall, -1.287, 0.005)
  expect is_within(next.upper_shortfall, 1.394, 0.005)
}

test "a report with a horizon of 0 has no forecasts" {
  expect analyze(storm.changes, 0.01, horizon: 0).forecasts.is_empty()
}
