# spells
A Stet package for series that have calm and stormy spells. Give it the changes, such as daily returns, and a tail probability. It fits several GARCH models, ranks them by penalized likelihood, forecasts variances, risk limits (value at risk) and expected shortfalls, and backtests those limits. A limit can be for one step, or for the total over a holding period.

Add it to your project with `stet add PATH_TO_THIS_FOLDER risk/spells`.

```stet
import risk/spells

// `changes` goes from oldest to newest, and has more than 250 numbers.
fn describe(changes: [F64]) {
  report = spells.analyze(changes, 0.01)
  Console.print("Best model: {report.comparison.best().model}")
  Console.print("There's a 1% chance that the next change is below {report.forecasts[0].lower}")
  match report.half_life {
    some(steps) => Console.print("Half of a shock fades in {steps} steps")
    none => Console.print("Shocks never fade")
  }

  checks = report.backtest.checks
  Console.print("{report.backtest.breach_count} breaches")
  Console.print("Too frequent: {checks.is_too_frequent()}, bunched: {checks.is_bunched()}")
}
```

demo/main.stet is a whole program that prints a report:

    stet build demo/main.stet -o tmp/demo
    tmp/demo                        # a made-up series
    tmp/demo changes.txt 0.01       # your own, with one change on each line
    tmp/demo changes.txt 0.01 10    # the same, for a period of 10 steps

## Calls
| Call | What it returns |
|-|-|
| `analyze(changes, tail_probability, horizon = 10, plan)` | A `Report`: `comparison`, `variances`, `forecasts`, `period_limits`, `half_life`, `long_run_variance` and `backtest` |
| `fit(changes, model)` | A `Fit`: `parameters`, `log_likelihood`, `variances`, `forecast(tail_probability, horizon = 1)`, `period_limits(tail_probability, period)`, `persistence()`, `half_life()`, `long_run_variance()` and `carried_through(new_changes)` |
| `compare(changes, candidates)` | A `Comparison`: `best()`, the `ranking`, and the `unfitted` models with their problems |
| `backtest(changes, tail_probability, plan)` | A `Backtest`: `limits`, `breaches`, `breach_count`, `expected_breach_count`, `checks` and `depth` |

`plan` and `candidates` can be left out. Each call fails with a printable `Problem` if the changes can't be fitted. A tail probability is more than 0 and at most 0.5. To make one from input, use `TailProbability.of(number)`, and likewise `Period.of(steps)`.

```stet
import risk/spells { Candidates, Model, Plan }

fn look_closer(changes: [F64]) {
  fitted = spells.fit(changes, Model { recurrence: :gjr, tails: :student_t })
  for next in fitted.forecast(0.05, 3) { Console.print("{next.lower} to {next.upper}") }

  ten_days = fitted.period_limits(0.01, 10)
  Console.print("Below {ten_days.lower}, the total averages {ten_days.lower_shortfall}")

  candidates = Candidates { models: spells.all_models(2), criterion: :aic }
  plan = Plan { candidates, side: :upper, warm_up: 500, refit_every: 100, window: none }
  for breach in spells.backtest(changes, 0.05, plan).breaches { Console.print("{breach}") }
}
```

## Each evening
`carried_through` takes the changes that have come since a fit's last one, oldest first, and returns a new fit whose recurrence has run on through them. This routine sets exactly the default backtest's limits:

```stet
import risk/spells { Fit }

fn refit(changes: [F64]) -> Fit { spells.compare(changes.last_items(1000)).best() }

// `changes` ends with today's, and `yesterdays` has seen the rest.
fn this_evening(yesterdays: Fit, changes: [F64]) -> Fit {
  // If today's change is too wild for the model, refit at once.
  carried = yesterdays.carried_through(changes.last_items(1)) catch _ { return refit(changes) }
  if (changes.size - 250) % 50 != 0 { return carried }

  // If a regular refit fails, the earlier fit goes on.
  refit(changes) catch _ { carried }
}

// Start from `refit` of the first 250 changes, and call this after each later one.
fn set_tomorrows_limit(edit fitted: Fit, changes: [F64]) {
  fitted = this_evening(fitted, changes)
  Console.print("Tomorrow's lower limit is {fitted.forecast(0.01)[0].lower}")
}
```

- Nothing is refitted. The model, parameters, log-likelihood, AIC, BIC and floor stay as they were, and the fit that you started from doesn't change.
- Each new change adds to `variances` the one that the recurrence gave before it saw that change. Forecasts and a period's figures are for the steps after the last.
- Carrying through some changes at once gives exactly the same as carrying in parts. So a program that starts afresh each evening can repeat its latest refit, and carry that through all the changes since.
- In a carry that succeeds, making the last new surprise larger on the same side never gives a smaller next variance. For GARCH and GJR, that goes for any of the new surprises.
- A new change that isn't finite is refused with `:not_finite`, and its position among the new ones.
- If any new change sends the next variance over the ceiling or out of a float's range, the carry is refused with `:uncarried_change(position, overrun)`. That gives the first such change's position, counted from 0 in that call's changes, and an `Overrun`, which is `:over_ceiling` or `:out_of_range`. Both are printed. It can happen after a crash, or when a halt ends. Those are just the steps where a backtest is forced to refit.

## Models
Here h is a step's variance and h′ is the next step's. The surprise e is the change less a fitted mean, and z is e / √h.

| Recurrence | Next variance |
|-|-|
| `:constant` | h′ = ω, a baseline with no spells |
| `:garch` | h′ = ω + βh + αe² |
| `:gjr` | h′ = ω + βh + αe², plus γe² after a fall |
| `:egarch` | ln h′ = ω + β ln h + α(\|z\| − E\|z\|) + γz |

Each has `:normal` or `:student_t` tails. With `lags: 2` or more, each of that many recent surprises has its own α and γ. The default candidates are all eight models with one lag, ranked by BIC.

In every fitted model, and at every lag, neither a rise nor a fall has a negative weight. For EGARCH that means α ≥ |γ|, and the fit is the most likely one among those that keep it. It may be lopsided either way, as far as not responding to one side at all. So EGARCH fits can differ from those of packages that don't keep this rule.

Shocks fade if the persistence is less than 1. That's β for EGARCH, and otherwise β plus each α + γ/2. The fit doesn't force it below 1.

A long-run variance is reported only if shocks fade and its square root lies from the fit's floor to its ceiling, both included. One that's outside them is withheld, and the half-life is still given.

In EGARCH, a shock's slowest part comes through the last lag whose α or γ isn't 0. So its half-life is that lag's number, less 1, plus the steps that β takes to halve it, which are 0 if β is.

A fit whose every α and γ is 0 ignores surprises, so its half-life is 0, as a constant variance's is, whatever its β. Its persistence is still β, and if that's 1 it has no long-run variance.

Two kinds of forecast are approximate. Limits beyond the next step treat the expected variance as certain, so rare ones are a little too narrow. EGARCH's variances beyond the next step, and in the long run, treat h as lognormal.

## The ceiling
Take the greatest distance from a model's fitted mean of any change that it has seen: those that it was fitted to, and those that it has been carried through since, by you or by a backtest. The square root of a fitted variance, of a forecast's variance or of a backtest limit's variance is at most three times that distance.

- A fit that goes over the ceiling fails with `:over_ceiling`. Its variances aren't trimmed to fit.
- A carry is refused if the next variance is over the ceiling after any of its changes.
- A comparison lists such a model as unfitted, and ranks the rest.
- If a change takes a backtest's model over the ceiling, the model is chosen and fitted again at once. If that fails, so does the backtest.
- If a forecast beyond the next step would have a standard deviation over the ceiling, or a variance beyond a float, it's cut. Its variance is the ceiling's square instead, and its limits and shortfalls follow from that. Each `Forecast` says so in `is_cut`. Later forecasts run on from the model's own, uncut variances.
- A period's futures are cut too, as described below.

## The floor
While a series stands still, as in a trading halt, a model's variance can shrink to almost nothing. So forecasts and backtest limits have a floor. Take the changes that the model was fitted to, and leave out those that count as equal to their median. The floor is half the median distance of the rest from that median.

- If a forecast, at any step ahead, or a backtest limit would have a standard deviation under the floor, its variance is the floor's square instead, and its limits and shortfalls follow from that. Each `Forecast` and `Limit` says so in `is_raised`.
- Breaches and checks go by the limits as they're reported.
- The floor doesn't feed back. The recurrence runs on from its own variances, and the floor causes no refit or refusal. It doesn't alter parameters, fitted variances, likelihoods or rankings.
- A carried fit keeps its floor. In a backtest, the floor comes from the window of the fit in use. If a refit fails, the earlier fit keeps its floor.
- If a series seldom moves, the floor can be above its ordinary standard deviation. Then even a constant variance's limits are raised, and it has no long-run variance.

## Thin series
When most changes are equal or nearly so, Student's t can shrink onto them and write off the real moves as freaks. So each such fit is judged by its own 1% limits, whatever tail probability you later ask for. Count the fitted changes that lie outside the limits for their steps, on either side, going by the fitted variances with no floor. One that's exactly on a limit isn't outside. If they're more than three, and more than 5% of the changes that were fitted, the fit fails with `:too_many_outside(outside, fitted)`.

- A fit that has another fault too is refused for that one.
- Comparisons and backtests treat this like any other refused fit.
- Fits with normal tails, and carries, aren't judged this way.

A thin series' limits are still breached too often. These are the default backtest's 1% lower limits, on 20 made-up series of 1,500 for each column. A day without a trade had a change of 0, and passed its own on to the next.

| Days without a trade | 0% | 30% | 40% | 50% | 60% | 70% | 80% | 90% |
|-|-|-|-|-|-|-|-|-|
| Limits breached, in the median series | 1.1% | 1.0% | 1.7% | 2.3% | 2.4% | 2.2% | 2.1% | 1.3% |
| In the worst series | 1.6% | 1.6% | 2.7% | 3.1% | 3.3% | 2.7% | 2.5% | 1.9% |

From 50% to 80%, the backtest called the breaches too frequent in at least 18 of the 20.

## Shortfalls and periods
A limit's expected shortfall is the mean outcome, given that the limit is passed. Each `Forecast` has a `lower_shortfall` and an `upper_shortfall`, which are exact for the fitted tails at the variance that's reported, even if it was raised or cut.

A period is 1 to 250 steps, and its total is the sum of its changes. `period_limits` gives the next period's `lower`, `upper`, `lower_shortfall` and `upper_shortfall`, and a report has its best fit's for the plan's period. For a period of 1, they're exactly the next forecast's. For a longer one, they come from the model's possible futures:

- Each step's surprise is its standard deviation times a fresh draw from the fitted tails. The recurrence runs on from it, at every lag, so the two sides can differ.
- A standard deviation over the ceiling is cut to it, and that future runs on from the cut one.
- One under the floor is raised only in what the step adds to the total.
- The ceiling and floor stay as they were at the period's start.
- A tail probability under 0.001 is refused with `:too_rare_for_period`.

These figures are estimates, from 200,000 futures. Large draws are made more often than chance would give, and are weighted down to match. The draws are fixed, so the same changes always give the same answers, and similar fits tend to err in the same direction.

Their error was measured against a separate program with 20 million plain futures. That covered both sides, periods of 2, 10, 60 and 250, and 12 fits with one lag: all eight models on 300 daily returns, and the best on four other series, one with a halt and two with a crash. The heaviest tails had 3.4 degrees of freedom. The median error was under 0.8% of the figure at each period and probability, and these were the worst:

| Tail probability | Limits, periods of 2 and 10 | Shortfalls, 2 and 10 | Limits, 60 and 250 | Shortfalls, 60 and 250 |
|-|-|-|-|-|
| 0.05 | 0.7% | 0.9% | 1.4% | 1.4% |
| 0.01 | 0.9% | 1.0% | 1.3% | 2.3% |
| 0.001 | 1.2% | 1.6% | 1.7% | 3.7% |

A figure that happens to be near 0 can be off by a larger share of itself. None of this counts the error in the fit.

## Backtests
By default, the first 250 changes are a warm-up, and each later one is tested against its lower limit. Every 50 steps the model is chosen and fitted again, on the last 1,000 changes. So a backtest judges the whole method, errors of estimation included, and short windows can fail it even when the right model is a candidate.

A plan's `period` is 1 by default. Periods lie end to end from the end of the warm-up, and an incomplete last one gets no limit, so a series needs the warm-up and one whole period. Refits and failures come at the same steps whatever the period is. Each `Limit` has its period's `value` and `shortfall`, and its other fields are those of the period's first step, whose fit, ceiling and floor it uses. A `Breach` has that first `step`, the period's total as `change`, and the `limit` and `shortfall`. The expected count and the checks take each period as one trial.

A backtest's `depth` is how far in all the breaches went past their limits, divided by how far in all their shortfalls lay past those limits. It's near 1 if the shortfalls are sound, and none if there's no breach.

If a backtest fails because a window can't be fitted, its problem is `:unfitted_window(step, first, last, problem)`. That gives the step that got no limit, the window's first and last steps, and the window's own problem, and all four are printed. `analyze` passes it on. A series that's too short for the warm-up and one period, or has a change that isn't finite, is refused as a whole. If a refit fails and the earlier fit can go on, the limits' `failed_refit` is just the window's own problem.

`checks.is_too_frequent()` is an exact binomial test, and `checks.is_bunched()` is a permutation test of the gaps between breaches. Both take a significance level, which is 0.05 by default. `checks` also has their p-values, and Kupiec's, Christoffersen's and the conditional coverage tests.

The default backtest takes about a second for each 1,000 changes, on one core. One fit of a million changes takes about 7 seconds. A period over 1 adds 3 to 6 seconds for each 1,000 changes, so a report on 2,500 with a period of 10 takes 8 to 11 seconds.

## Shortcomings
- The search for the most likely parameters starts from four places, and can miss a higher peak. That was rare in trials, except for series with a wild outlier, a halt or an abrupt change of scale, and mostly with normal tails. With one change of 100 standard deviations among 400, GARCH with normal tails missed a higher peak in 27 of 48 trials, though the best model stayed the same. Rarely, a missed peak does change the best model, as it did in 1 of 480 made-up series.
- Each carry takes time in proportion to all the changes that the fit has seen. You won't notice that once a day, but carrying a fit of 500,000 changes through as many again took 77 seconds one at a time, and 0.02 seconds in one call.
- A forecast's limits beyond the next step are approximate, and so are their shortfalls. In simulations, a 1% limit ten steps ahead was breached 1.1% to 1.4% of the time.
- In EGARCH, worse news before the last change can give a narrower limit. One fit's 1% lower limit is −11.5 after falls of 0.1 and 8, and −5.98 after falls of 2 and 8. The larger first fall raises the variance, so the crash counts as fewer standard deviations.
- On a short series, a larger crash can make a constant variance the best model, unless you leave it out of the candidates. After 207 daily returns and a fall of 10, the best fit's next lower limit is −24.1. With a fall of 20 it's −2.56, or −26.1 if the constant variances aren't candidates.
- A thin series' 1% limits are breached 2% to 3% of the time, as shown above.
- If no more than 5% of the changes are real moves, and the rest differ by a hair, a Student's t fit can leave every move outside its limits and still be kept. The series then looks riskless.
- A series that's nearly all rounding around 0 is taken at face value. If more than about 95% of its changes are like that, the rounding is taken for its variation and sets its floor, and the rest are taken for wild changes.

## What's proved
These rules are about the calls that return, so they don't rule out a panic. They say what a fit does with its parameters, and not that those suit your series. The last section lists what's only tested. The claims compare the code with the formulas in src/textbook.stet, rounding included, with a plain carry in src/plain_carry.stet, and with a slow backtest in src/plain_backtest.stet. proved.stet has the laws that span several calls.

**Fits**
- A fit has one variance for each change. After the first, each is what the fitted recurrence gives from the first variance and the changes before its step. The log-likelihood is that of those variances.
- Beta is from 0 to 1, and the degrees of freedom are from 2.05 to 500. At every lag, neither a rise nor a fall has a negative weight.
- No Student's t fit has more than three, and more than 5%, of its fitted changes outside its own 1% limits. This is checked on every call, and it's proved that the count is right, that no fit gets past it, and that no other fit is refused for it.
- Each forecast variance is what the recurrence expects after the whole series, with the approximation for EGARCH that's described above. It's cut to the ceiling, and marked as cut, exactly when it would be over it or beyond a float. Otherwise it's raised to the floor, and marked as raised, exactly when it would be under it. No forecast is refused because its variance is too large or too small.
- A forecast's limits and shortfalls follow from the fitted mean, the fitted tails and the variance that's reported.
- For a period of 1, a fit's four figures are exactly its next forecast's. A period is refused exactly when it's over 1 and the tail probability is under 0.001.
- The persistence follows its formula. If it's 1 or more, no long-run variance is reported. One that's reported has its square root from the floor to the ceiling.
- If the persistence is under 1, the long-run variance is ω / (1 − persistence), and it's withheld only if it's outside those bounds or too large or small for an F64. This rule leaves out EGARCH.
- A fit whose every α and γ is 0 has a half-life of 0. Any other has a half-life exactly when its persistence is less than 1.
- A series that's too short, has a NaN or an infinity, or never varies is refused with that reason. No series is wrongly called too short or not finite.

**Carried fits**
- A carry leaves the model, parameters, log-likelihood, floor and earlier variances as they were, and adds one variance for each new change. With no new changes, it gives the same fit.
- Its variances, forecasts and long-run variance keep the rules above, over the old changes and the new together. The floor comes from the changes that were fitted, and the ceiling from them all.
- Carrying at once and carrying in parts give exactly the same fit. If the changes are finite, they also refuse the same change, for the same reason.
- In a carry that succeeds, making the last new surprise larger on the same side never gives a smaller next variance. For GARCH and GJR, that goes for any of the new surprises. For EGARCH this is proved of ln h′, and the last step, from there to h′, is only tested. Where the calmer forecast is raised, it's proved of their standard deviations, since two variances can round to the same one.
- The first new change that isn't finite is refused, with its position. Otherwise a carry is refused exactly when one of its changes sends the variance out of range or over the ceiling. Its problem gives the position of the first that does, and which happened.

**Comparisons**
- Each candidate is either ranked with its own fit, or listed as unfitted with its own problem. A comparison fails only if none can be fitted.
- Each score is the AIC or BIC that was asked for. The whole ranking is in order, ties keep the order they were given in, and `best()` is the first.

**Backtests**
- Each limit and shortfall depends only on changes before its period. If two series agree before a period, and both backtests succeed, they get the same limit and shortfall for it, from the same model, raised in both or in neither.
- Every whole period after the warm-up gets a limit, on the plan's side, and no change counts in two periods.
- The fit in use was the best of the plan's candidates, by the plan's criterion, on the window of the latest refit that succeeded.
- A limit's variance comes from that fit's recurrence, run on from the start of that window. It's raised to that fit's floor, and marked as raised, exactly when it would be under it.
- For any period, the limit and shortfall are exactly those that you'd get by carrying that fit to the period's first step and calling `period_limits`.
- A refit comes exactly when one is due, or when the variance goes out of range or over the ceiling. If it fails and the earlier fit can go on, that fit is kept and the limit says why.
- A backtest is refused if the series is too short, a change isn't finite, or the tail probability is too small for the period. Otherwise it fails only at a step with no fit to use: the first fit failed, or a refit failed and the earlier fit can't go on. Its problem gives the first such step, that step's window, and why the window can't be fitted.
- The listed breaches are exactly the periods whose totals went past their limits. The breach count is the number listed, and `checks` and the depth are worked out from that list.

**Reports**
- A report has the same comparison and backtest as the separate calls. Its variances, forecasts, period's figures, half-life and long-run variance are its best fit's. If the backtest fails, the report fails with the same problem.

## What's checked on every call
Every fitted and forecast variance is positive and finite. A forecast that shrinks to 0 is raised to the floor, and one that overflows is cut to the ceiling. Otherwise a call fails with `:out_of_range` rather than return one that isn't.

A shortfall is never inside its limit. The distance between them is checked not to be negative, and the call would panic if it were. It's proved that no forecast, period or backtest limit gets past this check.

No fitted or carried variance, forecast at any step ahead or backtest limit is over the ceiling. It's proved that none gets past this check, even if it was raised or cut, that a fit fails with `:over_ceiling` only if the parameters that the search found do go over it, and that a limit's ceiling comes from just the changes between the start of its model's window and its step. The floor can't be over the ceiling, since it's at most half of the changes' range, but that isn't proved, so each fit checks it and would panic. Each cut forecast checks in the same way that rounding has left it from the floor to the ceiling.

## What's only tested
The tests compare these with an independent fit, with series whose parameters are known, with simulated futures, with plain definitions and with published tables.
- That the search finds the most likely parameters, and that an ordinary series is fitted at all.
- When a fit fails with `:collapsed`, `:no_convergence` or `:out_of_range`.
- That a fit's forecasts are never refused. One would be if the recurrence expected a variance that's negative or isn't a number.
- That changes count as equal if they differ by up to a billionth of a large change. Coarser rounding, such as that of prices stored as 32-bit floats, counts as real variation. If most changes differ only by that, the floor can shrink to almost nothing, and it's left to the rule for thin series to refuse a fit that shrinks with it.
- The variance that a recurrence starts from.
- The size of the floor. The proofs above use the code's own, and show which changes it's worked out from.
- The figures for a period over 1: that the draws follow the tails, that each future follows the recurrence, the ceiling and the floor, and how close the estimates are.
- A distribution's critical values, its mean excesses, its E|z| and its density's constant. The proofs above use the code's own, and take `exp` and `ln` as they come.
- That limits and shortfalls are finite numbers, and that the lower limit isn't above the upper.
- The length of a half-life where a fit responds to surprises.
- The size of EGARCH's long-run variance, and that one is reported when it should be.
- The p-values in `checks`, and the verdicts on them.
- That the evening's routine above sets the default backtest's limits.
- The defaults, the list that `all_models` gives, and a problem's printed text.
