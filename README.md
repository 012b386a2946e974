# spells
In many series, such as a share's daily returns, a large swing today makes a large swing tomorrow more likely. This Stet package fits GARCH models of those calm and stormy spells. It tells you how far the next change is likely to fall or rise, and checks how well such limits would have held in the past.

It's proved that a backtest never looks ahead, and that the best model has the best score of those that were fitted. It's only tested that a fit finds the most likely parameters. The [last sections](#whats-proved) give the full lists.

## A first report
Make a program, and add the package to it:

    stet new risks tool empty
    cd risks
    stet add PATH_TO_THIS_FOLDER risk/spells

Put this in src/main.stet. It calls `analyze` with the changes and a *tail probability*, which is how often a limit may be passed. The default plan needs more than 250 changes.

```stet
import random
import risk/spells

fn main() {
  // Put your own changes here, oldest first. These are 1,000 made-up daily returns, in percent.
  var rng = random.new(2), changes = List<F64>(), variance = 1.0
  for _ in 0..1000 {
    change = variance.sqrt() * rng.normal()
    changes.push(change)
    variance = 0.05 + 0.8 * variance + 0.15 * change * change
  }

  report = spells.analyze(changes, 0.01)
  next = report.forecasts[0]
  Console.print("Best model: {report.comparison.best().model}")
  Console.print("Lower limit: {next.lower.to_fixed(2)}")
  Console.print("Shortfall: {next.lower_shortfall.to_fixed(2)}")
  if report.half_life is some(steps) { Console.print("Half-life: {steps.to_fixed(1)}") }

  tested = report.backtest
  Console.print("Breaches: {tested.breach_count} of {tested.limits.size}")
  Console.print("Too frequent: {tested.checks.is_too_frequent()}")
  Console.print("Bunched: {tested.checks.is_bunched()}")
}
```

Then `stet run src/main.stet` prints this:

```text
Best model: garch(1,1) normal
Lower limit: -1.87
Shortfall: -2.14
Half-life: 5.7
Breaches: 10 of 750
Too frequent: false
Bunched: false
```

- Of the eight models that were tried, GARCH with normal tails did best. It's the one that made these changes.
- There's a 1% chance that tomorrow's change is below −1.87. That *limit* is also called the value at risk.
- On the days when it is below, the change averages −2.14. That's the *expected shortfall*.
- Half of a shock's effect on the variance fades in 5.7 days.
- The *backtest* went through the last 750 days, and set each one's limit from the earlier days alone. Ten changes *breached* their limits, where 7.5 were expected. That's no more than chance explains, and they weren't bunched together.

For a fuller report on a file that has one change on each line, build the demo in this package's folder:

    stet build demo/main.stet -o tmp/demo
    tmp/demo                        # a made-up series
    tmp/demo changes.txt 0.01       # your own
    tmp/demo changes.txt 0.01 10    # the same, for totals over 10 steps

## Calls
| Call | What it returns |
|-|-|
| `analyze(changes, tail_probability, horizon = 10, plan)` | A `Report` has the `comparison` and the `backtest`, and the best fit's `variances`, `forecasts`, `period_limits`, `half_life` and `long_run_variance`. |
| `fit(changes, model)` | A `Fit` has `parameters`, `log_likelihood` and `variances`. Its methods are `forecast(tail_probability, horizon = 1)`, `period_limits(tail_probability, period)`, `persistence()`, `half_life()`, `long_run_variance()` and `carried_through(new_changes)`. |
| `compare(changes, candidates)` | A `Comparison` has `best()`, the `ranking`, and the `unfitted` models with their problems. |
| `backtest(changes, tail_probability, plan)` | A `Backtest` has `limits`, `breaches`, `breach_count`, `expected_breach_count`, `checks` and `depth`. |

A call fails with a printable `Problem` if the changes can't be fitted, as when they're too few, all equal or not all finite. A tail probability is more than 0 and at most 0.5. To make one from input, use `TailProbability.of(number)`, and likewise `Period.of(steps)`. You can leave out `plan` and `candidates`, or set them like this:

```stet
import risk/spells { Candidates, Plan }

fn print_large_rises(changes: [F64]) {
  candidates = Candidates { models: spells.all_models(2), criterion: :aic }
  plan = Plan { candidates, side: :upper, warm_up: 500, refit_every: 100, window: none }
  for breach in spells.backtest(changes, 0.05, plan).breaches { Console.print("{breach}") }
}
```

The default backtest takes about a second for each 1,000 changes, on one core, and a period over 1 adds 3 to 6 seconds to that. One fit of a million changes takes about 7 seconds.

## Models
A model, such as `Model { recurrence: :gjr, tails: :student_t }`, has `:normal` or `:student_t` tails and one of these recurrences. Here h is a step's variance and h′ is the next step's. The *surprise* e is the change less a fitted mean, and z is e / √h.

| Recurrence | Next variance |
|-|-|
| `:constant` | h′ = ω, a baseline with no spells |
| `:garch` | h′ = ω + βh + αe² |
| `:gjr` | h′ = ω + βh + αe², plus γe² after a fall |
| `:egarch` | ln h′ = ω + β ln h + α(\|z\| − E\|z\|) + γz |

With `lags: 2` or more, each of that many recent surprises has its own α and γ. The default candidates are all eight models with one lag, ranked by BIC, and ties keep the order they were given in. A comparison fails only if no candidate can be fitted.

A fit is the most likely one within these bounds. β is from 0 to 1, and Student's t has 2.05 to 500 degrees of freedom. At every lag, neither a rise nor a fall has a negative weight. For EGARCH that means α ≥ |γ|, so its fits can differ from other packages'.

Shocks fade if the *persistence* is less than 1, which a fit doesn't force. It's β for EGARCH, and otherwise β plus each α + γ/2. If they never fade there's no half-life, except that a fit whose every α and γ is 0 always has a half-life of 0. EGARCH's half-life is the steps that β takes to halve a shock, which are 0 if β is, plus one for each lag before the last whose α or γ isn't 0.

## The ceiling and the floor
These bounds on a standard deviation keep one wild change from sending a limit beyond reason, and a trading halt from making it vanish.

The *ceiling* is three times the greatest distance from the fitted mean of any change that the fit has seen. A fit whose own variances go over it fails with `:over_ceiling`. A forecast that would be over it, or beyond a float, gets the ceiling's square as its variance, and is marked `is_cut`.

The *floor* is half the median distance of the fitted changes from their median, leaving out those that equal it. A forecast or a backtest's limit that would be under it gets the floor's square as its variance, and is marked `is_raised`. If a series seldom moves, even a constant variance can be under the floor.

Limits, shortfalls and breaches go by the variance that's reported. The recurrence runs on from its own variances, so cutting or raising one changes no later forecast. The floor alters no fit or ranking, and causes no refit or refusal.

A long-run variance is reported only if shocks fade and its square root lies from the floor to the ceiling, both included. The half-life is given even when it's withheld.

## Thin series
When most changes are equal or nearly so, Student's t can shrink onto them and write off the real moves as freaks. So each such fit is judged by its own 1% limits, with no floor, whatever tail probability you later ask for. If more than three of the fitted changes, and more than 5% of them, lie strictly outside those limits on either side, the fit fails with `:too_many_outside(outside, fitted)`. Any other fault is named first. Fits with normal tails aren't judged this way.

## Holding periods
Each `Forecast` is for one step, and has a limit and a shortfall on each side. `period_limits` gives the same four figures for the total of the next 1 to 250 steps. For one step they're exactly the next forecast's. For more, a tail probability under 0.001 is refused with `:too_rare_for_period`, and the figures are estimated from 200,000 possible futures.

In a future, each surprise is the step's standard deviation times a fresh draw from the fitted tails, and the recurrence runs on from it. A standard deviation over the ceiling is cut, and the future runs on from the cut one. One under the floor is raised only in what the step adds to the total. Both bounds stay as they were at the period's start. The draws are fixed, so the same changes always give the same answers, and similar fits tend to err in the same direction.

The estimates for 12 fits were compared with 20 million plain futures from a separate program. The median error was under 0.8%, and these were the worst. They leave out the error in the fit, and a figure near 0 can be off by a larger share.

| Tail probability | Limits, periods of 2 and 10 | Shortfalls, 2 and 10 | Limits, 60 and 250 | Shortfalls, 60 and 250 |
|-|-|-|-|-|
| 0.05 | 0.7% | 0.9% | 1.4% | 1.4% |
| 0.01 | 0.9% | 1.0% | 1.3% | 2.3% |
| 0.001 | 1.2% | 1.6% | 1.7% | 3.7% |

## Carrying a fit forward
`carried_through` takes the changes that have come since a fit's last one, oldest first, and returns a new fit whose recurrence has run on through them. Each adds to `variances` the one that was expected before it. Nothing is refitted or judged as a thin series, so the model, parameters, log-likelihood, AIC, BIC and floor stay the same. The new changes can lift the ceiling, and so let a withheld long-run variance be reported.

Carrying at once gives exactly the same as carrying in parts. In a carry that succeeds, making the last new surprise larger on the same side never gives a smaller next variance, and for GARCH and GJR that goes for any of the new surprises.

A change that isn't finite is refused with `:not_finite`. The first one that sends the next variance over the ceiling or out of a float's range, as a crash or the end of a halt can, is refused with `:uncarried_change(position, overrun)`. The overrun is `:over_ceiling` or `:out_of_range`, and positions count from 0 in that call's changes.

## Backtests
By default, the first 250 changes are a warm-up, and each later one is tested against its lower limit. Every 50 steps the model is chosen and fitted again, on a window of the last 1,000 changes, and in between the fit is carried forward. So a backtest judges the whole method, and short windows can fail it even when the right model is a candidate.

If a carry is refused, there's an extra refit at once, which doesn't move the regular ones. If a regular refit fails, the earlier fit goes on with its own ceiling and floor, and its limits give the problem in `failed_refit`. If there's no fit to go on with, the backtest fails with `:unfitted_window(step, first, last, problem)`. That names the step that got no limit, its window's first and last steps, and the window's own problem. `analyze` fails as its backtest does.

A plan's `period` is 1 by default. Periods lie end to end from the end of the warm-up, and a series needs at least one whole one. An incomplete last period gets no limit, but refits and failures come at the same steps whatever the period is. A `Limit` has its period's `value` and `shortfall`, and its other fields are those of the period's first step. A `Breach` has that `step`, the period's total as `change`, and the `limit` and `shortfall`.

The expected count and the checks take each period as one trial. `checks.is_too_frequent()` is an exact binomial test, and `checks.is_bunched()` is a permutation test of the gaps between breaches. Both take a significance level, which is 0.05 by default. `checks` also has their p-values, and Kupiec's, Christoffersen's and the conditional coverage tests.

The `depth` is how far in all the breaches went past their limits, divided by how far in all their shortfalls lay past them. It's near 1 if the shortfalls are sound, and none if there's no breach.

### Each evening
This routine sets exactly the default backtest's limits, one day at a time. A program that starts afresh each evening can instead repeat its latest refit, and carry that through all the changes since.

```stet
import risk/spells { Fit }

fn refit(changes: [F64]) -> Fit { spells.compare(changes.last_items(1000)).best() }

// `changes` ends with today's, and `yesterdays` has seen the rest.
fn this_evening(yesterdays: Fit, changes: [F64]) -> Fit {
  // If today's change is too wild for the model, refit at once.
  carried = yesterdays.carried_through(changes.last_items(1)) catch _ { return refit(changes) }
  if (changes.size - 250) % 50 != 0 { return carried }

  // If a regular refit fails, the earlier fit goes on.
  refit(changes) catch _ { carried }
}

// Start from `refit` of the first 250 changes, and call this after each later one.
fn set_tomorrows_limit(edit fitted: Fit, changes: [F64]) {
  fitted = this_evening(fitted, changes)
  Console.print("Tomorrow's lower limit is {fitted.forecast(0.01)[0].lower}")
}
```

## Shortcomings
- The search for the most likely parameters starts from four places, and can miss a higher peak. That was rare in trials, except after a wild outlier, a halt or an abrupt change of scale. With one change of 100 standard deviations among 400, GARCH with normal tails missed in 27 of 48 trials. Rarely, a miss changes the best model, as it would have in 1 of 480 made-up series.
- Each carry takes time in proportion to all the changes that the fit has seen. Carrying a fit of 500,000 changes through as many again took 77 seconds one at a time, and 0.02 seconds in one call.
- Limits and shortfalls beyond the next step treat the expected variance as certain. In simulations, a 1% limit ten steps ahead was breached 1.1% to 1.4% of the time. EGARCH's variances beyond the next step, and in the long run, are approximate too, since they treat h as lognormal.
- In EGARCH, worse news before the last change can give a narrower limit. One fit's 1% lower limit is −11.5 after falls of 0.1 and 8, and −5.98 after falls of 2 and 8. The larger first fall raises the variance, so the crash counts as fewer standard deviations.
- On a short series, a larger crash can make a constant variance the best model. After 207 daily returns and a fall of 10, the best fit's next lower limit is −24.1. With a fall of 20 it's −2.56, or −26.1 if you leave the constant variances out of the candidates.
- If no more than 5% of the changes are real moves, and the rest differ by a hair, a Student's t fit can leave every move outside its limits and still be kept. The series then looks riskless.
- Rounding that's coarser than a billionth of a large change, like that of prices stored as 32-bit floats, counts as real variation. So does any rounding around 0 that makes up over 95% of a series. The floor can then shrink to almost nothing.
- A thin series' limits are breached too often. The table gives the default backtest's breaches of its 1% limits, for 20 made-up series of 1,500 changes in each column. A day without a trade had a change of 0, and passed its own on to the next. From 50% to 80%, the backtest called them too frequent in at least 18 of the 20.

| Days without a trade | 0% | 30% | 40% | 50% | 60% | 70% | 80% | 90% |
|-|-|-|-|-|-|-|-|-|
| In the median series | 1.1% | 1.0% | 1.7% | 2.3% | 2.4% | 2.2% | 2.1% | 1.3% |
| In the worst series | 1.6% | 1.6% | 2.7% | 3.1% | 3.3% | 2.7% | 2.5% | 1.9% |

## What's proved
The proofs are about calls that return, so they don't rule out a panic. They say what a fit does with its parameters, and not that those suit your series. They compare the code with the formulas in src/textbook.stet, rounding included, and with the slow models in src/plain_carry.stet and src/plain_backtest.stet. The laws that span several calls are in proved.stet.

- **Fits.** The parameters keep their bounds. Each variance after the first follows from the recurrence and the earlier changes, and the log-likelihood is that of those variances. A series that's too short, isn't finite or never varies is refused for that, and none is wrongly called too short or not finite.
- **Forecasts.** Each variance is what the recurrence expects, cut or raised and marked exactly as described, and none is refused for its size. Limits and shortfalls follow from it. A period of 1 has the next forecast's figures, and a longer one is refused only for its tail probability.
- **Fading.** The persistence follows its formula, and a half-life is missing exactly when described, and is 0 if the fit ignores surprises. A long-run variance is reported only as described. Except in EGARCH, it's ω / (1 − persistence), and is withheld only as described or if it's beyond a float.
- **Carries.** A carried fit keeps those rules over all its changes. What stays the same, carrying in parts and which change is refused are all proved. So is the rule on larger surprises, though for EGARCH only of ln h′, and where a forecast is raised only of its standard deviation.
- **Comparisons.** Each candidate is ranked with its own fit or listed with its own problem. Each score is the AIC or BIC that was asked for, the ranking is in order, ties included, and `best()` is the first.
- **Backtests.** Each whole period gets a limit and shortfall that depend only on earlier changes, and are exactly those of the fit in use, carried up to that period. That fit was the best on the window of the latest refit that succeeded. Refits and failures come exactly as described. The breaches are exactly the periods whose totals passed their limits, no change counts in two, and the count, checks and depth come from that list.
- **Reports.** A report has the same answers as the separate calls.

These rules are checked on every call, and it's proved that no answer gets past the check:
- Every fitted and forecast variance is positive and finite, or else the call fails with `:out_of_range`.
- No fitted or carried variance, forecast or backtest limit is over the ceiling, and no Student's t fit breaks the rule for thin series. It's also proved that a fit is refused for one of these only if it does break it.
- The floor is under the ceiling, a cut forecast lies between them, and no shortfall is inside its limit. A call would panic if one of these didn't hold.

## What's only tested
The tests use an independent fit, series whose parameters are known, simulated futures, plain definitions and published tables. They're all that stands behind these:
- The search finds the most likely parameters, and ordinary series are fitted. A fit fails with `:collapsed`, `:no_convergence` or `:out_of_range` when it should, and its forecasts are never refused.
- The first variance, the size of the floor, and what counts as rounding are right. So are a distribution's critical values, mean excesses, E|z| and density's constant. The proofs use the code's own, and take `exp` and `ln` as they come.
- The futures for a period over 1 are drawn and run as described, and their estimates are close.
- Limits and shortfalls are finite, and the lower limit isn't above the upper.
- A half-life has the right length. EGARCH's long-run variance is right and is reported when it should be, and its h′ keeps the order of ln h′.
- The p-values in `checks`, and the verdicts on them, are right.
- The first report and the evening's routine work as shown. The defaults, the list from `all_models` and a problem's printed text are right.
