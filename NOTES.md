# Notes

## Open questions
- Should a Student's t fit be refused when real moves are 5% of the changes or fewer, and it leaves
  them all outside its limits? Rule 17 keeps it. Take every twentieth of the 300 daily returns, with
  `0.01 + 1e-6 * (step % 3 - 1)` at the other steps, and the best fit's 1% lower limit is +0.01, with
  10 changes below it.

## Rules that must always hold
1. Every fitted and forecast variance is positive.
2. In a backtest, a period's limit and shortfall use only changes before its first step. That goes
   for the choice of model, and for the limit's ceiling and floor, too.
3. A backtest's breach count equals the number of listed breaches, and a period is listed exactly
   when its total went past its limit.
4. No long-run variance is reported when the fitted shocks never fade.
5. The model that's called best has the best penalized likelihood of those that were fitted.
6. I'm told when my data can't be fitted, and am never given a made-up answer instead.
7. In any fitted model, and at every lag, neither a rise nor a fall has a negative weight.
8. No fitted variance, forecast at any step ahead or backtest limit has a standard deviation above
   three times the greatest distance from the mean that its model has seen. That goes for a carried
   fit too, which has seen the changes that it was carried through. A forecast is marked as cut
   exactly when the model's own was over that ceiling, or beyond a float.
9. No forecast or backtest limit has a standard deviation under its floor, and one is marked as
   raised exactly when the model's own was.
10. A long-run variance is reported only if the persistence is under 1 and its square root lies from
    the floor to the ceiling.
11. A shortfall is never inside its limit.
12. In a backtest, no change counts in two periods.
13. The same changes always give the same answers.
14. A backtest's limit and shortfall, for any period, are exactly those of the fit that it's using,
    carried through the changes since.
15. Carrying a fit through some changes at once gives exactly the same as carrying it in parts.
16. Carrying a fit refits nothing. Its model, parameters, log-likelihood, floor and earlier variances
    stay as they were.
17. No Student's t fit has more than three, and more than 5%, of its fitted changes outside its own
    1% limits.
18. In a carry that succeeds, making the last new surprise larger on the same side never gives a
    smaller next variance. For GARCH and GJR, that goes for any of the new surprises.

## Other rules
- A model weighs the last surprise by default, and any number on request (`lags`). It always weighs
  just one earlier variance.
- A forecast gives a limit on each side. A backtest checks the lower one, unless it's asked for the
  upper.
- A shock never fades entirely, so the time reported is its half-life.
- Steps are positions in the list of changes, counted from 0.
- A total that lands exactly on its limit isn't a breach.
- A fit needs more changes than its model has parameters, and they can't all be equal. That goes for
  a backtest's warm-up and window too.
- Changes count as equal to the median if they differ from it only by rounding. That's up to a
  billionth of the largest change, once the largest one in twenty are left out.
- A recurrence starts from an average of the first 200 squared distances from the median, in which
  each counts 0.94 times as much as the one before. In a short series, a typical squared change
  stands in for those that are missing. A lag that reaches before the series uses the first surprise.
- Beta is from 0 to 1, and alpha isn't negative, nor is alpha + gamma in GJR. The degrees of freedom
  are from 2.05 to 500.
- A fit whose variance sinks below 1e-10 of a typical squared change is refused as `:collapsed`. That
  happens when many changes are equal, or the series stands still for a long stretch.
- A comparison fails only if no candidate can be fitted. Tied models keep the order they were given in.
- If a backtest's first fit fails, so does the backtest. If a later one fails, the earlier fit stays
  in use, and its limits have the reason in `failed_refit`.
- If a change sends the variance out of range or over the ceiling in a backtest, the model is
  refitted at once, and the backtest fails if that fails too. That doesn't move the regular refits.
- A refit starts the ceiling afresh from its own window. If it fails, the earlier fit keeps its own.
- The ceiling judges a model's most likely fit. A less likely one isn't used to get under it.
- If the floor's square is so tiny that a 64-bit float would round it to under the floor, it's
  rounded up instead.
- The floor goes by standard deviations. So a forecast that isn't raised can have a variance that's
  under the floor's square by its last bit, with the same limits.
- A forecast that shrinks to 0 in a 64-bit float is raised like any other under the floor. In a
  backtest or a carry, the recurrence can't run on from 0, so that still counts as out of range.
- With several lags, the half-life is that of the slowest part of a shock. EGARCH's is that of the
  variance's logarithm.
- A long-run variance that's beyond a 64-bit float is none, even if shocks fade.
- The bunching test uses 1,999 fixed draws, so its p-value is at least 0.0005.
- A backtest's model is carried through an incomplete last period too, so a refit there can fail it,
  as with a period of 1.
- A backtest or a report that has several faults names a change that isn't finite first, then too few
  changes, then a tail probability that's too small for the period.
- If a ceiling's square is beyond a 64-bit float, a forecast's or a future's variance is cut to the
  largest that fits. If it's so tiny that a float would round it to over the ceiling, a cut
  forecast's is rounded down instead.
- In GARCH and GJR, once a model's own forecast is beyond a float, so is each later one that gives it
  any weight.
- A total or a depth that's beyond a 64-bit float is given as infinite.
- A carry checks the ceiling after each new change, so a later and larger change can't excuse an
  earlier one. A carried variance is never refused as `:collapsed`.
- A carry that has several faults names a change that isn't finite first.
- A carried fit's AIC and BIC stay as they were, since they count only the changes that were fitted.
- A carry can raise the ceiling, so a long-run variance that was over it can come to be reported.
