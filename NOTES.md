# Notes

## Rules that must always hold
1. Every fitted and forecast variance is positive.
2. The same changes always give the same answers.
3. I'm told when my data can't be fitted, and am never given a made-up answer instead.
4. The model that's called best has the best penalized likelihood of those that were fitted.
5. In any fitted model, and at every lag, neither a rise nor a fall has a negative weight.
6. No Student's t fit has more than three, and more than 5%, of its fitted changes outside its own
   1% limits.
7. No fitted variance, forecast at any step ahead or backtest limit has a standard deviation above
   three times the greatest distance from the mean that its model has seen. That goes for a carried
   fit too, which has seen the changes that it was carried through. A forecast is marked as cut
   exactly when the model's own was over that ceiling, or beyond a float.
8. No forecast or backtest limit has a standard deviation under its floor, and one is marked as
   raised exactly when the model's own was.
9. A long-run variance is reported only if the fitted shocks fade, which means that the persistence
   is under 1, and its square root lies from the floor to the ceiling.
10. A shortfall is never inside its limit.
11. Carrying a fit refits nothing. Its model, parameters, log-likelihood, floor and earlier variances
    stay the same, and carrying it at once gives exactly the same as carrying it in parts.
12. In a carry that succeeds, making the last new surprise larger on the same side never gives a
    smaller next variance. For GARCH and GJR, that goes for any of the new surprises.
13. In a backtest, a period's limit and shortfall are exactly those of the fit in use, carried up to
    the period's first step. They use only changes before that step, and so do the choice of model,
    the ceiling and the floor.
14. A backtest's breach count equals the number of listed breaches. A period is listed exactly when
    its total went past its limit, and no change counts in two periods.

## Other rules
**Fits**
- A fit needs more changes than its model has parameters, and they can't all be equal. That goes for
  a backtest's warm-up and window too.
- Changes count as equal to the median if they differ from it only by rounding. That's up to a
  billionth of the largest change, once the largest one in twenty are left out.
- A recurrence starts from an average of the first 200 squared distances from the median, in which
  each counts 0.94 times as much as the one before. In a short series, a typical squared change
  stands in for those that are missing. A lag that reaches before the series uses the first surprise.
- A fit whose variance sinks below 1e-10 of a typical squared change is refused as `:collapsed`. That
  happens when many changes are equal, or the series stands still for a long stretch. A carry is
  never refused for this.
- The ceiling judges a model's most likely fit. A less likely one isn't used to get under it.
- With several lags, the half-life is that of the slowest part of a shock. EGARCH's is that of the
  variance's logarithm.

**Backtests**
- Steps are positions in the list of changes, counted from 0.
- A total that lands exactly on its limit isn't a breach.
- The bunching test uses 1,999 fixed draws, so its p-value is at least 0.0005.

**Several faults at once**
- A backtest or a report names a change that isn't finite first, then too few changes, then a tail
  probability that's too small for the period.
- A carry names a change that isn't finite first, but a fit names too few changes before that.

**At the limits of a 64-bit float**
- If the floor's or the ceiling's square is so tiny that rounding would put it out of bounds, a
  raised forecast's variance is rounded up instead, and a cut forecast's is rounded down.
- If the ceiling's square is beyond a float, a forecast's or a future's variance is cut to the largest
  that fits.
- The floor goes by standard deviations. So a forecast that isn't raised can have a variance that's
  under the floor's square by its last bit, with the same limits.
- A forecast that shrinks to 0 is raised like any other under the floor. In a backtest or a carry, the
  recurrence can't run on from 0, so that counts as out of range.
- In GARCH and GJR, once a model's own forecast is beyond a float, so is each later one that gives it
  any weight.
- A long-run variance that's beyond a float is none, and a total or a depth that is, is infinite.
