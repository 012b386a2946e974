# Notes

## Open questions
- **How many surprises are "recent"?** A model weighs the last one by default, and any number on
  request (`lags`). It always weighs just one earlier variance.
- **Which tail is the risk?** A forecast gives a limit on each side. A backtest checks the lower
  one, unless it's asked for the upper.
- **When has a shock faded?** It never does entirely, so the time reported is its half-life.

## Rules that must always hold
1. Every fitted and forecast variance is positive.
2. In a backtest, each limit uses only earlier observations. That goes for the choice of model too.
3. A backtest's breach count equals the number of listed breaches, and a step is listed exactly
   when its change went past its limit.
4. No long-run variance is reported when the fitted shocks never fade.
5. The model that's called best has the best penalized likelihood of those that were fitted.
6. I'm told when my data can't be fitted, and am never given a made-up answer instead.
