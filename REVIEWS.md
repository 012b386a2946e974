# Reviews

## 2027-01-09, at commit 4f10ff6
Two bugs, and three gaps for the owner. "The series" is the 300 changes in src/storm.tests. Steps
count from 0, the tail probability is 0.01, and the plan and candidates are the defaults.

### Bugs
**1. Prices that were stored as 32-bit floats can make a risky series look riskless.**
- Input: a price starts at 100.00. At steps 0, 5, 10 and so on it moves by the series' change for
  that step, and at every other step it gains 0.01. Round each price to an F32, as some price feeds
  do, and give `analyze` the 300 differences. No change moves by as much as 0.00001.
- Right answer: about what the same prices give as F64s, which is a next lower limit of −2.07, and
  −6.93 for a period of 10. Or else a refusal, by rule 6 in NOTES.md. The price fell on 36 of the 300
  days, once by 3.63.
- What it did: the best model is GARCH with Student's t, and its next variance is 8e-10. The lower
  limit is **+0.00997** and its shortfall is +0.00994, so it allows for no loss at all. For a period
  of 10 the limit is +0.0999. `is_raised` is false, and `compare` and `forecast` give no warning.
  The backtest does say "too frequent", but it says that of the F64 prices too.
- It also happens with F64s alone. The same prices' percentage returns get a lower limit of +0.006.
  And keep every fifth change of the series, with 0 at the other steps: the limit is −2.08. With
  `1e-6 * (step % 3 - 1)` in place of each 0, it's −0.000008, and isn't marked as raised.
- NOTES.md counts only a billionth as rounding, and the program keeps to that. But these are the
  vanishing limits that two tickets called faults, and README.md's shortcoming warns only of a
  series that's over 95% rounding around 0. These are 80%.

**2. EGARCH with several lags can give a half-life of 0 to a shock that lasts for five steps.**
- Input: fit EGARCH with normal tails and `lags: 5` to the first 200 changes of the series.
- Right answer: more than 0. NOTES.md says that with several lags it's the half-life of the slowest
  part of a shock, and `Report` says that 0 is for shocks that have no effect. GARCH with five lags
  gives 3.6 on the same changes.
- What it did: `half_life()` is **0**. Yet carried through a change of −3, the fit's next five
  variances are 1.10, 6.23, 1.56, 1.09 and 2.85. Through a change that equals its mean, they're 0.86,
  0.45, 0.55, 0.62 and 0.54. So the shock peaks at the second step, and at the fifth, its effect on
  the variance's logarithm is still over half of that.
- Such a fit can be the best. For 2,000 changes drawn with ln h = 0.8 (|z| − 0.8), where z is from
  five steps before, `all_models(5)` chose it in two of three trials, with a half-life of 0. The
  default candidates have one lag, and aren't affected.

### For the owner to decide
1. **Is the floor high enough for a thinly traded series?** When about 60% to 65% of the changes are
   exactly 0, Student's t wins with 2.05 degrees of freedom, and its 1% limit is then only about one
   standard deviation out. In 20 made-up series of 1,500, those limits were breached 6% to 12% of
   the time. With 70% zeros it was 3% to 6%. In the series, set to 0 each step where
   `step * 7 % 20 < 13`. The raised limit is −0.34, and 33 of the 300 changes are below it. With
   `< 14`, the limit is −2.90. A backtest shows the breaches, but a fit alone gives no warning.
2. **Should forecasts beyond the next step still have no ceiling?** You've said so twice, but
   README.md calls their limits only "a little too narrow", and they can be far too wide. Round the
   series to whole numbers, halves away from 0, so that none is beyond 5. The best fit's lower limit
   is −6.0 for the next step and −303 for the tenth, though it's −31.7 for the total of all ten. In 14
   of 100 made-up series with zeros for weekends, the tenth step's standard deviation was over the
   ceiling, by up to 770 times. For a rate that seldom moves, it was over by 1e28 times.
3. **Should a comparison say when it has missed a peak?** You've settled on four starting places.
   README.md's trial left the best model the same, but a miss can change it. In 2 of 1,900 made-up
   series, both mostly of equal or nearly equal changes, turning every sign over changed the best
   model, with a log-likelihood that was lower by 6 in one and 11 in the other. The next variance
   stayed the same in both.

### What was tried, and found sound
It was all through a caller that isn't committed, on 19 kinds of made-up series. They included
crashes, halts, ticks, weekends, changes of scale, Cauchy tails and a mean of a million.
- Fitted and carried variances, floors, limits, shortfalls and long-run variances agreed with a
  separate program's, for 570 series with up to three lags and tail probabilities from 1e-12 to 0.5.
- The figures for periods of 2 to 60 were within 2.7% of those from 4 million plain futures, taken as
  distances from the middle. That was for 76 fits, with up to three lags and down to 2.05 degrees of
  freedom, most of them carried.
- Breach lists, and the frequency and bunching p-values, agreed with plain ones in 228 small
  backtests, on both sides and with warm-ups from 3.
- Changing the units never changed the best model of 1,900 series, nor its next variance. A constant
  variance matched its closed form with one wild change of up to 1e150.
- The README's evening routine set exactly the backtest's limits on 1,400 changes, with a halt, a
  crash and a window that slides. As for the open question in NOTES.md, the best fit to
  the series' first 250 changes wasn't refused a carry through any fall of 5 to 40 that was tried.
- A fit recovered known parameters from 200,000 changes. Comparing all models of up to 22 lags on
  2,500 changes took 7 seconds, and backtests with periods took what README.md says.
- The demo coped with CR LF, blank lines, a byte order mark, "nan" and an empty file. Nothing panicked.
