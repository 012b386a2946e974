# Reviews

## 2027-01-09, at commit 4f10ff6
Two bugs, and three gaps for the owner. "The series" is the 300 changes in src/storm.tests. Steps
count from 0, the tail probability is 0.01, and the plan and candidates are the defaults.

### Bugs
**1. Prices that were stored as 32-bit floats can make a risky series look riskless.**
- Input: a price starts at 100.00. At steps 0, 5, 10 and so on it moves by the series' change for
  that step, and at every other step it gains 0.01. Round each price to an F32, as some price feeds
  do, and give `analyze` the 300 differences. No change moves by as much as 0.00001.
- Right answer: about what the same prices give as F64s, which is a next lower limit of −2.07, and
  −6.93 for a period of 10. Or else a refusal, by rule 6 in NOTES.md. The price fell on 36 of the 300
  days, once by 3.63.
- What it did: the best model is GARCH with Student's t, and its next variance is 8e-10. The lower
  limit is **+0.00997** and its shortfall is +0.00994, so it allows for no loss at all. For a period
  of 10 the limit is +0.0999. `is_raised` is false, and `compare` and `forecast` give no warning.
  The backtest does say "too frequent", but it says that of the F64 prices too.
- It also happens with F64s alone. The same prices' percentage returns get a lower limit of +0.006.
  And keep every fifth change of the series, with 0 at the other steps: the limit is −2.08. With
  `1e-6 * (step % 3 - 1)` in place of each 0, it's −0.000008, and isn't marked as raised.
- NOTES.md counts only a billionth as rounding, and the program keeps to that. But these are the
  vanishing limits that two tickets called faults, and README.md's shortcoming warns only of a
  series that's over 95% rounding around 0. These are 80%.

**2. EGARCH with several lags can give a half-life of 0 to a shock that lasts for five steps.**
- Input: fit EGARCH with normal tails and `lags: 5` to the first 200 changes of the series.
- Right answer: more than 0. NOTES.md says that with several lags it's the half-life of the slowest
  part of a shock, and `Report` says that 0 is for shocks that have no effect. GARCH with five lags
  gives 3.6 on the same changes.
- What it did: `half_life()` is **0**. Yet carried through a change of −3, the fit's next five
  variances are 1.10, 6.23, 1.56, 1.09 and 2.85. Through a change that equals its mean, they're 0.86,
  0.45, 0.55, 0.62 and 0.54. So the shock peaks at the second step, and at the fifth, its effect on
  the variance's logarithm is still over half of that.
- Such a fit can be the best. For 2,000 changes drawn with ln h = 0.8 (|z| − 0.8), where z is from
  five steps before, `all_models(5)` chose it in two of three trials, with a half-life of 0. The
  default candidates have one lag, and aren't affected.

### For the owner to decide
1. **Is the floor high enough for a thinly traded series?** When about 60% to 65% of the changes are
   exactly 0, Student's t wins with 2.05 degrees of freedom, and its 1% limit is then only about one
   standard deviation out. In 20 made-up series of 1,500, those limits were breached 6% to 12% of
   the time. With 70% zeros it was 3% to 6%. In the series, set to 0 each step where
   `step * 7 % 20 < 13`. The raised limit is −0.34, and 33 of the 300 changes are below it. With
   `< 14`, the limit is −2.90. A backtest shows the breaches, but a fit alone gives no warning.
2. **Should forecasts beyond the next step still have no ceiling?** You've said so twice, but
   README.md calls their limits only "a little too narrow", and they can be far too wide. Round the
   series to whole numbers, halves away from 0, so that none is beyond 5. The best fit's lower limit
   is −6.0 for the next step and −303 for the tenth, though it's −31.7 for the total of all ten. In 14
   of 100 made-up series with zeros for weekends, the tenth step's standard deviation was over the
   ceiling, by up to 770 times. For a rate that seldom moves, it was over by 1e28 times.
3. **Should a comparison say when it has missed a peak?** You've settled on four starting places.
   README.md's trial left the best model the same, but a miss can change it. In 2 of 1,900 made-up
   series, both mostly of equal or nearly equal changes, turning every sign over changed the best
   model, with a log-likelihood that was lower by 6 in one and 11 in the other. The next variance
   stayed the same in both.

### What was tried, and found sound
It was all through a caller that isn't committed, on 19 kinds of made-up series. They included
crashes, halts, ticks, weekends, changes of scale, Cauchy tails and a mean of a million.
- Fitted and carried variances, floors, limits, shortfalls and long-run variances agreed with a
  separate program's, for 570 series with up to three lags and tail probabilities from 1e-12 to 0.5.
- The figures for periods of 2 to 60 were within 2.7% of those from 4 million plain futures, taken as
  distances from the middle. That was for 76 fits, with up to three lags and down to 2.05 degrees of
  freedom, most of them carried.
- Breach lists, and the frequency and bunching p-values, agreed with plain ones in 228 small
  backtests, on both sides and with warm-ups from 3.
- Changing the units never changed the best model of 1,900 series, nor its next variance. A constant
  variance matched its closed form with one wild change of up to 1e150.
- The README's evening routine set exactly the backtest's limits on 1,400 changes, with a halt, a
  crash and a window that slides. As for the open question in NOTES.md, the best fit to
  the series' first 250 changes wasn't refused a carry through any fall of 5 to 40 that was tried.
- A fit recovered known parameters from 200,000 changes. Comparing all models of up to 22 lags on
  2,500 changes took 7 seconds, and backtests with periods took what README.md says.
- The demo coped with CR LF, blank lines, a byte order mark, "nan" and an empty file. Nothing panicked.

## 2027-01-09, a second review, at commit 17fef5d
This looked where the one above didn't, and uses its terms. The code hasn't changed, so its two bugs
are still open. There's one more bug, and three more gaps for the owner.

### Bug
**In EGARCH, a larger fall on the day before a crash gives a narrower limit after it.**
- Input: take the best fit to the first 210 changes of the series, which is EGARCH with normal tails.
  Carry it through −0.1 and then −8. Carry the same fit through −2 and then −8.
- Right answer: the second's next variance is at least the first's. Its earlier surprise is larger,
  on the same side, and every other change is the same. Rule 7 in NOTES.md says that "at every lag,
  a larger surprise in the same direction never gives a smaller next variance", and README.md lists
  that as proved.
- What it did: the next variance is 24.7 after the small fall, and **6.78** after the large one. The
  lower limits are −11.5 and **−5.98**, and for a period of 10 they're −34.5 and −19.0.
- The default backtest does it too. Follow the first 250 changes with −0.1, −20 and 0, and step 252's
  limit is −22.9. With −5 in place of −0.1, it's −16.8.
- So does a lag that has its own weights. Fit EGARCH with normal tails and two lags to the first 285
  changes. Through −0.1 and −10, its next variance is 18.07, and through −2 and −10 it's 17.13.
- It isn't rare. Of 33 made-up series of 1,000 whose best model was EGARCH, it happened in 9 when the
  crash was 7 standard deviations, and in 30 when it was 10.
- The claim is true, but its "all else being equal" holds the later variances still, which a caller
  can't do. And the answers do follow README.md's formula for EGARCH. So the owner may prefer to
  narrow the rule, and README.md's proved sentence with it.

### For the owner to decide
1. **Should a crash be able to switch the best model to one that ignores it?** Follow the first 207
   changes of the series with a fall of 10, and the best fit's next lower limit is −24.1. With a fall
   of 20 it's **−2.56**, and the half-life is 0. EGARCH with Student's t is then over the ceiling, and
   a constant variance ranks first. A backtest with a warm-up of 207 sets −18.6 and −2.56 for step
   208, the second by a forced refit. That keeps every rule, but it's your "the wilder the day, the
   safer I'm told tomorrow is". Of 97 made-up series of 250 whose best model had spells, a last fall
   of 10 standard deviations made a constant variance the best in 17. It did so in none of 150
   series of 1,000.
2. **Thin trading spoils the limits well before the 60% of zeros in the first review.** Each made-up
   series had 1,500 changes, and a day without a trade passed its change on to the next. With 40%
   zeros, the 1% limits were breached 1.8% of the time in the middle series of 20. With 50% it was
   3.6%, and up to 6.6%. None of those limits was raised, so the floor doesn't catch this.
3. **Should a long fit be quick to carry one change at a time?** Each call takes time in proportion
   to all the changes that the fit has seen. A GARCH fit to 500,000 changes, about a year of minutes,
   took 77 seconds to carry singly through 500,000 more. At once it took 0.02 seconds, and the same
   backtest took 1. You wouldn't notice it in the evening's routine.

### What else was tried
It was all through the demo, and through callers that aren't committed, which added the package by
`stet add`. README.md's three samples compile and run there.
- Kupiec's, Christoffersen's and the conditional coverage tests agreed with the textbook's for 600
  patterns of breaches, with 1 to 2,000 trials, and from no breach to all. On sound limits, the
  frequency and bunching verdicts raised a false alarm 3% to 5% of the time.
- A separate search, from 14 random starts, found a higher peak in 15 of 2,871 fits, by at most 3.9.
  That would have changed the best model in 1 of the 480 series.
- All models of up to two lags were fitted to 1,800 ordinary series of 30 to 1,000 changes. The only
  refusals were for the ceiling, in series of 30 or 60.
- Figures for a period of 250 were within 4.3% of those from 2 million plain futures, for 12 fits
  with down to 2.05 degrees of freedom, at tail probabilities of 0.001, 0.01 and 0.25.
- For 180 best fits, the tenth step's 1% limit was breached by 0.8% to 1.7% of plain futures. With
  normal tails, EGARCH's variance for that step was up to 8% low, and its long-run one up to 13%.
- Halts, bad ticks, pegs and nights of zeros made nothing take minutes: at worst 14 seconds to
  backtest 3,000 changes, and 11 to compare on 50,000. EGARCH with 120 lags did take up to two
  minutes to say that its search didn't settle.
- A series whose scale grows by 1e8 gets sound limits. From about 1e10, every model with spells can
  be listed as unfitted, and the constant variance that's left is thousands of times too narrow.
- Nothing panicked, and no limit was infinite or out of order, in 5,699 calls on 3 to 25 changes,
  with units from 1e-162 to 1e308, tail probabilities from 5e-324 to 0.5, and counts up to 2^56.
- Development and optimized builds gave the same report. The demo read a pipe and a link, and refused
  a folder, a header, decimal commas and its own output.
