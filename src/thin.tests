// Series in which most changes are equal, or nearly so.
import ./backtesting { backtest }
import ./comparing { Candidates, compare }
import ./fitting { Fit }
import ./model { Model }
import ./storm { is_within }
import ./tracking { Plan }

fn best_fit(changes: [F64]) -> Fit { compare(changes, Candidates {}).best() }

test "prices that were stored as 32-bit floats don't look riskless" {
  changes = storm.coarse_differences()
  best = best_fit(changes)
  expect is_within(best.forecast(0.01)[0].lower, -2.071, 0.005)
  expect is_within(best.period_limits(0.01, 10).lower, -6.91, 0.03)
  expect best.model == Model { recurrence: :egarch }

  tested = backtest(changes, 0.01, Plan {})
  expect tested.limits.size == 50
  expect tested.limits.all(limit => is_within(limit.value, -1.006, 0.005))
  expect tested.breaches.map(breach => breach.step) == [250, 260, 265, 295]
}

test "the percentage returns of a price that mostly gains a cent don't look riskless" {
  prices = storm.accruing_prices()
  best = best_fit(List.filled_by(300, step => 100.0 * (prices[step + 1] / prices[step] - 1.0)))
  expect is_within(best.forecast(0.01)[0].lower, -1.719, 0.005)
  expect best.model == Model { recurrence: :gjr }
}

test "a thinly traded series doesn't look riskless" {
  changes = storm.thinned(13)
  best = best_fit(changes)
  expect is_within(best.forecast(0.01)[0].lower, -3.590, 0.005)
  expect best.model == Model { recurrence: :garch }

  limits = backtest(changes, 0.01, Plan {}).limits
  expect limits.size == 50 and limits.all(limit => is_within(limit.value, -1.030, 0.005))
}
