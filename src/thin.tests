// Series in which most changes are equal, or nearly so.
import ./backtesting { backtest }
import ./comparing { Candidates, Unfitted, compare }
import ./fitting { Fit, fit }
import ./helpers { best_fit, is_within, refusal_of }
import ./model { Model }
import ./recurrence { Recurrence }
import ./storm
import ./tracking { Plan }

// The count of changes outside

const heavy = Parameters {
  recurrence: :constant,
  mean: 0.3,
  omega: 4.0,
  distribution: :student_t(5.0),
}

// Checks `size` changes, of which the first `count` are this one and the rest are the mean.
fn check(change: F64, count: Size, size: Size) {
  changes = List.filled_by(size, at => if at < count { change } else { heavy.mean })
  check_changes_outside(changes, heavy, List.filled(size, 4.0))
}

test "three changes may be outside, and so may 5%" {
  (size, allowed) = each((5, 3), (79, 3), (80, 4), (299, 14), (300, 15))
  change = each(-100.0, 100.0)
  expect check(change, allowed, size) succeeds
  expect check(change, allowed + 1, size) fails :too_many_outside(allowed + 1, size)
}

test "a change that's exactly on a limit isn't outside" {
  side = each(-1.0, 1.0)
  limit = heavy.mean + side * 2.0 * heavy.distribution.critical_value(0.01)
  expect check(limit, 4, 20) succeeds
  expect check(limit.nextafter(side * F64.infinity()), 4, 20) fails :too_many_outside(4, 20)
}

// Whole series

test "prices that were stored as 32-bit floats don't look riskless" {
  changes = storm.coarse_differences()
  best = best_fit(changes)
  expect is_within(best.forecast(0.01)[0].lower, -2.071, 0.005)
  expect is_within(best.period_limits(0.01, 10).lower, -6.91, 0.03)
  expect best.model == Model { recurrence: :egarch }

  tested = backtest(changes, 0.01, Plan {})
  expect tested.limits.size == 50
  expect tested.limits.all(limit => is_within(limit.value, -1.006, 0.005))
  expect tested.breaches.map(breach => breach.step) == [250, 260, 265, 295]
}

test "the percentage returns of a price that mostly gains a cent don't look riskless" {
  prices = storm.accruing_prices()
  best = best_fit(List.filled_by(300, step => 100.0 * (prices[step + 1] / prices[step] - 1.0)))
  expect is_within(best.forecast(0.01)[0].lower, -1.719, 0.005)
  expect best.model == Model { recurrence: :gjr }
}

test "a thinly traded series doesn't look riskless" {
  changes = storm.thinned(13)
  best = best_fit(changes)
  expect is_within(best.forecast(0.01)[0].lower, -3.590, 0.005)
  expect best.model == Model { recurrence: :garch }

  limits = backtest(changes, 0.01, Plan {}).limits
  expect limits.size == 50 and limits.all(limit => is_within(limit.value, -1.030, 0.005))
}

test "each model with Student's t is then listed as unfitted, for what it leaves outside" {
  unfitted = compare(each(storm.coarse_differences(), storm.thinned(13)), Candidates {}).unfitted
  expect unfitted.size == 4
  for Unfitted { model, problem } in unfitted {
    expect model.tails is :student_t and problem is :too_many_outside(_, 300)
  }
}

fn count_outside(fitted: Fit, changes: [F64]) -> Int {
  deviations = fitted.parameters.distribution.critical_value(0.01)
  List
    .filled_by(
      changes.size,
      at => (changes[at] - fitted.parameters.mean) / fitted.variances[at].sqrt(),
    )
    .count(z => z.abs() > deviations)
}

test "a fit with normal tails is kept, however many changes are outside its limits" {
  expect count_outside(best_fit(storm.thinned(13)), storm.thinned(13)) == 16
}

test "Student's t is kept with up to 5% of its changes outside" {
  changes = storm.thinned(10)
  comparison = compare(changes, Candidates {})
  expect comparison.unfitted.map(unfitted => ("{unfitted.model}", unfitted.problem)) == [
    ("constant student_t", Problem.too_many_outside(19, 300)),
    ("egarch(1,1) student_t", Problem.too_many_outside(16, 300)),
  ]

  kept = fit(changes, Model { recurrence: each(Recurrence.garch, :gjr), tails: :student_t })
  expect count_outside(kept, changes) == 14
  expect comparison.best().model == Model { recurrence: :garch, tails: :student_t }
  expect is_within(comparison.best().forecast(0.01)[0].lower, -3.455, 0.005)
}

test "a short series may have three changes outside, and the refusal of a fourth is readable" {
  changes = storm.coarse_differences()
  model = Model { recurrence: :constant, tails: :student_t }
  expect count_outside(fit(changes[..15], model), changes[..15]) == 3
  message = refusal_of(() => fit(changes[..20], model))
  expect message.starts_with("4 of the 20 changes lie outside the fit's own 1% limits")
}

test "a carry isn't judged by its limits" {
  fitted = fit(storm.changes, Model { recurrence: :constant, tails: :student_t })
  expect fitted.carried_through(List.filled(100, -50.0)) succeeds
}

test "if a refit leaves too many outside, the earlier fit goes on, and a first fit fails" {
  candidates = Candidates { models: [Model { recurrence: :constant, tails: :student_t }] }
  plan = Plan { candidates, warm_up: 300, refit_every: 300, window: 300 }
  limits = backtest(storm.changes + storm.thinned(10) + [0.0], 0.05, plan).limits
  expect limits[300].failed_refit == :too_many_outside(19, 300)
  expect limits[300].value == limits[0].value
  expect backtest(storm.thinned(10) + [0.0], 0.05, plan) fails :unfitted_window(
    300,
    0,
    299,
    :too_many_outside(19, 300),
  )
}

test "a fit is kept if real moves are only 5% of the changes, though it then looks riskless" {
  changes = List.filled_by(300, step => {
    if step % 20 == 0 { storm.changes[step] } else { 0.01 + 1e-6 * F64(step % 3 - 1) }
  })

  best = best_fit(changes)
  expect best.model == Model { recurrence: :garch, tails: :student_t }
  expect count_outside(best, changes) == 14
  expect is_within(best.forecast(0.01)[0].lower, 0.009995, 0.005)
}
