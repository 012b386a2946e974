// What any fit holds, and which series are refused. The search is tested in estimate.tests.
import ./helpers { refusal_of }
import ./made_up
import ./model { Tails }
import ./recurrence { Recurrence }

test "each variance follows from the parameters and the steps before it" {
  changes = made_up.series(made_up.gjr, 200, 2)
  found = fit(changes, Model { recurrence: each(Recurrence.all), tails: :student_t, lags: 2 })
  history = List.filled_by(200, i => (changes[i] - found.parameters.mean, F64(found.variances[i])))
  for i in 1..200 {
    expect found.variances[i].is_near(made_up.plain_variance(found.parameters, history[..i]), 1e-12)
  }
}

test "a series that can't be fitted is refused, with the reason" {
  model = Model { recurrence: :garch }
  expect fit([], model) fails :too_few_changes(5)
  expect fit([1.0, 2.0, 3.0, 4.0], model) fails :too_few_changes(5)
  expect fit([1.0, 2.0, F64.nan(), 4.0, 5.0], model) fails :not_finite(2)
  expect fit([1.0, 2.0, 3.0, 4.0, F64.infinity()], model) fails :not_finite(4)
  expect fit(List.filled(50, 0.1), model) fails :no_variation
  for factor in [1e-200, 1e200] {
    expect fit([1.0, 2.0, 4.0, 3.0, 0.0].map(change => change * factor), model) fails :out_of_range
  }
}

test "a fit names too few changes before one that isn't finite" {
  expect refusal_of(() => fit([1.0, F64.nan(), 2.0], Model { recurrence: :garch }))
    == "at least 5 changes are needed"
}

test "one change more than the parameters is enough, and so is one that differs" {
  expect fit([1.0, 2.0, 4.0, 3.0, 0.0], Model { recurrence: :garch }).variances.size == 5
  expect fit([1.0, 1.0, 4.0], Model { recurrence: :constant }).variances[0].is_near(2.0, 1e-4)
}

type ShortSeries = List<F64> where it.size <= 40

test "any series is either refused or given positive variances" (
  changes: ShortSeries,
  tails: Tails,
) {
  for recurrence in Recurrence.all {
    found = fit(changes, Model { recurrence, tails }) catch _ { continue }
    expect found.variances.size == changes.size and found.log_likelihood.is_finite()
    expect found.variances.all(variance => variance > 0.0)
    expect found.forecast(0.01).all(next => next.variance > 0.0 and next.lower <= next.upper)
  }
}
