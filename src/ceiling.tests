// The ceiling itself. Forecasts that are cut to it are tested in forecasting.tests.
import random
import ./estimate { Sample }
import ./fitting { fit }
import ./made_up
import ./model { Model }
import ./recurrence { Recurrence }

test "a standard deviation may be just three times the greatest distance, on either side" {
  ceiling = Ceiling.new(1.0, [2.0, each(-1.0, 3.0), 0.5])
  expect ceiling.allows(36.0) and not ceiling.allows(36.000001)
}

test "a later change can raise the ceiling, and never lowers it" {
  ceiling = Ceiling.new(1.0, [3.0])
  expect ceiling.after(1.0) == ceiling
  expect ceiling.after(-3.0).allows(144.0) and not ceiling.after(-3.0).allows(144.000001)
}

test "a square with few digits isn't rounded to over the ceiling" {
  ceiling = Ceiling.new(0.0, [F64(each(10..300)) * 1e-163])
  variance = ceiling.cut_variance()
  expect variance.sqrt() <= 3.0 * ceiling.greatest_distance < variance.nextafter(1.0).sqrt()
}

test "if the ceiling's square is beyond a float, a forecast is cut to the largest that fits" {
  ceiling = Ceiling.new(0.0, [each(1e154, 1e308)])
  expect ceiling.cuts(F64.infinity()) and not ceiling.cuts(F64.max_value())
  expect ceiling.cut_variance() == F64.max_value()
}

test "a fit is refused just when its most likely variances go over the ceiling" (seed: Int) {
  var rng = random.new(seed), changes = made_up.series(made_up.gjr, 60, seed)
  changes[each(30, 59)] *= F64(100).pow(rng.float())
  model = Model { recurrence: each(Recurrence.garch, :gjr, :egarch), tails: :student_t }
  sample = Sample.new(changes)
  parameters = sample.most_likely(model) catch _ { return }

  var history = List<(F64, F64)>()
  var variances: List<F64> = [sample.first_variance() else panic("out of range")]
  for at, change in changes {
    history.push((change - parameters.mean, variances[at]))
    variances.push(made_up.plain_variance(parameters, history))
  }

  if variances.any(variance => history.all(((surprise, _)) => variance > 9.0 * surprise.powi(2))) {
    expect fit(changes, model) fails :over_ceiling
  } else {
    found = fit(changes, model)
    expect found.parameters == parameters
    for at, variance in found.variances { expect (variance / variances[at]).is_near(1.0, 1e-9) }
  }
}
