// The floor itself. Forecasts that are raised to it are tested in forecasting.tests.
import ./fitting { fit }
import ./made_up
import ./model { Model }
import ./recurrence { Recurrence }
import ./storm

test "a standard deviation may be exactly on the floor" {
  floor = Floor.new(0.25)
  expect floor.variance == 0.0625 and floor.allows(0.0625) and not floor.allows(0.0624999999)
}

type Deviation = F64 where 1e-150 <= it <= 1e150

test "a floor's square has the floor as its standard deviation" (deviation: Deviation) {
  expect Floor.new(deviation).variance.sqrt() == deviation
}

test "a square with few digits isn't rounded to under the floor" {
  deviation = F64(each(1..300)) * 1e-163
  variance = Floor.new(deviation).variance
  expect variance.nextafter(0.0).sqrt() < deviation <= variance.sqrt()
}

test "the floor is half the median distance from the median, of the changes that differ from it" {
  // The median is 1 and the others are 1, 2, 4 and 8 from it. A hair's breadth is only rounding.
  changes = [1.0, 1.0, 1.0, each(1.0, 1.0 + 1e-13), 0.0, 3.0, -3.0, 9.0, 1.0]
  expect fit(changes, Model { recurrence: :constant }).floor.variance == 1.5 * 1.5
  expect fit(storm.halted[..250], Model { recurrence: :egarch }).floor.variance == 0.25 * 0.25
}

test "at the ends of a float's range, a fit's floor is still under its ceiling" {
  unit = F64(10).pow(each(-163.0, 152.0) + F64(each(0..30)) / 10.0)
  changes = each(storm.halted[200..250], [-1.0, 1.0, -1.0, 1.0, -1.0, 1.0, -1.0][..])
    .map(change => change * unit)
  found = fit(changes, Model { recurrence: each(Recurrence.constant, :garch) }) catch _ { return }
  expect found.ceiling.allows(found.floor.variance)
  expect found.forecast(0.01)[0].variance.sqrt() >= made_up.plain_floor(changes)
}
