import ./likelihood

fn each_model() -> Model {
  Model { recurrence: each(Recurrence.all), tails: each(Tails.all), lags: each(1..=6) }
}

test "a model has a name, and a count of parameters" {
  expect "{Model { recurrence: :gjr, tails: :student_t, lags: 2 }}" == "gjr(2,1) student_t"
  expect "{Model { recurrence: :constant }}" == "constant normal"
  expect Recurrence.all.map(recurrence => Model { recurrence }.parameter_count()) == [2, 4, 5, 5]
  expect Model { recurrence: :gjr, tails: :student_t, lags: 2 }.parameter_count() == 8
}

test "a guess has a coordinate for each parameter, and is within bounds" {
  model = each_model()
  position = model.guess(0.1, 0.8, 2.0)
  expect position.size == model.bounds().size == model.parameter_count()
  for i, bounds in model.bounds() { expect bounds.low <= position[i] <= bounds.high }
}

test "the gradient by the coordinates matches finite differences" {
  model = each_model()
  changes = [0.3, -1.7, 2.9, 0.4, -0.2, -4.1, 1.2]
  position = model.guess(0.1, 0.8, 2.0)
  parameters = model.parameters_at(position)
  course = parameters.run(changes, 1.5) else panic("out of range")
  for i, slope in gradient(parameters, likelihood.slopes(parameters, course.steps)) {
    values = [1e-6, -1e-6].map(amount => {
      var nudged = copy position
      nudged[i] += amount
      moved = model.parameters_at(nudged)
      steps = moved.run(changes, 1.5)?.steps else panic("out of range")
      likelihood.log_likelihood(moved.distribution, steps)
    })

    expect slope.is_near((values[0] - values[1]) / 2e-6, 1e-5)
  }
}
