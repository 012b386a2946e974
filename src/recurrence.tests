import math { pi }

fn variances(parameters: Parameters, changes: [F64]) -> List<F64> {
  course = parameters.run(changes, 4.0) else panic("out of range")
  course.steps.map(step => F64(step.variance)) + [F64(course.next_variance)]
}

const garch = Parameters {
  recurrence: :garch,
  mean: 1.0,
  omega: 1.0,
  responses: [Response { alpha: 0.25 }],
  beta: 0.5,
}

test "a constant variance ignores the changes and the first variance" {
  expect variances(Parameters { recurrence: :constant, omega: 2.0 }, [9.0, -9.0]) == [2.0, 2.0, 2.0]
}

test "GARCH responds alike to a rise and a fall" {
  expect variances(garch, [5.0, 1.0]) == [4.0, 7.0, 4.5]
  expect variances(garch, [-3.0, 1.0]) == [4.0, 7.0, 4.5]
}

test "GJR adds gamma only after a fall" {
  gjr = Parameters { ..garch, recurrence: :gjr, responses: [Response { alpha: 0.25, gamma: 0.5 }] }
  expect variances(gjr, [5.0]) == [4.0, 7.0]
  expect variances(gjr, [-3.0]) == [4.0, 15.0]
}

test "EGARCH works on the logarithm, with standardized surprises" {
  responses: List<Response> = [Response { alpha: 0.25, gamma: -0.1 }]
  egarch = Parameters { ..garch, recurrence: :egarch, responses }
  shared = 1.0 + 0.5 * F64(4).ln() + 0.25 * (2.0 - (2.0 / pi).sqrt())
  expect variances(egarch, [5.0])[1].ln().is_near(shared - 0.2, 1e-14)
  expect variances(egarch, [-3.0])[1].ln().is_near(shared + 0.2, 1e-14)
}

test "a second lag weighs the surprise before the last, or the first if there's none" {
  two = Parameters { ..garch, responses: [Response { alpha: 0.25 }, Response { alpha: 0.125 }] }
  expect variances(two, [5.0, 3.0, 1.0]) == [4.0, 9.0, 8.5, 5.75]
}

test "a variance that overflows or underflows is refused" {
  expect garch.run([1e200], 4.0) is none
  expect Parameters { recurrence: :egarch, omega: -800.0 }.run([1.0], 4.0) is none
}
