import random
import ./helpers { LagCount }
import ./made_up
import ./recurrence { Response }

const garch = Parameters {
  recurrence: :garch,
  omega: 1.0,
  responses: [Response { alpha: 0.25 }],
  beta: 0.5,
}

// The total of one future that starts from a variance of 4.
fn total_of(parameters: Parameters, ceiling: F64, floor: F64, draws: [F64]) -> F64 {
  course = Course { steps: [Step { surprise: 1.0, variance: 1.0 }], next_variance: 4.0 }
  limit = Ceiling.new(0.0, [ceiling / 3.0])
  futures = Futures.new(parameters, course, limit, Floor.new(floor), draws.size)
  futures.totals(draws.map(z => [z; 4]))[0]
}

test "each step's surprise is its deviation times its draw, and moves the next variance" {
  // The variances are 4, and then 1 + 4 / 2 + 4 / 4.
  expect total_of(garch, 300.0, 0.1, [1.0, -3.0]) == 2.0 - 6.0
  expect total_of(Parameters { ..garch, mean: 0.5 }, 300.0, 0.1, [1.0, -3.0]) == 1.0 + 2.0 - 6.0
}

test "a deviation over the ceiling is cut, and the future runs on from the cut one" {
  // The variances are 4, then 103 cut to 36, and then 1 + 36 / 2 + 9 / 4.
  expect total_of(garch, 6.0, 0.1, [10.0, 0.5, 1.0]) == 20.0 + 3.0 + F64(21.25).sqrt()
}

test "a deviation under the floor is raised in the total, and not in the recurrence" {
  // The first step adds 3 × 4, but its surprise is 2 × 4, so the next variance is 1 + 2 + 16.
  expect total_of(garch, 300.0, 3.0, [4.0, 1.0]) == 12.0 + F64(19).sqrt()
}

test "a variance that's beyond a float is cut or raised like any other" {
  egarch = Parameters { ..garch, recurrence: :egarch }
  expect total_of(egarch, 6.0, 0.1, [1e9, 1.0]).is_near(2e9 + 6.0, 1e-5)
  expect total_of(Parameters { ..egarch, omega: -1e5 }, 6.0, 0.5, [0.0, 1.0, 1.0]) == 1.0
  expect total_of(garch, 1e300, 0.1, [1e154, 1e154, 0.0, 1.0]).is_finite()
}

test "any future is the one that the README's words give" (
  seed: Int,
  lags: LagCount,
  period: Period,
) {
  var rng = random.new(seed)
  truth = each(made_up.steady, made_up.garch, made_up.gjr, made_up.egarch)
  responses = truth.responses.flat_map(response => List.filled_by(lags, _ => {
    share = rng.float()
    Response { alpha: share * response.alpha, gamma: share * response.gamma }
  }))

  parameters = Parameters { ..truth, responses }
  course = parameters.run(made_up.series(truth, 6, seed), 1.0) else panic("out of range")

  // These are close enough to the first deviation that most futures meet both.
  first = course.next_variance.sqrt()
  (ceiling, floor) = (first * (1.0 + rng.float()), first * (0.5 + rng.float() / 2.0))
  draws =
    List.filled_by(period, _ => [rng.normal(), rng.normal(), rng.normal(), 3.0 * rng.normal()])
  totals = Futures.new(
    parameters,
    course.last(lags),
    Ceiling.new(0.0, [ceiling / 3.0]),
    Floor.new(floor),
    period,
  ).totals(draws)

  history = course.steps.map(step => (step.surprise, F64(step.variance)))
  for future, total in totals {
    own = draws.map(drawn => drawn[future])
    expect total.is_near(made_up.plain_total(parameters, history, ceiling, floor, own), 1e-9)
  }
}
