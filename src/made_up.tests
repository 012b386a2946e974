// Series with known parameters, for the tests. The formulas are written out here from the textbook,
// and share no code with the package.
import random { Rng }
import ./distribution { Distribution }
import ./recurrence { Parameters, Response }

pub const garch = Parameters {
  recurrence: :garch,
  mean: 0.05,
  omega: 0.05,
  responses: [Response { alpha: 0.1 }],
  beta: 0.85,
}

pub const gjr = Parameters {
  recurrence: :gjr,
  omega: 0.05,
  responses: [Response { alpha: 0.02, gamma: 0.2 }],
  beta: 0.83,
  distribution: :student_t(6.0),
}

pub const egarch = Parameters {
  recurrence: :egarch,
  omega: 0.02,
  responses: [Response { alpha: 0.2, gamma: -0.15 }],
  beta: 0.95,
}

pub const steady = Parameters { recurrence: :constant, mean: 1.0, omega: 4.0 }

// Student's t needs a whole number of degrees here.
pub fn draw(edit rng: Rng, distribution: Distribution) -> F64 {
  :student_t(nu) = distribution else return rng.normal()
  var squares = 0.0
  for _ in 0..Int(nu) { squares += rng.normal().powi(2) }
  rng.normal() * ((nu - 2.0) / squares).sqrt()
}

// The variance after these surprises, each of which came with the variance beside it.
pub fn plain_variance(parameters: Parameters, history: [(F64, F64)]) -> F64 {
  Parameters { recurrence, omega, beta, responses, distribution, .. } = parameters
  previous = history[history.size - 1].1
  var total = omega + beta * if recurrence is :egarch { previous.ln() } else { previous }
  for lag, Response { alpha, gamma } in responses {
    (e, h) = history[max(history.size - 1 - lag, 0)]
    total += if recurrence is :egarch {
      alpha * (e.abs() / h.sqrt() - distribution.mean_size()) + gamma * e / h.sqrt()
    } else if e < 0.0 {
      (alpha + gamma) * e * e
    } else {
      alpha * e * e
    }
  }

  if recurrence is :egarch { total.exp() } else { total }
}

// The total of the future that follows `past`, if these are its draws. The ceiling and the floor
// are standard deviations.
pub fn plain_total(
  parameters: Parameters,
  past: [(F64, F64)],
  ceiling: F64,
  floor: F64,
  draws: [F64],
) -> F64 {
  var history = copy past, total = 0.0
  for z in draws {
    deviation = min(plain_variance(parameters, history).sqrt(), ceiling)
    history.push((deviation * z, deviation * deviation))
    total += parameters.mean + max(deviation, floor) * z
  }

  total
}

pub fn series(parameters: Parameters, size: Size, seed: Int) -> List<F64> {
  var rng = random.new(seed), history: List<(F64, F64)> = [(0.0, 1.0)]
  for _ in 0..size {
    variance = plain_variance(parameters, history)
    history.push((variance.sqrt() * draw(edit rng, parameters.distribution), variance))
  }

  history[1..].map(((surprise, _)) => parameters.mean + surprise)
}

// 80 changes in any units, in which trading halts for up to 40 steps.
pub fn halted_series(seed: Int) -> List<F64> {
  var rng = random.new(seed), changes = series(gjr, 80, seed)
  start = 30 + rng.below(50)
  for at in start..min(start + 1 + rng.below(40), 80) { changes[at] = 0.0 }
  unit = F64(10).powi(rng.below(13) - 6)
  changes.map(change => change * unit)
}

// Half the median distance from the median, of the changes that don't count as equal to it.
pub fn plain_floor(changes: [F64]) -> F64 {
  center = plain_median(changes)
  rounding = 1e-9 * changes.map(change => change.abs()).sorted()[(changes.size - 1) * 19 / 20]
  distances = changes.map(change => (change - center).abs())
  plain_median(distances.filter(distance => distance > rounding)) / 2.0
}

fn plain_median(values: [F64]) -> F64 {
  sorted = values.sorted()
  (sorted[(values.size - 1) / 2] + sorted[values.size / 2]) / 2.0
}
