// A model's possible futures over a holding period.
import ./ceiling { Ceiling }
import ./draws { Four }
import ./floor { Floor }
import ./recurrence { Course, Parameters, Step, lagged }

// A number of steps, whose total is the sum of their changes.
pub type Period = Size where 1 <= it <= 250

// What all the futures of one period share. They're run on the recurrence's level, so EGARCH's
// variance can't leave a float's range, however far it falls.
pub type Futures {
  pub readonly parameters: Parameters,
  mean_size: F64,
  known_levels: List<F64>,  // The part of each step's level that no draw affects.
  ceiling_level: F64,
  floor_deviation: F64,
}

pub fn Futures.new(
  parameters: Parameters,
  course: Course,
  ceiling: Ceiling,
  floor: Floor,
  period: Period,
) -> Futures {
  require course.steps.size > 0

  Parameters { recurrence, omega, responses, distribution, .. } = parameters
  mean_size = distribution.mean_size()
  var known_levels: List<F64> = [recurrence.level_of(course.next_variance)]
  for ahead in 1..period {
    var level = omega
    for lag in ahead..responses.size {
      seen = course.steps[lagged(course.steps.size, lag - ahead)]
      level += recurrence.effect(responses[lag], seen, mean_size)
    }

    known_levels.push(level)
  }

  Futures {
    parameters,
    mean_size,
    known_levels,
    ceiling_level: recurrence.level_of(ceiling.nearest_square()),
    floor_deviation: floor.variance.sqrt(),
  }
}

pub fn Futures.period(self) -> Size { @known_levels.size }

// The totals of four futures, given each step's draws from the tails.
pub fn Futures.totals(self, draws: [Four]) -> Four {
  require draws.size == @period()

  Parameters { recurrence, mean, responses, beta, .. } = @parameters
  var levels = @known_levels.map(level => [level; 4]), totals = [0.0; 4]
  for at, drawn in draws {
    for future, z in drawn {
      level = min(levels[at][future], @ceiling_level)
      deviation = if recurrence is :egarch { (level / 2.0).exp() } else { level.sqrt() }
      totals[future] += mean + max(deviation, @floor_deviation) * z

      // Outside EGARCH, a surprise's effect is its draw's, times the variance. It reaches one later
      // step for each lag.
      scale = if recurrence is :egarch { 1.0 } else { level }
      later = draws.size - at - 1
      if later > 0 { levels[at + 1][future] += beta * level }
      for lag, response in responses.first_items(later) {
        effect = recurrence.effect(response, Step { surprise: z, variance: 1.0 }, @mean_size)
        levels[at + 1 + lag][future] += scale * effect
      }
    }
  }

  totals
}
