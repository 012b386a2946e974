// The recurrences that make a step's variance from recent surprises and the variance before it.
import ./distribution { Distribution }
import ./textbook

// Every variance that's stored or returned has this type, which rules out NaN and infinity too.
pub type Variance = F64 where 0.0 < it <= F64.max_value()

// A model's own forecast, which may have shrunk to 0 or grown to infinity. It's raised to the floor
// or cut to the ceiling before it's reported.
pub type ExpectedVariance = F64 where it >= 0.0

// Here h is a step's variance, e is its surprise (the change less the mean), and z is e / sqrt(h).
// Each formula gives the next step's variance, h', and has an alpha and a gamma for each lag.
pub type Recurrence =
  | constant  // h' = omega, which is the baseline that has no spells at all
  | garch     // h' = omega + beta h + alpha e²
  | gjr       // h' = omega + beta h + alpha e², plus gamma e² if e < 0
  | egarch    // ln h' = omega + beta ln h + alpha (|z| - E|z|) + gamma z

// How the variance responds to one earlier surprise. Gamma is what makes that lopsided.
pub data Response { alpha: F64, gamma: F64 = 0.0 }

// Neither a rise nor a fall has a negative weight, and GARCH weighs them alike.
pub spec fn Recurrence.allows(self, response: Response) -> Bool {
  Response { alpha, gamma } = response
  match self {
    :constant => false
    :garch => alpha >= 0.0 and gamma == 0.0
    :gjr => alpha >= 0.0 and alpha + gamma >= 0.0
    :egarch => alpha >= gamma.abs()
  }
}

pub data Parameters {
  recurrence: Recurrence,
  mean: F64 = 0.0,
  omega: F64,
  responses: List<Response> = [],  // The first is to the latest surprise.
  beta: F64 = 0.0,
  distribution: Distribution = :normal,
}

// An observation, with the variance that was expected of it beforehand.
pub data Step { surprise: F64, variance: Variance }

pub fn Step.standardized(self) -> F64 { @surprise / @variance.sqrt() }

// What the recurrence is linear in, which is either the variance or its logarithm.
internal fn Recurrence.level_of(self, variance: Variance) -> F64 {
  if self is :egarch { variance.ln() } else { variance }
}

// Returns none if the variance is too large or too small for an F64.
internal fn Recurrence.variance_at(self, level: F64) -> Variance? {
  Variance.of(if self is :egarch { level.exp() } else { level })
}

// What a step adds to the level for each unit of alpha, and for each unit of gamma.
internal fn Recurrence.impacts(self, step: Step, mean_size: F64) -> (F64, F64) {
  if self is :egarch {
    z = step.standardized()
    return (z.abs() - mean_size, z)
  }

  fall = min(step.surprise, 0.0)
  (step.surprise * step.surprise, fall * fall)
}

// What a step adds to the level through one response.
//
// The side's weight is worked out first. If alpha and gamma were applied apart, then on a side
// where they pull against each other, rounding could give a larger surprise a smaller effect.
internal fn Recurrence.effect(self, response: Response, step: Step, mean_size: F64) -> F64 {
  Response { alpha, gamma } = response
  is_fall = step.surprise < 0.0
  if self is not :egarch {
    weight = if is_fall { alpha + gamma } else { alpha }
    return weight * (step.surprise * step.surprise)
  }

  weight = if is_fall { alpha - gamma } else { alpha + gamma }
  weight * step.standardized().abs() - alpha * mean_size
}

// The position of the step that came `lag` steps before the last of `count`. The first step stands
// in for any that would come before the series began.
pub fn lagged(count: Size, lag: Size) -> Size { max(count - 1 - lag, 0) }

// The variance of the step after `history`. `mean_size` is the distribution's, and is passed in
// because it's too slow to work out at each step.
internal fn Parameters.variance_after(self, history: [Step], mean_size: F64) -> Variance? {
  require history.size > 0
  proved require identical(mean_size, @distribution.mean_size())

  claim identical(result, textbook.next_variance(self, history))

  var level = @omega + @beta * @recurrence.level_of(history[history.size - 1].variance)
  for lag, response in @responses {
    invariant identical(level, textbook.next_level(self, history, lag))

    level += @recurrence.effect(response, history[lagged(history.size, lag)], mean_size)
  }

  @recurrence.variance_at(level)
}

// A recurrence's course through a series, and the variance that it expects next.
pub data Course { steps: List<Step>, next_variance: Variance }

// Forgets all but the last `count` steps.
pub fn Course.last(self, count: Size) -> Course {
  Course { steps: @steps.last_items(count), next_variance: @next_variance }
}

// Runs the recurrence through the changes, or returns none if a variance leaves an F64's range.
internal fn Parameters.run(self, changes: [F64], first_variance: Variance) -> Course? {
  claim if result is some(course) { course.steps.size == changes.size }
  claim if result is some(course) and changes.size > 0 {
    first = course.steps[0].variance
    first == (if @recurrence is :constant { @omega } else { first_variance })
      and identical(textbook.steps_through(self, first, changes), some(course.steps))
      and textbook.variance_after(self, first, changes) == course.next_variance
      and every i, step in course.steps {
        textbook.variance_after(self, first, changes[..i]) == step.variance
      }
  }

  mean_size = @distribution.mean_size()
  var steps = List<Step>(), variance = first_variance
  if @recurrence is :constant { variance = try Variance.of(@omega) }
  steps.reserve(changes.size)
  spec first = variance
  for at, change in changes {
    invariant identical(textbook.steps_through(self, first, changes[..at]), some(steps))
    invariant textbook.variance_after(self, first, changes[..at]) == variance
    invariant every i, step in steps {
      textbook.variance_after(self, first, changes[..i]) == step.variance
    }

    steps.push(Step { surprise: change - @mean, variance })
    variance = try @variance_after(steps, mean_size)
  }

  Course { steps, next_variance: variance }
}

// Takes a course through one more change.
internal fn Parameters.carry_on(self, course: Course, change: F64) -> Course? {
  steps = (copy course.steps) + [Step { surprise: change - @mean, variance: course.next_variance }]
  Course { next_variance: try @variance_after(steps, @distribution.mean_size()), steps }
}
