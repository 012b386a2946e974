// Sets the limit for each step of a backtest in turn. Nothing here is ever given a change that
// comes at or after the step whose limit it's setting.
import ./ceiling { Ceiling, is_under_ceiling }
import ./comparing { Candidates, compare }
import ./distribution { TailProbability }
import ./fitting { Forecast }
import ./model { Count, Model }
import ./problem { Problem }
import ./recurrence { Course, Parameters, Variance }

// Whether the risk is a large fall or a large rise.
pub type Side = lower | upper

// These are counts of steps, and not shares of the series, so that adding changes to the end of a
// series can't move an earlier limit.
pub data Plan {
  candidates: Candidates = Candidates {},
  side: Side = :lower,
  warm_up: Count = 250,  // How many changes come before the first limit.
  refit_every: Count = 50,  // How often the model is chosen and fitted afresh.
  window: Count? = 1000,  // How many of the latest changes a fit uses. With none, it uses them all.
}

pub data Limit {
  step: Size,  // The position of the change that it's for.
  value: F64,
  variance: Variance,
  model: Model,
  failed_refit: Problem?,  // If the latest refit failed, this is why, and an earlier fit was used.
}

type Tracker {
  model: Model,
  parameters: Parameters,
  critical_value: F64,
  course: Course,
  ceiling: Ceiling,
  failed_refit: Problem? = none,
  first_seen: ProofOnly<Size>,  // The position of the first change that the model was fitted to.
}

// Chooses and fits a model for the step that follows `past`.
fn Tracker.new(past: [F64], tail_probability: TailProbability, plan: Plan) -> Tracker
    fails Problem {
  claim if succeeds { result.stays_under_ceiling(past) }

  window = past.last_items(plan.window else past.size)
  comparison = compare(window, plan.candidates)
  best = comparison.best()
  critical_value = best.parameters.distribution.critical_value(tail_probability)
  Tracker {
    model: best.model,
    parameters: best.parameters,
    critical_value,
    course: best.ending,
    ceiling: best.ceiling,
    first_seen: proof_only(past.size - window.size),
  }
}

// Moves on to the step that follows `past`, of which this tracker has seen all but the last change.
fn Tracker.after(self, past: [F64], tail_probability: TailProbability, plan: Plan) -> Tracker
    fails Problem {
  require past.size > plan.warm_up

  claim if succeeds and @stays_under_ceiling(past[..past.size - 1]) {
    result.stays_under_ceiling(past)
  }

  // A wild change can send the variance out of range or over the ceiling, and then it's time to
  // refit too.
  carried = @carried_through(past[past.size - 1])
  is_refit_due = (past.size - plan.warm_up) % plan.refit_every == 0
  if not is_refit_due and carried is some(next) { return next }

  Tracker.new(past, tail_probability, plan) catch problem {
    next = carried else fail problem
    Tracker { ..next, failed_refit: problem }
  }
}

fn Tracker.carried_through(self, change: F64) -> Tracker? {
  course = try @parameters.carry_on(@course, change)
  ceiling = @ceiling.after(change)
  if not ceiling.allows(course.next_variance) { return none }
  Tracker { ..copy self, course: course.last(@model.lags), ceiling }
}

fn Tracker.limit(self, step: Size, side: Side) -> Limit {
  forecast = Forecast.new(@parameters.mean, @course.next_variance, @critical_value)
  value = match side {
    :lower => forecast.lower
    :upper => forecast.upper
  }

  Limit { step, value, variance: forecast.variance, model: @model, failed_refit: @failed_refit }
}

// The limit for each change after the warm-up.
pub fn limits(changes: [F64], tail_probability: TailProbability, plan: Plan) -> List<Limit>
    fails Problem {
  require changes.size > plan.warm_up

  claim if succeeds { result.size == changes.size - plan.warm_up }
  claim if succeeds {
    every i, limit in result { limit.step == plan.warm_up + i }
  }

  claim if succeeds {
    every i, limit in result {
      is_limit_after(changes[..plan.warm_up + i], limit, tail_probability, plan)
    }
  }

  claim if succeeds {
    every i, limit in result {
      is_limit_under_ceiling(changes[..plan.warm_up + i], limit, tail_probability, plan)
    }
  }

  var tracker = Tracker.new(changes[..plan.warm_up], tail_probability, plan)
  var found: List<Limit> = [tracker.limit(plan.warm_up, plan.side)]
  for step in plan.warm_up + 1..changes.size {
    invariant found.size == step - plan.warm_up
    invariant tracker_after(changes[..step - 1], tail_probability, plan) returns known
      and identical(known, tracker)
    invariant tracker.stays_under_ceiling(changes[..step - 1])

    tracker = tracker.after(changes[..step], tail_probability, plan)
    found.push(tracker.limit(step, plan.side))
  }

  found
}

// These two say what a limit is in terms of `past` alone, so no later change can have a part in it.
spec fn tracker_after(past: [F64], tail_probability: TailProbability, plan: Plan) -> Tracker
    fails Problem {
  if past.size <= plan.warm_up { return Tracker.new(past, tail_probability, plan) }
  tracker_after(past[..past.size - 1], tail_probability, plan).after(past, tail_probability, plan)
}

pub spec fn is_limit_after(
  past: [F64],
  limit: Limit,
  tail_probability: TailProbability,
  plan: Plan,
) -> Bool {
  tracker_after(past, tail_probability, plan) returns tracker
    and identical(limit, tracker.limit(past.size, plan.side))
}

// A model has seen the changes that it was fitted to, and those that it's been carried through.
spec fn Tracker.stays_under_ceiling(self, past: [F64]) -> Bool {
  @first_seen <= past.size
    and @ceiling.comes_from(@parameters.mean, past[@first_seen..])
    and is_under_ceiling(@course.next_variance, @parameters.mean, past[@first_seen..])
}

// The limit that follows `past` is under the ceiling of the model that set it.
pub spec fn is_limit_under_ceiling(
  past: [F64],
  limit: Limit,
  tail_probability: TailProbability,
  plan: Plan,
) -> Bool {
  tracker_after(past, tail_probability, plan) returns tracker
    and tracker.first_seen <= past.size
    and is_under_ceiling(limit.variance, tracker.parameters.mean, past[tracker.first_seen..])
}
