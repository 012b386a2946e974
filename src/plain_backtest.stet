// What a backtest's limits are, worked out the slow way for claims to compare the code with. Each
// function is given only `past`, the changes before the limit's step, so none can look ahead.
import ./ceiling { Ceiling, is_under_ceiling }
import ./comparing { compare }
import ./distribution { Excess, TailProbability }
import ./fitting { Fit, Reported, has_the_ceiling_of, report_of }
import ./floor { Floor }
import ./futures { Futures }
import ./periods { PeriodLimits }
import ./plain_carry { has_seen, is_same_fit, refusal_after }
import ./problem { Problem }
import ./recurrence { Course, Parameters, Variance }
import ./textbook
import ./tracking { Limit, Plan }

// The fit that's in use, and the position of the first change that it was fitted to.
pub spec data Choice { fit: Fit, first_seen: Int, failed_refit: Problem? }

// The position of the first change in the window that comes before `step`.
spec fn window_start(step: Int, plan: Plan) -> Int {
  if plan.window is some(size) { max(step - size, 0) } else { 0 }
}

// The best of the plan's candidates, by the plan's criterion, for the plan's window.
pub spec fn fresh_choice(past: [F64], plan: Plan) -> Choice fails Problem {
  first_seen = window_start(past.size, plan)
  comparison = compare(past[first_seen..], plan.candidates)
  Choice { fit: comparison.ranking[0].fit, first_seen, failed_refit: none }
}

// The variance after `past`, by running the fit's recurrence from the start of its window. It's
// none if it's out of range, or over the ceiling of the changes since then.
pub spec fn Choice.usable_variance(self, past: [F64]) -> Variance? {
  seen = try past.slice(@first_seen, past.size)
  variance = try textbook.variance_after(@fit.parameters, try @fit.variances.first(), seen)
  if is_under_ceiling(variance, @fit.parameters.mean, seen) { variance } else { none }
}

// The position of the first change that came after the fit's window.
pub spec fn Choice.first_carried(self) -> Int { @first_seen + @fit.fitted_count }

// The fit is to a window of `past`, and has had a usable variance at each step since.
pub spec fn Choice.has_lasted(self, past: [F64]) -> Bool {
  0 <= @first_seen <= @first_carried() <= past.size
    and has_seen(@fit, past[@first_seen..@first_carried()])
    and every end in @first_carried() + 1..=past.size {
      refusal_after(@fit, past[@first_seen..end]) is none
    }
}

// A fit is kept until a refit is due, or until it has no usable variance. It's also kept if the
// refit fails, so long as it does have one.
pub spec fn choice_after(past: [F64], plan: Plan) -> Choice fails Problem {
  if past.size <= plan.warm_up { return fresh_choice(past, plan) }
  earlier = choice_after(past[..past.size - 1], plan)
  if earlier.usable_variance(past) is none { return fresh_choice(past, plan) }
  if (past.size - plan.warm_up) % plan.refit_every != 0 { return earlier }
  fresh_choice(past, plan) catch problem { Choice { ..earlier, failed_refit: problem } }
}

// The problem names the first step that has no fit to use, that step's window, and the problem that
// a comparison on just that window gives.
pub spec fn names_its_window(problem: Problem, changes: [F64], plan: Plan) -> Bool {
  :unfitted_window(step, first, last, own) = problem else return false
  plan.warm_up <= step < changes.size
    and first == window_start(step, plan)
    and last == step - 1
    and compare(changes[first..step], plan.candidates) fails own
    and choice_after(changes[..step], plan) fails own
    and (step == plan.warm_up or choice_after(changes[..step - 1], plan) succeeds)
}

pub spec fn is_limit_after(
  past: [F64],
  limit: Limit,
  tail_probability: TailProbability,
  plan: Plan,
) -> Bool {
  choice_after(past, plan) returns choice
    and choice.has_lasted(past)
    and choice.sets(limit, past, tail_probability, plan)
}

pub spec fn Choice.sets(
  self,
  limit: Limit,
  past: [F64],
  tail_probability: TailProbability,
  plan: Plan,
) -> Bool {
  limit.step == past.size
    and limit.model == @fit.model
    and limit.failed_refit == @failed_refit
    and @usable_variance(past) is some(own)
    and report_of(own, @fit.floor, @ceiling_after(past))
      == Reported { variance: limit.variance, is_raised: limit.is_raised }
    and if plan.period == 1 {
      @sets_for_one_step(limit, tail_probability, plan)
    } else {
      @sets_for_longer(limit, past, tail_probability, plan)
    }
}

pub spec fn Choice.sets_for_one_step(
  self,
  limit: Limit,
  tail_probability: TailProbability,
  plan: Plan,
) -> Bool {
  Parameters { mean, distribution, .. } = @fit.parameters
  if not (distribution.critical_value(tail_probability) returns _) { return false }
  if not (distribution.mean_excess(tail_probability) returns _) { return false }
  reach = distribution.critical_value(tail_probability) * limit.variance.sqrt()
  excess = distribution.mean_excess(tail_probability) * limit.variance.sqrt()
  identical(limit.value, if plan.side is :lower { mean - reach } else { mean + reach })
    and identical(
      limit.shortfall,
      if plan.side is :lower { limit.value - excess } else { limit.value + excess },
    )
}

// The futures start where the fit has been carried to, with the ceiling of the changes that it has
// seen on the way, and its own floor.
pub spec fn Choice.sets_for_longer(
  self,
  limit: Limit,
  past: [F64],
  tail_probability: TailProbability,
  plan: Plan,
) -> Bool {
  course = @course_after(past) else return false
  ceiling = @ceiling_after(past)
  is_from_futures(limit, @fit.parameters, course, ceiling, @fit.floor, tail_probability, plan)
}

// The ceiling of the changes since the start of the fit's window.
spec fn Choice.ceiling_after(self, past: [F64]) -> Ceiling {
  Ceiling.new(@fit.parameters.mean, past[@first_seen..])
}

// A step for each lag and the next variance, by running the fit from the start of its window.
pub spec fn Choice.course_after(self, past: [F64]) -> Course? {
  seen = try past.slice(@first_seen, past.size)
  history = try textbook.steps_through(@fit.parameters, try @fit.variances.first(), seen)
  if past.size > Size.max_items() { return none }
  Course {
    steps: history[max(history.size - @fit.model.lags, 0)..],
    next_variance: try @usable_variance(past),
  }
}

// The limit is the code's own estimate from this start. How good that is, is left to the tests.
pub spec fn is_from_futures(
  limit: Limit,
  parameters: Parameters,
  course: Course,
  ceiling: Ceiling,
  floor: Floor,
  tail_probability: TailProbability,
  plan: Plan,
) -> Bool {
  opaque

  if not (Futures.new(parameters, course, ceiling, floor, plan.period) returns _) { return false }
  futures = Futures.new(parameters, course, ceiling, floor, plan.period)
  periods.estimate(futures, tail_probability) returns _
    and is_side_of(periods.estimate(futures, tail_probability), limit, plan)
}

// The limit has the value and the shortfall of the plan's side.
pub spec fn is_side_of(both: PeriodLimits, limit: Limit, plan: Plan) -> Bool {
  if plan.side is :lower {
    identical(limit.value, both.lower) and identical(limit.shortfall, both.lower_shortfall)
  } else {
    identical(limit.value, both.upper) and identical(limit.shortfall, both.upper_shortfall)
  }
}

// The limit that follows `past` is under the ceiling of the model that set it.
pub spec fn is_limit_under_ceiling(past: [F64], limit: Limit, plan: Plan) -> Bool {
  choice_after(past, plan) returns choice
    and 0 <= choice.first_seen <= past.size
    and is_under_ceiling(limit.variance, choice.fit.parameters.mean, past[choice.first_seen..])
}

// The limit that follows `past` is under the floor of the fit that set it.
pub spec fn is_limit_under_floor(past: [F64], limit: Limit, plan: Plan) -> Bool {
  choice_after(past, plan) returns choice
    and limit.variance.sqrt() < choice.fit.floor.variance.sqrt()
}

// A limit has the figures of the fit that's in use, once that's been carried through `past`.
pub proof fn is_the_fits_own(
  choice: Choice,
  carried: Fit,
  past: [F64],
  limit: Limit,
  tail_probability: TailProbability,
  plan: Plan,
) {
  require 0 <= choice.first_seen <= past.size <= Size.max_items()
  require is_same_fit(carried, choice.fit), has_seen(carried, past[choice.first_seen..])
  require choice.sets(limit, past, tail_probability, plan)

  claim if carried.period_limits(tail_probability, plan.period) returns own {
    is_side_of(own, limit, plan)
  }

  prove identical(carried.variances[0], choice.fit.variances[0])

  // The next variance is under the ceiling, so its forecast isn't cut.
  has_the_ceiling_of(past[choice.first_seen..], carried, carried.ending.next_variance)
  if carried.period_limits(tail_probability, plan.period) returns own {
    prove if plan.period > 1 { is_side_of(own, limit, plan) }
  }
}

// For one step or for more, a shortfall is its limit moved outward by an excess that isn't
// negative.
pub proof fn has_no_shortfall_inside(
  past: [F64],
  limit: Limit,
  tail_probability: TailProbability,
  plan: Plan,
) {
  require is_limit_after(past, limit, tail_probability, plan)

  claim not if plan.side is :lower {
    limit.shortfall > limit.value
  } else {
    limit.shortfall < limit.value
  }

  if choice_after(past, plan) returns choice
      and plan.period == 1
      and choice.fit.parameters.distribution.mean_excess(tail_probability) returns deviations {
    stays_outside(limit.value, deviations, limit.variance)
  }
}

proof fn stays_outside(value: F64, deviations: Excess, variance: Variance) {
  spec excess = deviations * variance.sqrt()

  claim not (value - excess > value or value + excess < value)

  prove excess >= 0.0
}
