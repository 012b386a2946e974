// Sets the limit for each period of a backtest in turn. Nothing here is ever given a change that
// comes at or after the first step of the period whose limit it's setting.
import ./comparing { Candidates, compare }
import ./distribution { Tail, TailProbability }
import ./fitting { Fit, has_the_ceiling_of }
import ./futures { Period }
import ./model { Count, Model }
import ./plain_backtest {
  Choice, choice_after, fresh_choice, is_from_futures, is_limit_after, is_limit_under_ceiling,
  names_its_window,
}
import ./plain_carry { has_seen, is_same_fit, one_step_follows }
import ./problem { Problem }
import ./recurrence { Variance }

// Whether the risk is a large fall or a large rise.
pub type Side = lower | upper

// These are counts of steps, and not shares of the series, so that adding changes to the end of a
// series can't move an earlier limit.
pub data Plan {
  candidates: Candidates = Candidates {},
  side: Side = :lower,
  warm_up: Count = 250,  // How many changes come before the first limit.
  refit_every: Count = 50,  // How often the model is chosen and fitted afresh.
  window: Count? = 1000,  // How many of the latest changes a fit uses. With none, it uses them all.
  period: Period = 1,  // How many changes each limit is for the total of.
}

// The position of the first change that a fit for `step` uses.
fn Plan.window_start(self, step: Size) -> Size { max(step - (@window else step), 0) }

// Why a backtest ends at `step`, whose window has this problem.
fn Plan.refusal_at(self, step: Size, take problem: Problem) -> Problem {
  require step > 0

  :unfitted_window(step, @window_start(step), step - 1, problem)
}

// A limit for a period's total. All but its value and its shortfall are of the period's first step.
pub data Limit {
  step: Size,  // The position of the first change that it's for.
  value: F64,
  shortfall: F64,  // The mean total, given that it's past the limit.
  variance: Variance,
  is_raised: Bool,  // The model's own variance was under the floor, so this is the floor's.
  model: Model,
  failed_refit: Problem?,  // If the latest refit failed, this is why, and an earlier fit was used.
}

type Tracker {
  fit: Fit,    // It's been carried through the changes since it was fitted.
  tail: Tail,  // Only a refit changes this, and it's too slow to work out at each step.
  failed_refit: Problem? = none,
}

// Chooses and fits a model for the step that follows `past`.
fn Tracker.new(past: [F64], tail_probability: TailProbability, plan: Plan) -> Tracker
    fails Problem {
  claim if succeeds {
    fresh_choice(past, plan) returns choice and result.follows(choice, past, tail_probability)
  }

  claim if fails problem { fresh_choice(past, plan) fails problem }

  comparison = compare(past[plan.window_start(past.size)..], plan.candidates)
  best = comparison.best()
  Tracker { fit: best, tail: Tail.new(best.parameters.distribution, tail_probability) }
}

// Moves on to the step that follows `past`, of which this tracker has seen all but the last change.
// It refits if that's due, or if the fit can't be carried through that change.
fn Tracker.carried_or_refitted(
  take self,
  past: [F64],
  tail_probability: TailProbability,
  plan: Plan,
) -> Tracker fails Problem {
  require past.size > plan.warm_up

  proved require choice_after(past[..past.size - 1], plan) returns earlier
    and @follows(earlier, past[..past.size - 1], tail_probability)

  claim if succeeds {
    choice_after(past, plan) returns choice and result.follows(choice, past, tail_probability)
  }

  claim if fails problem {
    choice_after(past, plan) fails problem and fresh_choice(past, plan) fails problem
  }

  // A wild change can send the variance out of range or over the ceiling, and then it's time to
  // refit too.
  carried = @carried_through_one(past[past.size - 1])
  proof {
    if choice_after(past[..past.size - 1], plan) returns earlier {
      carrying_follows(old self, carried, earlier, past, tail_probability)
    }
  }

  is_refit_due = (past.size - plan.warm_up) % plan.refit_every == 0
  if not is_refit_due and carried is some(next) { return next }

  Tracker.new(past, tail_probability, plan) catch problem {
    next = carried else fail problem
    Tracker { ..next, failed_refit: problem }
  }
}

fn Tracker.carried_through_one(take self, change: F64) -> Tracker? {
  @fit = @fit.carried_through_one(change) catch _ { return none }
  self
}

fn Tracker.limit(self, step: Size, tail_probability: TailProbability, plan: Plan) -> Limit {
  claim if plan.period > 1 {
    is_from_futures(
      result, @fit.parameters, @fit.ending, @fit.ceiling, @fit.floor, tail_probability, plan,
    )
  }

  forecast = @fit.next_forecast(@tail)
  both = @fit.limits_for(tail_probability, plan.period, () => forecast)
  (value, shortfall) = match plan.side {
    :lower => (both.lower, both.lower_shortfall)
    :upper => (both.upper, both.upper_shortfall)
  }

  Limit {
    step,
    value,
    shortfall,
    variance: forecast.variance,
    is_raised: forecast.is_raised,
    model: @fit.model,
    failed_refit: @failed_refit,
  }
}

// The limit for each whole period after the warm-up. The model is carried through every step, so
// that refits and failures come at the same steps whatever the period is.
pub fn limits(changes: [F64], tail_probability: TailProbability, plan: Plan) -> List<Limit>
    fails Problem {
  require changes.size >= plan.warm_up + plan.period

  claim if succeeds { result.size == (changes.size - plan.warm_up) / plan.period }
  claim if succeeds {
    every i, limit in result { limit.step == plan.warm_up + i * plan.period }
  }

  claim if succeeds {
    every limit in result {
      limit.step < changes.size
        and is_limit_after(changes[..limit.step], limit, tail_probability, plan)
    }
  }

  claim if succeeds {
    every limit in result {
      limit.step < changes.size and is_limit_under_ceiling(changes[..limit.step], limit, plan)
    }
  }

  claim if succeeds { choice_after(changes[..changes.size - 1], plan) succeeds }
  claim if fails problem { names_its_window(problem, changes, plan) }

  var tracker = Tracker.new(changes[..plan.warm_up], tail_probability, plan) catch problem {
    fail plan.refusal_at(plan.warm_up, problem)
  }

  proof sets_its_limit(tracker, changes[..plan.warm_up], tail_probability, plan)
  var found: List<Limit> = [tracker.limit(plan.warm_up, tail_probability, plan)]
  for step in plan.warm_up + 1..changes.size {
    // No whole period has been passed over.
    invariant step <= plan.warm_up + found.size * plan.period
      or changes.size - plan.warm_up < (found.size + 1) * plan.period

    // The tracker keeps pace with the plain backtest.
    invariant choice_after(changes[..step - 1], plan) returns choice
      and tracker.follows(choice, changes[..step - 1], tail_probability)

    tracker = tracker.carried_or_refitted(changes[..step], tail_probability, plan) catch problem {
      fail plan.refusal_at(step, problem)
    }

    if step == plan.warm_up + found.size * plan.period and step + plan.period <= changes.size {
      proof sets_its_limit(tracker, changes[..step], tail_probability, plan)
      found.push(tracker.limit(step, tail_probability, plan))
    }
  }

  found
}

// This tracker is where the chosen fit comes to, once it's been carried through `past`.
spec fn Tracker.follows(
  self,
  choice: Choice,
  past: [F64],
  tail_probability: TailProbability,
) -> Bool {
  seen = past.slice(choice.first_seen, past.size) else return false
  distribution = @fit.parameters.distribution
  is_same_fit(@fit, choice.fit)
    and has_seen(@fit, seen)
    and choice.has_lasted(past)
    and distribution.critical_value(tail_probability) returns _
    and distribution.mean_excess(tail_probability) returns _
    and identical(@tail.critical_value, distribution.critical_value(tail_probability))
    and identical(@tail.mean_excess, distribution.mean_excess(tail_probability))
    and @failed_refit == choice.failed_refit
    and choice.usable_variance(past) == @fit.ending.next_variance
}

// A tracker that has kept pace with the plain backtest sets the same limit.
proof fn sets_its_limit(
  tracker: Tracker,
  past: [F64],
  tail_probability: TailProbability,
  plan: Plan,
) {
  require past.size <= Size.max_items()
  require choice_after(past, plan) returns choice
    and tracker.follows(choice, past, tail_probability)

  claim if tracker.limit(past.size, tail_probability, plan) returns limit {
    is_limit_after(past, limit, tail_probability, plan)
      and is_limit_under_ceiling(past, limit, plan)
  }

  if choice_after(past, plan) returns choice {
    has_the_ceiling_of(past[choice.first_seen..], tracker.fit, tracker.fit.ending.next_variance)
    prove identical(choice.course_after(past), some(tracker.fit.ending))
    if tracker.limit(past.size, tail_probability, plan) returns limit {
      prove if plan.period == 1 { choice.sets_for_one_step(limit, tail_probability, plan) }
      prove if plan.period > 1 { choice.sets_for_longer(limit, past, tail_probability, plan) }
      prove choice.sets(limit, past, tail_probability, plan)
    }
  }
}

// A tracker can be carried through a change just when the plain backtest's fit can go on.
proof fn carrying_follows(
  tracker: Tracker,
  carried: Tracker?,
  choice: Choice,
  past: [F64],
  tail_probability: TailProbability,
) {
  require past.size > 0, tracker.follows(choice, past[..past.size - 1], tail_probability)
  require tracker.carried_through_one(past[past.size - 1]) returns _
  require identical(carried, tracker.carried_through_one(past[past.size - 1]))

  claim (carried is none) == (choice.usable_variance(past) is none)
  claim if carried is some(next) { next.follows(choice, past, tail_probability) }

  one_step_follows(tracker.fit, past[choice.first_seen..])
}
