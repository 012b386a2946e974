// What carrying a fit through new changes does, for claims to compare the code with.
import ./ceiling { allows_just_what_is_under_it, is_under_ceiling }
import ./distribution { TailProbability }
import ./fitting { Fit, has_the_ceiling_of, is_report_of }
import ./floor { Floor }
import ./problem { Overrun }
import ./recurrence { Step }
import ./textbook

pub spec data Refusal { position: Int, overrun: Overrun }

// The fit after each of the changes in turn.
pub spec fn after_each(fitted: Fit, changes: [F64]) -> Fit fails Refusal {
  last = changes.last() else return fitted
  earlier = after_each(fitted, changes[..changes.size - 1])
  earlier.carried_through_one(last) catch overrun {
    fail Refusal { position: changes.size - 1, overrun }
  }
}

// Nothing has been refitted, and the earlier variances are as they were.
pub spec fn is_same_fit(carried: Fit, fitted: Fit) -> Bool {
  carried.model == fitted.model
    and identical(carried.parameters, fitted.parameters)
    and identical(carried.log_likelihood, fitted.log_likelihood)
    and carried.fitted_count == fitted.fitted_count
    and identical(carried.floor, fitted.floor)
    and carried.variances.size >= fitted.variances.size
    and identical(carried.variances[..fitted.variances.size], fitted.variances[..])
}

// Its variances and its ceiling are those of these changes, whether it was fitted to them or
// carried through them.
pub spec fn has_seen(fitted: Fit, seen: [F64]) -> Bool {
  fitted.parameters.responses.size <= fitted.model.lags
    and fitted.follows_its_recurrence(seen)
    and fitted.stays_under_ceiling(seen)
}

// Why a fit that's been run through `seen` has no variance to give for the next step, if it hasn't.
pub spec fn refusal_after(fitted: Fit, seen: [F64]) -> Overrun? {
  first = fitted.variances.first() else return :out_of_range
  variance = textbook.variance_after(fitted.parameters, first, seen) else return :out_of_range
  if is_under_ceiling(variance, fitted.parameters.mean, seen) { none } else { :over_ceiling }
}

// Of the changes that follow the first `count`, the one at this position is the first to leave the
// fit no variance to give, and this is why.
pub spec fn is_first_refused(
  fitted: Fit,
  changes: [F64],
  count: Size,
  position: Int,
  overrun: Overrun,
) -> Bool {
  0 <= position < changes.size - count
    and refusal_after(fitted, changes[..count + position + 1]) == overrun
    and every end in count + 1..=count + position { refusal_after(fitted, changes[..end]) is none }
}

// A fit keeps only its last few steps and its greatest distance, and they're enough.
pub proof fn one_step_follows(fitted: Fit, seen: [F64]) {
  require seen.size > 0, has_seen(fitted, seen[..seen.size - 1])

  claim if fitted.carried_through_one(seen[seen.size - 1]) returns next { has_seen(next, seen) }
  claim if fitted.carried_through_one(seen[seen.size - 1]) fails overrun {
    refusal_after(fitted, seen) == overrun
  }

  change = seen[seen.size - 1]
  parameters = fitted.parameters
  step = Step { surprise: change - parameters.mean, variance: fitted.ending.next_variance }
  if textbook.steps_through(parameters, fitted.variances[0], seen[..seen.size - 1])
      is some(history) {
    prove identical(
      textbook.steps_through(parameters, fitted.variances[0], seen),
      some(history + [step]),
    )
    textbook.recent_steps_give_the_same(
      parameters,
      fitted.ending.steps + [step],
      history + [step],
      parameters.responses.size,
    )
    if textbook.next_variance(parameters, history + [step]) is some(variance) {
      allows_just_what_is_under_it(fitted.ceiling.after(change), parameters.mean, seen, variance)
    }
  }
}

// The next variance is under the ceiling, so only the floor comes between it and its forecast.
pub proof fn next_forecast_follows(fitted: Fit, seen: [F64], tail_probability: TailProbability) {
  require has_seen(fitted, seen)

  claim if fitted.forecast(tail_probability) returns forecasts {
    textbook.variance_after(fitted.parameters, fitted.variances[0], seen) is some(own)
      and not forecasts[0].is_cut
      and is_report_of(forecasts[0], own, fitted.floor, fitted.ceiling)
  }

  has_the_ceiling_of(seen, fitted, fitted.ending.next_variance)
}

// Each forecast is from the fit's floor to the ceiling of the changes that it has seen.
pub proof fn forecasts_stay_within(
  floor: Floor,
  fitted: Fit,
  seen: [F64],
  tail_probability: TailProbability,
  horizon: Size,
) {
  require has_seen(fitted, seen), identical(floor, fitted.floor)

  claim if fitted.forecast(tail_probability, horizon) returns forecasts {
    every forecast in forecasts {
      forecast.variance.sqrt() >= floor.variance.sqrt()
        and is_under_ceiling(forecast.variance, fitted.parameters.mean, seen)
    }
  }

  has_the_ceiling_of(seen, fitted, floor.variance)
}

// Each step is taken from where the last one ended, wherever the changes are split.
pub proof fn parts_add_up(fitted: Fit, changes: [F64], count: Size) {
  require count <= changes.size

  claim if after_each(fitted, changes[..count]) fails refusal {
    after_each(fitted, changes) fails refusal
  }

  claim if after_each(fitted, changes[..count]) returns part
      and after_each(part, changes[count..]) returns rest {
    after_each(fitted, changes) returns whole and identical(whole, rest)
  }

  claim if after_each(fitted, changes[..count]) returns part
      and after_each(part, changes[count..]) fails rest {
    after_each(fitted, changes) fails whole
      and whole.position == count + rest.position
      and whole.overrun == rest.overrun
  }

  if count < changes.size { parts_add_up(fitted, changes[..changes.size - 1], count) }
}

// A fit that has seen the first `count` changes is carried through the rest by its recurrence, and
// is refused only if that has no variance to give after one of them.
pub proof fn every_step_follows(fitted: Fit, changes: [F64], count: Size) {
  require count <= changes.size, has_seen(fitted, changes[..count])

  claim if after_each(fitted, changes[count..]) returns carried {
    is_same_fit(carried, fitted) and has_seen(carried, changes)
  }

  claim if after_each(fitted, changes[count..]) returns _ {
    every end in count + 1..=changes.size { refusal_after(fitted, changes[..end]) is none }
  }

  claim if after_each(fitted, changes[count..]) fails refusal {
    is_first_refused(fitted, changes, count, refusal.position, refusal.overrun)
  }

  if count < changes.size {
    every_step_follows(fitted, changes[..changes.size - 1], count)
    if after_each(fitted, changes[count..changes.size - 1]) returns earlier {
      one_step_follows(earlier, changes)
    }
  }
}
