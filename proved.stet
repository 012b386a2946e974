// Laws about the calls that a user makes. This file is only here for its proofs, and can't be
// imported.
//
// Most laws about a fit are of one that's fitted to the first `count` changes, and carried through
// the rest. Its floor is that of the first, and its ceiling is that of them all. They cover a fresh
// fit too, since `Fit.carried_through` is proved to give the same fit when no changes are left.
import ./spells { Fit, Forecast, Limit, Model, Plan, TailProbability, backtest, compare, fit }
import ./src/ceiling { Ceiling, is_under_ceiling }
import ./src/estimate { Sample }
import ./src/fitting { has_the_ceiling_of, is_report_of }
import ./src/outlook
import ./src/plain_backtest { choice_after }
import ./src/plain_carry { is_first_refused, refusal_after }
import ./src/recurrence { Step }
import ./src/surprises { has_larger_surprises, is_as_large }
import ./src/textbook

// Every answer

// A variance's type rules out the rest, so this is what keeps that type from being widened.
pub proof fn every_variance_is_positive(fitted: Fit, forecast: Forecast, limit: Limit) {
  claim every variance in fitted.variances { variance > 0.0 and variance.is_finite() }
  claim if fitted.long_run_variance() is some(variance) { variance > 0.0 }
  claim forecast.variance > 0.0 and limit.variance > 0.0
}

// No shortfall is inside its limit, in a forecast, for a period or in a backtest.
pub proof fn no_shortfall_is_inside_its_limit(
  fitted: Fit,
  changes: [F64],
  tail_probability: TailProbability,
  horizon: Size,
  plan: Plan,
) {
  claim if fitted.forecast(tail_probability, horizon) returns forecasts {
    every next in forecasts {
      not (next.lower_shortfall > next.lower or next.upper_shortfall < next.upper)
    }
  }

  claim if fitted.period_limits(tail_probability, plan.period) returns both {
    not (both.lower_shortfall > both.lower or both.upper_shortfall < both.upper)
  }

  claim if backtest(changes, tail_probability, plan) returns tested {
    every limit in tested.limits {
      not if plan.side is :lower {
        limit.shortfall > limit.value
      } else {
        limit.shortfall < limit.value
      }
    }
  }

  if backtest(changes, tail_probability, plan) returns tested {
    prove every limit in tested.limits {
      not if plan.side is :lower {
        limit.shortfall > limit.value
      } else {
        limit.shortfall < limit.value
      }
    } by {
      plain_backtest.has_no_shortfall_inside(changes[..limit.step], limit, tail_probability, plan)
    }
  }
}

// Carries

// A fit to the first `count` changes is carried through the rest by its own recurrence, under the
// ceiling of them all. It's refused just when one leaves it no variance in range and under the
// ceiling, and the problem names the first that does.
pub proof fn a_carried_fit_follows_its_recurrence(changes: [F64], count: Size, model: Model) {
  require count <= changes.size

  claim if fit(changes[..count], model) returns fitted
      and fitted.carried_through(changes[count..]) returns carried {
    carried.variances.size == changes.size and every i, variance in carried.variances {
      textbook.variance_after(fitted.parameters, fitted.variances[0], changes[..i]) == variance
        and is_under_ceiling(variance, fitted.parameters.mean, changes)
    }
  }

  claim if fit(changes[..count], model) returns fitted
      and fitted.carried_through(changes[count..]) succeeds {
    every end in count + 1..=changes.size { refusal_after(fitted, changes[..end]) is none }
  }

  claim if fit(changes[..count], model) returns fitted
      and changes[count..].all(change => change.is_finite())
      and fitted.carried_through(changes[count..]) fails problem {
    problem is :uncarried_change(position, overrun)
      and is_first_refused(fitted, changes, count, position, overrun)
  }

  if fit(changes[..count], model) returns fitted {
    plain_carry.every_step_follows(fitted, changes, count)
  }
}

// Carrying a fit through some changes at once gives exactly the same as carrying it in parts.
pub proof fn carrying_in_parts_gives_the_same(fitted: Fit, changes: [F64], count: Size) {
  require count <= changes.size

  claim if fitted.carried_through(changes[..count]) returns part
      and part.carried_through(changes[count..]) returns rest {
    fitted.carried_through(changes) returns whole and identical(whole, rest)
  }

  // So is a refusal the same, except that a change's position is counted within its part.
  spec is_finite = changes.all(change => change.is_finite())

  claim if is_finite and fitted.carried_through(changes[..count]) fails problem {
    fitted.carried_through(changes) fails problem
  }

  claim if is_finite
      and fitted.carried_through(changes[..count]) returns part
      and part.carried_through(changes[count..]) fails problem {
    problem is :uncarried_change(position, overrun)
      and fitted.carried_through(changes) fails whole
      and whole is :uncarried_change(whole_position, whole_overrun)
      and whole_position == count + position
      and whole_overrun == overrun
  }

  plain_carry.parts_add_up(fitted, changes, count)
}

// Forecasts and the long run

// Each forecast is what the recurrence expects after the last change, unless that's under the floor
// or over the ceiling.
pub proof fn forecasts_follow_the_recurrence(
  changes: [F64],
  count: Size,
  model: Model,
  tail_probability: TailProbability,
  horizon: Size,
  ahead: Size,
) {
  require count <= changes.size, ahead < horizon

  claim if fit(changes[..count], model) returns fitted
      and fitted.carried_through(changes[count..]) returns carried
      and carried.forecast(tail_probability, horizon) returns forecasts {
    textbook.steps_through(fitted.parameters, fitted.variances[0], changes) is some(history)
      and textbook.next_variance(fitted.parameters, history) is some(next)
      and textbook.expected_variance(fitted.parameters, history, next, ahead) is some(own)
      and is_report_of(
        forecasts[ahead],
        own,
        Sample.new(changes[..count]).floor,
        Ceiling.new(fitted.parameters.mean, changes),
      )
  }

  if fit(changes[..count], model) returns fitted {
    plain_carry.every_step_follows(fitted, changes, count)
    if textbook.steps_through(fitted.parameters, fitted.variances[0], changes) is some(history)
        and textbook.next_variance(fitted.parameters, history) is some(next) {
      recent = history[max(history.size - model.lags, 0)..]
      textbook.recent_steps_expect_the_same(
        fitted.parameters, recent, history, next, ahead, fitted.parameters.responses.size,
      )
    }
  }
}

// However far ahead it is, a forecast is from the floor to the ceiling.
pub proof fn no_forecast_is_beyond_the_series(
  changes: [F64],
  count: Size,
  model: Model,
  tail_probability: TailProbability,
  horizon: Size,
) {
  require count <= changes.size

  claim if fit(changes[..count], model) returns fitted
      and fitted.carried_through(changes[count..]) returns carried
      and carried.forecast(tail_probability, horizon) returns forecasts {
    every forecast in forecasts {
      forecast.variance.sqrt() >= Sample.new(changes[..count]).floor.variance.sqrt()
        and is_under_ceiling(forecast.variance, fitted.parameters.mean, changes)
    }
  }

  if fit(changes[..count], model) returns fitted
      and fitted.carried_through(changes[count..]) returns carried {
    plain_carry.every_step_follows(fitted, changes, count)
    plain_carry.forecasts_stay_within(
      Sample.new(changes[..count]).floor,
      carried,
      changes,
      tail_probability,
      horizon,
    )
  }
}

// A long-run variance is reported only if shocks fade, and then just when it's from the floor to
// the ceiling.
pub proof fn no_long_run_variance_is_beyond_the_series(changes: [F64], count: Size, model: Model) {
  require count <= changes.size

  claim if fit(changes[..count], model) returns fitted
      and fitted.carried_through(changes[count..]) returns carried
      and carried.long_run_variance() is some(variance) {
    carried.persistence() < 1.0
      and variance.sqrt() >= Sample.new(changes[..count]).floor.variance.sqrt()
      and is_under_ceiling(variance, fitted.parameters.mean, changes)
  }

  claim if fit(changes[..count], model) returns fitted
      and fitted.carried_through(changes[count..]) returns carried
      and outlook.long_run_variance(fitted.parameters) is some(variance)
      and variance.sqrt() >= Sample.new(changes[..count]).floor.variance.sqrt()
      and is_under_ceiling(variance, fitted.parameters.mean, changes) {
    carried.long_run_variance() == variance
  }

  if fit(changes[..count], model) returns fitted
      and fitted.carried_through(changes[count..]) returns carried
      and outlook.long_run_variance(fitted.parameters) is some(variance) {
    plain_carry.every_step_follows(fitted, changes, count)
    has_the_ceiling_of(changes, carried, variance)
  }
}

// Larger surprises

// In one step of a fit's formula, larger surprises never give a lower level, at any lag.
pub proof fn no_lag_weighs_a_larger_surprise_less(
  changes: [F64],
  model: Model,
  calmer: [Step],
  wilder: [Step],
) {
  require calmer.size > 0, has_larger_surprises(model.recurrence, wilder, calmer)

  claim if fit(changes, model) returns fitted {
    lags = fitted.parameters.responses.size
    not (textbook.next_level(fitted.parameters, wilder, lags)
      < textbook.next_level(fitted.parameters, calmer, lags))
  }

  claim if model.recurrence is not :egarch
      and fit(changes, model) returns fitted
      and textbook.next_variance(fitted.parameters, calmer) is some(after_calmer)
      and textbook.next_variance(fitted.parameters, wilder) is some(after_wilder) {
    after_wilder >= after_calmer
  }

  if fit(changes, model) returns fitted {
    surprises.level_never_falls(fitted.parameters, calmer, wilder, fitted.parameters.responses.size)
  }
}

// In a carry of GARCH or GJR, making any of the new surprises larger on the same side never gives a
// smaller next variance. The fit is to the first `count` changes, which both series share.
pub proof fn no_larger_new_surprise_calms_garch_or_gjr(
  calmer: [F64],
  wilder: [F64],
  count: Size,
  model: Model,
  tail_probability: TailProbability,
) {
  require model.recurrence is not :egarch
  require count <= calmer.size == wilder.size, identical(calmer[..count], wilder[..count])

  claim if fit(calmer[..count], model) returns fitted
      and (every i in count..calmer.size {
        is_as_large(wilder[i] - fitted.parameters.mean, calmer[i] - fitted.parameters.mean)
      })
      and fitted.carried_through(calmer[count..]) returns calm
      and fitted.carried_through(wilder[count..]) returns wild
      and calm.forecast(tail_probability) returns after_calmer
      and wild.forecast(tail_probability) returns after_wilder {
    is_as_wide(after_wilder[0], after_calmer[0])
  }

  if fit(calmer[..count], model) returns fitted
      and (every i in count..calmer.size {
        is_as_large(wilder[i] - fitted.parameters.mean, calmer[i] - fitted.parameters.mean)
      })
      and fitted.carried_through(calmer[count..]) returns calm
      and fitted.carried_through(wilder[count..]) returns wild {
    plain_carry.every_step_follows(fitted, calmer, count)
    plain_carry.every_step_follows(fitted, wilder, count)
    surprises.variance_never_falls(fitted.parameters, fitted.variances[0], calmer, wilder)
    plain_carry.next_forecast_follows(calm, calmer, tail_probability)
    plain_carry.next_forecast_follows(wild, wilder, tail_probability)
    prove identical(calm.variances[0], fitted.variances[0])
    prove identical(wild.variances[0], fitted.variances[0])
    if textbook.variance_after(fitted.parameters, fitted.variances[0], calmer) is some(small)
        and textbook.variance_after(fitted.parameters, fitted.variances[0], wilder) is some(large) {
      prove small <= large
      surprises.roots_keep_order(small, large)
      surprises.roots_keep_order(small, Sample.new(calmer[..count]).floor.variance)
    }
  }
}

// The floor goes by standard deviations, and two variances can round to the same one.
spec fn is_as_wide(wilder: Forecast, calmer: Forecast) -> Bool {
  wilder.variance >= calmer.variance
    or (calmer.is_raised and wilder.variance.sqrt() >= calmer.variance.sqrt())
}

// In a carry of EGARCH, that goes for just the last new surprise. It's proved of the next
// variance's logarithm, as the prover can't follow `exp`. The laws above tie this history to a
// carried fit's.
pub proof fn no_larger_last_surprise_calms_egarch(
  calmer: [F64],
  wilder: [F64],
  count: Size,
  model: Model,
) {
  spec last = calmer.size - 1

  require count < calmer.size == wilder.size, identical(calmer[..last], wilder[..last])

  claim if fit(calmer[..count], model) returns fitted
      and is_as_large(wilder[last] - fitted.parameters.mean, calmer[last] - fitted.parameters.mean)
      and textbook.steps_through(fitted.parameters, fitted.variances[0], calmer) is some(calm)
      and textbook.steps_through(fitted.parameters, fitted.variances[0], wilder) is some(wild) {
    lags = fitted.parameters.responses.size
    not (textbook.next_level(fitted.parameters, wild, lags)
      < textbook.next_level(fitted.parameters, calm, lags))
  }

  if fit(calmer[..count], model) returns fitted
      and is_as_large(wilder[last] - fitted.parameters.mean, calmer[last] - fitted.parameters.mean)
      and textbook.steps_through(fitted.parameters, fitted.variances[0], calmer) is some(calm)
      and textbook.steps_through(fitted.parameters, fitted.variances[0], wilder) is some(wild) {
    surprises.level_never_falls(fitted.parameters, calm, wild, fitted.parameters.responses.size)
  }
}

// Backtests

// If two series agree before a period, their backtests set the same limit and shortfall for it, by
// the same model, whatever comes at its first step or later.
pub proof fn no_limit_looks_ahead(
  a: [F64],
  b: [F64],
  position: Size,
  tail_probability: TailProbability,
  plan: Plan,
) {
  spec step = plan.warm_up + position * plan.period

  require step + plan.period <= min(a.size, b.size), identical(a[..step], b[..step])

  claim if backtest(a, tail_probability, plan) returns first
      and backtest(b, tail_probability, plan) returns second {
    identical(first.limits[position], second.limits[position])
  }
}

// Each period ends before any later one begins, so no change counts in two.
pub proof fn no_periods_overlap(changes: [F64], tail_probability: TailProbability, plan: Plan) {
  claim if backtest(changes, tail_probability, plan) returns tested {
    every j, later in tested.limits {
      every i in 0..j { tested.limits[i].step + plan.period <= later.step }
    }
  }
}

// If a period begins with a refit, whether it's due or forced, and that succeeds, its limit and
// shortfall are exactly those that the best fit to its window gives by itself.
pub proof fn a_refit_sets_the_fits_own_limit(
  changes: [F64],
  position: Size,
  tail_probability: TailProbability,
  plan: Plan,
) {
  spec step = plan.warm_up + position * plan.period
  spec first = if plan.window is some(size) { max(step - size, 0) } else { 0 }

  require step + plan.period <= changes.size
  require (step - plan.warm_up) % plan.refit_every == 0
    or (choice_after(changes[..step - 1], plan) returns earlier
      and earlier.usable_variance(changes[..step]) is none)

  claim if backtest(changes, tail_probability, plan) returns tested
      and compare(changes[first..step], plan.candidates) returns compared
      and compared.best().period_limits(tail_probability, plan.period) returns own {
    plain_backtest.is_side_of(own, tested.limits[position], plan)
  }

  if backtest(changes, tail_probability, plan) returns tested
      and compare(changes[first..step], plan.candidates) returns compared {
    past = changes[..step]
    prove position < tested.limits.size and tested.limits[position].step == step
    choice = plain_backtest.Choice {
      fit: compared.ranking[0].fit,
      first_seen: first,
      failed_refit: none,
    }

    prove plain_backtest.fresh_choice(past, plan) returns fresh and identical(choice, fresh)
    prove choice_after(past, plan) returns chosen and identical(choice, chosen)
    plain_backtest.is_the_fits_own(
      choice,
      choice.fit,
      past,
      tested.limits[position],
      tail_probability,
      plan,
    )
  }
}

// The fit that a backtest is using for a period can be carried through the changes since it was
// fitted, and the period's limit and shortfall are exactly those that it then gives.
pub proof fn each_limit_is_the_carried_fits(
  changes: [F64],
  position: Size,
  tail_probability: TailProbability,
  plan: Plan,
) {
  spec step = plan.warm_up + position * plan.period

  require step + plan.period <= changes.size

  claim if backtest(changes, tail_probability, plan) succeeds
      and choice_after(changes[..step], plan) returns choice {
    0 <= choice.first_carried() <= step
      and choice.fit.carried_through(changes[choice.first_carried()..step]) succeeds
  }

  claim if backtest(changes, tail_probability, plan) returns tested
      and choice_after(changes[..step], plan) returns choice
      and choice.fit.carried_through(changes[choice.first_carried()..step]) returns carried
      and carried.period_limits(tail_probability, plan.period) returns own {
    plain_backtest.is_side_of(own, tested.limits[position], plan)
  }

  past = changes[..step]
  if backtest(changes, tail_probability, plan) returns tested
      and choice_after(past, plan) returns choice {
    prove position < tested.limits.size and tested.limits[position].step == step
    prove choice.has_lasted(past)
    seen = past[choice.first_seen..]
    count = choice.first_carried() - choice.first_seen
    plain_carry.every_step_follows(choice.fit, seen, count)
    if choice.fit.carried_through(seen[count..]) returns carried {
      limit = tested.limits[position]
      plain_backtest.is_the_fits_own(choice, carried, past, limit, tail_probability, plan)
    }
  }
}
