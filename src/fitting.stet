// A model that's been fitted to a series, and perhaps carried through the changes since.
import ./ceiling { Ceiling, allows_just_what_is_under_it, is_under_ceiling, keeps_under_ceiling }
import ./coverage { check_coverage }
import ./distribution { Excess, TailProbability }
import ./estimate { Sample }
import ./floor { Floor }
import ./futures { Futures, Period }
import ./likelihood
import ./model { Model }
import ./outlook { ignores_surprises, shocks_fade }
import ./periods { PeriodLimits, check_tail }
import ./plain_carry { after_each, is_same_fit }
import ./problem { Overrun, Problem, check_finite }
import ./recurrence { Course, ExpectedVariance, Parameters, Variance }
import ./textbook

pub type Fit {
  pub readonly model: Model,
  pub readonly parameters: Parameters,
  pub readonly log_likelihood: F64,

  // The variance at each step, as the recurrence gave it before it saw that step's change.
  pub readonly variances: List<Variance>,

  internal fitted_count: Size,  // The changes that it was fitted to, and not carried through.
  internal ending: Course,
  internal ceiling: Ceiling,
  internal floor: Floor,
}

pub fn fit(changes: [F64], model: Model) -> Fit fails Problem {
  claim if succeeds {
    result.model == model and result.variances.size == result.fitted_count == changes.size
  }

  claim if succeeds { model.allows(result.parameters) }
  claim if succeeds { result.follows_its_recurrence(changes) }
  claim if succeeds { result.has_its_likelihood(changes) }
  claim if succeeds { result.stays_under_ceiling(changes) }
  claim if succeeds { identical(result.floor, Sample.new(changes).floor) }

  // Heavy tails haven't shrunk onto some of the changes, and left the rest outside their limits.
  claim if succeeds and model.tails is :student_t {
    deviations = result.parameters.distribution.critical_value(0.01)
    outside = textbook.count_outside(
      changes, result.parameters.mean, result.variances, deviations, changes.size,
    )
    not textbook.is_too_many(outside, changes.size)
  }

  // What can't be fitted is refused, with the reason.
  spec needed = model.parameter_count() + 1

  claim if any change in changes { not change.is_finite() } { fails }
  claim if changes.size < needed { fails :too_few_changes(needed) }
  claim if changes.size >= needed
      and changes.find_where(change => not change.is_finite()) is some(at) {
    fails :not_finite(at)
  }

  claim if changes.size >= needed
      and every change in changes { change.is_finite() and change == changes[0] } {
    fails :no_variation
  }

  // Nor is a series blamed for its length or its numbers when they aren't at fault.
  claim if fails :too_few_changes(_) { changes.size < needed }
  claim if fails :not_finite(_) {
    any change in changes { not change.is_finite() }
  }

  // The parameters are the search's best. If they're refused for the ceiling, they do go over it.
  claim if succeeds {
    identical(result.parameters, Sample.new(changes).most_likely(model))
  }

  claim if fails :over_ceiling { goes_over_ceiling(changes, model) }

  // Only Student's t is refused for its limits, and only if it does leave too many outside them.
  claim if fails :too_many_outside(outside, fitted) {
    model.tails is :student_t and fitted == changes.size and textbook.is_too_many(outside, fitted)
  }

  claim if fails :too_many_outside(outside, _)
      and Sample.new(changes) returns sample
      and sample.most_likely(model) returns parameters {
    deviations = parameters.distribution.critical_value(0.01)
    sample.first_variance() is some(first)
      and parameters.run(changes, first) is some(course)
      and keeps_under_ceiling(course, parameters.mean, changes)
      and outside == textbook.count_outside(
        changes,
        parameters.mean,
        course.steps.map(step => step.variance),
        deviations,
        changes.size,
      )
  }

  if changes.size <= model.parameter_count() { fail :too_few_changes(model.parameter_count() + 1) }
  sample = Sample.new(changes)
  parameters = sample.most_likely(model)
  first_variance = sample.first_variance() else fail :out_of_range
  course = parameters.run(changes, first_variance) else fail :out_of_range
  log_likelihood = likelihood.log_likelihood(parameters.distribution, course.steps)
  if not log_likelihood.is_finite() { fail :out_of_range }
  variances = course.steps.map(step => step.variance)
  ceiling = Ceiling.new(parameters.mean, changes)
  if not ceiling.allows_all(course, proof_only(changes)) { fail :over_ceiling }
  if model.tails is :student_t { check_coverage(changes, parameters, variances) }

  // The floor is at most half of the changes' range, and some change is that far from any mean.
  floor = sample.floor
  if not ceiling.allows(floor.variance) { panic("the floor is over the ceiling") }
  Fit {
    model,
    parameters,
    log_likelihood,
    variances,
    fitted_count: changes.size,
    ending: course.last(model.lags),
    ceiling,
    floor,
  }
}

// Each variance is the recurrence's for the changes before its step, and so is the next step's.
internal spec fn Fit.follows_its_recurrence(self, changes: [F64]) -> Bool {
  first = @variances.first() else return false
  steps = textbook.steps_through(@parameters, first, changes) else return false
  @variances.size == changes.size
    and identical(@ending.steps, steps[max(steps.size - @model.lags, 0)..])
    and textbook.variance_after(@parameters, first, changes) == @ending.next_variance
    and every i, variance in @variances {
      textbook.variance_after(@parameters, first, changes[..i]) == variance
    }
}

// The log-likelihood is that of these changes, at the fitted parameters and variances.
spec fn Fit.has_its_likelihood(self, changes: [F64]) -> Bool {
  first = @variances.first() else return false
  steps = textbook.steps_through(@parameters, first, changes) else return false
  @log_likelihood.is_finite()
    and @log_likelihood == textbook.log_likelihood(@parameters.distribution, steps, steps.size)
}

// Each fitted variance is under the ceiling, and so are the next step's and the floor.
internal spec fn Fit.stays_under_ceiling(self, changes: [F64]) -> Bool {
  @ceiling.comes_from(@parameters.mean, changes)
    and is_under_ceiling(@ending.next_variance, @parameters.mean, changes)
    and is_under_ceiling(@floor.variance, @parameters.mean, changes)
    and every variance in @variances { is_under_ceiling(variance, @parameters.mean, changes) }
}

// This is for proofs outside this folder, which can't name a fit's ceiling.
pub proof fn has_the_ceiling_of(changes: [F64], fitted: Fit, variance: Variance) {
  require fitted.stays_under_ceiling(changes)

  claim fitted.ceiling.allows(variance)
    == is_under_ceiling(variance, fitted.parameters.mean, changes)

  allows_just_what_is_under_it(fitted.ceiling, fitted.parameters.mean, changes, variance)
}

spec fn goes_over_ceiling(changes: [F64], model: Model) -> Bool {
  Sample.new(changes) returns sample
    and sample.most_likely(model) returns parameters
    and sample.first_variance() is some(first)
    and parameters.run(changes, first) is some(course)
    and not keeps_under_ceiling(course, parameters.mean, changes)
}

// This fit, with its recurrence run on through the changes that have come since, oldest first.
// Nothing is refitted, so it fails at the first that sends the variance out of range or over the
// ceiling.
pub fn Fit.carried_through(self, changes: [F64]) -> Fit fails Problem {
  claim if succeeds {
    is_same_fit(result, self) and result.variances.size == @variances.size + changes.size
  }

  claim if changes.is_empty() { succeeds and identical(result, self) }
  claim if changes.find_where(change => not change.is_finite()) is some(at) {
    fails :not_finite(at)
  }

  claim if succeeds {
    after_each(self, changes) returns plain and identical(result, plain)
  }

  claim if fails problem and changes.all(change => change.is_finite()) {
    after_each(self, changes) fails refusal
      and problem is :uncarried_change(position, overrun)
      and position == refusal.position
      and overrun == refusal.overrun
  }

  check_finite(changes)
  var carried = copy self
  for at, change in changes {
    invariant after_each(self, changes[..at]) returns plain and identical(carried, plain)

    carried = carried.after(change) catch overrun { fail :uncarried_change(at, overrun) }
  }

  carried
}

// The ceiling is checked at each step, so it makes no difference how the changes are split up.
internal fn Fit.after(take self, change: F64) -> Fit fails Overrun {
  course = @parameters.carry_on(@ending, change) else fail :out_of_range
  @ceiling = @ceiling.after(change)
  if not @ceiling.allows(course.next_variance) { fail :over_ceiling }
  @variances.push(@ending.next_variance)
  @ending = course.last(@model.lags)
  self
}

// How much of a shock is passed on to later variances. Shocks fade only if this is less than 1.
pub fn Fit.persistence(self) -> F64 {
  claim (result < 1.0) == shocks_fade(@parameters)
  claim identical(result, outlook.textbook_persistence(@parameters, @parameters.responses))

  outlook.persistence(@parameters)
}

// The steps that it takes for half of a shock to fade, or none if shocks never fade. It's 0 if
// the fit ignores surprises.
pub fn Fit.half_life(self) -> F64? {
  claim (result is not none) == (shocks_fade(@parameters) or ignores_surprises(@parameters))
  claim if ignores_surprises(@parameters) { result == 0.0 }
  claim identical(result, outlook.half_life(@parameters))

  outlook.half_life(@parameters)
}

// The variance that forecasts settle at. It's none if shocks never fade, or if it's under the floor
// or over the ceiling, since the series has then shown nothing like it.
pub fn Fit.long_run_variance(self) -> Variance? {
  claim if not shocks_fade(@parameters) { result is none }
  claim if result is not none { identical(result, outlook.long_run_variance(@parameters)) }
  claim if outlook.long_run_variance(@parameters) is some(own) {
    (result is not none) == (@floor.allows(own) and @ceiling.allows(own))
  }

  variance = try outlook.long_run_variance(@parameters)
  if @floor.allows(variance) and @ceiling.allows(variance) { variance } else { none }
}

// What's expected of the change at one future step. It falls below `lower` with the tail
// probability, and rises above `upper` with the same.
pub data Forecast {
  variance: Variance,
  lower: F64,
  upper: F64,
  lower_shortfall: F64,  // The mean change, given that it's below `lower`.
  upper_shortfall: F64,
  is_raised: Bool,  // The model's own variance was under the floor, so this is the floor's.
  // The model's own was over the ceiling or beyond a float, so this is the ceiling's.
  is_cut: Bool,
}

// `own` is the model's variance. `critical_value` is how many standard deviations the limits are
// from the mean, and `mean_excess` is how many more the shortfalls are.
internal fn Forecast.new(
  mean: F64,
  own: ExpectedVariance,
  floor: Floor,
  ceiling: Ceiling,
  critical_value: F64,
  mean_excess: Excess,
) -> Forecast {
  claim not (result.lower_shortfall > result.lower or result.upper_shortfall < result.upper)

  is_cut = ceiling.cuts(own)
  is_raised = not is_cut and not floor.allows(own)
  variance: Variance = if is_cut {
    ceiling.cut_variance()
  } else if is_raised {
    floor.variance
  } else {
    own
  }

  // This holds because a fit's floor is under its ceiling, but the prover can't follow the
  // rounding.
  if is_cut and not (floor.allows(variance) and ceiling.allows(variance)) {
    panic("a cut forecast isn't from the floor to the ceiling")
  }

  reach = critical_value * variance.sqrt()
  excess = mean_excess * variance.sqrt()
  Forecast {
    variance,
    lower: mean - reach,
    upper: mean + reach,
    lower_shortfall: mean - reach - excess,
    upper_shortfall: mean + reach + excess,
    is_raised,
    is_cut,
  }
}

// This is what's reported of a model's `own` variance. It's cut just when that's beyond a float or
// its standard deviation is over the ceiling, and otherwise it's raised just when it's under the
// floor.
pub spec fn is_report_of(
  forecast: Forecast,
  own: ExpectedVariance,
  floor: Floor,
  ceiling: Ceiling,
) -> Bool {
  if own.is_finite() and own.sqrt() <= 3.0 * ceiling.greatest_distance {
    not forecast.is_cut and floor.reports(own, forecast.variance, forecast.is_raised)
  } else {
    forecast.is_cut
      and not forecast.is_raised
      and ceiling.cut_variance() returns _
      and forecast.variance == ceiling.cut_variance()
  }
}

// The limits for a period that's just this step.
internal fn Forecast.limits(self) -> PeriodLimits {
  PeriodLimits {
    lower: @lower,
    upper: @upper,
    lower_shortfall: @lower_shortfall,
    upper_shortfall: @upper_shortfall,
  }
}

// The limits are the tail's critical number of standard deviations below and above the mean.
pub spec fn Forecast.has_its_limits(
  self,
  parameters: Parameters,
  tail_probability: TailProbability,
) -> Bool {
  deviations = parameters.distribution.critical_value(tail_probability)
  identical(@lower, parameters.mean - deviations * @variance.sqrt())
    and identical(@upper, parameters.mean + deviations * @variance.sqrt())
}

// The shortfalls are the tail's mean excess past the limits, at the variance that's reported.
pub spec fn Forecast.has_its_shortfalls(
  self,
  parameters: Parameters,
  tail_probability: TailProbability,
) -> Bool {
  deviations = parameters.distribution.mean_excess(tail_probability)
  identical(@lower_shortfall, @lower - deviations * @variance.sqrt())
    and identical(@upper_shortfall, @upper + deviations * @variance.sqrt())
}

// A forecast for each of the next `horizon` steps. After the first, the limits are approximate,
// since they treat the expected variance as if it were certain.
pub fn Fit.forecast(self, tail_probability: TailProbability, horizon: Size = 1) -> List<Forecast>
    fails Problem {
  claim if succeeds { result.size == horizon }

  // No variance is too large or too small to be forecast.
  claim if fails {
    any ahead in 1..horizon {
      textbook.expected_variance(@parameters, @ending.steps, @ending.next_variance, ahead) is none
    }
  }

  claim if succeeds and horizon > 0 {
    is_report_of(result[0], @ending.next_variance, @floor, @ceiling)
  }

  claim if succeeds {
    every ahead, forecast in result {
      textbook.expected_variance(@parameters, @ending.steps, @ending.next_variance, ahead)
          is some(own)
        and is_report_of(forecast, own, @floor, @ceiling)
    }
  }

  claim if succeeds {
    every forecast in result { @floor.allows(forecast.variance) }
  }

  claim if succeeds and @ceiling.allows(@floor.variance) {
    every forecast in result { @ceiling.allows(forecast.variance) }
  }

  claim if succeeds {
    every forecast in result { forecast.has_its_limits(@parameters, tail_probability) }
  }

  claim if succeeds {
    every forecast in result { forecast.has_its_shortfalls(@parameters, tail_probability) }
  }

  variances = outlook.expected_variances(@parameters, @ending, horizon) else fail :out_of_range
  critical_value = @parameters.distribution.critical_value(tail_probability)
  mean_excess = @parameters.distribution.mean_excess(tail_probability)
  variances.map(
    own => Forecast.new(@parameters.mean, own, @floor, @ceiling, critical_value, mean_excess)
  )
}

// The limits and shortfalls of the total of the next `period` steps. For more than one step they're
// estimates, from the model's possible futures.
pub fn Fit.period_limits(self, tail_probability: TailProbability, period: Period) -> PeriodLimits
    fails Problem {
  claim fails == (period > 1 and tail_probability < 0.001)
  claim if fails problem { problem is :too_rare_for_period }
  claim if succeeds and period == 1 and @forecast(tail_probability) returns forecasts {
    identical(result.lower, forecasts[0].lower)
      and identical(result.upper, forecasts[0].upper)
      and identical(result.lower_shortfall, forecasts[0].lower_shortfall)
      and identical(result.upper_shortfall, forecasts[0].upper_shortfall)
  }

  check_tail(tail_probability, period)
  if period == 1 { return @forecast(tail_probability)[0].limits() }
  periods.estimate(Futures.new(@parameters, @ending, @ceiling, @floor, period), tail_probability)
}
