// Fits a model to a series. Each thing that a fit can then do is in a part of its own.
part carrying, fading, forecasting

import ./ceiling { Ceiling, allows_just_what_is_under_it, is_under_ceiling, keeps_under_ceiling }
import ./thin { check_changes_outside }
import ./distribution { Tail, TailProbability }
import ./estimate { Sample }
import ./floor { Floor }
import ./futures { Futures, Period }
import ./likelihood
import ./model { Model }
import ./outlook { ignores_surprises, shocks_fade }
import ./periods { PeriodLimits, check_tail }
import ./plain_carry { after_each, is_same_fit }
import ./problem { Overrun, Problem, check_finite }
import ./recurrence { Course, ExpectedVariance, Parameters, Variance }
import ./textbook

// A model that's been fitted to a series, and perhaps carried through the changes since.
pub type Fit {
  pub readonly model: Model,
  pub readonly parameters: Parameters,
  pub readonly log_likelihood: F64,

  // The variance at each step, as the recurrence gave it before it saw that step's change.
  pub readonly variances: List<Variance>,

  internal fitted_count: Size,  // The changes that it was fitted to, and not carried through.
  internal ending: Course,
  internal ceiling: Ceiling,
  internal floor: Floor,
}

pub fn fit(changes: [F64], model: Model) -> Fit fails Problem {
  claim if succeeds {
    result.model == model and result.variances.size == result.fitted_count == changes.size
  }

  claim if succeeds { model.allows(result.parameters) }
  claim if succeeds { result.follows_its_recurrence(changes) }
  claim if succeeds { result.has_its_likelihood(changes) }
  claim if succeeds { result.stays_under_ceiling(changes) }
  claim if succeeds { identical(result.floor, Sample.new(changes).floor) }

  // Heavy tails haven't shrunk onto some of the changes, and left the rest outside their limits.
  claim if succeeds and model.tails is :student_t {
    deviations = result.parameters.distribution.critical_value(0.01)
    outside = textbook.count_outside(
      changes, result.parameters.mean, result.variances, deviations, changes.size,
    )
    not textbook.is_too_many(outside, changes.size)
  }

  // What can't be fitted is refused, with the reason.
  spec needed = model.parameter_count() + 1

  claim if any change in changes { not change.is_finite() } { fails }
  claim if changes.size < needed { fails :too_few_changes(needed) }
  claim if changes.size >= needed
      and changes.find_where(change => not change.is_finite()) is some(at) {
    fails :not_finite(at)
  }

  claim if changes.size >= needed
      and every change in changes { change.is_finite() and change == changes[0] } {
    fails :no_variation
  }

  // Nor is a series blamed for its length or its numbers when they aren't at fault.
  claim if fails :too_few_changes(_) { changes.size < needed }
  claim if fails :not_finite(_) {
    any change in changes { not change.is_finite() }
  }

  // The parameters are the search's best. If they're refused for the ceiling, they do go over it.
  claim if succeeds {
    identical(result.parameters, Sample.new(changes).most_likely(model))
  }

  claim if fails :over_ceiling {
    most_likely_run(changes, model) is some((parameters, course))
      and not keeps_under_ceiling(course, parameters.mean, changes)
  }

  // Only Student's t is refused for its limits, and only if it does leave too many outside them.
  claim if fails :too_many_outside(outside, fitted) {
    model.tails is :student_t and fitted == changes.size and textbook.is_too_many(outside, fitted)
  }

  claim if fails :too_many_outside(outside, _) {
    most_likely_run(changes, model) is some((parameters, course))
      and keeps_under_ceiling(course, parameters.mean, changes)
      and outside == textbook.count_outside(
        changes,
        parameters.mean,
        course.steps.map(step => step.variance),
        parameters.distribution.critical_value(0.01),
        changes.size,
      )
  }

  if changes.size <= model.parameter_count() { fail :too_few_changes(model.parameter_count() + 1) }
  sample = Sample.new(changes)
  parameters = sample.most_likely(model)
  first_variance = sample.first_variance() else fail :out_of_range
  course = parameters.run(changes, first_variance) else fail :out_of_range
  log_likelihood = likelihood.log_likelihood(parameters.distribution, course.steps)
  if not log_likelihood.is_finite() { fail :out_of_range }
  variances = course.steps.map(step => step.variance)
  ceiling = Ceiling.new(parameters.mean, changes)
  if not ceiling.allows_all(course, proof_only(changes)) { fail :over_ceiling }
  if model.tails is :student_t { check_changes_outside(changes, parameters, variances) }

  // The floor is at most half of the changes' range, and some change is that far from any mean.
  floor = sample.floor
  if not ceiling.allows(floor.variance) { panic("the floor is over the ceiling") }
  Fit {
    model,
    parameters,
    log_likelihood,
    variances,
    fitted_count: changes.size,
    ending: course.last(model.lags),
    ceiling,
    floor,
  }
}

// The parameters that the search finds, and their course through the changes, before either is
// judged.
spec fn most_likely_run(changes: [F64], model: Model) -> (Parameters, Course)? {
  if Sample.new(changes) returns sample
      and sample.most_likely(model) returns parameters
      and sample.first_variance() is some(first)
      and parameters.run(changes, first) is some(course) {
    return (parameters, course)
  }

  none
}

// Each variance is the recurrence's for the changes before its step, and so is the next step's.
internal spec fn Fit.follows_its_recurrence(self, changes: [F64]) -> Bool {
  first = @variances.first() else return false
  steps = textbook.steps_through(@parameters, first, changes) else return false
  @variances.size == changes.size
    and identical(@ending.steps, steps[max(steps.size - @model.lags, 0)..])
    and textbook.variance_after(@parameters, first, changes) == @ending.next_variance
    and every i, variance in @variances {
      textbook.variance_after(@parameters, first, changes[..i]) == variance
    }
}

// The log-likelihood is that of these changes, at the fitted parameters and variances.
spec fn Fit.has_its_likelihood(self, changes: [F64]) -> Bool {
  first = @variances.first() else return false
  steps = textbook.steps_through(@parameters, first, changes) else return false
  @log_likelihood.is_finite()
    and @log_likelihood == textbook.log_likelihood(@parameters.distribution, steps, steps.size)
}

// Each fitted variance is under the ceiling, and so are the next step's and the floor.
internal spec fn Fit.stays_under_ceiling(self, changes: [F64]) -> Bool {
  @ceiling.comes_from(@parameters.mean, changes)
    and is_under_ceiling(@ending.next_variance, @parameters.mean, changes)
    and is_under_ceiling(@floor.variance, @parameters.mean, changes)
    and every variance in @variances { is_under_ceiling(variance, @parameters.mean, changes) }
}

// This is for proofs outside this folder, which can't name a fit's ceiling.
pub proof fn has_the_ceiling_of(changes: [F64], fitted: Fit, variance: Variance) {
  require fitted.stays_under_ceiling(changes)

  claim fitted.ceiling.allows(variance)
    == is_under_ceiling(variance, fitted.parameters.mean, changes)

  allows_just_what_is_under_it(fitted.ceiling, fitted.parameters.mean, changes, variance)
}
