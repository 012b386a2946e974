// A model that's been fitted to a series.
import ./estimate { Sample }
import ./likelihood
import ./model { Model }
import ./problem { Problem }
import ./recurrence { Parameters, Variance }

pub type Fit {
  pub readonly model: Model,
  pub readonly parameters: Parameters,
  pub readonly log_likelihood: F64,

  // The variance at each step, as the recurrence gave it before it saw that step's change.
  pub readonly variances: List<Variance>,
}

pub fn fit(changes: [F64], model: Model) -> Fit fails Problem {
  claim if succeeds { result.variances.size == changes.size }

  if changes.size <= model.parameter_count() { fail :too_few_changes(model.parameter_count() + 1) }
  sample = Sample.new(changes)
  parameters = sample.most_likely(model)
  first_variance = sample.first_variance() else fail :out_of_range
  course = parameters.run(changes, first_variance) else fail :out_of_range
  log_likelihood = likelihood.log_likelihood(parameters.distribution, course.steps)
  if not log_likelihood.is_finite() { fail :out_of_range }
  Fit { model, parameters, log_likelihood, variances: course.steps.map(step => step.variance) }
}
