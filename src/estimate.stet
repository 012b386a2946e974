// Finds a model's most likely parameters.
import math
import ./floor { Floor }
import ./likelihood
import ./minimize { Bounds, Point, minimize, settled_gain }
import ./model { Model, gradient, is_fair_guess }
import ./problem { Problem, check_finite }
import ./recurrence { Parameters, Variance }

// Changes in standard units, in which a typical one is about 1 in size. The search then behaves the
// same whether they came as fractions, percentages or dollars.
pub type Sample {
  center: F64,
  unit: Variance,
  values: List<F64>,
  opening: Variance,
  pub readonly floor: Floor,  // In the changes' own units.
}

// A normal distribution's median distance from its mean, in standard deviations.
const median_distance = 0.6745

pub fn Sample.new(changes: [F64]) -> Sample fails Problem {
  claim if every change in changes { change.is_finite() and change == changes[0] } {
    fails :no_variation
  }

  check_finite(changes)

  // Medians keep one wild change from setting the scale for all the rest.
  center = median(changes) else fail :no_variation
  rounding = rounding_error(changes) else fail :no_variation
  distances = changes.map(change => (change - center).abs()).filter(distance => distance > rounding)

  // This step spares the prover a long search.
  prove if every change in changes { change.is_finite() and change == changes[0] } {
    distances.is_empty()
  }

  typical_distance = median(distances) else fail :no_variation
  scale = typical_distance / median_distance
  unit = Variance.of(scale * scale) else fail :out_of_range
  values = changes.map(change => (change - center) / scale)
  opening = opening_variance(values) else fail :out_of_range
  Sample { center, unit, values, opening, floor: Floor.new(typical_distance / 2.0) }
}

// How far apart equal changes may be. Subtracting prices leaves them different in their last
// digits, and if that were taken for a typical distance, no variance would seem to have collapsed.
// It's a billionth of a large change, leaving out the largest one in twenty, which may be wild.
fn rounding_error(changes: [F64]) -> F64? {
  claim if result is some(error) { not (error < 0.0) }

  by_size = changes.sorted_by(change => change.abs())
  large = try by_size.get((changes.size - 1) * 19 / 20)
  1e-9 * large.abs()
}

fn median(values: [F64]) -> F64? {
  claim if result is some(middle)
      and every value in values { value.is_finite() and value == values[0] } {
    middle == values[0]
  }

  claim (result is none) == values.is_empty()

  sorted = values.sorted()
  high = try sorted.get(sorted.size / 2)
  low = sorted[(sorted.size - 1) / 2]
  low + (high / 2.0 - low / 2.0)
}

// A series may begin in a calm spell or a storm, so its first variance is an average of its first
// squares, in which each counts for less than the one before.
fn opening_variance(values: [F64]) -> Variance? {
  var variance = 1.0
  for value in reverse values.first_items(200) { variance = 0.94 * variance + 0.06 * value * value }
  Variance.of(variance)
}

// The variance that a recurrence starts from, in the changes' own units.
pub fn Sample.first_variance(self) -> Variance? { Variance.of(@opening * @unit) }

// The likelihood often has more than one peak, so the search starts from each of these pairs of
// alpha and beta.
const guesses = [(0.08, 0.88), (0.01, 0.988), (0.15, 0.15), (0.5, 0.45)]

// If many changes are equal, the likelihood can rise without limit as the variance shrinks onto
// them. A variance this far below a typical one is taken for that.
const collapsed_variance = 1e-10

// Returns parameters in the changes' own units.
pub fn Sample.most_likely(self, model: Model) -> Parameters fails Problem {
  claim if succeeds { model.allows(result) }
  claim if fails problem { problem is :no_convergence | :out_of_range | :collapsed }

  var peaks = List<Point>(), problem = Problem.no_convergence
  for (alpha, beta) in guesses.first_items(
    if model.recurrence is :constant { 1 } else { guesses.size }
  ) {
    peaks.push(@climb(model, alpha, beta) catch reason {
      problem = reason
      continue
    })
  }

  best = peaks.min_by(peak => peak.value) else fail problem
  @in_own_units(model.parameters_at(best.position))
}

fn Sample.climb(self, model: Model, alpha: F64, beta: F64) -> Point fails Problem {
  proved require is_fair_guess(alpha, beta)

  claim if succeeds { model.may_reach(result.position) }
  claim if fails problem { problem is :no_convergence | :out_of_range | :collapsed }

  mean_square = math.dot(@values, @values) / F64(@values.size)
  starts =
    [1.0, mean_square].filter_map(variance => @evaluate(model, model.guess(alpha, beta, variance)))
  start = starts.min_by(point => point.value) else fail :out_of_range
  @peak_above(start, model)
}

const max_resumptions = 10

// A search can stall far from where it began, because a slope that matters looks flat in the units
// that suited its start. So a point only counts as a peak once a search in its own units can't
// improve on it.
fn Sample.peak_above(self, start: Point, model: Model) -> Point fails Problem {
  proved require model.may_reach(start.position)

  claim if succeeds { model.may_reach(result.position) }
  claim if fails problem { problem is :no_convergence | :out_of_range | :collapsed }

  var peak = @search(start, model, List.filled(start.position.size, 1.0)) else fail :no_convergence
  for _ in 0..max_resumptions {
    course = model.parameters_at(peak.position).run(@values, @opening) else fail :out_of_range
    if course.steps.any(step => step.variance < collapsed_variance) { fail :collapsed }

    // This is the harmonic mean, since a small move matters most to the calmest steps.
    variance = F64(course.steps.size) / course.steps.map(step => 1.0 / step.variance).sum()
    next = @resume(peak, model, variance) else fail :no_convergence
    if peak.value - next.value <= settled_gain { return peak }
    peak = next
  }

  fail :no_convergence
}

// Searches on from a point whose steps have about this variance.
fn Sample.resume(self, from: Point, model: Model, variance: F64) -> Point? {
  proved require model.may_reach(from.position)

  claim if result is some(point) { model.may_reach(point.position) }

  // The mean's unit is a standard deviation, and a weight that's more than 1 is its own unit.
  units = [variance.sqrt(), 1.0] + from.position[2..].map(weight => max(weight, 1.0))
  var point = @with_omega_lifted(from, model, variance)

  // One very steep weight can spoil every step, so first the mean and omega each move alone.
  for free in 0..2 {
    var bounds = point.position.map(x => Bounds { low: x, high: x })
    bounds[free] = Bounds {}
    point = try minimize(point, bounds, units, position => @evaluate(model, position))
  }

  @search(point, model, units)
}

// Where omega is searched by its logarithm, it has no slope left once it has sunk to nearly 0. This
// gives it back a small share of the variance, if that's more likely.
fn Sample.with_omega_lifted(self, point: Point, model: Model, variance: F64) -> Point {
  proved require model.may_reach(point.position)

  claim model.may_reach(result.position)

  if model.recurrence is :egarch { return point }
  var best = copy point, position = copy point.position
  for share in [1e-2, 1e-4, 1e-6] {
    position[1] = (share * variance).ln()
    if position[1] <= point.position[1] { break }
    if @evaluate(model, position) is some(lifted) and lifted.value < best.value { best = lifted }
  }

  best
}

fn Sample.search(self, start: Point, model: Model, units: [F64]) -> Point? {
  proved require model.may_reach(start.position)

  claim if result is some(peak) { model.may_reach(peak.position) }

  var bounds = model.bounds()
  peak = try minimize(start, bounds, units, position => @evaluate(model, position))
  if model.recurrence is not :egarch { return peak }

  // EGARCH's likelihood has a corner wherever the mean equals a change. A halt can make one so
  // sharp that no step which moves the mean is a gain, so the search goes on with the mean held
  // still.
  bounds[0] = Bounds { low: peak.position[0], high: peak.position[0] }
  minimize(peak, bounds, units, position => @evaluate(model, position))
}

// The function to minimize, which is minus the log-likelihood for each change.
fn Sample.evaluate(self, model: Model, position: [F64]) -> Point? {
  claim if result is some(point) {
    identical(point.position, position) and every x in position { x.is_finite() }
  }

  if not position.all(x => x.is_finite()) { return none }
  parameters = model.parameters_at(position)
  course = try parameters.run(@values, @opening)
  weight = -1.0 / F64(@values.size)
  value = weight * likelihood.log_likelihood(parameters.distribution, course.steps)
  slopes = gradient(parameters, likelihood.slopes(parameters, course.steps))
  if not (value.is_finite() and slopes.all(slope => slope.is_finite())) { return none }
  Point { position, value, gradient: slopes.map(slope => weight * slope) }
}

fn Sample.in_own_units(self, standard: Parameters) -> Parameters {
  omega = match standard.recurrence {
    :constant | :garch | :gjr => standard.omega * @unit
    :egarch => standard.omega + (1.0 - standard.beta) * @unit.ln()
  }

  Parameters { ..standard, mean: @center + standard.mean * @unit.sqrt(), omega }
}
