// Finds a local minimum of a function within bounds, by BFGS. A coordinate can come to rest exactly
// on its bound, which matters because a weight of exactly 0 or 1 is a common answer.
import math

pub data Bounds { low: F64 = -F64.infinity(), high: F64 = F64.infinity() }

// A position, with the function's value and gradient there.
pub data Point { position: List<F64>, value: F64, gradient: List<F64> }

// Each coordinate is a finite number between its bounds.
pub spec fn is_within(position: [F64], bounds: [Bounds]) -> Bool {
  position.size == bounds.size
    and every i, x in position { x.is_finite() and bounds[i].low <= x <= bounds[i].high }
}

// These suit a function whose value is about 1 in size, as each coordinate is in its own unit.
const negligible_gain = 1e-12
pub const settled_gain = 1e-9
const longest_first_try = 0.5

const max_descents = 10
const max_steps_in_a_descent = 200
const max_tries_on_a_line = 40

// `units` says how far each coordinate has to move to matter. `evaluate` returns none where the
// function has no value. The result is none if the search doesn't settle.
pub fn minimize(
  start: Point,
  bounds: [Bounds],
  units: [F64],
  evaluate: fn([F64]) -> Point?,
) -> Point? {
  require start.position.size == bounds.size, units.size == bounds.size

  claim if is_within(start.position, bounds) and result is some(found) {
    is_within(found.position, bounds)
  }

  // A descent can stall on a poor estimate of the curvature, so a point only counts as the minimum
  // once a fresh one can't improve on it.
  var best = copy start
  for _ in 0..max_descents {
    next = descend(best, bounds, units, evaluate)
    if best.value - next.value <= settled_gain { return next }
    best = next
  }

  none
}

fn descend(start: Point, bounds: [Bounds], units: [F64], evaluate: fn([F64]) -> Point?) -> Point {
  claim if is_within(start.position, bounds) { is_within(result.position, bounds) }

  var point = copy start, curvature = Curvature.new(units)
  for _ in 0..max_steps_in_a_descent {
    direction = downhill(point, bounds, curvature) else break
    if -math.dot(direction, point.gradient) <= negligible_gain { break }
    next = search_line(point, direction, bounds, units, evaluate) else break
    curvature.learn(minus(next.position, point.position), minus(next.gradient, point.gradient))
    point = next
  }

  point
}

// Newton's direction among the coordinates that their bounds leave free to move.
fn downhill(point: Point, bounds: [Bounds], curvature: Curvature) -> List<F64>? {
  var is_held = List.filled_by(bounds.size, i => {
    bounds[i].room(point.position[i], -point.gradient[i]) == 0.0
  })

  loop {
    decreases is_held.count(held => not held)

    direction = try curvature.newton_step(point.gradient, is_held)
    rooms = List.filled_by(bounds.size, i => bounds[i].room(point.position[i], direction[i]))
    blocked = rooms.find(0.0) else return direction
    is_held[blocked] = true
  }
}

// How many steps of this size it takes to reach a bound.
fn Bounds.room(self, from: F64, step: F64) -> F64 {
  if step == 0.0 { F64.infinity() } else { (@facing(step) - from) / step }
}

fn Bounds.facing(self, step: F64) -> F64 {
  if step > 0.0 { @high } else { @low }
}

// Looks for a step that meets the weak Wolfe conditions, or that ends at a bound. Unlike the strong
// conditions, those can be met where the function has a corner, as EGARCH's likelihood does.
fn search_line(
  from: Point,
  direction: [F64],
  bounds: [Bounds],
  units: [F64],
  evaluate: fn([F64]) -> Point?,
) -> Point? {
  claim if is_within(from.position, bounds) and result is some(found) {
    is_within(found.position, bounds)
  }

  slope = math.dot(direction, from.gradient)
  rooms = List.filled_by(bounds.size, i => bounds[i].room(from.position[i], direction[i]))
  longest = rooms.min() else F64.infinity()
  in_units = List.filled_by(units.size, i => direction[i] / units[i])
  var length = min(min(1.0, longest), longest_first_try / math.dot(in_units, in_units).sqrt())
  var too_short = 0.0, too_long = F64.infinity(), best: Point? = none
  for _ in 0..max_tries_on_a_line {
    position = List.filled_by(bounds.size, i => {
      if length >= rooms[i] { return bounds[i].facing(direction[i]) }
      (from.position[i] + length * direction[i]).clamp(bounds[i].low, bounds[i].high)
    })

    if evaluate(position) is some(point) and point.value <= from.value + 1e-4 * length * slope {
      if length >= longest or math.dot(direction, point.gradient) >= 0.9 * slope { return point }
      too_short = length
      best = point
    } else {
      too_long = length
    }

    length =
      min(longest, if too_long.is_finite() { (too_short + too_long) / 2.0 } else { 2.0 * length })
    if -slope * (too_long - too_short) <= negligible_gain { break }
  }

  best
}

fn minus(a: [F64], b: [F64]) -> List<F64> { List.filled_by(a.size, i => a[i] - b[i]) }

// An estimate of the matrix of second derivatives.
type Curvature { rows: List<List<F64>> }

// The first estimate is a bend of 1 along each coordinate, in its own unit.
fn Curvature.new(units: [F64]) -> Curvature {
  size = units.size
  rows = List.filled_by(size, i => List.filled_by(size, j => F64(Int(i == j)) / units[i].powi(2)))
  Curvature { rows }
}

// The BFGS update, for a step `moved` across which the gradient changed by `turned`.
fn Curvature.learn(edit self, moved: [F64], turned: [F64]) {
  expected = @rows.map(row => math.dot(row, moved))
  actual_bend = math.dot(moved, turned)
  expected_bend = math.dot(moved, expected)

  // Without both of these, the estimate would no longer be positive definite.
  if not (actual_bend > 0.0 and expected_bend > 0.0) { return }
  for i in 0..moved.size {
    for j in 0..moved.size {
      @rows[i][j] += turned[i] * turned[j] / actual_bend - expected[i] * expected[j] / expected_bend
    }
  }
}

// Solves for the step that would bring the gradient to 0 without moving a held coordinate. Returns
// none if rounding has left the estimate no longer positive definite.
fn Curvature.newton_step(self, gradient: [F64], is_held: [Bool]) -> List<F64>? {
  size = gradient.size
  var rows = copy @rows, step = gradient.map(slope => -slope)
  for pivot in 0..size {
    if is_held[pivot] { continue }
    if not (rows[pivot][pivot] > 0.0) { return none }
    for i in 0..size {
      if i == pivot { continue }
      factor = rows[i][pivot] / rows[pivot][pivot]
      for j in 0..size { rows[i][j] -= factor * rows[pivot][j] }
      step[i] -= factor * step[pivot]
    }
  }

  List.filled_by(size, i => if is_held[i] { 0.0 } else { step[i] / rows[i][i] })
}
