// The ceiling on a model's standard deviation, which keeps one wild change from sending a limit
// beyond all reason.
import ./recurrence { Course, ExpectedVariance, Variance }

// The standard deviation is at most three times the greatest distance from the mean of any change
// that was seen.
pub spec fn is_under_ceiling(variance: Variance, mean: F64, seen: [F64]) -> Bool {
  any change in seen { variance.sqrt() <= 3.0 * (change - mean).abs() }
}

pub spec fn keeps_under_ceiling(course: Course, mean: F64, seen: [F64]) -> Bool {
  is_under_ceiling(course.next_variance, mean, seen)
    and every step in course.steps { is_under_ceiling(step.variance, mean, seen) }
}

pub data Ceiling { mean: F64, greatest_distance: F64 }

pub fn Ceiling.new(mean: F64, seen: [F64]) -> Ceiling {
  claim result.comes_from(mean, seen)

  var ceiling = Ceiling { mean, greatest_distance: 0.0 }
  for change in seen { ceiling = ceiling.after(change) }
  ceiling
}

// The ceiling once one more change has been seen.
pub fn Ceiling.after(self, change: F64) -> Ceiling {
  distance = (change - @mean).abs()
  if distance > @greatest_distance { Ceiling { ..self, greatest_distance: distance } } else { self }
}

pub fn Ceiling.allows(self, variance: ExpectedVariance) -> Bool {
  variance.sqrt() <= 3.0 * @greatest_distance
}

// Whether a model's own forecast is over the ceiling, or beyond a float.
pub fn Ceiling.cuts(self, own: ExpectedVariance) -> Bool { not own.is_finite() or not @allows(own) }

// The float that's nearest to the ceiling's square, or the largest that there is. Futures are cut
// to this. Their variances are never reported, so it doesn't matter if it's a last bit too high.
pub fn Ceiling.nearest_square(self) -> Variance {
  min((3.0 * @greatest_distance).powi(2), F64.max_value())
}

// What a forecast is cut to. That's reported, so it mustn't be over the ceiling at all. It's the
// nearest square too, unless that's so tiny (under about 1e-308) that it has lost digits and been
// rounded to over the ceiling. Then it's rounded down.
pub fn Ceiling.cut_variance(self) -> Variance {
  claim result == @plain_cut_variance()

  square = @nearest_square()
  if @allows(square) { square } else { square.nextafter(0.0) }
}

pub spec fn Ceiling.plain_cut_variance(self) -> F64 {
  deviation = 3.0 * @greatest_distance
  nearest = min(deviation * deviation, F64.max_value())
  if nearest.sqrt() <= deviation { nearest } else { nearest.nextafter(0.0) }
}

pub fn Ceiling.allows_all(self, course: Course, seen: ProofOnly<List<F64>>) -> Bool {
  proved require @comes_from(@mean, seen)

  claim result == keeps_under_ceiling(course, @mean, seen)

  proof allows_just_what_is_under_it(self, @mean, seen, course.next_variance)

  @allows(course.next_variance) and course.steps.all(step => @allows(step.variance))
}

// It has the greatest distance of these changes, so it allows just what they do.
pub spec fn Ceiling.comes_from(self, mean: F64, seen: [F64]) -> Bool {
  identical(@mean, mean)
    and @greatest_distance >= 0.0
    and (every change in seen { not ((change - mean).abs() > @greatest_distance) })
    and (identical(@greatest_distance, 0.0)
      or any change in seen { identical(@greatest_distance, (change - mean).abs()) })
}

pub proof fn allows_just_what_is_under_it(
  ceiling: Ceiling,
  mean: F64,
  seen: [F64],
  variance: Variance,
) {
  require ceiling.comes_from(mean, seen)

  claim ceiling.allows(variance) == is_under_ceiling(variance, mean, seen)
}
