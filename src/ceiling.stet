// The ceiling on a model's standard deviation, which keeps one wild change from sending a limit
// beyond all reason.
import ./recurrence { Variance }

// The standard deviation is at most three times the greatest distance from the mean of any change
// that was seen.
pub spec fn is_under_ceiling(variance: Variance, mean: F64, seen: [F64]) -> Bool {
  any change in seen { variance.sqrt() <= 3.0 * (change - mean).abs() }
}

pub data Ceiling { mean: F64, greatest_distance: F64 }

pub fn Ceiling.new(mean: F64, seen: [F64]) -> Ceiling {
  claim result.comes_from(mean, seen)

  var ceiling = Ceiling { mean, greatest_distance: 0.0 }
  for change in seen { ceiling = ceiling.after(change) }
  ceiling
}

// The ceiling once one more change has been seen.
pub fn Ceiling.after(self, change: F64) -> Ceiling {
  distance = (change - @mean).abs()
  if distance > @greatest_distance { Ceiling { ..self, greatest_distance: distance } } else { self }
}

pub fn Ceiling.allows(self, variance: Variance) -> Bool {
  variance.sqrt() <= 3.0 * @greatest_distance
}

// It allows nothing that these changes don't.
pub spec fn Ceiling.comes_from(self, mean: F64, seen: [F64]) -> Bool {
  identical(@mean, mean)
    and (identical(@greatest_distance, 0.0)
      or any change in seen { identical(@greatest_distance, (change - mean).abs()) })
}
