// The ceiling on a model's standard deviation, which keeps one wild change from sending a limit
// beyond all reason.
import ./recurrence { Variance }

// The standard deviation is at most three times the greatest distance from the mean of any change
// that was seen.
pub spec fn is_under_ceiling(variance: Variance, mean: F64, seen: [F64]) -> Bool {
  any change in seen { variance.sqrt() <= 3.0 * (change - mean).abs() }
}
