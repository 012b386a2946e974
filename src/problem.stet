// Why the package couldn't give an answer.

pub type Problem =
  | not_finite(Int)       // The change at this position is NaN or infinite.
  | too_few_changes(Int)  // At least this many are needed.
  | no_variation
  | collapsed
  | no_convergence
  | out_of_range
  | over_ceiling
  // This many of the changes that a Student's t model was fitted to are outside its own 1% limits.
  | too_many_outside(outside: Size, fitted: Size)
  | too_rare_for_period  // The tail probability is under 0.001, and the period is over 1.
  // A backtest's `step` got no limit, as the changes from `first` to `last` had this problem.
  | unfitted_window(step: Size, first: Size, last: Size, problem: Problem)
  // A carry can't get past the change at this position among the new ones.
  | uncarried_change(position: Size, overrun: Overrun)

// Where a new change sent the next variance. Out of range is too large or too small for an F64.
pub type Overrun = over_ceiling | out_of_range

pub Problem is Shown {
  fn text(self) -> Text {
    match self {
      :not_finite(at) => "the change at position {at} isn't a finite number"
      :too_few_changes(needed) => "at least {needed} changes are needed"
      :no_variation => "all of the changes are the same"
      :collapsed => "the fitted variance collapsed toward 0, as it can when many changes are equal"
      :no_convergence => "the search for the most likely parameters didn't settle"
      :out_of_range => "a variance is too large or too small for a 64-bit float"
      :over_ceiling =>
        "a fitted standard deviation is more than three times any change's distance from the mean"
      :too_many_outside(outside, fitted) =>
        "{outside} of the {fitted} changes lie outside the fit's own 1% limits, which is too many, "
          + "as can happen when most changes are nearly equal"
      :too_rare_for_period => "for a period over 1, the tail probability must be at least 0.001, "
        + "because too few simulated futures pass a rarer limit to estimate it"
      :unfitted_window(step, first, last, problem) =>
        "step {step} got no limit, because the window from step {first} to step {last} "
          + "can't be fitted: {problem}"
      :uncarried_change(at, :over_ceiling) =>
        "the change at position {at} sends the variance over the ceiling"
      :uncarried_change(at, :out_of_range) =>
        "the change at position {at} sends the variance out of range"
    }
  }
}

pub fn check_finite(changes: [F64]) fails Problem {
  if changes.find_where(change => not change.is_finite()) is some(at) { fail :not_finite(at) }
}
