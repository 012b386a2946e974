// Carries a fit through the changes that have come since it was fitted.
part of fitting

// This fit, with its recurrence run on through the changes that have come since, oldest first.
// Nothing is refitted, so it fails at the first that sends the variance out of range or over the
// ceiling.
pub fn Fit.carried_through(self, changes: [F64]) -> Fit fails Problem {
  claim if succeeds {
    is_same_fit(result, self) and result.variances.size == @variances.size + changes.size
  }

  claim if changes.is_empty() { succeeds and identical(result, self) }
  claim if changes.find_where(change => not change.is_finite()) is some(at) {
    fails :not_finite(at)
  }

  claim if succeeds {
    after_each(self, changes) returns plain and identical(result, plain)
  }

  claim if fails problem and changes.all(change => change.is_finite()) {
    after_each(self, changes) fails refusal
      and problem is :uncarried_change(position, overrun)
      and position == refusal.position
      and overrun == refusal.overrun
  }

  check_finite(changes)
  var carried = copy self
  for at, change in changes {
    invariant after_each(self, changes[..at]) returns plain and identical(carried, plain)

    carried = carried.carried_through_one(change) catch overrun {
      fail :uncarried_change(at, overrun)
    }
  }

  carried
}

// The ceiling is checked at each step, so it makes no difference how the changes are split up.
internal fn Fit.carried_through_one(take self, change: F64) -> Fit fails Overrun {
  course = @parameters.carry_on(@ending, change) else fail :out_of_range
  @ceiling = @ceiling.after(change)
  if not @ceiling.allows(course.next_variance) { fail :over_ceiling }
  @variances.push(@ending.next_variance)
  @ending = course.last(@model.lags)
  self
}
