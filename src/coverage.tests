const heavy = Parameters {
  recurrence: :constant,
  mean: 0.3,
  omega: 4.0,
  distribution: :student_t(5.0),
}

// Checks `size` changes, of which the first `count` are this one and the rest are the mean.
fn check(change: F64, count: Size, size: Size) {
  changes = List.filled_by(size, at => if at < count { change } else { heavy.mean })
  check_coverage(changes, heavy, List.filled(size, 4.0))
}

test "three changes may be outside, and so may 5%" {
  (size, allowed) = each((5, 3), (79, 3), (80, 4), (299, 14), (300, 15))
  change = each(-100.0, 100.0)
  expect check(change, allowed, size) succeeds
  expect check(change, allowed + 1, size) fails :too_many_outside(allowed + 1, size)
}

test "a change that's exactly on a limit isn't outside" {
  side = each(-1.0, 1.0)
  limit = heavy.mean + side * 2.0 * heavy.distribution.critical_value(0.01)
  expect check(limit, 4, 20) succeeds
  expect check(limit.nextafter(side * F64.infinity()), 4, 20) fails :too_many_outside(4, 20)
}
