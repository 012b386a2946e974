// Checks risk limits against the changes that followed them.
import ./distribution { TailProbability }
import ./judging { Checks, judge }
import ./plain_backtest {
  is_limit_after, is_limit_under_ceiling, is_limit_under_floor, names_its_window,
}
import ./problem { Problem, check_finite }
import ./tracking { Limit, Plan, Side }

pub data Breach { step: Size, change: F64, limit: F64, shortfall: F64 }

pub type Backtest {
  pub readonly limits: List<Limit>,     // One for each change after the warm-up.
  pub readonly breaches: List<Breach>,  // In order.
  pub readonly breach_count: Size,
  pub readonly expected_breach_count: F64,
  pub readonly checks: Checks,

  // How far the breaches went past their limits, over how far their shortfalls lay past them. It's
  // near 1 if the shortfalls are sound, and none if there's no breach.
  pub readonly depth: F64?,
}
  claim @breach_count == @breaches.size

pub fn backtest(changes: [F64], tail_probability: TailProbability, plan: Plan) -> Backtest
    fails Problem {
  // Each change after the warm-up has a limit, which comes from the changes before it.
  claim if succeeds {
    result.limits.size == changes.size - plan.warm_up and every i, limit in result.limits {
      limit.step == plan.warm_up + i
        and is_limit_after(changes[..limit.step], limit, tail_probability, plan)
    }
  }

  claim if succeeds {
    every limit in result.limits { is_limit_under_ceiling(changes[..limit.step], limit, plan) }
  }

  claim if succeeds {
    every limit in result.limits { not is_limit_under_floor(changes[..limit.step], limit, plan) }
  }

  claim if succeeds {
    identical(result.breaches, breaches_of(changes, result.limits, plan.side))
  }

  // The checks are judged from the listed breaches, among the steps that had a limit.
  claim if succeeds {
    identical(result.checks, judge(listed(result.limits, result.breaches), tail_probability))
  }

  claim if succeeds {
    identical(result.expected_breach_count, tail_probability * F64(changes.size - plan.warm_up))
  }

  claim if succeeds { is_depth_of(result.breaches, result.depth) }

  // It's refused only for a bad series, or at a step that has no fit to use, which it names.
  claim if changes.find_where(change => not change.is_finite()) is some(at) {
    fails :not_finite(at)
  }

  claim if changes.size <= plan.warm_up and changes.all(change => change.is_finite()) {
    fails :too_few_changes(plan.warm_up + 1)
  }

  claim if fails problem
      and changes.size > plan.warm_up
      and changes.all(change => change.is_finite()) {
    names_its_window(problem, changes, plan)
  }

  check_finite(changes)
  if changes.size <= plan.warm_up { fail :too_few_changes(plan.warm_up + 1) }

  limits = tracking.limits(changes, tail_probability, plan)
  var breaches = List<Breach>(), breached = List<Bool>()
  for at, limit in limits {
    invariant breached.size == at
    invariant every breach in breaches { breach.step < plan.warm_up + at }
    invariant every i in 0..at {
      breached[i] == breaches.any(breach => breach.step == plan.warm_up + i)
    }

    change = changes[limit.step]
    is_breach = is_past(change, limit.value, plan.side)
    breached.push(is_breach)
    if is_breach {
      breaches.push(Breach {
        step: limit.step,
        change,
        limit: limit.value,
        shortfall: limit.shortfall,
      })
    }
  }

  Backtest {
    breach_count: breaches.size,
    expected_breach_count: tail_probability * F64(limits.size),
    checks: judge(breached, tail_probability),
    depth: depth_of(breaches),
    limits,
    breaches,
  }
}

fn depth_of(breaches: [Breach]) -> F64? {
  claim is_depth_of(breaches, result)

  if breaches.is_empty() { return none }
  var reached = 0.0, expected = 0.0
  for at, breach in breaches {
    invariant identical((reached, expected), distances_past(breaches[..at]))

    reached += (breach.change - breach.limit).abs()
    expected += (breach.shortfall - breach.limit).abs()
  }

  reached / expected
}

// A change that lands exactly on its limit hasn't breached it.
fn is_past(change: F64, limit: F64, side: Side) -> Bool {
  match side {
    :lower => change < limit
    :upper => change > limit
  }
}

// The limits that their changes went past, in order.
pub spec fn breaches_of(changes: [F64], limits: [Limit], side: Side) -> [Breach] {
  limit = limits.last() else return []
  earlier = breaches_of(changes, limits[..limits.size - 1], side)
  change = changes.get(limit.step) else return earlier
  is_breach = (side is :lower and change < limit.value) or (side is :upper and change > limit.value)
  if is_breach {
    earlier + [Breach { step: limit.step, change, limit: limit.value, shortfall: limit.shortfall }]
  } else {
    earlier
  }
}

// For each limit, whether its step is among the breaches.
spec fn listed(limits: [Limit], breaches: [Breach]) -> [Bool] {
  limits.map(limit => breaches.any(breach => breach.step == limit.step))
}

spec fn is_depth_of(breaches: [Breach], depth: F64?) -> Bool {
  (reached, expected) = distances_past(breaches)
  if breaches.size == 0 { depth is none } else { identical(depth, some(reached / expected)) }
}

// How far in all the breaches went past their limits, and how far their shortfalls lay past them.
spec fn distances_past(breaches: [Breach]) -> (F64, F64) {
  Breach { change, limit, shortfall, .. } = breaches.last() else return (0.0, 0.0)
  (reached, expected) = distances_past(breaches[..breaches.size - 1])
  (reached + (change - limit).abs(), expected + (shortfall - limit).abs())
}
