// Checks risk limits against the changes that followed them.
import ./distribution { TailProbability }
import ./judging { Checks, judge }
import ./periods { check_tail }
import ./plain_backtest {
  choice_after, is_limit_after, is_limit_under_ceiling, is_limit_under_floor, names_its_window,
}
import ./problem { Problem, check_finite }
import ./tracking { Limit, Plan, Side }

pub data Breach {
  step: Size,   // The period's first.
  change: F64,  // The period's total.
  limit: F64,
  shortfall: F64,
}

pub type Backtest {
  pub readonly limits: List<Limit>,     // One for each whole period after the warm-up.
  pub readonly breaches: List<Breach>,  // In order.
  pub readonly breach_count: Size,
  pub readonly expected_breach_count: F64,
  pub readonly checks: Checks,

  // How far the breaches went past their limits, over how far their shortfalls lay past them. It's
  // near 1 if the shortfalls are sound, and none if there's no breach.
  pub readonly depth: F64?,
}
  claim @breach_count == @breaches.size

pub fn backtest(changes: [F64], tail_probability: TailProbability, plan: Plan) -> Backtest
    fails Problem {
  spec whole_periods = (changes.size - plan.warm_up) / plan.period

  // Each whole period after the warm-up has a limit, which comes from the changes before it.
  claim if succeeds {
    result.limits.size == whole_periods and every i, limit in result.limits {
      limit.step == plan.warm_up + i * plan.period
        and limit.step + plan.period <= changes.size
        and is_limit_after(changes[..limit.step], limit, tail_probability, plan)
    }
  }

  claim if succeeds {
    every limit in result.limits { is_limit_under_ceiling(changes[..limit.step], limit, plan) }
  }

  claim if succeeds {
    every limit in result.limits { not is_limit_under_floor(changes[..limit.step], limit, plan) }
  }

  claim if succeeds {
    identical(result.breaches, breaches_of(changes, result.limits, plan))
  }

  // The checks are judged from the listed breaches, among the periods that had a limit.
  claim if succeeds {
    identical(result.checks, judge(listed(result.limits, result.breaches), tail_probability))
  }

  claim if succeeds {
    identical(result.expected_breach_count, tail_probability * F64(whole_periods))
  }

  claim if succeeds { is_depth_of(result.breaches, result.depth) }

  // Every step had a fit to use, even those after the last limit's.
  claim if succeeds { choice_after(changes[..changes.size - 1], plan) succeeds }

  // It's refused only for a bad series, for a limit that's too rare, or at a step that has no fit
  // to use, which it names.
  spec needed = plan.warm_up + plan.period
  spec is_too_rare = plan.period > 1 and tail_probability < 0.001

  claim if changes.find_where(change => not change.is_finite()) is some(at) {
    fails :not_finite(at)
  }

  claim if changes.size < needed and changes.all(change => change.is_finite()) {
    fails :too_few_changes(needed)
  }

  claim if is_too_rare and changes.size >= needed and changes.all(change => change.is_finite()) {
    fails :too_rare_for_period
  }

  claim if fails problem
      and not is_too_rare
      and changes.size >= needed
      and changes.all(change => change.is_finite()) {
    names_its_window(problem, changes, plan)
  }

  check_finite(changes)
  if changes.size < plan.warm_up + plan.period { fail :too_few_changes(plan.warm_up + plan.period) }
  check_tail(tail_probability, plan.period)

  limits = tracking.limits(changes, tail_probability, plan)
  var breaches = List<Breach>(), breached = List<Bool>()
  for at, limit in limits {
    invariant breached.size == at

    // The breaches so far are those of the limits so far.
    invariant identical(breaches, breaches_of(changes, limits[..at], plan))
    invariant every breach in breaches { breach.step < plan.warm_up + at * plan.period }
    invariant every i in 0..at {
      breached[i] == breaches.any(breach => breach.step == limits[i].step)
    }

    change = total_of(changes[limit.step..limit.step + plan.period])
    is_breach = is_past(change, limit.value, plan.side)
    breached.push(is_breach)
    if is_breach {
      breaches.push(Breach {
        step: limit.step,
        change,
        limit: limit.value,
        shortfall: limit.shortfall,
      })
    }
  }

  Backtest {
    breach_count: breaches.size,
    expected_breach_count: tail_probability * F64(limits.size),
    checks: judge(breached, tail_probability),
    depth: depth_of(breaches),
    limits,
    breaches,
  }
}

fn total_of(changes: [F64]) -> F64 {
  require changes.size > 0

  claim identical(result, plain_total(changes))

  var total = changes[0]
  for at in 1..changes.size { total += changes[at] }
  total
}

fn depth_of(breaches: [Breach]) -> F64? {
  claim is_depth_of(breaches, result)

  if breaches.is_empty() { return none }
  var reached = 0.0, expected = 0.0
  for at, breach in breaches {
    invariant identical((reached, expected), distances_past(breaches[..at]))

    reached += (breach.change - breach.limit).abs()
    expected += (breach.shortfall - breach.limit).abs()
  }

  reached / expected
}

// A total that lands exactly on its limit hasn't breached it.
fn is_past(change: F64, limit: F64, side: Side) -> Bool {
  match side {
    :lower => change < limit
    :upper => change > limit
  }
}

// The limits that their periods' totals went past, in order.
pub spec fn breaches_of(changes: [F64], limits: [Limit], plan: Plan) -> [Breach] {
  limit = limits.last() else return []
  earlier = breaches_of(changes, limits[..limits.size - 1], plan)
  covered = changes.slice(limit.step, limit.step + plan.period) else return earlier
  change = plain_total(covered)
  side = plan.side
  is_breach = (side is :lower and change < limit.value) or (side is :upper and change > limit.value)
  if is_breach {
    earlier + [Breach { step: limit.step, change, limit: limit.value, shortfall: limit.shortfall }]
  } else {
    earlier
  }
}

// The changes, added in order. One change by itself is left just as it is.
spec fn plain_total(changes: [F64]) -> F64 {
  last = changes.last() else return 0.0
  if changes.size == 1 { last } else { plain_total(changes[..changes.size - 1]) + last }
}

// For each limit, whether its step is among the breaches.
spec fn listed(limits: [Limit], breaches: [Breach]) -> [Bool] {
  limits.map(limit => breaches.any(breach => breach.step == limit.step))
}

spec fn is_depth_of(breaches: [Breach], depth: F64?) -> Bool {
  (reached, expected) = distances_past(breaches)
  if breaches.size == 0 { depth is none } else { identical(depth, some(reached / expected)) }
}

// How far in all the breaches went past their limits, and how far their shortfalls lay past them.
spec fn distances_past(breaches: [Breach]) -> (F64, F64) {
  Breach { change, limit, shortfall, .. } = breaches.last() else return (0.0, 0.0)
  (reached, expected) = distances_past(breaches[..breaches.size - 1])
  (reached + (change - limit).abs(), expected + (shortfall - limit).abs())
}
