// The rule for thin series: a fit mustn't leave too many of its changes outside its own limits.
// Heavy tails can shrink onto changes that are nearly equal, and write off real moves as freaks.
import ./distribution { TailProbability }
import ./problem { Problem }
import ./recurrence { Parameters, Variance }
import ./textbook

// This is fixed, so that whether a series can be fitted doesn't depend on what's later asked of it.
const judged_probability: TailProbability = 0.01

// `variances` are the fitted ones, with no floor.
pub fn check_changes_outside(changes: [F64], parameters: Parameters, variances: [Variance])
    fails Problem {
  require variances.size == changes.size

  spec deviations = parameters.distribution.critical_value(0.01)
  spec count = textbook.count_outside(changes, parameters.mean, variances, deviations, changes.size)

  claim fails == textbook.is_too_many(count, changes.size)
  claim if fails problem {
    problem is :too_many_outside(outside, fitted) and outside == count and fitted == changes.size
  }

  critical_value = parameters.distribution.critical_value(judged_probability)
  var outside: Size = 0
  for at, change in changes {
    reach = critical_value * variances[at].sqrt()
    if change < parameters.mean - reach or change > parameters.mean + reach { outside += 1 }
  }

  if outside > max(3, changes.size / 20) { fail :too_many_outside(outside, changes.size) }
}
