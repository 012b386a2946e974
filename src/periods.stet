// Limits and shortfalls for a period's total, estimated from a model's possible futures.
import random
import sorted
import ./distribution { Excess, TailProbability }
import ./draws { Four, draw }
import ./futures { Futures, Period }
import ./problem { Problem }

// The total falls below `lower` with the tail probability, and rises above `upper` with the same.
pub data PeriodLimits {
  lower: F64,
  upper: F64,
  lower_shortfall: F64,  // The mean total, given that it's below `lower`.
  upper_shortfall: F64,
}

// Too few futures would pass a rarer limit to say where it is.
pub fn check_tail(tail_probability: TailProbability, period: Period) fails Problem {
  if period > 1 and tail_probability < 0.001 { fail :too_rare_for_period }
}

// Each round runs four futures. Changing this changes the errors and the times in README.md.
const rounds = 50_000

// One future's total, and how much it counts.
data Outcome { total: F64, weight: F64 }

pub fn estimate(futures: Futures, tail_probability: TailProbability) -> PeriodLimits {
  claim not (result.lower_shortfall > result.lower or result.upper_shortfall < result.upper)

  var outcomes = outcomes_of(futures)
  tail_weight = tail_probability * outcomes.sum(outcome => outcome.weight)
  sorted.sort_unstable(edit outcomes, (a, b) => a.total < b.total)
  (lower, lower_excess) = limit_and_excess(outcomes, tail_weight)
  outcomes.reverse()
  (upper, upper_excess) = limit_and_excess(outcomes, tail_weight)
  PeriodLimits {
    lower,
    upper,
    lower_shortfall: lower - lower_excess,
    upper_shortfall: upper + upper_excess,
  }
}

fn outcomes_of(futures: Futures) -> List<Outcome> {
  // A future's weight is the product of its draws'. At this share, weights vary about as much for a
  // long period as for a short one.
  wild_share = 1.0 / F64(futures.period()).sqrt()

  // Every call starts from the same seed, so that a fit and a backtest give the same answers.
  var rng = random.new(1), outcomes = List<Outcome>(), draws = List<Four>()
  for _ in 0..rounds {
    var weight = 1.0
    draws.clear()
    for _ in 0..futures.period() {
      drawn = draw(edit rng, futures.parameters.distribution, wild_share)
      draws.push(drawn.values)
      weight *= drawn.weight
    }

    for total in futures.totals(draws) { outcomes.push(Outcome { total, weight }) }
  }

  outcomes
}

// The outcomes go from the most extreme inward. The tail is as many as fit in `tail_weight`, and
// its limit is the last of them, so the two sides' limits can't cross.
fn limit_and_excess(outcomes: [Outcome], tail_weight: F64) -> (F64, Excess) {
  require outcomes.size > 0

  var count = 1, weight = outcomes[0].weight
  while outcomes.get(count) is some(next) and weight + next.weight <= tail_weight {
    weight += next.weight
    count += 1
  }

  limit = outcomes[count - 1].total
  (limit, outcomes[..count].sum(past => past.weight * (past.total - limit).abs()) / weight)
}
