// Judges whether a limit's breaches were too frequent, or bunched. Each period that had a limit is
// one trial.
import random
import ./distribution { TailProbability }
import ./special

// A likelihood ratio, and its p-value by the chi-squared distribution.
pub data RatioTest { statistic: F64, p_value: F64 }

// Each p-value is small when the breaches speak against the limits.
pub data Checks {
  // The exact chance that sound limits would be breached this often, or more.
  frequency_p_value: F64,

  // The chance that this many breaches would lie this close together, or closer, if they were
  // scattered at random. It's estimated from a fixed series of draws, and is at least 0.0005.
  bunching_p_value: F64,

  // The textbook's tests. They're approximate, and two-sided, so they also object to breaches that
  // are too rare or too evenly spread.
  kupiec: RatioTest,
  christoffersen: RatioTest,
  conditional_coverage: RatioTest,  // Both of those at once.
}

pub type Significance = F64 where 0.0 < it < 1.0

pub fn Checks.is_too_frequent(self, significance: Significance = 0.05) -> Bool {
  @frequency_p_value <= significance
}

pub fn Checks.is_bunched(self, significance: Significance = 0.05) -> Bool {
  @bunching_p_value <= significance
}

// `breached` says for each trial, in order, whether its limit was breached.
pub fn judge(breached: [Bool], tail_probability: TailProbability) -> Checks {
  claim 0.0005 <= result.bunching_p_value <= 1.0

  count = breached.count(is_breach => is_breach)
  kupiec = rate_ratio(count, breached.size, tail_probability)
  christoffersen = dependence_ratio(breached)
  both = kupiec + christoffersen
  Checks {
    frequency_p_value: chance_of_at_least(count, breached.size, tail_probability),
    bunching_p_value: chance_of_bunching(breached),
    kupiec: with_one_degree(kupiec),
    christoffersen: with_one_degree(christoffersen),
    conditional_coverage: RatioTest { statistic: both, p_value: (-both / 2.0).exp() },
  }
}

fn with_one_degree(statistic: F64) -> RatioTest {
  RatioTest { statistic, p_value: (statistic / 2.0).sqrt().erfc() }
}

// The binomial distribution's upper tail.
fn chance_of_at_least(count: Size, trials: Size, rate: F64) -> F64 {
  if count == 0 { return 1.0 }
  special.incomplete_beta(F64(count), F64(trials - count + 1), rate, 1.0 - rate)
}

// Twice the log-likelihood that's gained by using the observed rate in place of `rate`.
fn rate_ratio(count: Size, trials: Size, rate: F64) -> F64 {
  var gain = 0.0
  for (seen, chance) in [(count, rate), (trials - count, 1.0 - rate)] {
    if seen > 0 {
      gain += F64(seen) * ((F64(seen) / F64(trials)).ln() - chance.ln())
    }
  }

  max(2.0 * gain, 0.0)  // Rounding can take a gain of 0 just below it.
}

// The same, for having one rate after a breach and another after a quiet trial.
fn dependence_ratio(breached: [Bool]) -> F64 {
  if breached.size < 2 { return 0.0 }
  var trials = [0, 0], counts = [0, 0]
  for at in 1..breached.size {
    trials[Int(breached[at - 1])] += 1
    counts[Int(breached[at - 1])] += Int(breached[at])
  }

  rate = F64(counts.sum()) / F64(trials.sum())
  rate_ratio(counts[0], trials[0], rate) + rate_ratio(counts[1], trials[1], rate)
}

const scatterings = 1999

// Christoffersen's test only sees breaches in consecutive trials, and would pass a dozen in one
// month if none were. This permutation test looks at the gaps between them.
fn chance_of_bunching(breached: [Bool]) -> F64 {
  claim 0.0005 <= result <= 1.0

  trials = List.filled_by(breached.size, at => at)
  breaches = trials.filter(at => breached[at])

  // The allowance is so that the same gaps in another order count as a tie.
  observed = spacing(breaches) * (1.0 + 1e-12)
  var rng = random.new(1), as_close = 0
  for _ in 0..scatterings {
    if spacing(rng.sample(trials, breaches.size).sorted()) <= observed { as_close += 1 }
  }

  F64(as_close + 1) / F64(scatterings + 1)
}

// The sum of the logarithms of the gaps, which is small when many of them are short.
fn spacing(breaches: [Int]) -> F64 {
  var total = 0.0
  for i in 1..breaches.size { total += F64(breaches[i] - breaches[i - 1]).ln() }
  total
}
