// The distribution of a surprise, once it's been divided by its standard deviation.
import math { pi, tau }
import ./special

// How often a risk limit may be passed. More than a half isn't a tail, and is nearly always a
// confidence level such as 0.99 that was given in place of 0.01.
pub type TailProbability = F64 where 0.0 < it <= 0.5

// With 2 or fewer, Student's t has no finite variance. The fewer they are, the heavier its tails.
pub type DegreesOfFreedom = F64 where it > 2.0

// How far a shortfall lies past its limit. It isn't negative, so a shortfall is never inside.
pub type Excess = F64 where it >= 0.0

// Both have mean 0 and variance 1.
pub type Distribution = normal | student_t(DegreesOfFreedom)

// The logarithm of the density at 0.
internal fn Distribution.ln_peak(self) -> F64 {
  match self {
    :normal => -0.5 * tau.ln()
    :student_t(nu) =>
      ((nu + 1.0) / 2.0).ln_gamma() - (nu / 2.0).ln_gamma() - 0.5 * (pi * (nu - 2.0)).ln()
  }
}

// The expected size of a draw, E|z|.
internal fn Distribution.mean_size(self) -> F64 {
  twice_peak = 2.0 * @ln_peak().exp()
  match self {
    :normal => twice_peak
    :student_t(nu) => twice_peak * (nu - 2.0) / (nu - 1.0)
  }
}

// The number that a draw exceeds with this probability.
pub fn Distribution.critical_value(self, probability: TailProbability) -> F64 {
  if probability == 0.5 { return 0.0 }
  special.bisect(0.0, F64.max_value(), z => @chance_above(z) > probability)
}

// A rarer probability, and the density that goes with it, have too few digits to divide.
const rarest_exact_probability = 1e-300

// How far past the critical value a draw lies on average, given that it's past it.
internal fn Distribution.mean_excess(self, probability: TailProbability) -> Excess {
  exact: TailProbability = max(probability, rarest_exact_probability)
  z = @critical_value(exact)
  excess = @moment_above(z) / exact - z

  // This far out, the excess is a nearly fixed share of the critical value.
  if probability < exact { excess / z * @critical_value(probability) } else { excess }
}

// The integral of a draw times its density, from z up.
fn Distribution.moment_above(self, z: F64) -> F64 {
  match self {
    :student_t(nu) if nu <= most_exact_degrees =>
      0.5 * @mean_size() * (-0.5 * (nu - 1.0) * (z * z / (nu - 2.0)).log1p()).exp()
    :normal | :student_t(_) => (-0.5 * z * z).exp() / tau.sqrt()
  }
}

// Beyond this, Student's t is closer to the normal than rounding lets its own formula come.
const most_exact_degrees = 1e8

// The probability that a draw exceeds z, which isn't negative.
fn Distribution.chance_above(self, z: F64) -> F64 {
  match self {
    :student_t(nu) if nu <= most_exact_degrees => {
      ratio = z * z / (nu - 2.0)
      0.5 * special.incomplete_beta(nu / 2.0, 0.5, 1.0 / (1.0 + ratio), ratio / (1.0 + ratio))
    }
    :normal | :student_t(_) => 0.5 * (z / F64(2).sqrt()).erfc()
  }
}

// Where a distribution's limits and shortfalls lie for one probability, in standard deviations.
// Each takes a search to find, which costs far more than a step of a recurrence, so they're worked
// out once for a whole horizon, or for all the limits that a backtest sets by one fit.
pub data Tail { critical_value: F64, mean_excess: Excess }

pub fn Tail.new(distribution: Distribution, probability: TailProbability) -> Tail {
  Tail {
    critical_value: distribution.critical_value(probability),
    mean_excess: distribution.mean_excess(probability),
  }
}
