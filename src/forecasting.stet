// A fit's variances, limits and shortfalls for the steps after its last change.
part of fitting

// What's expected of the change at one future step. It falls below `lower` with the tail
// probability, and rises above `upper` with the same.
pub data Forecast {
  variance: Variance,
  lower: F64,
  upper: F64,
  lower_shortfall: F64,  // The mean change, given that it's below `lower`.
  upper_shortfall: F64,
  is_raised: Bool,  // The model's own variance was under the floor, so this is the floor's.
  // The model's own was over the ceiling or beyond a float, so this is the ceiling's.
  is_cut: Bool,
}

// A forecast for each of the next `horizon` steps. After the first, the limits are approximate,
// since they treat the expected variance as if it were certain.
pub fn Fit.forecast(self, tail_probability: TailProbability, horizon: Size = 1) -> List<Forecast>
    fails Problem {
  claim if succeeds { result.size == horizon }

  // No variance is too large or too small to be forecast.
  claim if fails {
    any ahead in 1..horizon {
      textbook.expected_variance(@parameters, @ending.steps, @ending.next_variance, ahead) is none
    }
  }

  claim if succeeds {
    every ahead, forecast in result {
      textbook.expected_variance(@parameters, @ending.steps, @ending.next_variance, ahead)
          is some(own)
        and is_report_of(forecast, own, @floor, @ceiling)
    }
  }

  claim if succeeds {
    every forecast in result { @floor.allows(forecast.variance) }
  }

  claim if succeeds and @ceiling.allows(@floor.variance) {
    every forecast in result { @ceiling.allows(forecast.variance) }
  }

  claim if succeeds {
    every forecast in result { forecast.has_its_limits(@parameters, tail_probability) }
  }

  claim if succeeds {
    every forecast in result { forecast.has_its_shortfalls(@parameters, tail_probability) }
  }

  variances = outlook.expected_variances(@parameters, @ending, horizon) else fail :out_of_range
  tail = Tail.new(@parameters.distribution, tail_probability)
  variances.map(own => @forecast_from(own, tail))
}

// The limits and shortfalls of the total of the next `period` steps. For more than one step they're
// estimates, from the model's possible futures.
pub fn Fit.period_limits(self, tail_probability: TailProbability, period: Period) -> PeriodLimits
    fails Problem {
  claim fails == (period > 1 and tail_probability < 0.001)
  claim if fails problem { problem is :too_rare_for_period }
  claim if succeeds and period == 1 and @forecast(tail_probability) returns forecasts {
    identical(result.lower, forecasts[0].lower)
      and identical(result.upper, forecasts[0].upper)
      and identical(result.lower_shortfall, forecasts[0].lower_shortfall)
      and identical(result.upper_shortfall, forecasts[0].upper_shortfall)
  }

  check_tail(tail_probability, period)
  @limits_for(
    tail_probability,
    period,
    () => @next_forecast(Tail.new(@parameters.distribution, tail_probability)),
  )
}

// A backtest's limits come from here too. `next` gives this fit's next forecast. It's a function
// because a backtest has that forecast already, and a longer period doesn't need it.
internal fn Fit.limits_for(
  self,
  tail_probability: TailProbability,
  period: Period,
  next: fn() -> Forecast,
) -> PeriodLimits {
  // This is here for the prover, which needs it to name the same futures in a backtest's claims.
  claim if period > 1 { @ending.steps.size > 0 }

  if period > 1 {
    futures = Futures.new(@parameters, @ending, @ceiling, @floor, period)
    return periods.estimate(futures, tail_probability)
  }

  Forecast { lower, upper, lower_shortfall, upper_shortfall, .. } = next()
  PeriodLimits { lower, upper, lower_shortfall, upper_shortfall }
}

internal fn Fit.next_forecast(self, tail: Tail) -> Forecast {
  @forecast_from(@ending.next_variance, tail)
}

// The forecast for a step at which the model's `own` variance is this.
fn Fit.forecast_from(self, own: ExpectedVariance, tail: Tail) -> Forecast {
  // These are for the prover, which then needn't work through the rounding for a whole horizon.
  claim is_report_of(result, own, @floor, @ceiling)
  claim @floor.allows(result.variance)
  claim if @ceiling.allows(@floor.variance) { @ceiling.allows(result.variance) }
  claim not (result.lower_shortfall > result.lower or result.upper_shortfall < result.upper)

  is_cut = @ceiling.cuts(own)
  is_raised = not is_cut and not @floor.allows(own)
  variance: Variance = if is_cut {
    @ceiling.cut_variance()
  } else if is_raised {
    @floor.variance
  } else {
    own
  }

  // This holds because a fit's floor is under its ceiling, but the prover can't follow the
  // rounding.
  if is_cut and not (@floor.allows(variance) and @ceiling.allows(variance)) {
    panic("a cut forecast isn't from the floor to the ceiling")
  }

  mean = @parameters.mean
  reach = tail.critical_value * variance.sqrt()
  excess = tail.mean_excess * variance.sqrt()
  Forecast {
    variance,
    lower: mean - reach,
    upper: mean + reach,
    lower_shortfall: mean - reach - excess,
    upper_shortfall: mean + reach + excess,
    is_raised,
    is_cut,
  }
}

pub spec data Reported { variance: F64, is_raised: Bool = false, is_cut: Bool = false }

// What a forecast or a backtest's limit reports of a model's `own` variance. It's cut just when
// that's beyond a float or its standard deviation is over the ceiling, and otherwise it's raised
// just when it's under the floor.
pub spec fn report_of(own: ExpectedVariance, floor: Floor, ceiling: Ceiling) -> Reported {
  if not (own.is_finite() and own.sqrt() <= 3.0 * ceiling.greatest_distance) {
    Reported { variance: ceiling.plain_cut_variance(), is_cut: true }
  } else if own.sqrt() < floor.variance.sqrt() {
    Reported { variance: floor.variance, is_raised: true }
  } else {
    Reported { variance: own }
  }
}

pub spec fn is_report_of(
  forecast: Forecast,
  own: ExpectedVariance,
  floor: Floor,
  ceiling: Ceiling,
) -> Bool {
  Forecast { variance, is_raised, is_cut, .. } = forecast
  report_of(own, floor, ceiling) == Reported { variance, is_raised, is_cut }
}

// The limits are the tail's critical number of standard deviations below and above the mean.
pub spec fn Forecast.has_its_limits(
  self,
  parameters: Parameters,
  tail_probability: TailProbability,
) -> Bool {
  deviations = parameters.distribution.critical_value(tail_probability)
  identical(@lower, parameters.mean - deviations * @variance.sqrt())
    and identical(@upper, parameters.mean + deviations * @variance.sqrt())
}

// The shortfalls are the tail's mean excess past the limits, at the variance that's reported.
pub spec fn Forecast.has_its_shortfalls(
  self,
  parameters: Parameters,
  tail_probability: TailProbability,
) -> Bool {
  deviations = parameters.distribution.mean_excess(tail_probability)
  identical(@lower_shortfall, @lower - deviations * @variance.sqrt())
    and identical(@upper_shortfall, @upper + deviations * @variance.sqrt())
}
