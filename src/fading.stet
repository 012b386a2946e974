// How fast a fit's shocks fade, and the variance that it settles at. The arithmetic is in
// outlook.stet.
part of fitting

// How much of a shock is passed on to later variances. Shocks fade only if this is less than 1.
pub fn Fit.persistence(self) -> F64 {
  claim (result < 1.0) == shocks_fade(@parameters)
  claim identical(result, textbook.persistence(@parameters, @parameters.responses))

  outlook.persistence(@parameters)
}

// The steps that it takes for half of a shock to fade, or none if shocks never fade. It's 0 if
// the fit ignores surprises.
pub fn Fit.half_life(self) -> F64? {
  claim (result is not none) == (shocks_fade(@parameters) or ignores_surprises(@parameters))
  claim if ignores_surprises(@parameters) { result == 0.0 }
  claim identical(result, outlook.half_life(@parameters))

  outlook.half_life(@parameters)
}

// The variance that forecasts settle at. It's none if shocks never fade, or if it's under the floor
// or over the ceiling, since the series has then shown nothing like it.
pub fn Fit.long_run_variance(self) -> Variance? {
  claim if not shocks_fade(@parameters) { result is none }
  claim if result is not none { identical(result, outlook.long_run_variance(@parameters)) }
  claim if outlook.long_run_variance(@parameters) is some(own) {
    (result is not none) == (@floor.allows(own) and @ceiling.allows(own))
  }

  variance = try outlook.long_run_variance(@parameters)
  if @floor.allows(variance) and @ceiling.allows(variance) { variance } else { none }
}
