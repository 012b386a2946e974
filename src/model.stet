// What's chosen before a fit, and how its parameters are laid out for the search.
import ./distribution { Distribution }
import ./likelihood { Slopes }
import ./minimize { Bounds }
import ./recurrence { Parameters, Recurrence, Response }

pub type Tails = normal | student_t
pub type Count = Size where it >= 1

pub data Model {
  recurrence: Recurrence,
  tails: Tails = :normal,
  lags: Count = 1,  // How many recent surprises it weighs. A constant variance ignores this.
}

pub Model is Shown {
  fn text(self) -> Text {
    order = if @recurrence is :constant { "" } else { "({@lags},1)" }
    "{@recurrence.name}{order} {@tails.name}"
  }
}

// The mean and omega, then beta and each lag's weights, and then the degrees of freedom.
pub fn Model.parameter_count(self) -> Int {
  dynamics = match @recurrence {
    :constant => 0
    :garch => 1 + @lags
    :gjr | :egarch => 1 + 2 * @lags
  }

  2 + dynamics + Int(@tails is :student_t)
}

// The parameters are of this model, and are within the bounds that every fit keeps.
pub spec fn Model.allows(self, parameters: Parameters) -> Bool {
  Parameters { recurrence, responses, beta, distribution, .. } = parameters
  has_its_tails = match distribution {
    :normal => @tails is :normal
    :student_t(nu) => @tails is :student_t and 2.05 <= nu <= 500.0
  }

  has_its_lags = if recurrence is :constant {
    responses.size == 0 and beta == 0.0
  } else {
    responses.size == @lags
  }

  recurrence == @recurrence
    and has_its_tails
    and has_its_lags
    and 0.0 <= beta <= 1.0
    and every response in responses { recurrence.allows(response) }
}

// At 2 degrees the variance is infinite, and beyond 500 the tails can't be told from normal ones.
const fewest_degrees = 2.05
const most_degrees = 500.0

// The search's coordinates are in the same order as the parameters, but are chosen so that simple
// bounds keep the variance positive, and keep each side's weight from being negative:
//
// - Omega is searched by its logarithm, except in EGARCH, where it may have either sign.
// - GJR is searched by the weights of a rise and of a fall, which are alpha and alpha + gamma.
// - So is EGARCH, where they're alpha + gamma and alpha - gamma.
// - The degrees of freedom are searched by their reciprocal.
//
// Nothing here makes shocks fade. Whether they do is for the data to say.
internal fn Model.bounds(self) -> List<Bounds> {
  claim result.size == @parameter_count()
  claim every i, bounds in result { identical(bounds, @bounds_of(i)) }

  var bounds: List<Bounds> = [Bounds {}, Bounds {}]
  if @recurrence is not :constant {
    bounds.push(Bounds { low: 0.0, high: 1.0 })
    for lag in 0..@lags {
      invariant bounds.size == 3 + if @recurrence is :garch { lag } else { 2 * lag }

      bounds.push(Bounds { low: 0.0 })
      if @recurrence is :gjr | :egarch { bounds.push(Bounds { low: 0.0 }) }
    }
  }

  if @tails is :student_t {
    bounds.push(Bounds { low: 1.0 / most_degrees, high: 1.0 / fewest_degrees })
  }

  bounds
}

spec fn Model.bounds_of(self, coordinate: Int) -> Bounds {
  if coordinate < 2 { return Bounds {} }
  if @tails is :student_t and coordinate == @parameter_count() - 1 {
    return Bounds { low: 1.0 / 500.0, high: 1.0 / 2.05 }
  }

  if coordinate == 2 { Bounds { low: 0.0, high: 1.0 } } else { Bounds { low: 0.0 } }
}

// The position is one that a search may end at.
internal spec fn Model.may_reach(self, position: [F64]) -> Bool {
  position.size == @parameter_count() and every i, x in position {
    x.is_finite() and @bounds_of(i).low <= x <= @bounds_of(i).high
  }
}

internal fn Model.parameters_at(self, position: [F64]) -> Parameters {
  require position.size == @parameter_count()

  claim if @may_reach(position) { @allows(result) }

  responses: List<Response> = match @recurrence {
    :constant => []
    :garch => List.filled_by(@lags, lag => Response { alpha: position[3 + lag] })
    :gjr | :egarch => List.filled_by(@lags, lag => {
      rise = position[3 + 2 * lag]
      fall = position[4 + 2 * lag]
      if @recurrence is :gjr { return Response { alpha: rise, gamma: fall - rise } }
      Response { alpha: (rise + fall) / 2.0, gamma: (rise - fall) / 2.0 }
    })
  }

  Parameters {
    recurrence: @recurrence,
    mean: position[0],
    omega: if @recurrence is :egarch { position[1] } else { position[1].exp() },
    responses,
    beta: if @recurrence is :constant { 0.0 } else { position[2] },
    distribution: match @tails {
      :normal => Distribution.normal
      :student_t => Distribution.student_t(1.0 / position[position.size - 1])
    },
  }
}

// Turns slopes by the parameters into slopes by the coordinates.
pub fn gradient(parameters: Parameters, slopes: Slopes) -> List<F64> {
  recurrence = parameters.recurrence
  var gradient: List<F64> = [slopes.mean]
  gradient.push(if recurrence is :egarch { slopes.omega } else { slopes.omega * parameters.omega })
  if recurrence is not :constant { gradient.push(slopes.beta) }
  for Response { alpha, gamma } in slopes.responses {
    match recurrence {
      :constant | :garch => gradient.push(alpha)
      :gjr => gradient.extend([alpha - gamma, gamma])
      :egarch => gradient.extend([(alpha + gamma) / 2.0, (alpha - gamma) / 2.0])
    }
  }

  if parameters.distribution is :student_t(nu) {
    gradient.push(-nu * nu * slopes.degrees_of_freedom)
  }

  gradient
}

// A position with an even-handed response of `alpha` in all, whose long-run variance is `variance`.
internal fn Model.guess(self, alpha: F64, beta: F64, variance: F64) -> List<F64> {
  claim if is_fair_guess(alpha, beta) and result.all(x => x.is_finite()) { @may_reach(result) }

  omega = match @recurrence {
    :constant => variance.ln()
    :garch | :gjr => (variance * (1.0 - alpha - beta)).ln()
    :egarch => variance.ln() * (1.0 - alpha - beta)
  }

  var position: List<F64> = [0.0, omega]
  share = alpha / F64(@lags)
  match @recurrence {
    :constant => {}
    :garch => position += [beta] + List.filled(@lags, share)
    :gjr => position += [beta] + List.filled(2 * @lags, share)
    // EGARCH's beta alone is its persistence, and its alpha weighs |z| and not z².
    :egarch => position += [alpha + beta] + List.filled(2 * @lags, 2.0 * share)
  }

  if @tails is :student_t { position.push(1.0 / 8.0) }
  position
}

pub spec fn is_fair_guess(alpha: F64, beta: F64) -> Bool {
  0.0 <= alpha <= 1.0 and 0.0 <= beta <= 1.0 and alpha + beta <= 1.0
}
