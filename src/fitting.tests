import random
import ./helpers { LagCount, best_fit, expect_forecast, is_within, refusal_of }
import ./made_up
import ./model { Tails }
import ./recurrence { Recurrence, Response, Step }
import ./storm

fn model_of(truth: Parameters) -> Model {
  tails: Tails = if truth.distribution is :normal { :normal } else { :student_t }
  Model { recurrence: truth.recurrence, tails, lags: max(truth.responses.size, 1) }
}

test "a fit finds the parameters that made the series" {
  two_lags = Parameters {
    ..made_up.garch,
    responses: [Response { alpha: 0.05 }, Response { alpha: 0.2 }],
    beta: 0.7,
  }

  truth = each(made_up.garch, made_up.gjr, made_up.egarch, two_lags)
  found = fit(made_up.series(truth, 5000, 1), model_of(truth)).parameters
  expect found.mean.is_near(truth.mean, 0.04) and found.omega.is_near(truth.omega, 0.025)
  expect found.beta.is_near(truth.beta, 0.04)
  for lag, response in truth.responses {
    expect found.responses[lag].alpha.is_near(response.alpha, 0.04)
    expect found.responses[lag].gamma.is_near(response.gamma, 0.04)
  }

  if truth.distribution is :student_t(nu) {
    expect found.distribution is :student_t(degrees) and degrees.is_near(nu, 1.0)
  }
}

test "a constant variance with normal tails is the sample's mean and variance" {
  found = fit([1.0, 2.0, 3.0, 10.0], Model { recurrence: :constant })
  expect found.parameters.mean.is_near(4.0, 1e-4)
  expect found.variances.all(variance => variance.is_near(12.5, 1e-3))
  expect found.log_likelihood.is_near(-10.72721142, 1e-7)
}

test "each variance follows from the parameters and the steps before it" {
  changes = made_up.series(made_up.gjr, 200, 2)
  found = fit(changes, Model { recurrence: each(Recurrence.all), tails: :student_t, lags: 2 })
  history = List.filled_by(200, i => (changes[i] - found.parameters.mean, F64(found.variances[i])))
  for i in 1..200 {
    expect found.variances[i].is_near(made_up.plain_variance(found.parameters, history[..i]), 1e-12)
  }
}

test "the units of the changes don't matter" {
  changes = made_up.series(made_up.gjr, 300, 3)
  model = Model { recurrence: each(Recurrence.all), tails: :student_t }
  factor = each(1e-100, -0.01, 1e100)
  plain = fit(changes, model)
  scaled = fit(changes.map(change => (change + 1000.0) * factor), model)
  expect (scaled.log_likelihood + 300.0 * factor.abs().ln()).is_near(plain.log_likelihood, 1e-5)
  expect (scaled.variances[299] / factor / factor / plain.variances[299]).is_near(1.0, 1e-3)
}

test "a series that can't be fitted is refused, with the reason" {
  model = Model { recurrence: :garch }
  expect fit([], model) fails :too_few_changes(5)
  expect fit([1.0, 2.0, 3.0, 4.0], model) fails :too_few_changes(5)
  expect fit([1.0, 2.0, F64.nan(), 4.0, 5.0], model) fails :not_finite(2)
  expect fit([1.0, 2.0, 3.0, 4.0, F64.infinity()], model) fails :not_finite(4)
  expect fit(List.filled(50, 0.1), model) fails :no_variation
  for factor in [1e-200, 1e200] {
    expect fit([1.0, 2.0, 4.0, 3.0, 0.0].map(change => change * factor), model) fails :out_of_range
  }
}

test "one change more than the parameters is enough, and so is one that differs" {
  expect fit([1.0, 2.0, 4.0, 3.0, 0.0], Model { recurrence: :garch }).variances.size == 5
  expect fit([1.0, 1.0, 4.0], Model { recurrence: :constant }).variances[0].is_near(2.0, 1e-4)
}

test "heavy tails don't shrink the variance onto a change that keeps repeating" {
  var changes = made_up.series(made_up.garch, 200, 4)
  for i in 0..200 {
    if i % 5 != 0 { changes[i] = 0.0 }
  }

  expect fit(changes, Model { recurrence: :constant, tails: :student_t }) fails :collapsed
  expect fit(changes, Model { recurrence: :constant }).variances[0] > 0.05
}

// How many of 80 changes aren't the usual one, and how many digits the price has in cents.
type MoveCount = Int where 0 <= it <= 80
type Digits = Int where 1 <= it <= 6

test "the rounding that comes from subtracting prices doesn't alter a fit" (
  seed: Int,
  moves: MoveCount,
  digits: Digits,
) {
  var rng = random.new(seed)
  usual = F64(1 + rng.below(9))
  var cents = List.filled_by(80, i => usual + if i < moves { F64(1 + rng.below(50)) } else { 0.0 })
  rng.shuffle(edit cents)
  prices = List.filled_by(81, i => (F64(10).powi(digits) + cents[..i].sum()) / 100.0)

  // Taking the usual change away leaves the rounding around 0, where only the moves show it up.
  offset = if moves >= 5 and rng.chance(0.5) { usual } else { 0.0 }
  exact = cents.map(change => (change - offset) / 100.0)
  rounded = List.filled_by(80, i => prices[i + 1] - prices[i] - offset / 100.0)

  // Every move is a cent or more, so under this a variance has collapsed.
  model = Model { recurrence: each(Recurrence.all), tails: each(Tails.all) }
  likelihood: F64? = {
    found = fit(rounded, model)
    expect found.variances.all(variance => variance > 1e-10 * 0.01 * 0.01)
    some(found.log_likelihood)
  } catch _ {
    none
  }

  // The other recurrences have several peaks, and the last bit can decide which is found.
  if model.recurrence is not :constant { return }
  expected = fit(exact, model) catch _ {
    expect likelihood is none
    return
  }

  expect likelihood is some(value) and value.is_near(expected.log_likelihood, 1e-4)
}

test "a wild change doesn't make the rest pass for rounding" {
  changes = storm.changes[..100] + [each(1e6, 1e12, -1e20)]
  found = fit(changes, Model { recurrence: :constant, tails: :student_t })
  expect -5.0 < found.forecast(0.01)[0].lower < -2.0
}

test "a calm spell is fitted until its variance is 1e-10 of a typical squared change" {
  model = Model { recurrence: :garch }
  usual = storm.changes[..200]
  changes = usual + usual[..90].map(change => change * 1e-5)
  typical = (changes.map(change => change.abs()).sorted()[145] / 0.6745).powi(2)
  expect fit(changes, model).variances.min() is some(least) and 1e-10 < least / typical < 4e-10

  // This would take the variance to a quarter of that.
  expect fit(usual + usual[..90].map(change => change * 5e-6), model) fails :collapsed
}

test "a search that doesn't settle is refused, and isn't passed off as a fit" {
  changes = made_up.series(made_up.garch, 12, 23)
  expect fit(changes, Model { recurrence: :egarch }) fails :no_convergence
}

test "a fit finds a peak that only one of its starting places leads to" {
  // There's a series for each place. The other three all end at least 0.9 lower.
  (truth, seed, recurrence, peak) = each(
    (made_up.garch, 13, Recurrence.egarch, -119.024),
    (made_up.gjr, 14, Recurrence.egarch, -127.955),
    (made_up.gjr, 52, Recurrence.garch, -108.436),
    (made_up.steady, 25, Recurrence.gjr, -194.368),
  )

  expect fit(made_up.series(truth, 100, seed), Model { recurrence }).log_likelihood >= peak
}

test "the first forecast carries the recurrence on by a step, and sets a limit on each side" {
  changes = made_up.series(made_up.gjr, 200, 9)
  found = fit(changes, Model { recurrence: each(Recurrence.all), lags: each(1, 3) })
  mean = found.parameters.mean
  history = List.filled_by(200, i => (changes[i] - mean, F64(found.variances[i])))
  variance = made_up.plain_variance(found.parameters, history)
  forecasts = found.forecast(0.025, 5)
  expect forecasts.size == 5 and forecasts[0].variance.is_near(variance, 1e-12)
  for forecast in forecasts {
    expect forecast.lower.is_near(mean - 1.959964 * forecast.variance.sqrt(), 1e-6)
    expect forecast.upper.is_near(mean + 1.959964 * forecast.variance.sqrt(), 1e-6)
  }
}

test "heavy tails put a rare limit further out than normal ones would" {
  found = fit(made_up.series(made_up.gjr, 1000, 9), model_of(made_up.gjr))
  next = found.forecast(0.001)[0]
  expect (found.parameters.mean - next.lower) / next.variance.sqrt() > 3.6
}

test "a fit to a series whose shocks never fade says so" {
  explosive = Parameters { ..made_up.garch, responses: [Response { alpha: 0.2 }] }
  found =
    fit(made_up.series(explosive, 500, 10), Model { recurrence: each(Recurrence.garch, :gjr) })
  expect found.persistence() >= 1.0
  expect found.half_life() is none and found.long_run_variance() is none
  expect found.forecast(0.01, 100_000)[99_999].is_cut
}

test "a fit to a series whose shocks fade says how fast, and to what" {
  found = fit(made_up.series(made_up.garch, 5000, 1), Model { recurrence: :garch })
  expect found.half_life() is some(steps) and steps.is_near(13.5, 4.0)
  expect found.long_run_variance() is some(variance) and variance.is_near(1.0, 0.15)
}

type ShortSeries = List<F64> where it.size <= 40

test "any series is either refused or given positive variances" (
  changes: ShortSeries,
  tails: Tails,
) {
  for recurrence in Recurrence.all {
    found = fit(changes, Model { recurrence, tails }) catch _ { continue }
    expect found.variances.size == changes.size and found.log_likelihood.is_finite()
    expect found.variances.all(variance => variance > 0.0)
    expect found.forecast(0.01).all(next => next.variance > 0.0 and next.lower <= next.upper)
  }
}

// These came from a separate program in Python, with its own likelihood and a Nelder-Mead search.
test "the likelihood at its peak matches an independent fit" {
  (recurrence, normal, heavy) = each(
    (Recurrence.constant, -532.124993, -486.518440),
    (Recurrence.garch, -464.143813, -450.999501),
    (Recurrence.gjr, -458.255704, -449.651054),
    (Recurrence.egarch, -462.145107, -451.197429),
  )

  changes = made_up.series(made_up.gjr, 300, 21)
  expect fit(changes, Model { recurrence }).log_likelihood.is_near(normal, 2e-6)
  expect fit(changes, Model { recurrence, tails: :student_t }).log_likelihood.is_near(heavy, 2e-6)
}

test "EGARCH may be lopsided either way, as far as not responding to one side" {
  sign = each(1.0, -1.0)
  changes = storm.changes[..250].map(change => sign * change)
  found = fit(changes, Model { recurrence: :egarch })
  Response { alpha, gamma } = found.parameters.responses[0]
  expect alpha.is_near(0.141, 5e-4) and gamma.is_near(-0.141 * sign, 5e-4)
  expect found.parameters.beta.is_near(0.9645, 5e-5)
  expect found.log_likelihood.is_near(-278.386, 5e-4)
  expect fit(changes, Model { recurrence: :gjr }).log_likelihood.is_near(-280.558, 5e-4)
}

// Makes the surprise at each lag larger and larger, in each direction, and leaves all else equal.
fn expect_larger_surprises_never_calm(parameters: Parameters) {
  mean_size = parameters.distribution.mean_size()
  for at in 0..6 {
    for direction in [1.0, -1.0] {
      var history =
        [-0.3, 1.6, 0.2, 0.4, -1.1, 0.7].map(surprise => Step { surprise, variance: 1.5 })
      var variances = List<F64>()
      for size in [0.0, 0.1, 1.0, 2.0, 5.0, 10.0, 50.0] {
        history[at].surprise = direction * size
        variances.push(parameters.variance_after(history, mean_size) else break)
      }

      expect variances.is_sorted()
    }
  }
}

test "in any fit, a larger surprise never gives a smaller variance" (seed: Int, lags: LagCount) {
  var rng = random.new(seed)
  truth = rng.choice([made_up.steady, made_up.garch, made_up.gjr, made_up.egarch]) else return
  sign = if rng.chance(0.5) { 1.0 } else { -1.0 }
  changes = made_up.series(truth, 60, seed).map(change => sign * change)
  found = fit(changes, Model {
    recurrence: each(Recurrence.all),
    tails: each(Tails.all),
    lags,
  }) catch _ {
    return
  }

  expect_larger_surprises_never_calm(found.parameters)
}

test "even a surprise that's larger by the last bit never gives a smaller variance" {
  // This series is stirred up by rises, and so its gamma is negative in GJR.
  changes = made_up.series(made_up.gjr, 300, 21).map(change => -change)
  parameters = fit(changes, Model { recurrence: each(Recurrence.all) }).parameters
  mean_size = parameters.distribution.mean_size()
  var surprise = each(-9.0, -1.3, 1.3, 9.0), variances = List<F64>()
  for _ in 0..1000 {
    history = [Step { surprise, variance: 1.5 }]
    variances.push(parameters.variance_after(history, mean_size) else panic("out of range"))
    surprise = surprise.nextafter(2.0 * surprise)
  }

  expect variances.is_sorted()
}

test "a weight that the data would make negative stops at 0, at any lag" {
  model = Model { recurrence: each(Recurrence.gjr, :egarch), lags: 6 }
  found = fit(made_up.series(made_up.gjr, 300, 22), model).parameters
  weights = found.responses.flat_map(response => {
    Response { alpha, gamma } = response
    if model.recurrence is :gjr { [alpha, alpha + gamma] } else { [alpha + gamma, alpha - gamma] }
  })

  expect weights.min() == 0.0 and weights[6..].has(0.0)
}

test "wherever a search may end, a larger surprise never gives a smaller variance" (
  seed: Int,
  lags: LagCount,
) {
  model = Model { recurrence: each(Recurrence.all), tails: each(Tails.all), lags }

  // Many of these land exactly on a bound, as fits do.
  var rng = random.new(seed)
  position = model.bounds().map(bounds => rng.normal().clamp(bounds.low, bounds.high))
  expect_larger_surprises_never_calm(model.parameters_at(position))
}

test "a fit is refused just when its most likely variances go over the ceiling" (seed: Int) {
  var rng = random.new(seed), changes = made_up.series(made_up.gjr, 60, seed)
  changes[each(30, 59)] *= F64(100).pow(rng.float())
  model = Model { recurrence: each(Recurrence.garch, :gjr, :egarch), tails: :student_t }
  sample = Sample.new(changes)
  parameters = sample.most_likely(model) catch _ { return }

  var history = List<(F64, F64)>()
  var variances: List<F64> = [sample.first_variance() else panic("out of range")]
  for at, change in changes {
    history.push((change - parameters.mean, variances[at]))
    variances.push(made_up.plain_variance(parameters, history))
  }

  if variances.any(variance => history.all(((surprise, _)) => variance > 9.0 * surprise.powi(2))) {
    expect fit(changes, model) fails :over_ceiling
  } else {
    found = fit(changes, model)
    expect found.parameters == parameters
    for at, variance in found.variances { expect (variance / variances[at]).is_near(1.0, 1e-9) }
  }
}

test "a fit to a series with a halt isn't left where the search began" {
  changes = storm.changes[..30] + List.filled(30, 0.0) + storm.changes[60..250]
  found = fit(changes, Model { recurrence: :egarch, tails: :student_t })
  expect found.log_likelihood > -155.0
}

fn expect_no_gain(found: Fit, changes: [F64], nudge: fn(edit Parameters, F64)) {
  for amount in [1e-4, -1e-4] {
    var nudged = copy found.parameters
    nudge(edit nudged, amount)
    course = nudged.run(changes, found.variances[0]) else continue
    gain = likelihood.log_likelihood(nudged.distribution, course.steps) - found.log_likelihood
    expect gain < 1e-3
  }
}

test "wherever a halt comes, no small move makes a fit more likely" {
  start = 30 * each(0..8)
  size = each(10, 30)
  changes = storm.changes[..start] + List.filled(size, 0.0) + storm.changes[start + size..250]
  model = Model { recurrence: each(Recurrence.garch, :gjr, :egarch), tails: each(Tails.all) }
  found = fit(changes, model) catch _ { return }
  expect_no_gain(found, changes, (edit p, amount) => p.mean += amount)
  expect_no_gain(found, changes, (edit p, amount) => p.omega *= 1.0 + amount)
  expect_no_gain(found, changes, (edit p, amount) => p.beta = (p.beta + amount).clamp(0.0, 1.0))
  expect_no_gain(found, changes, (edit p, amount) => {
    p.responses[0].alpha *= 1.0 + amount
    p.responses[0].gamma *= 1.0 + amount
  })
}

test "a constant variance has the sample's mean, even if a peg held for most of the series" {
  changes = storm.changes[..160].map(change => change * 1e-7) + storm.changes[160..]
  found = fit(changes, Model { recurrence: :constant })
  expect found.parameters.mean.is_near(changes.sum() / 300.0, 1e-4)
}

test "a crash doesn't leave GJR stranded with an omega of nearly 0" {
  var changes = copy storm.changes[..60]
  changes[30] = -100.0

  // These came from a separate program in C, with its own likelihood and a Nelder-Mead search.
  found = fit(changes, Model { recurrence: :gjr })
  expect found.log_likelihood.is_near(-170.347, 1e-3)
  expect found.parameters.omega.is_near(0.570, 1e-3)
}

test "whatever the scale of a fit's variances, no small move makes it more likely" (seed: Int) {
  var rng = random.new(seed), changes = made_up.series(made_up.gjr, 60, seed)
  factor = F64(10).pow(8.0 * rng.float())
  at = rng.below(60)

  // Either one change is wild, or a peg breaks.
  end = if rng.chance(0.5) { at + 1 } else { 60 }
  for i in at..end { changes[i] *= factor }
  model = Model { recurrence: each(Recurrence.all), tails: each(Tails.all) }
  found = fit(changes, model) catch _ { return }
  least = found.variances.min() else panic("no variances")
  expect_no_gain(found, changes, (edit p, amount) => {
    p.omega += if p.recurrence is :egarch { amount } else { max(10.0 * amount * least, -p.omega) }
  })

  // A lopsided model can have a peak of its own wherever the mean passes a change.
  if model.recurrence is :constant | :garch {
    expect_no_gain(found, changes, (edit p, amount) => p.mean += 100.0 * amount * least.sqrt())
  }
}

test "wherever a series stands still, no forecast is under the floor" (seed: Int) {
  changes = made_up.halted_series(seed)
  model = Model { recurrence: each(Recurrence.all), tails: each(Tails.all) }
  forecasts = fit(changes, model).forecast(0.01, 50) catch _ { return }
  floor = made_up.plain_floor(changes)
  for forecast in forecasts { expect forecast.variance.sqrt() / floor > 1.0 - 1e-12 }
}

test "the floor is half the median distance from the median, of the changes that differ from it" {
  // The median is 1 and the others are 1, 2, 4 and 8 from it. A hair's breadth is only rounding.
  changes = [1.0, 1.0, 1.0, each(1.0, 1.0 + 1e-13), 0.0, 3.0, -3.0, 9.0, 1.0]
  expect fit(changes, Model { recurrence: :constant }).floor.variance == 1.5 * 1.5
  expect fit(storm.halted[..250], Model { recurrence: :egarch }).floor.variance == 0.25 * 0.25
}

test "at the ends of a float's range, a fit's floor is still under its ceiling" {
  unit = F64(10).pow(each(-163.0, 152.0) + F64(each(0..30)) / 10.0)
  changes = each(storm.halted[200..250], [-1.0, 1.0, -1.0, 1.0, -1.0, 1.0, -1.0][..])
    .map(change => change * unit)
  found = fit(changes, Model { recurrence: each(Recurrence.constant, :garch) }) catch _ { return }
  expect found.ceiling.allows(found.floor.variance)
  expect found.forecast(0.01)[0].variance.sqrt() >= made_up.plain_floor(changes)
}

test "a forecast that's too small for a float is raised like any other under the floor" {
  // This fit's variance falls by about 4% a step, for ever.
  found = fit(storm.changes[150..210], Model { recurrence: :egarch })
  forecasts = found.forecast(0.01, 20_000)
  expect forecasts[19_999].is_raised and forecasts[19_999] == forecasts[1000]
}

test "a long-run variance that's exactly on the floor or the ceiling is reported" {
  var found = fit([-1.0, 0.0, 1.0], Model { recurrence: :constant })
  found.ceiling = Ceiling.new(0.0, [1.0])
  (omega, is_reported) = each((0.2499999, false), (0.25, true), (9.0, true), (9.0000001, false))
  found.parameters.omega = omega
  expect (found.long_run_variance() == omega) == is_reported
}

test "a long-run variance that was over the ceiling is reported once a new change lifts it" {
  // No fitted change is as much as 3 from the mean.
  var found = fit(storm.changes[..250], Model { recurrence: :garch })
  found.parameters.omega = 100.0 * (1.0 - found.persistence())
  expect found.carried_through([2.0]).long_run_variance() is none
  expect found.carried_through([4.0]).long_run_variance() is some(variance)
    and variance.is_near(100.0, 1e-9)
}

test "a fit that ignores surprises has a half-life of 0, and keeps its persistence" {
  fading = fit(storm.changes[..150], Model { recurrence: :garch })
  expect fading.parameters.responses[0].alpha == 0.0 and fading.persistence().is_near(0.987, 1e-3)
  expect fading.long_run_variance() is some(variance) and variance.is_near(0.935, 1e-3)
  expect fading.half_life() == 0.0

  lasting = fit(storm.changes[..160], Model { recurrence: :garch })
  expect lasting.parameters.responses[0].alpha == 0.0 and lasting.persistence() == 1.0
  expect lasting.long_run_variance() is none and lasting.half_life() == 0.0
}

test "each forecast has a shortfall on each side" {
  best = best_fit(storm.changes)
  expect best.model == Model { recurrence: :gjr }
  forecasts = best.forecast(0.01, 10)
  expect_forecast(forecasts[0], limits: (-3.854, 3.962), shortfalls: (-4.424, 4.531))
  expect_forecast(forecasts[9], limits: (-3.984, 4.092), shortfalls: (-4.572, 4.680))
}

test "heavy tails put a shortfall far past its limit" {
  found = fit(storm.changes, Model { recurrence: :constant, tails: :student_t })
  expect found.parameters.distribution is :student_t(nu) and nu.is_near(3.36, 0.005)
  expect_forecast(found.forecast(0.01)[0], limits: (-3.084, 3.155), shortfalls: (-4.561, 4.633))
}

test "a raised forecast's shortfalls are at the floor's variance" {
  next = best_fit(storm.halted[..250]).forecast(0.01)[0]
  expect next.is_raised
  expect_forecast(next, limits: (-0.5816, 0.5816), shortfalls: (-0.6663, 0.6663))
}

test "a forecast beyond the next step is cut to the ceiling" {
  best = best_fit(storm.changes.map(change => change.round()))
  expect best.model == Model { recurrence: :egarch, tails: :student_t }
  forecasts = best.forecast(0.01, 10)
  expect forecasts.map(forecast => forecast.is_cut) == List.filled_by(10, ahead => ahead >= 3)
  for ahead, variance in [19.20, 45.84, 109.4] {
    expect is_within(forecasts[ahead].variance, variance, 0.005)
  }

  for forecast in forecasts[3..] {
    expect is_within(forecast.variance, 225.0, 0.005)
    expect_forecast(forecast, limits: (-20.65, 20.65), shortfalls: (-40.02, 40.02))
  }

  expect is_within(best.period_limits(0.01, 10).lower, -31.7, 0.03)
}

test "a forecast that's beyond a float is cut too, and isn't refused" {
  best = best_fit(List.filled_by(600, step => if step % 2 == 0 { 1.0 } else { -1.0 }))
  expect best.model == Model { recurrence: :gjr, tails: :student_t }
  forecasts = best.forecast(0.01, 100)
  expect forecasts.map(forecast => forecast.is_cut) == List.filled_by(100, ahead => ahead >= 2)
  expect forecasts[0].is_raised and is_within(forecasts[0].variance, 0.25, 0.005)
  expect not forecasts[1].is_raised and is_within(forecasts[1].variance, 1.008, 0.005)
  for forecast in forecasts[2..] {
    expect is_within(forecast.variance, 35.99, 0.005) and not forecast.is_raised
    expect is_within(forecast.lower, -12.97, 0.005)
    expect is_within(forecast.upper, 14.97, 0.005)
  }
}

test "whatever the series and its units, forecasts are given, and are under the ceiling" (
  seed: Int,
) {
  var rng = random.new(seed)
  explosive = Parameters { ..made_up.garch, responses: [Response { alpha: 0.5 }] }
  drawn = made_up.series(if rng.chance(0.5) { explosive } else { made_up.gjr }, 40, seed)
  unit = F64(10).pow(each(-162.0, 0.0, 150.0) + 3.0 * rng.float())
  changes = drawn.map(change => change.round() * unit)
  model = Model {
    recurrence: each(Recurrence.garch, :gjr, :egarch),
    tails: if rng.chance(0.5) { :normal } else { :student_t },
    lags: 1 + rng.below(2),
  }

  found = fit(changes, model) catch _ { return }
  distance = changes.map(change => (change - found.parameters.mean).abs()).max() else 0.0
  for forecast in found.forecast(0.01, 200) { expect forecast.variance.sqrt() <= 3.0 * distance }
}

test "no forecast from an ordinary series is cut" {
  expect best_fit(storm.changes).forecast(0.01, 250).all(forecast => not forecast.is_cut)
}

// A fit whose next variance is 1, with a ceiling of 6 and a floor of 0.5.
fn fit_with(parameters: Parameters, last_surprise: F64) -> Fit {
  Fit {
    ..fit([-1.0, 0.0, 1.0], Model { recurrence: :constant }),
    parameters,
    ending: Course { steps: [Step { surprise: last_surprise, variance: 1.0 }], next_variance: 1.0 },
    ceiling: Ceiling.new(0.0, [2.0]),
  }
}

test "a forecast that's exactly on the ceiling isn't cut" {
  (omega, is_cut) = each((36.0, false), (36.000001, true))
  later = fit_with(Parameters { recurrence: :constant, omega }, 0.0).forecast(0.01, 2)[1]
  expect later.variance == 36.0 and later.is_cut == is_cut
}

test "later forecasts run on from the uncut variances, and can come back under the ceiling" {
  responses: List<Response> = [Response { alpha: 0.0 }, Response { alpha: 0.25 }]
  found = fit_with(Parameters { recurrence: :garch, omega: 1.0, responses, beta: 0.25 }, 20.0)

  // The second's own is 1 + 1 / 4 + 400 / 4, and the third's is 1 + 101.25 / 4 + 1 / 4.
  expect found.forecast(0.01, 3).map(next => (F64(next.variance), next.is_cut))
    == [(1.0, false), (36.0, true), (26.5625, false)]
}

test "a forecast that's beyond a float doesn't spoil a later one that gives it no weight" {
  responses: List<Response> = [Response { alpha: 0.0 }, Response { alpha: 1e200 }]
  found = fit_with(Parameters { recurrence: :garch, omega: 0.0, responses }, 0.0)
  for ahead, forecast in found.forecast(0.01, 10)[1..] {
    expect forecast.is_cut == (ahead % 2 == 1) and forecast.is_raised == (ahead % 2 == 0)
  }
}

test "EGARCH's half-life counts the steps until a shock's last part arrives" {
  (size, lags, expected) = each((200, 5, 4.0), (250, 1, 19.18), (250, 2, 18.79), (250, 3, 18.79))
  found = fit(storm.changes[..size], Model { recurrence: :egarch, lags })
  expect (found.parameters.beta == 0.0) == (lags == 5)
  expect found.half_life() is some(steps) and is_within(steps, expected, 0.005)
}

test "a fit names too few changes before one that isn't finite" {
  expect refusal_of(() => fit([1.0, F64.nan(), 2.0], Model { recurrence: :garch }))
    == "at least 5 changes are needed"
}

test "a fit that collapses says why" {
  changes = List.filled_by(300, step => if step % 5 == 0 { storm.changes[step] } else { 0.0 })
  expect refusal_of(() => fit(changes, Model { recurrence: :constant, tails: :student_t }))
    == "the fitted variance collapsed toward 0, as it can when many changes are equal"
}
