// The search for the most likely parameters, as it's seen through `fit`.
import random
import ./fitting { Fit, fit }
import ./helpers { refusal_of }
import ./made_up
import ./model { Tails }
import ./recurrence { Recurrence, Response }
import ./storm

// Finding the peak

fn model_of(truth: Parameters) -> Model {
  tails: Tails = if truth.distribution is :normal { :normal } else { :student_t }
  Model { recurrence: truth.recurrence, tails, lags: max(truth.responses.size, 1) }
}

test "a fit finds the parameters that made the series" {
  two_lags = Parameters {
    ..made_up.garch,
    responses: [Response { alpha: 0.05 }, Response { alpha: 0.2 }],
    beta: 0.7,
  }

  truth = each(made_up.garch, made_up.gjr, made_up.egarch, two_lags)
  found = fit(made_up.series(truth, 5000, 1), model_of(truth)).parameters
  expect found.mean.is_near(truth.mean, 0.04) and found.omega.is_near(truth.omega, 0.025)
  expect found.beta.is_near(truth.beta, 0.04)
  for lag, response in truth.responses {
    expect found.responses[lag].alpha.is_near(response.alpha, 0.04)
    expect found.responses[lag].gamma.is_near(response.gamma, 0.04)
  }

  if truth.distribution is :student_t(nu) {
    expect found.distribution is :student_t(degrees) and degrees.is_near(nu, 1.0)
  }
}

test "a constant variance with normal tails is the sample's mean and variance" {
  found = fit([1.0, 2.0, 3.0, 10.0], Model { recurrence: :constant })
  expect found.parameters.mean.is_near(4.0, 1e-4)
  expect found.variances.all(variance => variance.is_near(12.5, 1e-3))
  expect found.log_likelihood.is_near(-10.72721142, 1e-7)
}

test "a constant variance has the sample's mean, even if a peg held for most of the series" {
  changes = storm.changes[..160].map(change => change * 1e-7) + storm.changes[160..]
  found = fit(changes, Model { recurrence: :constant })
  expect found.parameters.mean.is_near(changes.sum() / 300.0, 1e-4)
}

// These came from a separate program in Python, with its own likelihood and a Nelder-Mead search.
test "the likelihood at its peak matches an independent fit" {
  (recurrence, normal, heavy) = each(
    (Recurrence.constant, -532.124993, -486.518440),
    (Recurrence.garch, -464.143813, -450.999501),
    (Recurrence.gjr, -458.255704, -449.651054),
    (Recurrence.egarch, -462.145107, -451.197429),
  )

  changes = made_up.series(made_up.gjr, 300, 21)
  expect fit(changes, Model { recurrence }).log_likelihood.is_near(normal, 2e-6)
  expect fit(changes, Model { recurrence, tails: :student_t }).log_likelihood.is_near(heavy, 2e-6)
}

test "a fit finds a peak that only one of its starting places leads to" {
  // There's a series for each place. The other three all end at least 0.9 lower.
  (truth, seed, recurrence, peak) = each(
    (made_up.garch, 13, Recurrence.egarch, -119.024),
    (made_up.gjr, 14, Recurrence.egarch, -127.955),
    (made_up.gjr, 52, Recurrence.garch, -108.436),
    (made_up.steady, 25, Recurrence.gjr, -194.368),
  )

  expect fit(made_up.series(truth, 100, seed), Model { recurrence }).log_likelihood >= peak
}

test "a fit to a series with a halt isn't left where the search began" {
  changes = storm.changes[..30] + List.filled(30, 0.0) + storm.changes[60..250]
  found = fit(changes, Model { recurrence: :egarch, tails: :student_t })
  expect found.log_likelihood > -155.0
}

test "a crash doesn't leave GJR stranded with an omega of nearly 0" {
  var changes = copy storm.changes[..60]
  changes[30] = -100.0

  // These came from a separate program in C, with its own likelihood and a Nelder-Mead search.
  found = fit(changes, Model { recurrence: :gjr })
  expect found.log_likelihood.is_near(-170.347, 1e-3)
  expect found.parameters.omega.is_near(0.570, 1e-3)
}

fn expect_no_gain(found: Fit, changes: [F64], nudge: fn(edit Parameters, F64)) {
  for amount in [1e-4, -1e-4] {
    var nudged = copy found.parameters
    nudge(edit nudged, amount)
    course = nudged.run(changes, found.variances[0]) else continue
    gain = likelihood.log_likelihood(nudged.distribution, course.steps) - found.log_likelihood
    expect gain < 1e-3
  }
}

test "wherever a halt comes, no small move makes a fit more likely" {
  start = 30 * each(0..8)
  size = each(10, 30)
  changes = storm.changes[..start] + List.filled(size, 0.0) + storm.changes[start + size..250]
  model = Model { recurrence: each(Recurrence.garch, :gjr, :egarch), tails: each(Tails.all) }
  found = fit(changes, model) catch _ { return }
  expect_no_gain(found, changes, (edit p, amount) => p.mean += amount)
  expect_no_gain(found, changes, (edit p, amount) => p.omega *= 1.0 + amount)
  expect_no_gain(found, changes, (edit p, amount) => p.beta = (p.beta + amount).clamp(0.0, 1.0))
  expect_no_gain(found, changes, (edit p, amount) => {
    p.responses[0].alpha *= 1.0 + amount
    p.responses[0].gamma *= 1.0 + amount
  })
}

test "whatever the scale of a fit's variances, no small move makes it more likely" (seed: Int) {
  var rng = random.new(seed), changes = made_up.series(made_up.gjr, 60, seed)
  factor = F64(10).pow(8.0 * rng.float())
  at = rng.below(60)

  // Either one change is wild, or a peg breaks.
  end = if rng.chance(0.5) { at + 1 } else { 60 }
  for i in at..end { changes[i] *= factor }
  model = Model { recurrence: each(Recurrence.all), tails: each(Tails.all) }
  found = fit(changes, model) catch _ { return }
  least = found.variances.min() else panic("no variances")
  expect_no_gain(found, changes, (edit p, amount) => {
    p.omega += if p.recurrence is :egarch { amount } else { max(10.0 * amount * least, -p.omega) }
  })

  // A lopsided model can have a peak of its own wherever the mean passes a change.
  if model.recurrence is :constant | :garch {
    expect_no_gain(found, changes, (edit p, amount) => p.mean += 100.0 * amount * least.sqrt())
  }
}

test "a search that doesn't settle is refused, and isn't passed off as a fit" {
  changes = made_up.series(made_up.garch, 12, 23)
  expect fit(changes, Model { recurrence: :egarch }) fails :no_convergence
}

// Units and rounding

test "the units of the changes don't matter" {
  changes = made_up.series(made_up.gjr, 300, 3)
  model = Model { recurrence: each(Recurrence.all), tails: :student_t }
  factor = each(1e-100, -0.01, 1e100)
  plain = fit(changes, model)
  scaled = fit(changes.map(change => (change + 1000.0) * factor), model)
  expect (scaled.log_likelihood + 300.0 * factor.abs().ln()).is_near(plain.log_likelihood, 1e-5)
  expect (scaled.variances[299] / factor / factor / plain.variances[299]).is_near(1.0, 1e-3)
}

// How many of 80 changes aren't the usual one, and how many digits the price has in cents.
type MoveCount = Int where 0 <= it <= 80
type Digits = Int where 1 <= it <= 6

test "the rounding that comes from subtracting prices doesn't alter a fit" (
  seed: Int,
  moves: MoveCount,
  digits: Digits,
) {
  var rng = random.new(seed)
  usual = F64(1 + rng.below(9))
  var cents = List.filled_by(80, i => usual + if i < moves { F64(1 + rng.below(50)) } else { 0.0 })
  rng.shuffle(edit cents)
  prices = List.filled_by(81, i => (F64(10).powi(digits) + cents[..i].sum()) / 100.0)

  // Taking the usual change away leaves the rounding around 0, where only the moves show it up.
  offset = if moves >= 5 and rng.chance(0.5) { usual } else { 0.0 }
  exact = cents.map(change => (change - offset) / 100.0)
  rounded = List.filled_by(80, i => prices[i + 1] - prices[i] - offset / 100.0)

  // Every move is a cent or more, so under this a variance has collapsed.
  model = Model { recurrence: each(Recurrence.all), tails: each(Tails.all) }
  likelihood: F64? = {
    found = fit(rounded, model)
    expect found.variances.all(variance => variance > 1e-10 * 0.01 * 0.01)
    some(found.log_likelihood)
  } catch _ {
    none
  }

  // The other recurrences have several peaks, and the last bit can decide which is found.
  if model.recurrence is not :constant { return }
  expected = fit(exact, model) catch _ {
    expect likelihood is none
    return
  }

  expect likelihood is some(value) and value.is_near(expected.log_likelihood, 1e-4)
}

test "a wild change doesn't make the rest pass for rounding" {
  changes = storm.changes[..100] + [each(1e6, 1e12, -1e20)]
  found = fit(changes, Model { recurrence: :constant, tails: :student_t })
  expect -5.0 < found.forecast(0.01)[0].lower < -2.0
}

// Variances that collapse

test "heavy tails don't shrink the variance onto a change that keeps repeating" {
  var changes = made_up.series(made_up.garch, 200, 4)
  for i in 0..200 {
    if i % 5 != 0 { changes[i] = 0.0 }
  }

  expect fit(changes, Model { recurrence: :constant, tails: :student_t }) fails :collapsed
  expect fit(changes, Model { recurrence: :constant }).variances[0] > 0.05
}

test "a fit that collapses says why" {
  changes = List.filled_by(300, step => if step % 5 == 0 { storm.changes[step] } else { 0.0 })
  expect refusal_of(() => fit(changes, Model { recurrence: :constant, tails: :student_t }))
    == "the fitted variance collapsed toward 0, as it can when many changes are equal"
}

test "a calm spell is fitted until its variance is 1e-10 of a typical squared change" {
  model = Model { recurrence: :garch }
  usual = storm.changes[..200]
  changes = usual + usual[..90].map(change => change * 1e-5)
  typical = (changes.map(change => change.abs()).sorted()[145] / 0.6745).powi(2)
  expect fit(changes, model).variances.min() is some(least) and 1e-10 < least / typical < 4e-10

  // This would take the variance to a quarter of that.
  expect fit(usual + usual[..90].map(change => change * 5e-6), model) fails :collapsed
}
