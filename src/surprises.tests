// What a larger surprise does to the next variance.
import random
import ./fitting { Fit, fit }
import ./helpers { LagCount, is_within }
import ./made_up
import ./model { Model, Tails }
import ./storm

// Each lag's weights

test "EGARCH may be lopsided either way, as far as not responding to one side" {
  sign = each(1.0, -1.0)
  changes = storm.changes[..250].map(change => sign * change)
  found = fit(changes, Model { recurrence: :egarch })
  Response { alpha, gamma } = found.parameters.responses[0]
  expect alpha.is_near(0.141, 5e-4) and gamma.is_near(-0.141 * sign, 5e-4)
  expect found.parameters.beta.is_near(0.9645, 5e-5)
  expect found.log_likelihood.is_near(-278.386, 5e-4)
  expect fit(changes, Model { recurrence: :gjr }).log_likelihood.is_near(-280.558, 5e-4)
}

test "a weight that the data would make negative stops at 0, at any lag" {
  model = Model { recurrence: each(Recurrence.gjr, :egarch), lags: 6 }
  found = fit(made_up.series(made_up.gjr, 300, 22), model).parameters
  weights = found.responses.flat_map(response => {
    Response { alpha, gamma } = response
    if model.recurrence is :gjr { [alpha, alpha + gamma] } else { [alpha + gamma, alpha - gamma] }
  })

  expect weights.min() == 0.0 and weights[6..].has(0.0)
}

// Makes the surprise at each lag larger and larger, in each direction, and leaves all else equal.
fn expect_no_lag_weighs_larger_surprises_less(parameters: Parameters) {
  mean_size = parameters.distribution.mean_size()
  for at in 0..6 {
    for direction in [1.0, -1.0] {
      var history =
        [-0.3, 1.6, 0.2, 0.4, -1.1, 0.7].map(surprise => Step { surprise, variance: 1.5 })
      var variances = List<F64>()
      for size in [0.0, 0.1, 1.0, 2.0, 5.0, 10.0, 50.0] {
        history[at].surprise = direction * size
        variances.push(parameters.variance_after(history, mean_size) else break)
      }

      expect variances.is_sorted()
    }
  }
}

test "in any fit, no lag weighs a larger surprise less" (seed: Int, lags: LagCount) {
  var rng = random.new(seed)
  truth = rng.choice([made_up.steady, made_up.garch, made_up.gjr, made_up.egarch]) else return
  sign = if rng.chance(0.5) { 1.0 } else { -1.0 }
  changes = made_up.series(truth, 60, seed).map(change => sign * change)
  found = fit(changes, Model {
    recurrence: each(Recurrence.all),
    tails: each(Tails.all),
    lags,
  }) catch _ {
    return
  }

  expect_no_lag_weighs_larger_surprises_less(found.parameters)
}

test "wherever a search may end, no lag weighs a larger surprise less" (seed: Int, lags: LagCount) {
  model = Model { recurrence: each(Recurrence.all), tails: each(Tails.all), lags }

  // Many of these land exactly on a bound, as fits do.
  var rng = random.new(seed)
  position = model.bounds().map(bounds => rng.normal().clamp(bounds.low, bounds.high))
  expect_no_lag_weighs_larger_surprises_less(model.parameters_at(position))
}

test "even a surprise that's larger by the last bit never gives a smaller variance" {
  // This series is stirred up by rises, and so its gamma is negative in GJR.
  changes = made_up.series(made_up.gjr, 300, 21).map(change => -change)
  parameters = fit(changes, Model { recurrence: each(Recurrence.all) }).parameters
  mean_size = parameters.distribution.mean_size()
  var surprise = each(-9.0, -1.3, 1.3, 9.0), variances = List<F64>()
  for _ in 0..1000 {
    history = [Step { surprise, variance: 1.5 }]
    variances.push(parameters.variance_after(history, mean_size) else panic("out of range"))
    surprise = surprise.nextafter(2.0 * surprise)
  }

  expect variances.is_sorted()
}

// New surprises, in a carry

test "a larger last surprise never gives a smaller variance, nor does any outside EGARCH" (
  seed: Int,
  lags: LagCount,
) {
  var rng = random.new(seed), changes = made_up.series(made_up.gjr, 56, seed)
  changes[50 + rng.below(6)] *= F64(20).pow(rng.float())
  model = Model { recurrence: each(Recurrence.all), tails: each(Tails.all), lags }
  fitted = fit(changes[..50], model) catch _ { return }
  mean = fitted.parameters.mean
  for at in (if model.recurrence is :egarch { 5 } else { 0 })..6 {
    var new_changes = copy changes[50..], variances = List<F64>()
    side = if rng.chance(0.5) { 1.0 } else { -1.0 }
    for size in [0.0, 0.1, 1.0, 2.0, 5.0, 10.0, 50.0] {
      // Each size is followed by some that are larger only in their last bits.
      new_changes[at] = mean + side * size
      for _ in 0..4 {
        carried = fitted.carried_through(new_changes) catch _ { break }
        variances.push(carried.ending.next_variance)
        new_changes[at] = new_changes[at].nextafter(side * F64.infinity())
      }
    }

    expect variances.is_sorted()
  }
}

fn next_variance(fitted: Fit, changes: [F64]) -> F64 {
  fitted.carried_through(changes).forecast(0.01)[0].variance
}

test "a larger fall on the day before a crash leaves EGARCH a smaller variance, but not GJR" {
  (recurrence, expected) =
    each((Recurrence.egarch, [24.74, 6.783, 9.595]), (Recurrence.gjr, [9.738, 10.32, 12.85]))
  fitted = fit(storm.changes[..210], Model { recurrence })
  for i, falls in [[-0.1, -8.0], [-2.0, -8.0], [-2.0, -9.0]] {
    expect is_within(next_variance(fitted, falls), expected[i], 0.005)
  }
}
