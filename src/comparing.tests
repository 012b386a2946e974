import ./helpers { is_within, refusal_of }
import ./made_up
import ./storm

test "the model that made the series comes first" {
  (truth, name) = each(
    (made_up.steady, "constant normal"),
    (made_up.garch, "garch(1,1) normal"),
    (made_up.gjr, "gjr(1,1) student_t"),
    (made_up.egarch, "egarch(1,1) normal"),
  )

  comparison = compare(made_up.series(truth, 3000, 5), Candidates {})
  expect "{comparison.best().model}" == name
  expect comparison.ranking.size == 8 and comparison.unfitted.is_empty()
  expect comparison.ranking.map(ranked => ranked.score).is_sorted()
}

test "the scores are the textbook's" {
  models: Models = [Model { recurrence: :constant }]
  (criterion, expected) = each((Criterion.aic, 25.454423), (Criterion.bic, 24.227012))
  comparison = compare([1.0, 2.0, 3.0, 10.0], Candidates { models, criterion })
  expect comparison.ranking[0].score.is_near(expected, 1e-6)
}

test "a model is at least as likely as one that it includes" {
  changes = made_up.series(each(made_up.steady, made_up.garch, made_up.egarch), 400, each(6, 7))
  plain = fit(changes, Model { recurrence: :garch })
  wider = fit(changes, each(Model { recurrence: :gjr }, Model { recurrence: :garch, lags: 2 }))
  expect wider.log_likelihood >= plain.log_likelihood - 1e-6
}

test "a model that can't be fitted is listed with its problem" {
  comparison = compare([1.0, 2.5, 3.0, 10.0], Candidates {})
  expect comparison.ranking.all(ranked => ranked.fit.model.recurrence is :constant)
  expect comparison.unfitted.size == 6
  expect comparison.unfitted[0].model == Model { recurrence: :garch }
  expect comparison.unfitted[0].problem == :too_few_changes(5)
}

test "each candidate is listed once, just as it was given" {
  models = all_models(3)
  comparison = compare(storm.changes[..7], Candidates { models })
  listed = comparison.ranking.map(ranked => ranked.fit.model)
    + comparison.unfitted.map(unfitted => unfitted.model)
  expect listed.size == models.size and models.all(model => listed.has(model))
  expect comparison.unfitted.last()
    == Unfitted { model: models[models.size - 1], problem: :too_few_changes(11) }
  expect comparison.ranking.all(ranked => ranked.score.is_finite())
}

test "tied models keep the order they were given in" {
  // A constant variance ignores its lags, so these are all the same fit.
  models: Models = [3, 1, 2].map(lags => Model { recurrence: :constant, lags })
  comparison = compare(storm.changes, Candidates { models, criterion: each(Criterion.all) })
  expect comparison.ranking.map(ranked => ranked.fit.model) == models
}

test "a comparison fails if no model can be fitted" {
  expect compare([], Candidates {}) fails :too_few_changes(3)
  expect compare(List.filled(20, 0.0), Candidates {}) fails :no_variation
}

test "more lags give more candidates, but no more constant ones" {
  expect all_models(2).size == 14 and Set.of(all_models(2).map(model => "{model}")).size == 14
}

test "when a peg breaks, the models whose limits are beyond reason aren't ranked" {
  changes = storm.changes[..250].map(change => change / 100.0) + [-15.0]
  comparison = compare(changes, Candidates {})
  expect comparison.best().model == Model { recurrence: :gjr, tails: :student_t }
  expect comparison.best().forecast(0.01)[0].lower.is_near(-27.6, 0.27)
  for model in [Model { recurrence: :garch }, Model { recurrence: :gjr }] {
    expect comparison.unfitted.has(Unfitted { model, problem: :over_ceiling })
    expect fit(changes, model) fails :over_ceiling
  }
}

test "a price that mostly gains a cent a day isn't said to be free of risk" {
  // Subtracting prices leaves the days that gained a cent different in their last digits.
  cents =
    List.filled_by(250, i => if i % 10 == 0 { (30.0 * storm.changes[i]).round() } else { 1.0 })
  prices = List.filled_by(251, i => (10_000.0 + cents[..i].sum()) / 100.0)
  changes = List.filled_by(250, i => prices[i + 1] - prices[i])
  comparison = compare(changes, Candidates {})
  expect comparison.best().forecast(0.01)[0].lower < -0.05

  model = Model { recurrence: :constant, tails: :student_t }
  expect comparison.unfitted.has(Unfitted { model, problem: :collapsed })
}

test "carrying a fit doesn't change its score, whose likelihood is of the fitted changes alone" {
  criterion = each(Criterion.all)
  Ranked { fit: fitted, score } = compare(storm.changes[..250], Candidates { criterion }).ranking[0]
  expect criterion.score(fitted.carried_through(storm.changes[250..])) == score
}

test "on a short series, a larger crash can make a constant variance the best, if it's a candidate" {
  with_spells = all_models(1).filter(model => model.recurrence is not :constant)
  (fall, models, lower, is_constant) = each(
    (-10.0, all_models(1), -24.11, false),
    (-20.0, all_models(1), -2.564, true),
    (-20.0, with_spells, -26.11, false),
  )

  best = compare(storm.changes[..207] + [fall], Candidates { models }).best()
  expect is_within(best.forecast(0.01)[0].lower, lower, 0.005)
  expect (best.model.recurrence is :constant) == is_constant
}

test "a comparison of changes whose squares are beyond a float says so" {
  expect refusal_of(() => compare(storm.changes.map(change => change * 1e200), Candidates {}))
    == "a variance is too large or too small for a 64-bit float"
}
