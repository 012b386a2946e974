// Fits several models to one series, and ranks them by penalized likelihood.
import ./fitting { Fit, fit }
import ./model { Count, Model, Tails }
import ./problem { Problem }
import ./recurrence { Recurrence }

// Akaike's criterion, or Schwarz's Bayesian one, which is harder on extra parameters.
pub type Criterion = aic | bic

// Minus twice the log-likelihood, plus a penalty for each parameter. Lower is better.
pub fn Criterion.score(self, fitted: Fit) -> F64 {
  spec count = F64(fitted.model.parameter_count())

  claim if self is :aic { identical(result, 2.0 * count - 2.0 * fitted.log_likelihood) }
  claim if self is :bic {
    identical(result, count * F64(fitted.fitted_count).ln() - 2.0 * fitted.log_likelihood)
  }

  penalty = match self {
    :aic => 2.0
    :bic => F64(fitted.fitted_count).ln()
  }

  penalty * F64(fitted.model.parameter_count()) - 2.0 * fitted.log_likelihood
}

pub type Models = List<Model> where it.size > 0

// Every recurrence with each kind of tails, and with each number of lags up to `max_lags`.
pub fn all_models(max_lags: Count) -> Models {
  var models = List<Model>()
  for recurrence in Recurrence.all {
    for lags in 1..=if recurrence is :constant { 1 } else { max_lags } {
      for tails in Tails.all { models.push(Model { recurrence, tails, lags }) }
    }
  }

  models
}

pub data Candidates { models: Models = all_models(1), criterion: Criterion = :bic }

pub data Ranked { fit: Fit, score: F64 }
pub data Unfitted { model: Model, problem: Problem }

pub type Comparison {
  pub readonly ranking: List<Ranked>,  // The best is first. Ties keep the order they were given in.
  pub readonly unfitted: List<Unfitted>,
} where ranking.size > 0

pub fn Comparison.best(self) -> read Fit {
  claim identical(result, @ranking[0].fit)

  @ranking[0].fit
}

// If no model can be fitted, this fails with the first one's problem.
pub fn compare(changes: [F64], candidates: Candidates) -> Comparison fails Problem {
  claim if succeeds {
    result.ranking.size + result.unfitted.size == candidates.models.size
  }

  // Each candidate is either ranked with its own fit, or listed with its own problem.
  spec fitted_ones = scored_fits(changes, candidates.models, candidates.criterion)
  spec refused_ones = refusals(changes, candidates.models)

  claim if succeeds { is_permutation(result.ranking, fitted_ones) }
  claim if succeeds { result.unfitted == refused_ones }
  claim fails == fitted_ones.is_empty()
  claim if fails problem { problem == refused_ones[0].problem }

  // The whole ranking is in order, and ties keep the order that they were given in.
  claim if succeeds {
    every j in 0..result.ranking.size {
      every i in 0..j { not is_better(result.ranking[j], result.ranking[i]) }
    }
  }

  claim if succeeds { keeps_ties(result.ranking, fitted_ones, is_better) }

  claim if succeeds {
    every ranked in result.ranking {
      identical(ranked.score, candidates.criterion.score(ranked.fit))
    }
  }

  // The rest follow from the claims above and those of `fit`. They're here to help the prover, so
  // that a backtest's proofs can use them directly.
  claim if succeeds {
    every ranked in result.ranking {
      ranked.fit.variances.size == ranked.fit.fitted_count == changes.size
    }
  }

  claim if succeeds {
    every ranked in result.ranking { ranked.fit.stays_under_ceiling(changes) }
  }

  claim if succeeds {
    every ranked in result.ranking {
      ranked.fit.follows_its_recurrence(changes) and ranked.fit.model.allows(ranked.fit.parameters)
    }
  }

  var ranking = List<Ranked>(), unfitted = List<Unfitted>()
  for model in candidates.models {
    fitted = fit(changes, model) catch problem {
      unfitted.push(Unfitted { model, problem })
      continue
    }

    ranking.push(Ranked { score: candidates.criterion.score(fitted), fit: fitted })
  }

  if ranking.is_empty() { fail unfitted[0].problem }
  ranking.sort_by(ranked => ranked.score)
  Comparison { ranking, unfitted }
}

// The fit and score of each model that can be fitted, in the order that they were given in.
spec fn scored_fits(changes: [F64], models: [Model], criterion: Criterion) -> [Ranked] {
  model = models.last() else return []
  earlier = scored_fits(changes, models[..models.size - 1], criterion)
  fitted = fit(changes, model) catch _ { return earlier }
  earlier + [Ranked { fit: fitted, score: criterion.score(fitted) }]
}

// Each model that can't be fitted, with the reason.
spec fn refusals(changes: [F64], models: [Model]) -> [Unfitted] {
  model = models.last() else return []
  earlier = refusals(changes, models[..models.size - 1])
  _ = fit(changes, model) catch problem { return earlier + [Unfitted { model, problem }] }
  earlier
}

// A lower score is better. A NaN would be worse than any number.
spec fn is_better(a: Ranked, b: Ranked) -> Bool {
  a.score < b.score or (b.score.is_nan() and not a.score.is_nan())
}
