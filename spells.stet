// Calm and stormy spells: GARCH models of changing variability, and risk limits made from them.

pub module

import ./src/comparing
import ./src/distribution
import ./src/fitting
import ./src/model
import ./src/problem
import ./src/recurrence

pub type Candidates = comparing.Candidates
pub type Comparison = comparing.Comparison
pub type Criterion = comparing.Criterion
pub type Models = comparing.Models
pub type Ranked = comparing.Ranked
pub type Unfitted = comparing.Unfitted
pub type Count = model.Count
pub type Distribution = distribution.Distribution
pub type Fit = fitting.Fit
pub type Forecast = fitting.Forecast
pub type Model = model.Model
pub type Parameters = recurrence.Parameters
pub type Problem = problem.Problem
pub type Recurrence = recurrence.Recurrence
pub type Response = recurrence.Response
pub type TailProbability = distribution.TailProbability
pub type Tails = model.Tails
pub type Variance = recurrence.Variance

// Fits one model to the changes, which go from oldest to newest, by maximum likelihood.
pub fn fit(changes: [F64], model: Model) -> Fit fails Problem { fitting.fit(changes, model) }

// Fits each candidate model, and ranks them. It fails only if none of them can be fitted.
pub fn compare(changes: [F64], candidates: Candidates = Candidates {}) -> Comparison fails Problem {
  comparing.compare(changes, candidates)
}

// Every recurrence with each kind of tails, and with each number of lags up to `max_lags`.
pub fn all_models(max_lags: Count = 1) -> Models { comparing.all_models(max_lags) }
