// Calm and stormy spells: GARCH models of changing variability, and risk limits made from them.

pub module

import ./src/distribution
import ./src/fitting
import ./src/model
import ./src/problem
import ./src/recurrence

pub type Count = model.Count
pub type Distribution = distribution.Distribution
pub type Fit = fitting.Fit
pub type Model = model.Model
pub type Parameters = recurrence.Parameters
pub type Problem = problem.Problem
pub type Recurrence = recurrence.Recurrence
pub type Response = recurrence.Response
pub type TailProbability = distribution.TailProbability
pub type Tails = model.Tails
pub type Variance = recurrence.Variance

// Fits one model to the changes, which go from oldest to newest, by maximum likelihood.
pub fn fit(changes: [F64], model: Model) -> Fit fails Problem { fitting.fit(changes, model) }
