// What the tests of several subjects share. Their data is in storm.tests and made_up.tests.
import ./comparing { Candidates, compare }
import ./fitting { Fit, Forecast }
import ./periods { PeriodLimits }
import ./problem { Problem }

// A number of lags for a test to draw.
pub type LagCount = Int where 1 <= it <= 6

// The best of the default candidates.
pub fn best_fit(changes: [F64]) -> Fit { compare(changes, Candidates {}).best() }

// The text of the problem that the call is refused with.
pub fn refusal_of<T>(call: fn() -> T fails Problem) -> Text {
  _ = call() catch problem { return "{problem}" }
  panic("the call wasn't refused")
}

// Whether a figure is within this share of what the user worked out.
pub fn is_within(found: F64, expected: F64, share: F64) -> Bool {
  found.is_near(expected, share * expected.abs())
}

// A figure for the lower side, and one for the upper.
pub type Sides = (F64, F64)

// A forecast comes from formulas, so it's held to the digits that the user gave.
pub fn expect_forecast(found: Forecast, limits: Sides, shortfalls: Sides) {
  expect_sides((found.lower, found.upper), limits, 0.002)
  expect_sides((found.lower_shortfall, found.upper_shortfall), shortfalls, 0.002)
}

// A longer period's figures come from simulated futures, so they're allowed more.
pub fn expect_estimate(found: PeriodLimits, limits: Sides, shortfalls: Sides) {
  expect_sides((found.lower, found.upper), limits, 0.03)
  expect_sides((found.lower_shortfall, found.upper_shortfall), shortfalls, 0.04)
}

fn expect_sides(found: Sides, expected: Sides, share: F64) {
  expect is_within(found.0, expected.0, share)
  expect is_within(found.1, expected.1, share)
}
