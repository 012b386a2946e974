// Daily percentage returns from a user, oldest first. The first 250 are mostly calm, and the rest
// are a storm. No change is larger than 4.64.

pub const changes = [
  -0.16, 0.18, 0.77, 0.92, 0.77, 0.07, 0.48, -0.55, -0.86, 0.07, 1.51, 0.00,
  0.26, 0.01, -0.72, 0.15, -0.52, 0.41, 0.58, -0.79, -0.63, -0.42, 0.50, 0.17,
  0.48, -0.78, -1.26, 1.18, -0.53, 0.52, -0.19, -0.48, -0.19, -1.61, 0.30, -1.07,
  -0.45, -1.18, 1.10, -0.16, -2.13, 0.95, -0.91, -0.57, 0.30, -0.74, -1.05, -0.35,
  1.44, 1.19, -0.34, 0.53, 1.46, -0.94, -0.01, 0.32, 1.09, -0.76, -0.33, 1.24,
  0.02, 1.93, -0.72, 0.86, 0.78, -0.45, -0.86, -0.19, 0.28, -1.07, 0.44, 0.96,
  0.14, -0.32, -0.17, 0.06, 1.08, 0.16, 0.05, 0.88, -0.39, 0.12, 0.32, -0.20,
  0.06, 1.93, 0.12, -0.43, 0.73, -0.56, -0.93, 0.88, -0.20, 0.73, 0.70, -0.95,
  -0.03, 0.09, 0.27, 0.30, -0.38, -0.28, -0.73, 1.04, -1.55, -1.39, -1.24, -0.66,
  -0.85, 0.99, -1.88, -0.24, -2.59, 1.43, -0.79, 1.14, 0.65, 0.77, 0.68, -0.35,
  -0.52, -0.77, -0.95, 1.40, 0.12, 0.93, 1.99, 0.02, -1.44, -0.16, -1.20, 1.01,
  -0.15, 0.63, -0.54, -0.51, -0.45, -0.42, -0.44, 0.00, -1.46, 0.23, -1.12, -0.01,
  0.45, -1.64, -0.31, -1.54, -0.81, 0.49, -1.19, 0.23, 1.19, 0.35, -0.94, 2.18,
  -0.20, 0.66, 2.59, 0.13, 0.74, 0.04, 0.24, 0.65, 0.03, -0.81, -0.67, 1.88,
  0.59, 0.63, -1.07, 0.33, 0.04, -0.03, 0.75, 0.10, 0.87, -0.21, -0.39, 0.10,
  -0.10, 0.43, -0.19, 0.09, -0.19, 0.51, 0.61, -0.54, 0.60, 0.07, 0.08, 0.54,
  0.23, -0.16, 0.52, 0.14, 0.32, 0.41, 1.26, 0.74, 0.33, 0.11, 0.03, -0.09,
  0.10, 0.00, 0.09, 0.05, -0.15, -0.01, -0.17, 0.41, 0.07, 0.43, -0.17, -0.35,
  -0.35, 0.29, 0.16, 0.46, 0.71, -0.18, 0.22, -0.27, -0.57, -0.63, -1.16, 0.98,
  0.49, 0.45, -0.42, 0.13, -0.52, 0.86, 0.44, -1.05, -0.29, 0.68, 0.78, -0.33,
  0.32, -1.07, -1.89, -0.05, 0.45, -1.18, 0.87, -1.86, -1.24, -1.78, -3.63, -0.10,
  -0.05, -1.57, 1.72, 1.00, 1.67, 0.60, -1.04, 2.41, -1.69, 0.73, 1.37, 0.12,
  0.74, -2.60, 0.18, 0.68, 0.13, -3.28, 2.68, 3.96, 0.27, -1.17, -4.64, 3.32,
  2.90, 1.81, -2.00, -0.29, -0.84, -0.36, 3.46, 2.31, 0.65, 4.63, 2.01, 0.74,
  0.40, -1.58, -0.47, -1.19, -3.34, 0.61, 0.45, -1.20, -0.29, 1.37, -1.18, 3.05,
]

// The same series, with trading halted from step 230 to step 294.
pub const halted: List<F64> = changes[..230] + List.filled(65, 0.0) + changes[295..]

// The series as if it were thinly traded, with this many of every 20 changes set to 0.
pub fn thinned(zeros: Int) -> List<F64> {
  List.filled_by(300, step => if 7 * step % 20 < zeros { 0.0 } else { changes[step] })
}

// A price that moves by the series' change at every fifth step, and otherwise gains a cent.
pub fn accruing_prices() -> List<F64> {
  var prices: List<F64> = [100.0]
  for step, change in changes {
    prices.push(prices[step] + if step % 5 == 0 { change } else { 0.01 })
  }

  prices
}

// The differences of those prices, once they've been stored as 32-bit floats.
pub fn coarse_differences() -> List<F64> {
  prices = accruing_prices().map(price => F64(F32(price)))
  List.filled_by(300, step => prices[step + 1] - prices[step])
}
