import random
import spells

fn main() {
  // Put your own changes here, oldest first. These are 1,000 made-up daily returns, in percent.
  var rng = random.new(2), changes = List<F64>(), variance = 1.0
  for _ in 0..1000 {
    change = variance.sqrt() * rng.normal()
    changes.push(change)
    variance = 0.05 + 0.8 * variance + 0.15 * change * change
  }

  report = spells.analyze(changes, 0.01)
  next = report.forecasts[0]
  Console.print("Best model: {report.comparison.best().model}")
  Console.print("Lower limit: {next.lower.to_fixed(2)}")
  Console.print("Shortfall: {next.lower_shortfall.to_fixed(2)}")
  if report.half_life is some(steps) { Console.print("Half-life: {steps.to_fixed(1)}") }

  tested = report.backtest
  Console.print("Breaches: {tested.breach_count} of {tested.limits.size}")
  Console.print("Too frequent: {tested.checks.is_too_frequent()}")
  Console.print("Bunched: {tested.checks.is_bunched()}")
}
