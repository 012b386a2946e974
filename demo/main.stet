// Prints a report on a series. With no arguments it makes one up. Otherwise it takes a file with
// one change on each line, and a tail probability.
import io
import random
import spells { Backtest, Comparison, Report, TailProbability }

fn main() -> u8 {
  match Env.args() {
    [] => print_report(spells.analyze(made_up_changes(), 0.01, horizon: 5))
    [file, tail]
      if tail.to_float() is some(number) and TailProbability.of(number) is some(probability) =>
        print_report(spells.analyze(read_changes("{file}"), probability, horizon: 5))
    else => {
      Log.line("usage: demo [FILE TAIL_PROBABILITY], with a probability such as 0.01")
      return 2
    }
  }

  0
}

type NotANumber { line: Int }

NotANumber is Shown {
  fn text(self) -> LogLine { "line {@line} isn't a number" }
}

fn read_changes(file: Path) -> List<F64> {
  var changes = List<F64>()
  for at, line in io.read_text(file).lines() {
    if not line.is_blank() {
      changes.push(line.trim().to_float() else fail NotANumber { line: at + 1 })
    }
  }

  changes
}

// Six years of daily percentage changes, with heavy tails, in which falls stir up the most trouble.
fn made_up_changes() -> List<F64> {
  var rng = random.new(7), changes = List<F64>(), variance = 1.0
  for _ in 0..1500 {
    jump = if rng.chance(0.1) { 2.0 } else { 0.8 }
    change = variance.sqrt() * jump * rng.normal()
    changes.push(change)
    variance = 0.03 + 0.87 * variance + (if change < 0.0 { 0.18 } else { 0.02 }) * change * change
  }

  changes
}

fn print_report(report: Report) {
  print_comparison(report.comparison)
  match report.half_life {
    some(steps) => Console.print("\nHalf of a shock fades in {steps.to_fixed(1)} steps.")
    none => Console.print("\nShocks never fade.")
  }

  if report.long_run_variance is some(variance) {
    Console.print("The long-run variance is {shown(variance)}.")
  }

  Console.print("\nAhead    Variance       Lower       Upper")
  for at, forecast in report.forecasts {
    columns = [forecast.variance, forecast.lower, forecast.upper].map(x => shown(x).pad_start(11))
    mark = if forecast.is_raised { "  raised to the floor" } else { "" }
    Console.print("{at + 1} ".pad_start(6) + columns.join(" ") + mark)
  }

  print_backtest(report.backtest)
}

fn print_comparison(comparison: Comparison) {
  Console.print("Model                        BIC")
  for ranked in comparison.ranking {
    Console.print("{ranked.fit.model}".pad_end(22) + ranked.score.to_fixed(1).pad_start(10))
  }

  for unfitted in comparison.unfitted {
    Console.print("{unfitted.model} wasn't fitted: {unfitted.problem}")
  }
}

fn print_backtest(tested: Backtest) {
  checks = tested.checks
  expected = tested.expected_breach_count.to_fixed(1)
  Console.print(
    "\nBreached {tested.breach_count} of {tested.limits.size} limits, expecting {expected}."
  )
  Console.print("Limits raised to the floor: {tested.limits.count(limit => limit.is_raised)}")
  Console.print("Too frequent: {verdict(checks.is_too_frequent(), checks.frequency_p_value)}")
  Console.print("Bunched: {verdict(checks.is_bunched(), checks.bunching_p_value)}")
}

fn verdict(is_so: Bool, p_value: F64) -> Text {
  "{if is_so { "yes" } else { "no" }} (p = {p_value.to_fixed(3)})"
}

// Four significant digits, since changes may come in any units.
fn shown(x: F64) -> Text {
  exponent = x.abs().log10().floor().to_int() else return "{x}"
  if -4 <= exponent <= 3 { return x.to_fixed(3 - exponent) }
  "{(x / F64(10).pow(F64(exponent))).to_fixed(3)}e{exponent}"
}
