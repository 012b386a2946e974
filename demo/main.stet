// Prints a report on a series. With no arguments it makes one up. Otherwise it takes a file with
// one change on each line, a tail probability and, if you like, a period.
import io
import random
import spells { Backtest, Comparison, Period, PeriodLimits, Plan, TailProbability }

fn main() -> u8 {
  arguments = Env.args()
  if arguments.is_empty() {
    print_report(made_up_changes(), 0.01, 1)
    return 0
  }

  (probability, period) = parse_settings(arguments[1..].map(word => "{word}")) else {
    Log.line("usage: demo [FILE TAIL_PROBABILITY [PERIOD]]")
    Log.line("The probability is one such as 0.01, and the period is from 1 to 250.")
    return 2
  }

  print_report(read_changes("{arguments[0]}"), probability, period)
  0
}

fn parse_settings(words: [Text]) -> (TailProbability, Period)? {
  (tail, steps) = match words {
    [tail] => (tail, 1)
    [tail, period] => (tail, try period.to_int())
    else => return none
  }

  (try TailProbability.of(try tail.to_float()), try Period.of(steps))
}

type NotANumber { line: Int }

NotANumber is Shown {
  fn text(self) -> LogLine { "line {@line} isn't a number" }
}

fn read_changes(file: Path) -> List<F64> {
  var changes = List<F64>()
  for at, line in io.read_text(file).lines() {
    if not line.is_blank() {
      changes.push(line.trim().to_float() else fail NotANumber { line: at + 1 })
    }
  }

  changes
}

// Six years of daily percentage changes, with heavy tails, in which falls stir up the most trouble.
fn made_up_changes() -> List<F64> {
  var rng = random.new(7), changes = List<F64>(), variance = 1.0
  for _ in 0..1500 {
    jump = if rng.chance(0.1) { 2.0 } else { 0.8 }
    change = variance.sqrt() * jump * rng.normal()
    changes.push(change)
    variance = 0.03 + 0.87 * variance + (if change < 0.0 { 0.18 } else { 0.02 }) * change * change
  }

  changes
}

fn print_report(changes: [F64], tail_probability: TailProbability, period: Period) {
  report = spells.analyze(changes, tail_probability, horizon: 5, plan: Plan { period })
  print_comparison(report.comparison)
  match report.half_life {
    some(steps) => Console.print("\nHalf of a shock fades in {steps.to_fixed(1)} steps.")
    none => Console.print("\nShocks never fade.")
  }

  if report.long_run_variance is some(variance) {
    Console.print("The long-run variance is {shown(variance)}.")
  }

  Console.print("\nAhead    Variance       Lower       Upper  Lower shortfall  Upper shortfall")
  for at, forecast in report.forecasts {
    columns = [forecast.variance, forecast.lower, forecast.upper].map(x => shown(x).pad_start(11))
    shortfalls =
      [forecast.lower_shortfall, forecast.upper_shortfall].map(x => shown(x).pad_start(16))
    mark = if forecast.is_raised {
      "  raised to the floor"
    } else if forecast.is_cut {
      "  cut to the ceiling"
    } else {
      ""
    }

    Console.print("{at + 1} ".pad_start(6) + (columns + shortfalls).join(" ") + mark)
  }

  print_period(report.period_limits, period)
  print_backtest(report.backtest)
}

fn print_period(limits: PeriodLimits, period: Period) {
  Console.print("\nThe total over the next {period.with_noun("step", "steps")}")
  Console.print("Lower limit: {shown(limits.lower)}, shortfall: {shown(limits.lower_shortfall)}")
  Console.print("Upper limit: {shown(limits.upper)}, shortfall: {shown(limits.upper_shortfall)}")
}

fn print_comparison(comparison: Comparison) {
  Console.print("Model                        BIC")
  for ranked in comparison.ranking {
    Console.print("{ranked.fit.model}".pad_end(22) + ranked.score.to_fixed(1).pad_start(10))
  }

  for unfitted in comparison.unfitted {
    Console.print("{unfitted.model} wasn't fitted: {unfitted.problem}")
  }
}

fn print_backtest(tested: Backtest) {
  checks = tested.checks
  expected = tested.expected_breach_count.to_fixed(1)
  Console.print(
    "\nBreached {tested.breach_count} of {tested.limits.size} limits, expecting {expected}."
  )
  Console.print("Limits raised to the floor: {tested.limits.count(limit => limit.is_raised)}")
  Console.print("Too frequent: {verdict(checks.is_too_frequent(), checks.frequency_p_value)}")
  Console.print("Bunched: {verdict(checks.is_bunched(), checks.bunching_p_value)}")
  match tested.depth {
    some(depth) => Console.print("Depth: {shown(depth)} (near 1 if the shortfalls are sound)")
    none => Console.print("Depth: none, as there was no breach")
  }
}

fn verdict(is_so: Bool, p_value: F64) -> Text {
  "{if is_so { "yes" } else { "no" }} (p = {p_value.to_fixed(3)})"
}

// Four significant digits, since changes may come in any units.
fn shown(x: F64) -> Text {
  exponent = x.abs().log10().floor().to_int() else return "{x}"
  if -4 <= exponent <= 3 { return x.to_fixed(3 - exponent) }
  "{(x / F64(10).pow(F64(exponent))).to_fixed(3)}e{exponent}"
}
