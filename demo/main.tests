import system { FakeDisk, FakeEnv, FakeLog, FakeStdout }
import /src/storm

// Returns the exit code, all that was printed, and the lines that were logged.
fn run_with_log(arguments: List<Text>, file: Str) -> (u8, Text, List<Text>) {
  var stdout = FakeStdout.new(), log = FakeLog.new(), disk = FakeDisk.new()
  disk.files["changes.txt"] = copy file.bytes
  code = with Console = edit stdout,
      Log = edit log,
      Env = FakeEnv { arguments },
      Fs, Disk, FileInfo, FileControl = edit disk {
    main()
  }

  (code, stdout.out.utf8_lossy(), log.lines)
}

fn run(arguments: List<Text>, file: Str = "") -> (u8, Text) {
  (code, printed, _) = run_with_log(arguments, file)
  (code, printed)
}

test "the made-up series is found to be lopsided, with heavy tails" {
  set_time_limit(120s)
  (code, printed) = run([])
  expect code == 0 and printed.lines()[1].starts_with("gjr(1,1) student_t")
  expect printed.contains("Breached 12 of 1250 limits, expecting 12.5.")
  expect printed.contains("Limits raised to the floor: 0\n")
}

test "a file of changes is read" {
  file = made_up_changes()[..260].map(change => " {change}\r\n").join("") + "\n"
  (code, printed) = run(["changes.txt", "0.05"], file)
  expect code == 0 and printed.contains(" of 10 limits, expecting 0.5.")
}

test "a confidence level in place of a tail probability is refused" {
  expect run(["changes.txt", "0.99"]) == (2, "")
}

// The words of the first row of forecasts, for a series in these units.
fn first_forecast(unit: F64) -> List<Text> {
  file = made_up_changes()[..251].map(change => "{change * unit}\n").join("")
  lines = run(["changes.txt", "0.01"], file).1.lines().map(line => "{line}")
  heading = lines.find_where(line => line.starts_with("Ahead")) else panic("no forecasts")
  lines[heading + 1].words().map(word => "{word}")
}

test "a small variance isn't run together with the step before it" {
  row = first_forecast(1e-5)
  expect row.size == 6 and row[0] == "1"
}

test "in any units, the forecasts read back to four digits" {
  unit = F64(10).powi(each(-100, -12, -4, -2, 0, 3, 6, 12, 100))
  next =
    spells.compare(made_up_changes()[..251].map(change => change * unit)).best().forecast(0.01)[0]
  row = first_forecast(unit)
  expect row.size == 6
  for at, x in [
    1.0,
    next.variance,
    next.lower,
    next.upper,
    next.lower_shortfall,
    next.upper_shortfall,
  ] {
    expect row[at].to_float() is some(number) and (number / x).is_near(1.0, 5e-4)
  }
}

fn report_on(changes: [F64], period: [Text] = []) -> Text {
  run(["changes.txt", "0.01"] + period, changes.map(change => "{change}\n").join("")).1
}

test "the forecasts that were raised are marked" {
  (halt, marked) = each((1, 0), (12, 5))
  printed = report_on(made_up_changes()[..250] + List.filled(halt, 0.0))
  expect printed.lines().count(line => line.ends_with("  raised to the floor")) == marked
}

test "the limits that were raised are counted" {
  expect report_on(storm.halted).contains("Limits raised to the floor: 46\n")
}

test "with no period, the next step's figures and the depth are printed" {
  printed = report_on(storm.changes)
  expect printed.contains("next 1 step\nLower limit: -3.854, shortfall: -4.424\n")
  expect printed.contains("Upper limit: 3.962, shortfall: 4.531\n")
  expect printed.contains("Depth: 1.597 ")
}

test "a period is used for the figures and for the backtest" {
  changes = storm.changes[..270]
  own = spells.compare(changes).best().period_limits(0.01, 10)
  printed = report_on(changes, ["10"])
  expect printed.contains("next 10 steps\nLower limit: {shown(own.lower)}, ")
  expect printed.contains("Breached 0 of 2 limits") and printed.contains("Depth: none")
}

test "a period that isn't a whole number from 1 to 250 is refused, and so is a word after it" {
  expect run(["changes.txt", "0.01", each("0", "251", "2.5", "")]) == (2, "")
  expect run(["changes.txt", "0.01", "10", "10"]) == (2, "")
}

test "the forecasts that were cut are marked" {
  lines = report_on(storm.changes.map(change => change.round())).lines().map(line => "{line}")
  marked = lines.filter(line => line.ends_with("  cut to the ceiling"))
  expect marked.map(line => "{line.words().first() else ""}") == ["4", "5"]
}

test "a line that isn't a number is named, counting blank lines, and no report is printed" {
  (code, printed, logged) = run_with_log(["changes.txt", "0.01"], "0.1\n\n0.2\nabc\n")
  expect code == 1 and printed.is_empty() and logged == ["error: line 4 isn't a number"]
}

test "the models that weren't fitted follow the ranking, with their reasons" {
  lines = report_on(storm.thinned(10)).lines().map(line => "{line}")
  expect lines[0].starts_with("Model")
  expect lines[1..7].all(line => line.words().last()?.to_float() is not none)
  expect lines[7].starts_with("constant student_t wasn't fitted: 19 of the 300 changes")
  expect lines[8].starts_with("egarch(1,1) student_t wasn't fitted: 16 of the 300 changes")
  expect lines[9].is_empty()
}
