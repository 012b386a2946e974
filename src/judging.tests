fn breaches_at(trials: [Int], size: Size) -> List<Bool> {
  List.filled_by(size, at => trials.has(at))
}

fn evenly(count: Size, size: Size) -> List<Bool> {
  breaches_at(List.filled_by(count, i => i * size / count), size)
}

test "the chance of so many breaches in 250 days matches the Basel Committee's table" {
  (count, fewer) = each((0, 0.0), (1, 0.0811), (5, 0.8922), (6, 0.9588), (10, 0.9997))
  checks = judge(evenly(count, 250), 0.01)
  expect checks.frequency_p_value.is_near(1.0 - fewer, 1e-4)
  expect checks.is_too_frequent() == (count >= 6)
  expect not checks.is_bunched()
}

test "Kupiec's test accepts 5 to 16 breaches in 1000 days at 1%, as in his table" {
  count = each(4, 5, 16, 17)
  expect (judge(evenly(count, 1000), 0.01).kupiec.p_value > 0.05) == (5 <= count <= 16)
}

test "the likelihood ratios match a case that was worked by hand" {
  // After a quiet trial there are 2 breaches in 15, and after a breach there are 2 in 4.
  checks = judge(breaches_at([3, 4, 5, 12], 20), 0.05)
  expect checks.kupiec.statistic.is_near(5.591147, 1e-6)
  expect checks.christoffersen.statistic.is_near(2.231409, 1e-6)
  expect checks.christoffersen.p_value.is_near(0.135230, 1e-6)
  expect checks.conditional_coverage.p_value.is_near(0.020015, 1e-6)
}

test "breaches are bunched even if no two are in consecutive trials" {
  checks = judge(breaches_at(List.filled_by(10, i => 500 + 3 * i), 1000), 0.01)
  expect checks.is_bunched(0.001) and not checks.is_too_frequent()
  expect checks.christoffersen.p_value > 0.5
}

test "the chance of bunching matches a count of the ways" {
  // Of the 45 ways to place two breaches in ten trials, 9 are neighbors and 8 more are two apart.
  expect judge(breaches_at([4, 5], 10), 0.2).bunching_p_value.is_near(9.0 / 45.0, 0.03)
  expect judge(breaches_at([4, 6], 10), 0.2).bunching_p_value.is_near(17.0 / 45.0, 0.03)
}

test "sound limits are seldom blamed" {
  var rng = random.new(11), frequent = 0, bunched = 0
  for _ in 0..100 {
    checks = judge(List.filled_by(200, _ => rng.chance(0.05)), 0.05)
    frequent += Int(checks.is_too_frequent())
    bunched += Int(checks.is_bunched())
  }

  expect frequent <= 10 and bunched <= 10
}

test "no breaches, or nothing else, isn't bunching" {
  size = each(1, 2, 50)
  is_breach = each(false, true)
  checks = judge(List.filled(size, is_breach), 0.01)
  expect checks.is_too_frequent() == is_breach
  expect checks.bunching_p_value == 1.0 and checks.christoffersen.p_value == 1.0
}

test "every p-value is a probability" (breached: List<Bool>, tail_probability: TailProbability) {
  checks = judge(breached, tail_probability)
  ratios = [checks.kupiec, checks.christoffersen, checks.conditional_coverage]
  p_values =
    ratios.map(ratio => ratio.p_value) + [checks.frequency_p_value, checks.bunching_p_value]
  expect p_values.all(p_value => 0.0 <= p_value <= 1.0)
}

test "a verdict is given at the significance or below, which is 0.05 by default" {
  (p_value, is_blamed) = each((0.05, true), (F64(0.05).nextafter(1.0), false))
  sound = judge([false], 0.01)
  frequent = Checks { ..sound, frequency_p_value: p_value }
  expect frequent.is_too_frequent() == is_blamed and not frequent.is_bunched()
  expect frequent.is_too_frequent(0.06) and not frequent.is_too_frequent(0.04)

  bunched = Checks { ..sound, bunching_p_value: p_value }
  expect bunched.is_bunched() == is_blamed and not bunched.is_too_frequent()
  expect bunched.is_bunched(0.06) and not bunched.is_bunched(0.04)
}

test "the tightest bunch has a p-value of 0.0005" {
  expect judge(breaches_at(List.filled_by(10, i => i), 200), 0.05).bunching_p_value == 0.0005
}

test "the chance of so many breaches is the sum of the binomial's terms" {
  (count, trials, rate) = each((3, 3, 0.5), (2, 7, 0.3), (80, 10_000, 0.01), (130, 10_000, 0.01))
  var term = (1.0 - rate).powi(trials), total = 0.0
  for k in 0..=trials {
    if k >= count { total += term }
    term *= F64(trials - k) / F64(k + 1) * rate / (1.0 - rate)
  }

  expect judge(evenly(count, trials), rate).frequency_p_value.is_near(total, 1e-9)
}

// The log-likelihood of these outcomes, if each is a breach at this rate.
fn plain_likelihood(outcomes: [Bool], rate: F64) -> F64 {
  outcomes.map(is_breach => (if is_breach { rate } else { 1.0 - rate }).ln()).sum()
}

fn best_likelihood(outcomes: [Bool]) -> F64 {
  plain_likelihood(outcomes, F64(outcomes.count(is_breach => is_breach)) / F64(outcomes.size))
}

test "the likelihood ratios match their definitions" (breached: List<Bool>) {
  var after_quiet = List<Bool>(), after_breach = List<Bool>()
  for at in 1..breached.size {
    if breached[at - 1] { after_breach.push(breached[at]) } else { after_quiet.push(breached[at]) }
  }

  kupiec = 2.0 * (best_likelihood(breached) - plain_likelihood(breached, 0.1))
  apart = best_likelihood(after_quiet) + best_likelihood(after_breach)
  christoffersen = 2.0 * (apart - best_likelihood(after_quiet + after_breach))
  checks = judge(breached, 0.1)
  expect checks.kupiec.statistic.is_near(kupiec, 1e-9)
  expect checks.christoffersen.statistic.is_near(christoffersen, 1e-9)
  expect checks.conditional_coverage.statistic.is_near(kupiec + christoffersen, 1e-9)
}

// Twelve trials, with a bit set for each breach.
type Pattern = Int where 0 <= it < 4096

// The product of the gaps between the bits that are set.
fn gap_product(bits: Int) -> Int {
  trials = List.filled_by(12, at => at).filter(at => (bits >> at) % 2 == 1)
  var product = 1
  for i in 1..trials.size { product *= trials[i] - trials[i - 1] }
  product
}

test "the chance of bunching matches a count of every way to scatter the breaches" (bits: Pattern) {
  ways = List.filled_by(4096, way => way).filter(way => way.count_ones() == bits.count_ones())
  as_close = ways.count(way => gap_product(way) <= gap_product(bits))
  checks = judge(List.filled_by(12, at => (bits >> at) % 2 == 1), 0.1)

  // This is three and a half standard errors of 1,999 draws.
  expect checks.bunching_p_value.is_near(F64(as_close) / F64(ways.size), 0.04)
}
