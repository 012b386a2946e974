fn breaches_at(steps: [Int], size: Size) -> List<Bool> { List.filled_by(size, at => steps.has(at)) }

fn evenly(count: Size, size: Size) -> List<Bool> {
  breaches_at(List.filled_by(count, i => i * size / count), size)
}

test "the chance of so many breaches in 250 days matches the Basel Committee's table" {
  (count, fewer) = each((0, 0.0), (1, 0.0811), (5, 0.8922), (6, 0.9588), (10, 0.9997))
  checks = judge(evenly(count, 250), 0.01)
  expect checks.frequency_p_value.is_near(1.0 - fewer, 1e-4)
  expect checks.is_too_frequent() == (count >= 6)
  expect not checks.is_bunched()
}

test "Kupiec's test accepts 5 to 16 breaches in 1000 days at 1%, as in his table" {
  count = each(4, 5, 16, 17)
  expect (judge(evenly(count, 1000), 0.01).kupiec.p_value > 0.05) == (5 <= count <= 16)
}

test "the likelihood ratios match a case that was worked by hand" {
  // After a quiet step there are 2 breaches in 15, and after a breach there are 2 in 4.
  checks = judge(breaches_at([3, 4, 5, 12], 20), 0.05)
  expect checks.kupiec.statistic.is_near(5.591147, 1e-6)
  expect checks.christoffersen.statistic.is_near(2.231409, 1e-6)
  expect checks.christoffersen.p_value.is_near(0.135230, 1e-6)
  expect checks.conditional_coverage.p_value.is_near(0.020015, 1e-6)
}

test "breaches are bunched even if no two are on consecutive steps" {
  checks = judge(breaches_at(List.filled_by(10, i => 500 + 3 * i), 1000), 0.01)
  expect checks.is_bunched(0.001) and not checks.is_too_frequent()
  expect checks.christoffersen.p_value > 0.5
}

test "the chance of bunching matches a count of the ways" {
  // Of the 45 ways to place two breaches in ten steps, 9 are neighbors and 8 more are two apart.
  expect judge(breaches_at([4, 5], 10), 0.2).bunching_p_value.is_near(9.0 / 45.0, 0.03)
  expect judge(breaches_at([4, 6], 10), 0.2).bunching_p_value.is_near(17.0 / 45.0, 0.03)
}

test "sound limits are seldom blamed" {
  var rng = random.new(11), frequent = 0, bunched = 0
  for _ in 0..100 {
    checks = judge(List.filled_by(200, _ => rng.chance(0.05)), 0.05)
    frequent += Int(checks.is_too_frequent())
    bunched += Int(checks.is_bunched())
  }

  expect frequent <= 10 and bunched <= 10
}

test "no breaches, or nothing else, isn't bunching" {
  size = each(1, 2, 50)
  is_breach = each(false, true)
  checks = judge(List.filled(size, is_breach), 0.01)
  expect checks.is_too_frequent() == is_breach
  expect checks.bunching_p_value == 1.0 and checks.christoffersen.p_value == 1.0
}

test "every p-value is a probability" (breached: List<Bool>, tail_probability: TailProbability) {
  checks = judge(breached, tail_probability)
  ratios = [checks.kupiec, checks.christoffersen, checks.conditional_coverage]
  p_values =
    ratios.map(ratio => ratio.p_value) + [checks.frequency_p_value, checks.bunching_p_value]
  expect p_values.all(p_value => 0.0 <= p_value <= 1.0)
}
