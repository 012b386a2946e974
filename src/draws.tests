test "once they're weighted, each of the four values has the distribution's tails" {
  distribution = each(Distribution.normal, :student_t(2.05), :student_t(3.36), :student_t(500.0))
  var rng = random.new(1)
  drawn = List.filled_by(200_000, _ => draw(edit rng, distribution, 0.5))
  for probability in [0.3, 0.01, 0.001] {
    limit = distribution.critical_value(probability)
    for future in 0..4 {
      past = drawn.filter(it => it.values[future] > limit)
      weight = past.sum(it => it.weight)
      mean = past.sum(it => it.weight * it.values[future]) / weight
      expect (weight / 200_000.0 / probability).is_near(1.0, 0.08)
      expect (mean / (limit + distribution.mean_excess(probability))).is_near(1.0, 0.05)
    }
  }
}

test "the weights average 1, whatever share of draws are wild" {
  wild_share = each(0.0, 0.06, 0.7)
  var rng = random.new(2)
  weights = List.filled_by(100_000, _ => draw(edit rng, :normal, wild_share).weight)
  expect (weights.sum() / 100_000.0).is_near(1.0, 0.005)
}

test "the far tail is reached many times as often as it would be by chance" {
  distribution = Distribution.student_t(3.0)
  limit = distribution.critical_value(1e-5)
  var rng = random.new(3)
  drawn = List.filled_by(100_000, _ => draw(edit rng, distribution, 0.3))
  expect drawn.count(it => it.values[0] > limit) > 20
}
