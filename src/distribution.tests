test "normal critical values match the tables" {
  (probability, expected) =
    each((0.5, 0.0), (0.05, 1.644853626951), (0.01, 2.326347874041), (1e-10, 6.361340902404))

  expect Distribution.normal.critical_value(probability).is_near(expected, 1e-11)
}

test "Student's critical values match the tables, scaled to a variance of 1" {
  (nu, probability, tabled) = each(
    (3.0, 0.05, 2.353363),
    (5.0, 0.01, 3.364930),
    (10.0, 0.025, 2.228139),
    (120.0, 0.01, 2.357825),
  )

  expected = tabled * ((nu - 2.0) / nu).sqrt()
  expect Distribution.student_t(nu).critical_value(probability).is_near(expected, 1e-6)
}

test "Student's critical values match the closed form for four degrees, far into the tail" {
  probability = each(0.4, 0.01, 1e-6, 1e-40, 1e-300)
  root = (4.0 * probability * (1.0 - probability)).sqrt()
  expected = (2.0 * ((root.acos() / 3.0).cos() / root - 1.0)).sqrt()
  expect (Distribution.student_t(4.0).critical_value(probability) / expected).is_near(1.0, 1e-11)
}

test "the peak and the mean size match their closed forms" {
  expect Distribution.normal.mean_size().is_near((2.0 / pi).sqrt(), 1e-15)
  expect Distribution.student_t(3.0).ln_peak().exp().is_near(2.0 / pi, 1e-14)
  expect Distribution.student_t(3.0).mean_size().is_near(2.0 / pi, 1e-14)
  expect Distribution.student_t(4.0).mean_size().is_near(F64(0.5).sqrt(), 1e-14)
}

test "with very many degrees of freedom, the critical values are the normal ones" {
  distribution = Distribution.student_t(each(1e9, 1e12, 1e15, 1e18, 1e300, F64.infinity()))
  expect distribution.critical_value(0.01).is_near(2.326348, 1e-6)
}

test "any distribution that a caller can make has sound critical values" (
  distribution: Distribution,
  probability: TailProbability,
) {
  // Gauss's inequality holds for anything with one peak and a variance of 1.
  z = distribution.critical_value(probability)
  expect 0.0 <= z <= (2.0 / 9.0 / probability).sqrt()

  if distribution is :student_t(nu) and nu >= 100.0 {
    expect distribution.critical_value(0.01).is_near(2.326348, 1e-6 + 2.0 / nu)
  }
}

test "Student's t needs more than 2 degrees of freedom" {
  expect DegreesOfFreedom.of(each(2.0, 1.0, -3.0, F64.nan())) is none
}

fn shortfall(distribution: Distribution, probability: TailProbability) -> F64 {
  distribution.critical_value(probability) + distribution.mean_excess(probability)
}

test "normal shortfalls match the tables" {
  (probability, expected) =
    each((0.5, 0.797885), (0.05, 2.062713), (0.025, 2.337803), (0.01, 2.665214))

  expect shortfall(:normal, probability).is_near(expected, 1e-6)
}

test "a shortfall is the mean of the critical values beyond it" {
  distribution = each(Distribution.normal, :student_t(2.05), :student_t(3.36), :student_t(500.0))
  probability = each(0.5, 0.01, 1e-9, 1e-200)

  // The midpoint rule, at the probability times x⁴, which takes out the pole at 0.
  var mean = 0.0
  for i in 0..400 {
    x = (F64(i) + 0.5) / 400.0
    mean += distribution.critical_value(probability * x.powi(4)) * 4.0 * x.powi(3) / 400.0
  }

  expect (shortfall(distribution, probability) / mean).is_near(1.0, 1e-4)
}

test "shortfalls stay sound at probabilities that a float can barely hold" {
  probability = each(1e-299, 1e-301, 1e-310, 5e-324)
  z = Distribution.normal.critical_value(probability)
  expect (shortfall(:normal, probability) / (z + 1.0 / z)).is_near(1.0, 1e-4)

  // Far out, Student's t is a power law.
  heavy = Distribution.student_t(4.0)
  expect (shortfall(heavy, probability) / heavy.critical_value(probability)).is_near(
    4.0 / 3.0,
    1e-9,
  )
}

test "any distribution's shortfall is past its limit, and within what its variance allows" (
  distribution: Distribution,
  probability: TailProbability,
) {
  expect distribution.mean_excess(probability) > 0.0
  expect shortfall(distribution, probability) <= (0.5 / probability).sqrt()
}
