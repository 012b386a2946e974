test "bisection finds a root of any size" {
  root = each(1e-100, 0.3, 7.0, 1e100)
  expect bisect(0.0, F64.infinity(), x => x < root) == root
}

test "the incomplete beta function matches its closed forms" {
  x = each(0.0, 1e-9, 0.1, 0.5, 0.93, 1.0)
  expect incomplete_beta(1.0, 1.0, x, 1.0 - x).is_near(x, 1e-14)
  expect incomplete_beta(2.5, 1.0, x, 1.0 - x).is_near(x.pow(2.5), 1e-14)
  expect incomplete_beta(2.0, 2.0, x, 1.0 - x).is_near(x * x * (3.0 - 2.0 * x), 1e-14)
}

test "the incomplete beta function converges for large counts" {
  expect incomplete_beta(1e7, 1e7, 0.5, 0.5).is_near(0.5, 1e-6)
}
