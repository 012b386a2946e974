// Rosenbrock's curved valley, whose minimum is at (1, 1).
fn valley(position: [F64]) -> Point? {
  [x, y] = position else return none
  Point {
    position,
    value: (1.0 - x).powi(2) + 100.0 * (y - x * x).powi(2),
    gradient: [-2.0 * (1.0 - x) - 400.0 * x * (y - x * x), 200.0 * (y - x * x)],
  }
}

// A parabola whose minimum is at three units.
fn bowl(position: [F64], unit: F64) -> Point? {
  x = position[0] / unit - 3.0
  Point { position, value: x * x, gradient: [2.0 * x / unit] }
}

fn lowest(start: [F64], bounds: [Bounds], evaluate: fn([F64]) -> Point?) -> List<F64>? {
  (try minimize(try evaluate(start), bounds, List.filled(start.size, 1.0), evaluate)).position
}

test "it follows a curved valley to its end" {
  found = lowest([-1.2, 1.0], [Bounds {}, Bounds {}], valley) else panic("unsettled")
  expect found.all(x => x.is_near(1.0, 1e-5))
}

test "it stops exactly on a bound, and leaves one that it starts on" {
  bounds = [Bounds { low: -1.0, high: 0.3 }, Bounds { low: 0.0 }]
  found = lowest([each(-1.0, 0.0, 0.3), each(0.0, 2.0)], bounds, valley) else panic("unsettled")
  expect found[0] == 0.3 and found[1].is_near(0.09, 1e-6)
}

test "it keeps out of places where the function has no value" {
  found = lowest([0.2], [Bounds {}], position => {
    x = position[0]
    if x <= 0.0 { return none }
    Point { position, value: 100.0 * x - x.ln(), gradient: [100.0 - 1.0 / x] }
  })

  expect found is some([x]) and x.is_near(0.01, 1e-7)
}

test "it finds a minimum that lies on a corner" {
  found = lowest([1.0, 3.0], [Bounds {}, Bounds {}], position => {
    [x, y] = position else return none
    Point { position, value: x.abs() + (y - 1.0).powi(2), gradient: [x.sign(), 2.0 * (y - 1.0)] }
  })

  expect found is some([x, y]) and x.is_near(0.0, 1e-8) and y.is_near(1.0, 1e-4)
}

test "it finds the minimum along a coordinate whose unit is far from 1" {
  unit = each(1e-12, 1e12)
  found = minimize(
    bowl([0.0], unit) else panic("no value"),
    [Bounds {}],
    [unit],
    position => bowl(position, unit),
  )
  expect found is some(point) and (point.position[0] / unit).is_near(3.0, 1e-5)
}

test "it gives up on a function that falls forever" {
  expect lowest([0.0], [Bounds {}], position => {
    Point { position, value: -position[0], gradient: [-1.0] }
  }) is none
}
