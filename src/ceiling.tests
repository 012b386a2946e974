test "a standard deviation may be just three times the greatest distance, on either side" {
  ceiling = Ceiling.new(1.0, [2.0, each(-1.0, 3.0), 0.5])
  expect ceiling.allows(36.0) and not ceiling.allows(36.000001)
}

test "a later change can raise the ceiling, and never lowers it" {
  ceiling = Ceiling.new(1.0, [3.0])
  expect ceiling.after(1.0) == ceiling
  expect ceiling.after(-3.0).allows(144.0) and not ceiling.after(-3.0).allows(144.000001)
}

test "a square with few digits isn't rounded to over the ceiling" {
  ceiling = Ceiling.new(0.0, [F64(each(10..300)) * 1e-163])
  variance = ceiling.cut_variance()
  expect variance.sqrt() <= 3.0 * ceiling.greatest_distance < variance.nextafter(1.0).sqrt()
}

test "if the ceiling's square is beyond a float, a forecast is cut to the largest that fits" {
  ceiling = Ceiling.new(0.0, [each(1e154, 1e308)])
  expect ceiling.cuts(F64.infinity()) and not ceiling.cuts(F64.max_value())
  expect ceiling.cut_variance() == F64.max_value()
}
