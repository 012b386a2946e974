test "a standard deviation may be just three times the greatest distance, on either side" {
  ceiling = Ceiling.new(1.0, [2.0, each(-1.0, 3.0), 0.5])
  expect ceiling.allows(36.0) and not ceiling.allows(36.000001)
}

test "a later change can raise the ceiling, and never lowers it" {
  ceiling = Ceiling.new(1.0, [3.0])
  expect ceiling.after(1.0) == ceiling
  expect ceiling.after(-3.0).allows(144.0) and not ceiling.after(-3.0).allows(144.000001)
}
