test "a standard deviation may be exactly on the floor" {
  floor = Floor.new(0.25)
  expect floor.variance == 0.0625 and floor.allows(0.0625) and not floor.allows(0.0624999999)
}

type Deviation = F64 where 1e-150 <= it <= 1e150

test "a floor's square has the floor as its standard deviation" (deviation: Deviation) {
  expect Floor.new(deviation).variance.sqrt() == deviation
}

test "a square with few digits isn't rounded to under the floor" {
  deviation = F64(each(1..300)) * 1e-163
  variance = Floor.new(deviation).variance
  expect variance.nextafter(0.0).sqrt() < deviation <= variance.sqrt()
}
