// In decimeters, meters and feet.
fn figures(depth: Depth) -> List<Int> { Unit.all.map(unit => figure(depth, unit)) }

test "a depth just short of a whole unit is rounded down" {
  expect figures(10.999) == [109, 10, 36]
  expect figures(3.047) == [30, 3, 9]
  expect figures(0.099) == [0, 0, 0]
}

test "a whole number of units loses nothing" {
  expect figures(0) == [0, 0, 0]
  expect figures(0.3) == [3, 0, 0]
  expect figures(3.048) == [30, 3, 10]
  expect figures(381) == [3_810, 381, 1_250]
  expect figures(-1.524) == [-16, -2, -5]
}

test "a drying height is rounded away from zero" {
  expect figures(-0.001) == [-1, -1, -1]
  expect figures(-1) == [-10, -1, -4]
  expect figures(-1.525) == [-16, -2, -6]
}

test "the least and the greatest depth have figures" {
  expect figures(-100) == [-1_000, -100, -329]
  expect figures(24_100) == [241_000, 24_100, 79_068]
}
