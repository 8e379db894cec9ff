import ./samples { noon }

fn levels_of(readings: [(Duration, Level)]) -> WaterLevels {
  var levels: WaterLevels = store.Table()
  for (offset, level) in readings { levels.put(("bay", noon + offset), level) }
  levels
}

expect corrected(10, 0.5, 2.25) == 8.25
expect corrected(1, 0.5, 4) == -2.5
expect corrected(10, 0.5, -0.25) == 10.75

test "the tide lies on the line between the nearest readings, rounded up" {
  levels = levels_of([(0m, 1), (30m, 2), (60m, -1)])
  expect level_at(levels, "bay", noon + 15m) == 1.5
  expect level_at(levels, "bay", noon + 10m) == 1.334
  expect level_at(levels, "bay", noon + 30m + 1us) == 2
  expect level_at(levels, "bay", noon + 60m - 1us) == -0.999
}

test "a reading covers its own time, and nothing before the first or after the last" {
  levels = levels_of([(0m, 1)])
  expect level_at(levels, "bay", noon) == 1
  expect level_at(levels, "bay", noon + each(-1us, 1us)) is none
}

test "a gap of over an hour isn't bridged" {
  expect level_at(levels_of([(0m, 1), (1h, 2)]), "bay", noon + 30m) == 1.5
  expect level_at(levels_of([(0m, 1), (1h + 1us, 2)]), "bay", noon + 30m) is none
}

test "another station's readings cover nothing" {
  var levels = levels_of([(0m, 1)])
  levels.put((each("ba", "bay2"), noon + 10m), 2)
  expect level_at(levels, "bay", noon + 5m) is none
}
