const bay = Area { south: 50, west: -5, north: 51, east: -4 }
const date_line = Area { south: -20, west: 179, north: -10, east: -179 }

fn at(latitude: Latitude, longitude: Longitude) -> Position { Position { latitude, longitude } }

test "an area has its south and west edges, and not the others" {
  expect bay.contains(at(50, -5)) and bay.contains(at(50.999999999, -4.000000001))
  expect not bay.contains(at(51, -4.5)) and not bay.contains(at(50.5, -4))
  expect Area { ..bay, north: 90 }.contains(at(90, -5))
}

test "an area may cross the 180th meridian" {
  expect date_line.contains(at(-15, each(179, 180, -180, -179.5)))
  expect not date_line.contains(at(-15, 0)) and not date_line.contains(at(-15, -179))
}

test "areas that only touch don't overlap" {
  expect not bay.overlaps(Area { ..bay, west: -4, east: -5 })
  expect not bay.overlaps(Area { ..bay, south: 51, north: 52 })
  expect bay.overlaps(Area { south: 50.4, west: -6, north: 50.6, east: -3 })
  expect date_line.overlaps(Area { ..date_line, west: -180, east: 0 })
}
