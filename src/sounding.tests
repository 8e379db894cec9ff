// The proofs take a sounding's id as given. If two soundings shared one, the second would be lost,
// and if the ids changed, a log that's sent again would count twice.
const shoal = Measurement {
  boat: "petrel",
  time: Moment.from_seconds(1_800_000_000),
  position: Position { latitude: 50.5, longitude: -4.5 },
  depth: 4,
  sensor_depth: 0.5,
}

// This was worked out with another SHA-256, from the text
// "petrel 1800000000000000 50.500000000 -4.500000000 4.000 0.500".
expect "{shoal.id()}" == "98076eb7-e2ce-8e00-ac53-04f97083c0ea"

fn at(latitude: geo.Latitude, longitude: geo.Longitude) -> Measurement {
  Measurement { ..shoal, position: Position { latitude, longitude } }
}

test "the least difference in anything that was measured makes another sounding" {
  variants = [
    shoal,
    Measurement { ..shoal, boat: "petrel1" },
    Measurement { ..shoal, time: shoal.time + 1us },
    Measurement { ..shoal, depth: 4.001 },
    Measurement { ..shoal, sensor_depth: 0.501 },
    Measurement { ..shoal, depth: 0.5, sensor_depth: 4 },
    at(50.500000001, -4.5),
    at(50.5, -4.500000001),
    at(-4.5, 50.5),
  ]

  expect Set.of(variants.map(it => it.id())).size == variants.size
}

expect at(0, 180).id() == at(0, -180).id()
