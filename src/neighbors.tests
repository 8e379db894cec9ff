import uuid { Uuid }
import server/store
import ./geo { Position }
import ./sounding { Measurement, Tide }
import ./tide { MeasuredDepth }

// Reviews soundings that share a cell, and returns their flags.
fn flags_of(depths: [MeasuredDepth]) -> List<Flag?> {
  position = Position { latitude: 50.5, longitude: -4.5 }
  var soundings: Soundings = store.Table(), ids = List<Uuid>()
  for i, depth in depths {
    measured = Measurement {
      boat: "petrel",
      time: Moment.from_seconds(i),
      position,
      depth,
      sensor_depth: 0,
    }

    ids.push(measured.id())
    soundings.put(measured.id(), Sounding {
      measured,
      zone: "bay",
      tide: Tide { station: "bay", level: 0 },
    })
  }

  home = cell.containing(position, cell.finest_zoom)
  for (id, changed) in reflagged(soundings, home, depths.size) { soundings.put(id, changed) }

  expect reflagged(soundings, home, 1).is_empty()
  ids.map(id => soundings.get(id)?.flag)
}

test "a spike is flagged either way, and its neighbors aren't" {
  expect flags_of([10, 2, 10.1, 9.9, 900]) == [none, :shallow, none, none, :deep]
}

test "a lone sounding isn't flagged, and two that disagree both are" {
  expect flags_of([]) == [] and flags_of([2]) == [none]
  expect flags_of([2, 10]) == [:shallow, :deep]
}

test "the tolerance is half a meter and 2% of the depth" {
  expect flags_of([100, 100, 100, 97.5, 102.5]) == [none, none, none, none, none]
  expect flags_of([100, 100, 100, 97.499, 102.501]) == [none, none, none, :shallow, :deep]
}
