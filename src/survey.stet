// The changes that soundings go through.
import uuid { Uuid }
import ./sounding { Measurement, Sounding, Tide, no_zone }
import ./state { State, Station }
import ./tide { WaterLevels }

// Files the measurements that are new, and returns the ids of all of them.
pub fn add(edit state: State, measurements: [Measurement]) -> List<Uuid> {
  stations = state.stations.all().to_list()
  var ids = List<Uuid>()
  for measured in measurements {
    id = measured.id()
    ids.push(id)
    if state.soundings.has(id) { continue }

    sounding = with_tide(Sounding { measured, zone: no_zone }, stations, state.levels)
    state.soundings.insert(id, sounding)
  }

  ids
}

// Finds the sounding's zone, and corrects it if that station's levels cover its time.
fn with_tide(
  take sounding: Sounding,
  stations: [(Text, Station)],
  levels: WaterLevels,
) -> Sounding {
  (name, _) = stations.first_where(
    ((_, station)) => station.zone.contains(sounding.measured.position)
  ) else return Sounding { ..sounding, zone: no_zone }
  level = tide.level_at(levels, name, sounding.measured.time)
    else return Sounding { ..sounding, zone: name }
  Sounding { ..sounding, zone: name, tide: Tide { station: name, level } }
}
