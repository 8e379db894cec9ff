// Gives soundings the zone and the tide that they should have. src/tide_rules.stet says which.
import uuid { Uuid }
import ../sounding { Sounding, SoundingWithId, Soundings, Tide, no_zone }
import ../state { State, Station }
import ../tide { WaterLevels }
import ../tide_rules { is_up_to_date, misses_no_sounding }
import ./filing

// Finds the sounding's zone, and corrects it if that station's levels cover its time. If they
// don't, it goes by the station that it already has, if any, so that redrawing a zone never takes a
// depth out of the grid.
pub fn with_tide(take sounding: Sounding, stations: [(Text, Station)], state: State) -> Sounding {
  proved require stations == state.stations.entries()
  claim is_correction(old sounding, result, state)
  claim is_up_to_date(result, state.stations, state.levels)

  (name, _) = stations.first_where(
    ((_, station)) => station.zone.contains(sounding.measured.position)
  ) else return Sounding { ..sounding, zone: no_zone, tide: kept_tide(sounding, state.levels) }
  level = tide.level_at(state.levels, name, sounding.measured.time)
    else return Sounding { ..sounding, zone: name, tide: kept_tide(sounding, state.levels) }
  Sounding { ..sounding, zone: name, tide: Tide { station: name, level } }
}

// Returns the tide that the sounding's own station now gives, or none if it's pending.
fn kept_tide(sounding: Sounding, levels: WaterLevels) -> Tide? {
  station = (try sounding.tide).station
  level = tide.level_at(levels, station, sounding.measured.time)
    else panic("no level is removed, so a time that was covered stays covered")
  Tide { station, level }
}

// Only its zone and its tide may differ, and a tide that differs is no guess.
spec fn is_correction(was: Sounding, now: Sounding, state: State) -> Bool {
  now == Sounding { ..was, zone: now.zone, tide: now.tide }
    and tide_rules.is_no_guess(was.tide, now, state)
}

pub spec fn only_corrects(before: Soundings, state: State) -> Bool {
  every id: Uuid {
    match (before.row(id), state.soundings.row(id)) {
      (some(was), some(now)) => is_correction(was, now, state)
      (was, now) => was == now
    }
  }
}

// Gives each of these stored soundings the zone and the tide that it should now have.
pub fn correct(edit state: State, stored: [SoundingWithId], now: Moment) {
  proved require every (id, found) in stored { state.soundings.row(id) == found }
  claim only_corrects((old state).soundings, state)
  claim if (old state).is_grid_exact() { state.is_grid_exact() }
  claim if misses_no_sounding(old state) { misses_no_sounding(state) }
  claim every (id, _) in stored {
    state.soundings.row(id) is some(found) and is_up_to_date(found, state.stations, state.levels)
  }

  claim every id: Uuid {
    state.soundings.row(id) == (old state).soundings.row(id) or stored.any(it => it.0 == id)
  }

  stations = state.stations.all().to_list()
  changed = stored.filter_map(((id, sounding)) => {
    corrected = with_tide(sounding, stations, state)
    if corrected == sounding { none } else { (id, corrected) }
  })

  prove every (id, new) in changed {
    is_up_to_date(new, state.stations, state.levels) and stored.any(it => it.0 == id)
  }

  prove every (id, new) in changed {
    state.soundings.row(id) is some(was) and is_correction(was, new, state)
  }

  prove every (id, was) in stored {
    is_up_to_date(was, state.stations, state.levels) or changed.any(it => it.0 == id)
  }

  filing.save(edit state, changed, now)
}
