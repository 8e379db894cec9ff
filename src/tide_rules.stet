// Says, for the proofs, which tide each sounding should have. `State.rules` holds every change to
// it.
import uuid { Uuid }
import server/store
import ./geo { Position }
import ./sounding { Concern, Sounding, Soundings, Tide, no_zone }
import ./state { State, Station }
import ./survey/sweep { is_awaited }
import ./tide { WaterLevels }

pub type Stations = store.Table<Text, Station>

// A tide that's new or revised is the one that the zones and levels now give. So a sounding that
// they don't cover stays pending.
pub spec fn guesses_no_tide(before: Soundings, state: State) -> Bool {
  every id: Uuid {
    if state.soundings.row(id) is some(found) { is_no_guess(before.row(id)?.tide, found, state) }
  }
}

// Only a station whose zone holds a sounding can give it a first tide, or take it over. The station
// that it already has may revise its tide from anywhere, and nothing takes its tide away.
pub spec fn is_no_guess(was: Tide?, now: Sounding, state: State) -> Bool {
  now.tide == was
    or has_true_tide(now, state)
    or (was is some(kept) and has_tide_of(now, kept.station, state.levels))
}

// Each sounding has the tide that it should, or a sweep that's still to reach it.
pub spec fn misses_no_sounding(state: State) -> Bool {
  every id: Uuid {
    if state.soundings.row(id) is some(found) { is_looked_after(id, found, state) }
  }
}

pub spec fn is_looked_after(id: Uuid, sounding: Sounding, state: State) -> Bool {
  is_up_to_date(sounding, state.stations, state.levels) or is_awaited(id, sounding, state.sweeps)
}

// All that the repair needs of an earlier version's tides and zones. None ever removed a station.
pub spec fn has_known_zones(state: State) -> Bool {
  every id: Uuid {
    if state.soundings.row(id) is some(found) {
      found.zone == no_zone or state.stations.row(found.zone) is not none
    }
  }
}

// `State.rules` checks this at run time.
spec fn are_zones_apart(stations: Stations) -> Bool {
  every a: Text {
    every b: Text {
      every position: Position {
        if is_in_zone(position, a, stations) and is_in_zone(position, b, stations) { a == b }
      }
    }
  }
}

pub proof fn new_state_misses_no_sounding() { claim misses_no_sounding(State {}) }

// Once the grid is settled, a sounding that lies in a station's zone, at a time that its levels
// cover, has that station's tide. Its age makes no difference, and nor does what came first.
pub proof fn settled_soundings_have_their_tides(state: State, id: Uuid, station: Text) {
  require misses_no_sounding(state), are_zones_apart(state.stations), state.is_settled()
  claim if state.soundings.row(id) is some(found)
      and is_in_zone(found.measured.position, station, state.stations)
      and tide.is_covered(state.levels, station, found.measured.time) {
    has_tide_of(found, station, state.levels)
  }
}

// Once the grid is settled, a corrected sounding has the tide that its station's levels now give,
// wherever that station's zone is.
pub proof fn no_settled_tide_is_stale(state: State, id: Uuid) {
  require misses_no_sounding(state), state.is_settled()
  claim if state.soundings.row(id) is some(found) and found.tide is some(used) {
    tide.is_tide_at(used.level, state.levels, used.station, found.measured.time)
  }
}

// Once the grid is settled, the group `out_of_zone` has exactly the soundings that aren't rejected,
// and whose tide is from a station whose zone doesn't hold them. No station is named `no_zone`,
// since a Name can't be empty.
pub proof fn tides_from_outside_are_listed(state: State, id: Uuid) {
  require misses_no_sounding(state), are_zones_apart(state.stations), state.is_settled()
  claim if state.soundings.row(id) is some(found) and found.tide?.station != no_zone {
    state.soundings.all_by(it => it.by_group).under(Concern.out_of_zone.name).keys().has(id)
      == (found.verdict != :reject
        and found.tide is some(used)
        and not is_in_zone(found.measured.position, used.station, state.stations))
  }
}

pub spec fn is_up_to_date(sounding: Sounding, stations: Stations, levels: WaterLevels) -> Bool {
  opaque

  follows_its_zone(sounding, stations, levels)
    and if sounding.tide is some(used) { has_tide_of(sounding, used.station, levels) }
}

// It's filed under a zone that holds it, if any does, and has any tide that the station has for it.
spec fn follows_its_zone(sounding: Sounding, stations: Stations, levels: WaterLevels) -> Bool {
  position = sounding.measured.position
  if is_in_zone(position, sounding.zone, stations) {
    if tide.is_covered(levels, sounding.zone, sounding.measured.time) {
      has_tide_of(sounding, sounding.zone, levels)
    }
  } else {
    sounding.zone == no_zone and every name: Text { not is_in_zone(position, name, stations) }
  }
}

// Its tide comes from the levels of a station whose zone holds it.
pub spec fn has_true_tide(sounding: Sounding, state: State) -> Bool {
  is_in_zone(sounding.measured.position, sounding.zone, state.stations)
    and has_tide_of(sounding, sounding.zone, state.levels)
}

pub spec fn is_in_zone(position: Position, station: Str, stations: Stations) -> Bool {
  stations.row(station) is some(found) and found.zone.holds(position)
}

pub spec fn has_tide_of(sounding: Sounding, station: Str, levels: WaterLevels) -> Bool {
  sounding.tide is some(used)
    and used.station == station
    and tide.is_tide_at(used.level, levels, station, sounding.measured.time)
}

// A level makes no difference to a tide that isn't drawn from it.
pub proof fn other_levels_change_nothing(
  was: WaterLevels,
  now: WaterLevels,
  station: Text,
  time: Moment,
  sounding: Sounding,
  stations: Stations,
) {
  require now.differs_only_at(was, (station, time)), now.row((station, time)) is not none
  require if sounding.is_filed_under(station) {
    not tide.is_drawn_from(sounding.measured.time, time, now, station)
  }

  claim if is_up_to_date(sounding, stations, was) { is_up_to_date(sounding, stations, now) }
}

pub proof fn flags_change_nothing(id: Uuid, was: Sounding, now: Sounding, state: State) {
  require now == Sounding { ..was, flag: now.flag }
  claim if is_looked_after(id, was, state) { is_looked_after(id, now, state) }
}
