// The changes that can put a tide out of date: a zone, a level, or an upgrade from a version that
// missed soundings. Each starts sweeps over the soundings that it may affect.
import uuid { Uuid }
import server/rules
import server/saved_state { Tx }
import ../geo { Area }
import ../sounding { no_zone }
import ../state { State, Station, database }
import ../tide { Level, Span }
import ../tide_rules { is_looked_after, is_up_to_date, misses_no_sounding }
import ./sweep { start_sweep }

// It runs between the two ends of a Moment's range, so no sounding's time is outside it.
const all_time = Span {
  first: Moment.epoch() - (1 << 59) * 1us,
  last: Moment.epoch() + (1 << 59) * 1us,
}

// Call this before serving, so that no grid of an earlier version's data is called settled.
pub fn repair_once() {
  if database.state().has_started_repair { return }
  database.change(rules.no_caller(), (state, tx) => {
    tx.allow_when_full()  // A server that's short of room still has to start.
    start_repair(edit state, edit tx)
  })
}

pub fn set_zone(edit state: State, edit tx: Tx, station: Str, zone: Area) {
  claim state.stations.row(station) == Station { zone }
  claim state.stations.differs_only_at((old state).stations, station)
  claim if misses_no_sounding(old state) { misses_no_sounding(state) }

  state.stations.put(station, Station { zone })

  // Soundings may leave the zone, and those in no zone may enter it, whatever their age.
  for affected in [station, no_zone] { start_sweep(edit state, edit tx, affected, all_time) }
}

pub fn set_levels(edit state: State, edit tx: Tx, station: Str, readings: [(Moment, Level)]) {
  claim if misses_no_sounding(old state) { misses_no_sounding(state) }
  claim every (time, _) in readings {
    state.levels.row((station, time)) is some(level) and readings.has((time, level))
  }

  claim every name: Text {
    every time: Moment {
      state.levels.row((name, time)) == (old state).levels.row((name, time))
        or (name == station and readings.any(it => it.0 == time))
    }
  }

  by_time = Map.of_pairs(readings)  // Of two for one time, only the last counts.
  var changed = List<Span>()
  for time, level in by_time {
    invariant if misses_no_sounding(old state) { misses_only(changed, station, state) }

    set_level(edit state, edit changed, station, time, level)
  }

  prove every time, level in by_time { state.levels.row((station, time)) == level }

  // Sweeps take turns, so a run of levels makes just one, and not a crowd for later ones to follow.
  spans = tide.joined(changed)
  for done, span in spans {
    invariant if misses_no_sounding(old state) { misses_only(spans[done..], station, state) }

    start_sweep(edit state, edit tx, station, span)
  }
}

// Only a level that's new or revised can change a tide. Its times are added to `changed`.
fn set_level(
  edit state: State,
  edit changed: List<Span>,
  station: Str,
  time: Moment,
  level: Level,
) {
  claim if misses_only(old changed, station, old state) { misses_only(changed, station, state) }
  claim state.levels.row((station, time)) == level
  claim state.levels.differs_only_at((old state).levels, (station, time))

  if state.levels.get((station, time)) == level { return }
  state.levels.put((station, time), level)
  span = tide.span_of(state.levels, station, time)
  changed.push(span)

  prove every id: Uuid {
    if state.soundings.row(id) is some(found)
        and is_up_to_date(found, state.stations, (old state).levels)
        and not (found.is_filed_under(station) and span.holds(found.measured.time)) {
      is_up_to_date(found, state.stations, state.levels)
    }
  } by {
    if state.soundings.row(id) is some(found)
        and not (found.is_filed_under(station) and span.holds(found.measured.time)) {
      tide_rules.other_levels_change_nothing(
        (old state).levels,
        state.levels,
        station,
        time,
        found,
        state.stations,
      )
    }
  }
}

// Each sounding is looked after, except for the station's that are in these spans.
spec fn misses_only(spans: [Span], station: Str, state: State) -> Bool {
  every id: Uuid {
    if state.soundings.row(id) is some(found) and not is_looked_after(id, found, state) {
      found.is_filed_under(station) and spans.any(it => it.holds(found.measured.time))
    }
  }
}

// Queues every sounding to be corrected again, since earlier versions' sweeps missed some.
pub fn start_repair(edit state: State, edit tx: Tx) {
  claim if tide_rules.has_known_zones(old state) { misses_no_sounding(state) }
  claim if misses_no_sounding(old state) { misses_no_sounding(state) }

  start_sweep(edit state, edit tx, no_zone, all_time)
  for station in state.stations.all().keys() { start_sweep(edit state, edit tx, station, all_time) }

  state.has_started_repair = true
}
