// The changes that soundings go through.
import uuid { Uuid }
import server/rules
import server/saved_state { Tx }
import ./geo { Area }
import ./sounding { Sounding, no_zone }
import ./state { State, Station, Sweep, database }
import ./survey/background
import ./survey/correction
import ./tide { Level, Span }
import ./tide_rules { Sweeps, is_awaited, is_looked_after, is_up_to_date, misses_no_sounding }
import ./zone_walk

// The two ends of a Moment's range, so no sounding's time is outside them.
const earliest = Moment.epoch() - (1 << 59) * 1us
const latest = Moment.epoch() + (1 << 59) * 1us

// Call this before serving, so that no grid of an earlier version's data is called settled.
pub fn repair_once() {
  if database.state().has_started_repair { return }
  database.change(rules.no_caller(), (state, tx) => {
    tx.allow_when_full()  // A server that's short of room still has to start.
    start_repair(edit state, edit tx)
  })
}

pub fn set_zone(edit state: State, edit tx: Tx, station: Str, zone: Area) {
  claim state.stations.row(station) == Station { zone }
  claim state.stations.differs_only_at((old state).stations, station)
  claim if misses_no_sounding(old state) { misses_no_sounding(state) }

  state.stations.put(station, Station { zone })

  // Soundings may leave the zone, and those in no zone may enter it, whatever their age.
  for affected in [station, no_zone] {
    start_sweep(edit state, edit tx, affected, earliest, latest)
  }
}

pub fn set_levels(edit state: State, edit tx: Tx, station: Str, readings: [(Moment, Level)]) {
  claim if misses_no_sounding(old state) { misses_no_sounding(state) }
  claim every (time, _) in readings {
    state.levels.row((station, time)) is some(level) and readings.has((time, level))
  }

  claim every name: Text {
    every time: Moment {
      state.levels.row((name, time)) == (old state).levels.row((name, time))
        or (name == station and readings.any(it => it.0 == time))
    }
  }

  by_time = Map.of_pairs(readings)  // Of two for one time, only the last counts.
  var changed = List<Span>()
  for time, level in by_time {
    invariant if misses_no_sounding(old state) { misses_only(changed, station, state) }

    set_level(edit state, edit changed, station, time, level)
  }

  prove every time, level in by_time { state.levels.row((station, time)) == level }

  // Sweeps take turns, so a run of levels makes just one, and not a crowd for later ones to follow.
  spans = tide.joined(changed)
  for done, span in spans {
    invariant if misses_no_sounding(old state) { misses_only(spans[done..], station, state) }

    start_sweep(edit state, edit tx, station, span.first, span.last)
  }
}

// Only a level that's new or revised can change a tide. Its times are added to `changed`.
fn set_level(
  edit state: State,
  edit changed: List<Span>,
  station: Str,
  time: Moment,
  level: Level,
) {
  claim if misses_only(old changed, station, old state) { misses_only(changed, station, state) }
  claim state.levels.row((station, time)) == level
  claim state.levels.differs_only_at((old state).levels, (station, time))

  if state.levels.get((station, time)) == level { return }
  state.levels.put((station, time), level)
  span = tide.span_of(state.levels, station, time)
  changed.push(span)

  prove every id: Uuid {
    if state.soundings.row(id) is some(found)
        and is_up_to_date(found, state.stations, (old state).levels)
        and not (found.is_filed_under(station) and span.holds(found.measured.time)) {
      is_up_to_date(found, state.stations, state.levels)
    }
  } by {
    if state.soundings.row(id) is some(found)
        and not (found.is_filed_under(station) and span.holds(found.measured.time)) {
      tide_rules.other_levels_change_nothing(
        (old state).levels,
        state.levels,
        station,
        time,
        found,
        state.stations,
      )
    }
  }
}

// Each sounding is looked after, except for the station's that are in these spans.
spec fn misses_only(spans: [Span], station: Str, state: State) -> Bool {
  every id: Uuid {
    if state.soundings.row(id) is some(found) and not is_looked_after(id, found, state) {
      found.is_filed_under(station) and spans.any(it => it.holds(found.measured.time))
    }
  }
}

// Queues every sounding to be corrected again, since earlier versions' sweeps missed some.
pub fn start_repair(edit state: State, edit tx: Tx) {
  claim if tide_rules.has_known_zones(old state) { misses_no_sounding(state) }
  claim if misses_no_sounding(old state) { misses_no_sounding(state) }

  start_sweep(edit state, edit tx, no_zone, earliest, latest)
  for station in state.stations.all().keys() {
    start_sweep(edit state, edit tx, station, earliest, latest)
  }

  state.has_started_repair = true
}

// The new sweep takes over any that it overlaps, so a sounding waits for only one, however many
// requests have called for it.
fn start_sweep(edit state: State, edit tx: Tx, zone: Str, first: Moment, last: Moment) {
  claim every id: Uuid {
    if state.soundings.row(id) is some(found)
        and (is_awaited(id, found, (old state).sweeps)
          or (found.is_filed_under(zone) and first <= found.measured.time <= last)) {
      is_awaited(id, found, state.sweeps)
    }
  }

  asked = Sweep { zone, next: (first, uuid.nil), last, due: tx.now }
  if zone_walk.next_soundings(state.soundings, zone, asked.next, last, 1).is_empty() { return }

  var whole = asked, met = List<(Text, Sweep)>()
  while overlapping(state.sweeps, asked) is some((key, other)) {
    invariant whole.zone == zone and whole.next <= (first, uuid.nil) and last <= whole.last
    invariant whole.stop is none or last < whole.last
    invariant every id: Uuid {
      if state.soundings.row(id) is some(found) and is_awaited(id, found, (old state).sweeps) {
        is_awaited(id, found, state.sweeps) or tide_rules.will_reach(whole, id, found)
      }
    }

    state.sweeps.remove(key)
    whole = widened(whole, other)
    met.push((key, other))
  }

  queue(edit state.sweeps, edit tx, whole, met.sorted_by(it => it.0))
}

// Saves a sweep in place of those that it took over, which are given oldest first. It goes on from
// where the oldest had got to, since if every request could set that back, it might never end. What
// lies behind makes a second sweep. Keys give the sweeps' ages, so both keep the oldest they can.
fn queue(edit sweeps: Sweeps, edit tx: Tx, whole: Sweep, replaced: [(Text, Sweep)]) {
  claim every id: Uuid {
    every found: Sounding {
      if is_awaited(id, found, old sweeps) or tide_rules.will_reach(whole, id, found) {
        is_awaited(id, found, sweeps)
      }
    }
  }

  (key, oldest) = replaced.first() else return sweeps.insert(tx.new_id(), whole)
  sweeps.insert(key, Sweep { ..whole, next: oldest.next, due: oldest.due })
  if whole.next < oldest.next {
    behind = Sweep { ..whole, last: oldest.next.0, stop: oldest.next.1 }
    sweeps.insert(replaced.get(1)?.0 else tx.new_id(), behind)
  }
}

// Returns the sweep with the earlier start of the two, and the later end.
fn widened(sweep: Sweep, other: Sweep) -> Sweep {
  next = min(sweep.next, other.next)
  if other.last < sweep.last { return Sweep { ..sweep, next } }
  stop = if other.last > sweep.last { other.stop } else { none }
  Sweep { ..sweep, next, last: other.last, stop }
}

// A zone's sweeps lie apart, so if any overlaps this one, the first to end after its start does.
fn overlapping(sweeps: Sweeps, sweep: Sweep) -> (Text, Sweep)? {
  claim if result is some((key, other)) { sweeps.row(key) == other and other.zone == sweep.zone }

  in_zone = sweeps.all_by(it => it.by_end).under(sweep.zone)
  [(key, other)] = in_zone.from((sweep.zone, sweep.next.0)).limit(1).to_list() else return none
  if other.next.0 <= sweep.last { (key, other) } else { none }
}

// Corrects up to `limit` of a sweep's soundings. It goes by the zones and levels as they are now,
// so sweeps may overlap and run in any order.
pub fn continue_sweep(edit state: State, sweep_id: Str, now: Moment, limit: Size) {
  claim correction.only_corrects((old state).soundings, state)
  claim if (old state).is_grid_exact() { state.is_grid_exact() }
  claim if misses_no_sounding(old state) { misses_no_sounding(state) }

  sweep = state.sweeps.get(sweep_id) else panic("a sweep that's due is there")
  ahead = zone_walk.next_soundings(state.soundings, sweep.zone, sweep.next, sweep.last, limit + 1)
  left_over = ahead.get(limit).map(((id, found)) => (found.measured.time, id))
  if left_over is some(next) and not sweep.stops_short_of(next) {
    // The others are read again by their range, since the prover can't follow the order of an index
    // that has a row under two keys.
    found = zone_walk.soundings_before(state.soundings, sweep.zone, sweep.next, next)
    correction.correct(edit state, found, now)
    state.sweeps.put(sweep_id, Sweep { ..sweep, next, due: background.next_turn(sweep.due, now) })
  } else {
    rest = if sweep.stop is some(id) {
      zone_walk.soundings_before(state.soundings, sweep.zone, sweep.next, (sweep.last, id))
    } else {
      ahead
    }

    correction.correct(edit state, rest, now)
    state.sweeps.remove(sweep_id)
  }
}
