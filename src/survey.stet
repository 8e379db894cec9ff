// The changes that soundings go through.
import uuid { Uuid }
import server/rules
import server/saved_state { Tx }
import ./geo { Area }
import ./sounding { Measurement, Sounding, Soundings, Tide, no_zone }
import ./state { Ruling, Rulings, State, Station, Sweep, database }
import ./survey/background
import ./survey/filing
import ./tide { Level, Span, WaterLevels }
import ./tide_rules {
  Sweeps, has_true_tide, is_awaited, is_looked_after, is_up_to_date, misses_no_sounding,
}
import ./verdicts
import ./zone_walk

// The two ends of a Moment's range, so no sounding's time is outside them.
const earliest = Moment.epoch() - (1 << 59) * 1us
const latest = Moment.epoch() + (1 << 59) * 1us

// Call this before serving, so that no grid of an earlier version's data is called settled.
pub fn repair_once() {
  if database.state().has_started_repair { return }
  database.change(rules.no_caller(), (state, tx) => {
    tx.allow_when_full()  // A server that's short of room still has to start.
    start_repair(edit state, edit tx)
  })
}

// Files the measurements that are new, and returns the ids of all of them.
pub fn add(edit state: State, measurements: [Measurement], now: Moment) -> List<Uuid> {
  claim result.size == measurements.size
  claim every i, id in result {
    id == measurements[i].id() and state.soundings.row(id) is not none
  }

  // One that's sent again changes nothing, and the rest are saved as they were measured.
  claim every id: Uuid {
    if (old state).soundings.row(id) is some(was) {
      state.soundings.row(id) == was
    } else if state.soundings.row(id) is some(new) {
      is_new(id, new, measurements, result, state)
    } else {
      true
    }
  }

  claim if misses_no_sounding(old state) { misses_no_sounding(state) }

  stations = state.stations.all().to_list()
  ids = measurements.map(measured => measured.id())
  var added = List<(Uuid, Sounding)>()
  for i, measured in measurements {
    invariant every (id, new) in added {
      state.soundings.row(id) is none and is_new(id, new, measurements, ids, state)
    }

    invariant every j in 0..i {
      state.soundings.row(ids[j]) is not none or added.any(it => it.0 == ids[j])
    }

    if state.soundings.has(ids[i]) { continue }
    added.push((ids[i], with_tide(Sounding { measured, zone: no_zone }, stations, state)))
  }

  filing.save(edit state, added, now)
  ids
}

spec fn is_new(id: Uuid, new: Sounding, sent: [Measurement], ids: [Uuid], state: State) -> Bool {
  (any i in 0..sent.size { ids.get(i) == id and sent[i] == new.measured })
    and new.verdict is none
    and is_up_to_date(new, state.stations, state.levels)
    and (new.tide is none or has_true_tide(new, state))
}

// Returns the sounding as it now stands, or none if there's no such sounding.
pub fn rule(edit state: State, id: Uuid, ruling: Ruling) -> Sounding? {
  require ruling.bulk_ruling is none
  claim (result is none) == ((old state).soundings.row(id) is none)
  claim if result is some(ruled) {
    state.soundings.row(id) == ruled and ruled.verdict == ruling.verdict
  }

  claim if misses_no_sounding(old state) { misses_no_sounding(state) }

  if not state.soundings.has(id) { return none }
  rule_each(edit state, [id], ruling)
  state.soundings.get(id)
}

// Gives the same ruling to each of these soundings.
pub fn rule_each(edit state: State, ids: [Uuid], ruling: Ruling) {
  claim is_recorded(ids, ruling, (old state).rulings, state.rulings)
  claim are_applied(ids, (old state).soundings, state)
  claim every id in ids {
    if not verdicts.is_undone(ruling, state.bulk_rulings) {
      state.soundings.row(id)?.verdict == ruling.verdict
    }
  }

  claim if (old state).is_grid_exact() { state.is_grid_exact() }
  claim if misses_no_sounding(old state) { misses_no_sounding(state) }
  claim if verdicts.follow_the_record(old state) { verdicts.follow_the_record(state) }
  claim if verdicts.single_rulings_come_last((old state).rulings)
      and (ruling.bulk_ruling is none
        or every id in ids { not verdicts.has_single_ruling((old state).rulings, id) }) {
    verdicts.single_rulings_come_last(state.rulings)
  }

  record(edit state.rulings, ids, ruling)
  prove every id: Uuid {
    if verdicts.follow_the_record(old state) and not ids.has(id) {
      verdicts.has_standing_verdict(state, id)
    }
  } by {
    if not ids.has(id) { verdicts.others_change_nothing(old state, state, id) }
  }

  apply_rulings(edit state, ids, ruling.time)
}

fn record(edit rulings: Rulings, ids: [Uuid], ruling: Ruling) {
  claim is_recorded(ids, ruling, old rulings, rulings)

  for id in ids {
    last = verdicts.last_through(rulings, id, Int.max_value())
    rulings.insert((id, if last is some((number, _)) { number + 1 } else { 0 }), ruling)
  }
}

// It's the last ruling of each of these soundings, and no other has been added or changed.
spec fn is_recorded(ids: [Uuid], ruling: Ruling, was: Rulings, now: Rulings) -> Bool {
  (every id in ids {
    any number: Int { now.row((id, number)) == ruling and ends_by(now, id, number) }
  })
    and every id: Uuid {
      every number: Int {
        now.row((id, number)) == was.row((id, number))
          or (ids.has(id)
            and now.row((id, number)) == ruling
            and was.row((id, number)) is none
            and ends_by(was, id, number)
            and (number == 0
              or (number > Int.min_value() and now.row((id, number - 1)) is not none)))
      }
    }
}

spec fn ends_by(rulings: Rulings, id: Uuid, number: Int) -> Bool {
  every later: Int {
    if later > number { rulings.row((id, later)) is none }
  }
}

// Gives each of these soundings the verdict that its rulings now call for.
pub fn apply_rulings(edit state: State, ids: [Uuid], now: Moment) {
  claim are_applied(ids, (old state).soundings, state)
  claim if (old state).is_grid_exact() { state.is_grid_exact() }
  claim if misses_no_sounding(old state) { misses_no_sounding(state) }

  var changed = List<(Uuid, Sounding)>()
  for done, id in ids {
    invariant every (ruled, new) in changed {
      ids.has(ruled) and is_applied(ruled, state.soundings.row(ruled), new, state)
    }

    invariant every i in 0..done {
      changed.any(it => it.0 == ids[i])
        or (state.soundings.row(ids[i]) is some(same) and is_applied(ids[i], same, same, state))
    }

    found = state.soundings.get(id) else panic("a sounding that's ruled on is there")
    verdict = verdicts.standing(state.rulings, state.bulk_rulings, id)
    if verdict != found.verdict {
      changed.push((id, Sounding { ..found, flag: none, verdict }))
    }
  }

  filing.save(edit state, changed, now)
}

// Each of these soundings has its standing verdict, and the others are as they were.
spec fn are_applied(ids: [Uuid], before: Soundings, state: State) -> Bool {
  every id: Uuid {
    if ids.has(id) {
      state.soundings.row(id) is some(now) and is_applied(id, before.row(id), now, state)
    } else {
      state.soundings.row(id) == before.row(id)
    }
  }
}

// Only its flag and its verdict may differ.
spec fn is_applied(id: Uuid, before: Sounding?, now: Sounding, state: State) -> Bool {
  before is some(was)
    and now == Sounding { ..was, flag: now.flag, verdict: now.verdict }
    and verdicts.is_standing(now.verdict, state.rulings, state.bulk_rulings, id)
}

// Finds the sounding's zone, and corrects it if that station's levels cover its time. If they
// don't, it goes by the station that it already has, if any, so that redrawing a zone never takes a
// depth out of the grid.
fn with_tide(take sounding: Sounding, stations: [(Text, Station)], state: State) -> Sounding {
  proved require stations == state.stations.entries()
  claim is_correction(old sounding, result, state)
  claim is_up_to_date(result, state.stations, state.levels)

  (name, _) = stations.first_where(
    ((_, station)) => station.zone.contains(sounding.measured.position)
  ) else return Sounding { ..sounding, zone: no_zone, tide: kept_tide(sounding, state.levels) }
  level = tide.level_at(state.levels, name, sounding.measured.time)
    else return Sounding { ..sounding, zone: name, tide: kept_tide(sounding, state.levels) }
  Sounding { ..sounding, zone: name, tide: Tide { station: name, level } }
}

// Returns the tide that the sounding's own station now gives, or none if it's pending.
fn kept_tide(sounding: Sounding, levels: WaterLevels) -> Tide? {
  station = (try sounding.tide).station
  level = tide.level_at(levels, station, sounding.measured.time)
    else panic("no level is removed, so a time that was covered stays covered")
  Tide { station, level }
}

// Only its zone and its tide may differ, and a tide that differs is no guess.
spec fn is_correction(was: Sounding, now: Sounding, state: State) -> Bool {
  now == Sounding { ..was, zone: now.zone, tide: now.tide }
    and tide_rules.is_no_guess(was.tide, now, state)
}

spec fn only_corrects(before: Soundings, state: State) -> Bool {
  every id: Uuid {
    match (before.row(id), state.soundings.row(id)) {
      (some(was), some(now)) => is_correction(was, now, state)
      (was, now) => was == now
    }
  }
}

pub fn set_zone(edit state: State, edit tx: Tx, station: Str, zone: Area) {
  claim state.stations.row(station) == Station { zone }
  claim state.stations.differs_only_at((old state).stations, station)
  claim if misses_no_sounding(old state) { misses_no_sounding(state) }

  state.stations.put(station, Station { zone })

  // Soundings may leave the zone, and those in no zone may enter it, whatever their age.
  for affected in [station, no_zone] {
    start_sweep(edit state, edit tx, affected, earliest, latest)
  }
}

pub fn set_levels(edit state: State, edit tx: Tx, station: Str, readings: [(Moment, Level)]) {
  claim if misses_no_sounding(old state) { misses_no_sounding(state) }
  claim every (time, _) in readings {
    state.levels.row((station, time)) is some(level) and readings.has((time, level))
  }

  claim every name: Text {
    every time: Moment {
      state.levels.row((name, time)) == (old state).levels.row((name, time))
        or (name == station and readings.any(it => it.0 == time))
    }
  }

  by_time = Map.of_pairs(readings)  // Of two for one time, only the last counts.
  var changed = List<Span>()
  for time, level in by_time {
    invariant if misses_no_sounding(old state) { misses_only(changed, station, state) }

    set_level(edit state, edit changed, station, time, level)
  }

  prove every time, level in by_time { state.levels.row((station, time)) == level }

  // Sweeps take turns, so a run of levels makes just one, and not a crowd for later ones to follow.
  spans = tide.joined(changed)
  for done, span in spans {
    invariant if misses_no_sounding(old state) { misses_only(spans[done..], station, state) }

    start_sweep(edit state, edit tx, station, span.first, span.last)
  }
}

// Only a level that's new or revised can change a tide. Its times are added to `changed`.
fn set_level(
  edit state: State,
  edit changed: List<Span>,
  station: Str,
  time: Moment,
  level: Level,
) {
  claim if misses_only(old changed, station, old state) { misses_only(changed, station, state) }
  claim state.levels.row((station, time)) == level
  claim state.levels.differs_only_at((old state).levels, (station, time))

  if state.levels.get((station, time)) == level { return }
  state.levels.put((station, time), level)
  span = tide.span_of(state.levels, station, time)
  changed.push(span)

  prove every id: Uuid {
    if state.soundings.row(id) is some(found)
        and is_up_to_date(found, state.stations, (old state).levels)
        and not (found.is_filed_under(station) and span.holds(found.measured.time)) {
      is_up_to_date(found, state.stations, state.levels)
    }
  } by {
    if state.soundings.row(id) is some(found)
        and not (found.is_filed_under(station) and span.holds(found.measured.time)) {
      tide_rules.other_levels_change_nothing(
        (old state).levels,
        state.levels,
        station,
        time,
        found,
        state.stations,
      )
    }
  }
}

// Each sounding is looked after, except for the station's that are in these spans.
spec fn misses_only(spans: [Span], station: Str, state: State) -> Bool {
  every id: Uuid {
    if state.soundings.row(id) is some(found) and not is_looked_after(id, found, state) {
      found.is_filed_under(station) and spans.any(it => it.holds(found.measured.time))
    }
  }
}

// Queues every sounding to be corrected again, since earlier versions' sweeps missed some.
pub fn start_repair(edit state: State, edit tx: Tx) {
  claim if tide_rules.has_known_zones(old state) { misses_no_sounding(state) }
  claim if misses_no_sounding(old state) { misses_no_sounding(state) }

  start_sweep(edit state, edit tx, no_zone, earliest, latest)
  for station in state.stations.all().keys() {
    start_sweep(edit state, edit tx, station, earliest, latest)
  }

  state.has_started_repair = true
}

// The new sweep takes over any that it overlaps, so a sounding waits for only one, however many
// requests have called for it.
fn start_sweep(edit state: State, edit tx: Tx, zone: Str, first: Moment, last: Moment) {
  claim every id: Uuid {
    if state.soundings.row(id) is some(found)
        and (is_awaited(id, found, (old state).sweeps)
          or (found.is_filed_under(zone) and first <= found.measured.time <= last)) {
      is_awaited(id, found, state.sweeps)
    }
  }

  asked = Sweep { zone, next: (first, uuid.nil), last, due: tx.now }
  if zone_walk.next_soundings(state.soundings, zone, asked.next, last, 1).is_empty() { return }

  var whole = asked, met = List<(Text, Sweep)>()
  while overlapping(state.sweeps, asked) is some((key, other)) {
    invariant whole.zone == zone and whole.next <= (first, uuid.nil) and last <= whole.last
    invariant whole.stop is none or last < whole.last
    invariant every id: Uuid {
      if state.soundings.row(id) is some(found) and is_awaited(id, found, (old state).sweeps) {
        is_awaited(id, found, state.sweeps) or tide_rules.will_reach(whole, id, found)
      }
    }

    state.sweeps.remove(key)
    whole = widened(whole, other)
    met.push((key, other))
  }

  queue(edit state.sweeps, edit tx, whole, met.sorted_by(it => it.0))
}

// Saves a sweep in place of those that it took over, which are given oldest first. It goes on from
// where the oldest had got to, since if every request could set that back, it might never end. What
// lies behind makes a second sweep. Keys give the sweeps' ages, so both keep the oldest they can.
fn queue(edit sweeps: Sweeps, edit tx: Tx, whole: Sweep, replaced: [(Text, Sweep)]) {
  claim every id: Uuid {
    every found: Sounding {
      if is_awaited(id, found, old sweeps) or tide_rules.will_reach(whole, id, found) {
        is_awaited(id, found, sweeps)
      }
    }
  }

  (key, oldest) = replaced.first() else return sweeps.insert(tx.new_id(), whole)
  sweeps.insert(key, Sweep { ..whole, next: oldest.next, due: oldest.due })
  if whole.next < oldest.next {
    behind = Sweep { ..whole, last: oldest.next.0, stop: oldest.next.1 }
    sweeps.insert(replaced.get(1)?.0 else tx.new_id(), behind)
  }
}

// Returns the sweep with the earlier start of the two, and the later end.
fn widened(sweep: Sweep, other: Sweep) -> Sweep {
  next = min(sweep.next, other.next)
  if other.last < sweep.last { return Sweep { ..sweep, next } }
  stop = if other.last > sweep.last { other.stop } else { none }
  Sweep { ..sweep, next, last: other.last, stop }
}

// A zone's sweeps lie apart, so if any overlaps this one, the first to end after its start does.
fn overlapping(sweeps: Sweeps, sweep: Sweep) -> (Text, Sweep)? {
  claim if result is some((key, other)) { sweeps.row(key) == other and other.zone == sweep.zone }

  in_zone = sweeps.all_by(it => it.by_end).under(sweep.zone)
  [(key, other)] = in_zone.from((sweep.zone, sweep.next.0)).limit(1).to_list() else return none
  if other.next.0 <= sweep.last { (key, other) } else { none }
}

// Corrects up to `limit` of a sweep's soundings. It goes by the zones and levels as they are now,
// so sweeps may overlap and run in any order.
pub fn continue_sweep(edit state: State, sweep_id: Str, now: Moment, limit: Size) {
  claim only_corrects((old state).soundings, state)
  claim if (old state).is_grid_exact() { state.is_grid_exact() }
  claim if misses_no_sounding(old state) { misses_no_sounding(state) }

  sweep = state.sweeps.get(sweep_id) else panic("a sweep that's due is there")
  ahead = zone_walk.next_soundings(state.soundings, sweep.zone, sweep.next, sweep.last, limit + 1)
  left_over = ahead.get(limit).map(((id, found)) => (found.measured.time, id))
  if left_over is some(next) and not sweep.stops_short_of(next) {
    // The others are read again by their range, since the prover can't follow the order of an index
    // that has a row under two keys.
    found = zone_walk.soundings_before(state.soundings, sweep.zone, sweep.next, next)
    correct(edit state, found, now)
    state.sweeps.put(sweep_id, Sweep { ..sweep, next, due: background.next_turn(sweep.due, now) })
  } else {
    rest = if sweep.stop is some(id) {
      zone_walk.soundings_before(state.soundings, sweep.zone, sweep.next, (sweep.last, id))
    } else {
      ahead
    }

    correct(edit state, rest, now)
    state.sweeps.remove(sweep_id)
  }
}

// Gives each of these stored soundings the zone and the tide that it should now have.
fn correct(edit state: State, stored: [(Uuid, Sounding)], now: Moment) {
  proved require every (id, found) in stored { state.soundings.row(id) == found }
  claim only_corrects((old state).soundings, state)
  claim if (old state).is_grid_exact() { state.is_grid_exact() }
  claim if misses_no_sounding(old state) { misses_no_sounding(state) }
  claim every (id, _) in stored {
    state.soundings.row(id) is some(found) and is_up_to_date(found, state.stations, state.levels)
  }

  claim every id: Uuid {
    state.soundings.row(id) == (old state).soundings.row(id) or stored.any(it => it.0 == id)
  }

  stations = state.stations.all().to_list()
  changed = stored.filter_map(((id, sounding)) => {
    corrected = with_tide(sounding, stations, state)
    if corrected == sounding { none } else { (id, corrected) }
  })

  prove every (id, new) in changed {
    is_up_to_date(new, state.stations, state.levels) and stored.any(it => it.0 == id)
  }

  prove every (id, new) in changed {
    state.soundings.row(id) is some(was) and is_correction(was, new, state)
  }

  prove every (id, was) in stored {
    is_up_to_date(was, state.stations, state.levels) or changed.any(it => it.0 == id)
  }

  filing.save(edit state, changed, now)
}
