// A sweep goes through the soundings of one zone in the background, and corrects them again.
import uuid { Uuid }
import server/saved_state { Tx }
import server/store
import ../sounding { Sounding, Soundings }
import ../state { State }
import ../tide_rules { misses_no_sounding }
import ./background
import ./correction

// Work that's left to do: correcting a zone's soundings again, from `next` through the time `last`.
// Those include any that have left the zone and kept its station's tide. If another sweep began
// among the soundings of that last time, this one ends before the id `stop`.
pub data Sweep { zone: Text, next: (Moment, Uuid), last: Moment, due: Moment, stop: Uuid? = none }

// Whether it ends before it comes to the sounding with this time and id.
pub fn Sweep.stops_short_of(self, place: (Moment, Uuid)) -> Bool {
  @stop is some(id) and (@last, id) <= place
}

pub data SweepIndexes { due: store.Due, by_end: store.Index<(Text, Moment, Moment)> }

pub SweepIndexes is store.Indexes<Text, Sweep> {
  fn add_keys(edit self, _id: Text, sweep: Sweep) {
    @due.add(sweep.due)
    @by_end.add((sweep.zone, sweep.last, sweep.next.0))
  }
}

pub type Sweeps = store.Table<Text, Sweep, store.InMemory, SweepIndexes>

pub spec fn is_awaited(id: Uuid, sounding: Sounding, sweeps: Sweeps) -> Bool {
  any key: Text {
    sweeps.row(key) is some(sweep) and will_reach(sweep, id, sounding)
  }
}

pub spec fn will_reach(sweep: Sweep, id: Uuid, sounding: Sounding) -> Bool {
  is_in_range(id, sounding, sweep.zone, sweep.next, sweep.last)
    and not sweep.stops_short_of((sounding.measured.time, id))
}

// The new sweep takes over any that it overlaps, so a sounding waits for only one, however many
// requests have called for it.
pub fn start_sweep(edit state: State, edit tx: Tx, zone: Str, first: Moment, last: Moment) {
  claim every id: Uuid {
    if state.soundings.row(id) is some(found)
        and (is_awaited(id, found, (old state).sweeps)
          or (found.is_filed_under(zone) and first <= found.measured.time <= last)) {
      is_awaited(id, found, state.sweeps)
    }
  }

  asked = Sweep { zone, next: (first, uuid.nil), last, due: tx.now }
  if next_soundings(state.soundings, zone, asked.next, last, 1).is_empty() { return }

  var whole = asked, met = List<(Text, Sweep)>()
  while overlapping(state.sweeps, asked) is some((key, other)) {
    invariant whole.zone == zone and whole.next <= (first, uuid.nil) and last <= whole.last
    invariant whole.stop is none or last < whole.last
    invariant every id: Uuid {
      if state.soundings.row(id) is some(found) and is_awaited(id, found, (old state).sweeps) {
        is_awaited(id, found, state.sweeps) or will_reach(whole, id, found)
      }
    }

    state.sweeps.remove(key)
    whole = widened(whole, other)
    met.push((key, other))
  }

  queue(edit state.sweeps, edit tx, whole, met.sorted_by(it => it.0))
}

// Saves a sweep in place of those that it took over, which are given oldest first. It goes on from
// where the oldest had got to, since if every request could set that back, it might never end. What
// lies behind makes a second sweep. Keys give the sweeps' ages, so both keep the oldest they can.
fn queue(edit sweeps: Sweeps, edit tx: Tx, whole: Sweep, replaced: [(Text, Sweep)]) {
  claim every id: Uuid {
    every found: Sounding {
      if is_awaited(id, found, old sweeps) or will_reach(whole, id, found) {
        is_awaited(id, found, sweeps)
      }
    }
  }

  (key, oldest) = replaced.first() else return sweeps.insert(tx.new_id(), whole)
  sweeps.insert(key, Sweep { ..whole, next: oldest.next, due: oldest.due })
  if whole.next < oldest.next {
    behind = Sweep { ..whole, last: oldest.next.0, stop: oldest.next.1 }
    sweeps.insert(replaced.get(1)?.0 else tx.new_id(), behind)
  }
}

// Returns the sweep with the earlier start of the two, and the later end.
fn widened(sweep: Sweep, other: Sweep) -> Sweep {
  next = min(sweep.next, other.next)
  if other.last < sweep.last { return Sweep { ..sweep, next } }
  stop = if other.last > sweep.last { other.stop } else { none }
  Sweep { ..sweep, next, last: other.last, stop }
}

// A zone's sweeps lie apart, so if any overlaps this one, the first to end after its start does.
fn overlapping(sweeps: Sweeps, sweep: Sweep) -> (Text, Sweep)? {
  claim if result is some((key, other)) { sweeps.row(key) == other and other.zone == sweep.zone }

  in_zone = sweeps.all_by(it => it.by_end).under(sweep.zone)
  [(key, other)] = in_zone.from((sweep.zone, sweep.next.0)).limit(1).to_list() else return none
  if other.next.0 <= sweep.last { (key, other) } else { none }
}

// Corrects up to `limit` of a sweep's soundings. It goes by the zones and levels as they are now,
// so sweeps may overlap and run in any order.
pub fn continue_sweep(edit state: State, sweep_id: Str, now: Moment, limit: Size) {
  claim correction.only_corrects((old state).soundings, state)
  claim if (old state).is_grid_exact() { state.is_grid_exact() }
  claim if misses_no_sounding(old state) { misses_no_sounding(state) }

  sweep = state.sweeps.get(sweep_id) else panic("a sweep that's due is there")
  ahead = next_soundings(state.soundings, sweep.zone, sweep.next, sweep.last, limit + 1)
  left_over = ahead.get(limit).map(((id, found)) => (found.measured.time, id))
  if left_over is some(next) and not sweep.stops_short_of(next) {
    // The others are read again by their range, since the prover can't follow the order of an index
    // that has a row under two keys.
    found = soundings_before(state.soundings, sweep.zone, sweep.next, next)
    correction.correct(edit state, found, now)
    state.sweeps.put(sweep_id, Sweep { ..sweep, next, due: background.next_turn(sweep.due, now) })
  } else {
    rest = if sweep.stop is some(id) {
      soundings_before(state.soundings, sweep.zone, sweep.next, (sweep.last, id))
    } else {
      ahead
    }

    correction.correct(edit state, rest, now)
    state.sweeps.remove(sweep_id)
  }
}

// Returns a zone's first `count` soundings in order of time and id, from `next` through the time
// `last`. If it returns fewer, there are no others.
pub fn next_soundings(
  soundings: Soundings,
  zone: Str,
  next: (Moment, Uuid),
  last: Moment,
  count: Count,
) -> List<(Uuid, Sounding)> {
  claim result.size <= count
  claim every (id, found) in result { soundings.row(id) == found and found.is_filed_under(zone) }
  claim every id: Uuid {
    if soundings.row(id) is some(found) and is_in_range(id, found, zone, next, last) {
      result.has((id, found)) or result.size == count
    }
  }

  prove every id: Uuid {
    if soundings.row(id) is some(found) and is_in_range(id, found, zone, next, last) {
      is_between(key_of(zone, id, found), (zone, next.0, next.1), (zone, last))
    }
  } by {
    if soundings.row(id) is some(found) {
      after_start(key_of(zone, id, found), zone, next)
      before_end(key_of(zone, id, found), zone, last)
    }
  }

  between(soundings, zone, (zone, next.0, next.1), (zone, last), count)
}

// Returns all of a zone's soundings from `next` up to `stop`, and not that one.
pub fn soundings_before(
  soundings: Soundings,
  zone: Str,
  next: (Moment, Uuid),
  stop: (Moment, Uuid),
) -> List<(Uuid, Sounding)> {
  claim every (id, found) in result { soundings.row(id) == found }
  claim every id: Uuid {
    if soundings.row(id) is some(found)
        and found.is_filed_under(zone)
        and next <= (found.measured.time, id)
        and (found.measured.time, id) < stop {
      result.has((id, found))
    }
  }

  prove every id: Uuid {
    if soundings.row(id) is some(found)
        and next <= (found.measured.time, id)
        and (found.measured.time, id) < stop {
      is_from(key_of(zone, id, found), (zone, next.0, next.1))
        and not is_from(key_of(zone, id, found), (zone, stop.0, stop.1))
    }
  } by {
    if soundings.row(id) is some(found) {
      after_start(key_of(zone, id, found), zone, next)
      after_start(key_of(zone, id, found), zone, stop)
    }
  }

  short_of(soundings, zone, (zone, next.0, next.1), (zone, stop.0, stop.1))
}

pub spec fn is_in_range(
  id: Uuid,
  found: Sounding,
  zone: Str,
  next: (Moment, Uuid),
  last: Moment,
) -> Bool {
  found.is_filed_under(zone) and next <= (found.measured.time, id) and found.measured.time <= last
}

// As many soundings as one change could handle.
pub type Count = Int where 1 <= it <= 1_000_000

type Key = (Text, Moment, Uuid)
type Bound = store.Prefix<Key>

// The prover only follows these walks if their bounds are parameters, and aren't built here.
fn between(
  soundings: Soundings,
  zone: Str,
  first: Bound,
  last: Bound,
  count: Count,
) -> List<(Uuid, Sounding)> {
  claim result.size <= count
  claim every (id, found) in result { soundings.row(id) == found and found.is_filed_under(zone) }
  claim every id: Uuid {
    if soundings.row(id) is some(found)
        and found.is_filed_under(zone)
        and is_between(key_of(zone, id, found), first, last) {
      result.has((id, found)) or result.size == count
    }
  }

  soundings.all_by(it => it.by_zone).under(zone).from(first).through(last).limit(count).to_list()
}

fn short_of(soundings: Soundings, zone: Str, first: Bound, stop: Bound) -> List<(Uuid, Sounding)> {
  claim every (id, found) in result { soundings.row(id) == found and found.is_filed_under(zone) }
  claim every id: Uuid {
    if soundings.row(id) is some(found)
        and found.is_filed_under(zone)
        and is_from(key_of(zone, id, found), first)
        and not is_from(key_of(zone, id, found), stop) {
      result.has((id, found))
    }
  }

  soundings.all_by(it => it.by_zone).under(zone).from(first).before(stop).to_list()
}

spec fn key_of(zone: Str, id: Uuid, found: Sounding) -> Key { (zone, found.measured.time, id) }

spec fn is_between(key: Key, first: Bound, last: Bound) -> Bool {
  is_from(key, first) and is_through(key, last)
}

spec fn is_from(key: Key, first: Bound) -> Bool { not first.follows(key) }

spec fn is_through(key: Key, last: Bound) -> Bool { last.follows(key) or last.covers(key) }

proof fn after_start(key: Key, zone: Str, next: (Moment, Uuid)) {
  claim if key.0 == zone {
    is_from(key, (zone, next.0, next.1)) == (next <= (key.1, key.2))
  }
}

proof fn before_end(key: Key, zone: Str, time: Moment) {
  claim if key.0 == zone and key.1 <= time { is_through(key, (zone, time)) }
}
