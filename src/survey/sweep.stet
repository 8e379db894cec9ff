// A sweep goes through some of a zone's soundings in the background, and corrects them again. Those
// include any that have left the zone and kept its station's tide.
//
// `start_sweep` keeps a zone's sweeps apart, so that no work is done twice. The tides don't depend
// on that, or on which sweep runs first, since each goes by the zones and levels as they are by
// then.
import uuid { Uuid }
import server/saved_state { Tx }
import server/store
import ../sounding { Sounding, SoundingWithId, Soundings }
import ../state { State }
import ../tide { Span }
import ../tide_rules { misses_no_sounding }
import ./background
import ./correction

// A zone's soundings are in order of time, and then of id. The time is in microseconds, so that
// there's a place after the last Moment too.
pub type Place = (Int, Uuid)

spec fn place_of(id: Uuid, sounding: Sounding) -> Place { (sounding.measured.time.micros(), id) }

fn place_before(time: Moment) -> Place { (time.micros(), uuid.nil) }
fn place_after(time: Moment) -> Place { (time.micros() + 1, uuid.nil) }

// It has still to go from `next` up to `end`, and not through that.
pub data Sweep { zone: Text, next: Place, end: Place, due: Moment }

pub data SweepIndexes { due: store.Due, by_end: store.Index<Key> }

pub SweepIndexes is store.Indexes<Text, Sweep> {
  fn add_keys(edit self, _id: Text, sweep: Sweep) {
    @due.add(sweep.due)
    @by_end.add((sweep.zone, sweep.end.0, sweep.end.1))
  }
}

pub type Sweeps = store.Table<Text, Sweep, store.InMemory, SweepIndexes>  // oldest first

pub spec fn is_awaited(id: Uuid, sounding: Sounding, sweeps: Sweeps) -> Bool {
  any key: Text {
    sweeps.row(key) is some(sweep) and will_reach(sweep, id, sounding)
  }
}

spec fn will_reach(sweep: Sweep, id: Uuid, sounding: Sounding) -> Bool {
  sounding.is_filed_under(sweep.zone) and sweep.next <= place_of(id, sounding) < sweep.end
}

// The new sweep takes over any that it overlaps, so a sounding waits for only one, however many
// requests have called for it.
pub fn start_sweep(edit state: State, edit tx: Tx, zone: Str, times: Span) {
  claim every id: Uuid {
    if state.soundings.row(id) is some(found)
        and (is_awaited(id, found, (old state).sweeps)
          or (found.is_filed_under(zone) and times.holds(found.measured.time))) {
      is_awaited(id, found, state.sweeps)
    }
  }

  asked = Sweep { zone, next: place_before(times.first), end: place_after(times.last), due: tx.now }
  if reaches_none(state.soundings, asked) { return }

  var whole = asked, met = List<(Text, Sweep)>()
  while overlapping(state.sweeps, asked) is some((key, other)) {
    invariant whole.zone == zone and whole.next <= asked.next and asked.end <= whole.end
    invariant every id: Uuid {
      if state.soundings.row(id) is some(found) and is_awaited(id, found, (old state).sweeps) {
        is_awaited(id, found, state.sweeps) or will_reach(whole, id, found)
      }
    }

    state.sweeps.remove(key)
    whole = Sweep { ..whole, next: min(whole.next, other.next), end: max(whole.end, other.end) }
    met.push((key, other))
  }

  queue(edit state.sweeps, edit tx, whole, met.sorted_by(it => it.0))
}

// A zone's sweeps lie apart, so if any overlaps this one, the first to end after its start does.
fn overlapping(sweeps: Sweeps, sweep: Sweep) -> (Text, Sweep)? {
  claim if result is some((key, other)) { sweeps.row(key) == other and other.zone == sweep.zone }

  in_zone = sweeps.all_by(it => it.by_end).under(sweep.zone)
  [(key, other)] = in_zone.after(bound(sweep.zone, sweep.next)).limit(1).to_list() else return none
  if other.next < sweep.end { (key, other) } else { none }
}

// Saves a sweep in place of those that it took over, which are given oldest first. It goes on from
// where the oldest had got to, since if every request could set that back, it might never end. What
// lies behind makes a second sweep. Keys give the sweeps' ages, so both keep the oldest they can.
fn queue(edit sweeps: Sweeps, edit tx: Tx, whole: Sweep, replaced: [(Text, Sweep)]) {
  claim every id: Uuid {
    every found: Sounding {
      if is_awaited(id, found, old sweeps) or will_reach(whole, id, found) {
        is_awaited(id, found, sweeps)
      }
    }
  }

  (key, oldest) = replaced.first() else return sweeps.insert(tx.new_id(), whole)
  sweeps.insert(key, Sweep { ..whole, next: oldest.next, due: oldest.due })
  if whole.next < oldest.next {
    sweeps.insert(replaced.get(1)?.0 else tx.new_id(), Sweep { ..whole, end: oldest.next })
  }
}

// Corrects up to `limit` of a sweep's soundings.
pub fn continue_sweep(edit state: State, sweep_id: Str, now: Moment, limit: Size) {
  claim correction.only_corrects((old state).soundings, state)
  claim if (old state).is_grid_exact() { state.is_grid_exact() }
  claim if misses_no_sounding(old state) { misses_no_sounding(state) }

  sweep = state.sweeps.get(sweep_id) else panic("a sweep that's due is there")
  step = Sweep { ..sweep, end: step_end(state.soundings, sweep, limit) }
  correction.correct(edit state, reached(state.soundings, step), now)
  if step.end < sweep.end {
    due = background.next_turn(sweep.due, now)
    state.sweeps.put(sweep_id, Sweep { ..sweep, next: step.end, due })
  } else {
    state.sweeps.remove(sweep_id)
  }
}

// Returns the place of the first sounding that doesn't fit in `limit`, or else the sweep's end.
fn step_end(soundings: Soundings, sweep: Sweep, limit: Size) -> Place {
  Sweep { zone, next, end, .. } = sweep
  ahead = soundings.all_by(it => it.by_zone).from(bound(zone, next)).before(bound(zone, end))
  if (copy ahead).count() <= limit { return end }  // Counting reads no soundings.
  (_, micros, id) = (ahead.get(limit) else panic("there are more than `limit`")).walk_key()
  (micros, id)
}

// Returns all the soundings that a sweep has still to go through.
pub fn reached(soundings: Soundings, sweep: Sweep) -> List<SoundingWithId> {
  claim every (id, found) in result { soundings.row(id) == found }
  claim every id: Uuid {
    if soundings.row(id) is some(found) and will_reach(sweep, id, found) { result.has((id, found)) }
  }

  Sweep { zone, next, end, .. } = sweep
  prove every id: Uuid {
    if soundings.row(id) is some(found) and will_reach(sweep, id, found) {
      is_between(id, found, zone, bound(zone, next), bound(zone, end))
    }
  } by {
    if soundings.row(id) is some(found) { orders_as_keys(sweep, id, found) }
  }

  all_between(soundings, zone, bound(zone, next), bound(zone, end))
}

fn reaches_none(soundings: Soundings, sweep: Sweep) -> Bool {
  claim every id: Uuid {
    if soundings.row(id) is some(found) and will_reach(sweep, id, found) { not result }
  }

  Sweep { zone, next, end, .. } = sweep
  prove every id: Uuid {
    if soundings.row(id) is some(found) and will_reach(sweep, id, found) {
      is_between(id, found, zone, bound(zone, next), bound(zone, end))
    }
  } by {
    if soundings.row(id) is some(found) { orders_as_keys(sweep, id, found) }
  }

  none_between(soundings, zone, bound(zone, next), bound(zone, end))
}

type Key = (Text, Int, Uuid)  // a zone and a Place
type Bound = store.Prefix<Key>

fn bound(zone: Str, place: Place) -> Bound { (zone, place.0, place.1) }

// The prover only follows these two walks if their bounds are parameters, and aren't built here.
fn all_between(soundings: Soundings, zone: Str, first: Bound, end: Bound) -> List<SoundingWithId> {
  claim every (id, found) in result { soundings.row(id) == found and found.is_filed_under(zone) }
  claim every id: Uuid {
    if soundings.row(id) is some(found) and is_between(id, found, zone, first, end) {
      result.has((id, found))
    }
  }

  soundings.all_by(it => it.by_zone).under(zone).from(first).before(end).to_list()
}

fn none_between(soundings: Soundings, zone: Str, first: Bound, end: Bound) -> Bool {
  claim every id: Uuid {
    if soundings.row(id) is some(found) and is_between(id, found, zone, first, end) { not result }
  }

  soundings
    .all_by(it => it.by_zone)
    .under(zone)
    .from(first)
    .before(end)
    .limit(1)
    .to_list()
    .is_empty()
}

spec fn is_between(id: Uuid, sounding: Sounding, zone: Str, first: Bound, end: Bound) -> Bool {
  key: Key = (zone, sounding.measured.time.micros(), id)
  sounding.is_filed_under(zone) and not first.follows(key) and end.follows(key)
}

proof fn orders_as_keys(sweep: Sweep, id: Uuid, sounding: Sounding) {
  spec zone = sweep.zone
  claim will_reach(sweep, id, sounding)
    == is_between(id, sounding, zone, bound(zone, sweep.next), bound(zone, sweep.end))
}

// Earlier versions saved a sweep that ran through the time `last`, or if it had a `stop`, up to
// that id among the soundings of that time.
data SweepV1 { zone: Text, next: (Moment, Uuid), last: Moment, due: Moment, stop: Uuid? = none }

pub SweepV1 is store.Row

spec fn SweepV1.will_reach(self, id: Uuid, sounding: Sounding) -> Bool {
  time = sounding.measured.time
  sounding.is_filed_under(@zone)
    and @next <= (time, id)
    and time <= @last
    and if @stop is some(stop) { (time, id) < (@last, stop) }
}

pub Sweep is store.Row {
  version = 2
  fn upgrade(take was: SweepV1) -> Sweep {
    claim every id: Uuid {
      every found: Sounding {
        will_reach(result, id, found) == (old was).will_reach(id, found)
      }
    }

    end = if was.stop is some(id) { (was.last.micros(), id) } else { place_after(was.last) }
    Sweep { zone: was.zone, next: (was.next.0.micros(), was.next.1), end, due: was.due }
  }
}
