// Walks the soundings that are filed under a zone, a part at a time, as a sweep does.
import uuid { Uuid }
import server/store
import ./sounding { Sounding, Soundings }

// Returns a zone's first `count` soundings in order of time and id, from `next` through the time
// `last`. If it returns fewer, there are no others.
pub fn next_soundings(
  soundings: Soundings,
  zone: Str,
  next: (Moment, Uuid),
  last: Moment,
  count: Count,
) -> List<(Uuid, Sounding)> {
  claim result.size <= count
  claim every (id, found) in result { soundings.row(id) == found and found.is_filed_under(zone) }
  claim every id: Uuid {
    if soundings.row(id) is some(found) and is_in_range(id, found, zone, next, last) {
      result.has((id, found)) or result.size == count
    }
  }

  prove every id: Uuid {
    if soundings.row(id) is some(found) and is_in_range(id, found, zone, next, last) {
      is_between(key_of(zone, id, found), (zone, next.0, next.1), (zone, last))
    }
  } by {
    if soundings.row(id) is some(found) {
      after_start(key_of(zone, id, found), zone, next)
      before_end(key_of(zone, id, found), zone, last)
    }
  }

  between(soundings, zone, (zone, next.0, next.1), (zone, last), count)
}

// Returns all of a zone's soundings from `next` up to `stop`, and not that one.
pub fn soundings_before(
  soundings: Soundings,
  zone: Str,
  next: (Moment, Uuid),
  stop: (Moment, Uuid),
) -> List<(Uuid, Sounding)> {
  claim every (id, found) in result { soundings.row(id) == found }
  claim every id: Uuid {
    if soundings.row(id) is some(found)
        and found.is_filed_under(zone)
        and next <= (found.measured.time, id)
        and (found.measured.time, id) < stop {
      result.has((id, found))
    }
  }

  prove every id: Uuid {
    if soundings.row(id) is some(found)
        and next <= (found.measured.time, id)
        and (found.measured.time, id) < stop {
      is_from(key_of(zone, id, found), (zone, next.0, next.1))
        and not is_from(key_of(zone, id, found), (zone, stop.0, stop.1))
    }
  } by {
    if soundings.row(id) is some(found) {
      after_start(key_of(zone, id, found), zone, next)
      after_start(key_of(zone, id, found), zone, stop)
    }
  }

  short_of(soundings, zone, (zone, next.0, next.1), (zone, stop.0, stop.1))
}

pub spec fn is_in_range(
  id: Uuid,
  found: Sounding,
  zone: Str,
  next: (Moment, Uuid),
  last: Moment,
) -> Bool {
  found.is_filed_under(zone) and next <= (found.measured.time, id) and found.measured.time <= last
}

// As many soundings as one change could handle.
pub type Count = Int where 1 <= it <= 1_000_000

type Key = (Text, Moment, Uuid)
type Bound = store.Prefix<Key>

// The prover only follows these walks if their bounds are parameters, and aren't built here.
fn between(
  soundings: Soundings,
  zone: Str,
  first: Bound,
  last: Bound,
  count: Count,
) -> List<(Uuid, Sounding)> {
  claim result.size <= count
  claim every (id, found) in result { soundings.row(id) == found and found.is_filed_under(zone) }
  claim every id: Uuid {
    if soundings.row(id) is some(found)
        and found.is_filed_under(zone)
        and is_between(key_of(zone, id, found), first, last) {
      result.has((id, found)) or result.size == count
    }
  }

  soundings.all_by(it => it.by_zone).under(zone).from(first).through(last).limit(count).to_list()
}

fn short_of(soundings: Soundings, zone: Str, first: Bound, stop: Bound) -> List<(Uuid, Sounding)> {
  claim every (id, found) in result { soundings.row(id) == found and found.is_filed_under(zone) }
  claim every id: Uuid {
    if soundings.row(id) is some(found)
        and found.is_filed_under(zone)
        and is_from(key_of(zone, id, found), first)
        and not is_from(key_of(zone, id, found), stop) {
      result.has((id, found))
    }
  }

  soundings.all_by(it => it.by_zone).under(zone).from(first).before(stop).to_list()
}

spec fn key_of(zone: Str, id: Uuid, found: Sounding) -> Key { (zone, found.measured.time, id) }

spec fn is_between(key: Key, first: Bound, last: Bound) -> Bool {
  is_from(key, first) and is_through(key, last)
}

spec fn is_from(key: Key, first: Bound) -> Bool { not first.follows(key) }

spec fn is_through(key: Key, last: Bound) -> Bool { last.follows(key) or last.covers(key) }

proof fn after_start(key: Key, zone: Str, next: (Moment, Uuid)) {
  claim if key.0 == zone {
    is_from(key, (zone, next.0, next.1)) == (next <= (key.1, key.2))
  }
}

proof fn before_end(key: Key, zone: Str, time: Moment) {
  claim if key.0 == zone and key.1 <= time { is_through(key, (zone, time)) }
}
