// Walks the soundings that are filed under a zone, a part at a time, as a sweep does.
import uuid { Uuid }
import server/store
import ./sounding { Sounding, Soundings }

// Returns a zone's first `count` soundings in order of time and id, from `next` through the time
// `last`. It passes over none.
pub fn next_soundings(
  soundings: Soundings,
  zone: Str,
  next: (Moment, Uuid),
  last: Moment,
  count: Count,
) -> List<(Uuid, Sounding)> {
  claim result.size <= count
  claim every (id, found) in result { soundings.row(id) == found and found.is_filed_under(zone) }
  claim every id: Uuid {
    if soundings.row(id) is some(found) and is_in_range(id, found, zone, next, last) {
      result.has((id, found))
        or (result.get(count - 1) is some((final_id, final))
          and (final.measured.time, final_id) <= (found.measured.time, id))
    }
  }

  prove every id: Uuid {
    if soundings.row(id) is some(found) and is_in_range(id, found, zone, next, last) {
      is_between(key_of(zone, id, found), (zone, next.0, next.1), (zone, last))
    }
  } by {
    if soundings.row(id) is some(found) {
      after_start(key_of(zone, id, found), zone, next)
      before_end(key_of(zone, id, found), zone, last)
    }
  }

  between(soundings, zone, (zone, next.0, next.1), (zone, last), count)
}

pub spec fn is_in_range(
  id: Uuid,
  found: Sounding,
  zone: Str,
  next: (Moment, Uuid),
  last: Moment,
) -> Bool {
  found.is_filed_under(zone) and next <= (found.measured.time, id) and found.measured.time <= last
}

// As many soundings as one change could handle.
pub type Count = Int where 1 <= it <= 1_000_000

type Key = (Text, Moment, Uuid)
type Bound = store.Prefix<Key>

// The prover only follows this walk if its bounds are parameters, and aren't built here.
fn between(
  soundings: Soundings,
  zone: Str,
  first: Bound,
  last: Bound,
  count: Count,
) -> List<(Uuid, Sounding)> {
  claim result.size <= count
  claim every (id, found) in result { soundings.row(id) == found and found.is_filed_under(zone) }
  claim every id: Uuid {
    if soundings.row(id) is some(found)
        and found.is_filed_under(zone)
        and is_between(key_of(zone, id, found), first, last) {
      result.has((id, found)) or result.size == count
    }
  }

  claim every id: Uuid {
    if soundings.row(id) is some(found)
        and found.is_filed_under(zone)
        and is_between(key_of(zone, id, found), first, last)
        and not result.has((id, found)) {
      every (other_id, other) in result {
        (other.measured.time, other_id) <= (found.measured.time, id)
      }
    }
  }

  soundings.all_by(it => it.by_zone).under(zone).from(first).through(last).limit(count).to_list()
}

spec fn key_of(zone: Str, id: Uuid, found: Sounding) -> Key { (zone, found.measured.time, id) }

spec fn is_between(key: Key, first: Bound, last: Bound) -> Bool {
  is_from(key, first) and is_through(key, last)
}

spec fn is_from(key: Key, first: Bound) -> Bool { not first.follows(key) }

spec fn is_through(key: Key, last: Bound) -> Bool { last.follows(key) or last.covers(key) }

proof fn after_start(key: Key, zone: Str, next: (Moment, Uuid)) {
  claim if key.0 == zone and next <= (key.1, key.2) { is_from(key, (zone, next.0, next.1)) }
}

proof fn before_end(key: Key, zone: Str, time: Moment) {
  claim if key.0 == zone and key.1 <= time { is_through(key, (zone, time)) }
}
