// Works out a sounding's verdict from the rulings on record. `State.rules` holds every change to
// it.
import uuid { Uuid }
import server/store
import ./sounding { Verdict }
import ./state { BulkRulings, Ruling, Rulings, State }

pub fn is_undone(ruling: Ruling, bulks: BulkRulings) -> Bool {
  bulks.get(ruling.bulk_ruling else return false)?.undone is not none
}

// Returns the verdict of a sounding's last ruling that isn't undone.
pub fn standing(rulings: Rulings, bulks: BulkRulings, id: Uuid) -> Verdict? {
  claim every verdict: Verdict? {
    is_standing(verdict, rulings, bulks, id) == (verdict == result)
  }

  var limit = Int.max_value()
  while last_through(rulings, id, limit) is some((number, ruling)) {
    invariant every later: Int {
      if later > limit { given(rulings, bulks, id, later) is none }
    }

    if not is_undone(ruling, bulks) { return ruling.verdict }

    limit = number - 1
  }

  none
}

// Returns a sounding's last ruling whose number is at most `limit`, along with that number.
pub fn last_through(rulings: Rulings, id: Uuid, limit: Int) -> (Int, Ruling)? {
  claim if result is some((number, ruling)) {
    number <= limit and rulings.row((id, number)) == ruling
  }

  claim every other: Int {
    if other <= limit and rulings.row((id, other)) is not none {
      result is some((number, _)) and other <= number
    }
  }

  prove every key: Key { is_through(key, (id, limit)) == (key <= (id, limit)) } by {
    orders_as_keys(key, id, limit)
  }

  (key, ruling) = try last_row(rulings, (id, limit))
  if key.0 == id { (key.1, ruling) } else { none }
}

type Key = (Uuid, Int)

// The prover only follows this walk if its bound is a parameter, and isn't built here.
fn last_row(rulings: Rulings, bound: store.Prefix<Key>) -> (Key, Ruling)? {
  claim if result is some((key, ruling)) { is_through(key, bound) and rulings.row(key) == ruling }
  claim every other: Key {
    if is_through(other, bound) and rulings.row(other) is not none {
      result is some((key, _)) and other <= key
    }
  }

  row = try rulings.all().through(bound).reversed().first()
  (row.key(), row.value())
}

spec fn is_through(key: Key, bound: store.Prefix<Key>) -> Bool {
  bound.follows(key) or bound.covers(key)
}

proof fn orders_as_keys(key: Key, id: Uuid, limit: Int) {
  claim is_through(key, (id, limit)) == (key <= (id, limit))
}

pub fn is_ruled_singly(rulings: Rulings, id: Uuid) -> Bool {
  claim result == any_ruling_is_single(rulings, id)

  not rulings.all_with_key(it => it.single, id).keys().is_empty()
}

// Returns each sounding that has a single ruling, once.
pub fn ids_ruled_singly(rulings: Rulings) -> List<Uuid> {
  claim every id: Uuid {
    if any_ruling_is_single(rulings, id) { result.has(id) }
  }

  Set.of(rulings.all_by(it => it.single).keys().map(((id, _)) => id)).keys()
}

pub fn taken_by(rulings: Rulings, bulk_id: Str) -> List<Uuid> {
  claim every id: Uuid { result.has(id) == was_taken_by(rulings, bulk_id, id) }

  rulings.all_with_key(it => it.by_bulk_ruling, bulk_id).keys().map(((id, _)) => id)
}

pub spec fn is_single(rulings: Rulings, id: Uuid, number: Int) -> Bool {
  rulings.row((id, number)) is some(ruling) and ruling.bulk_ruling is none
}

// The rule, for claims. `is_ruled_singly` and `ids_ruled_singly` look it up in an index.
pub spec fn any_ruling_is_single(rulings: Rulings, id: Uuid) -> Bool {
  any number: Int { is_single(rulings, id, number) }
}

pub spec fn was_taken_by(rulings: Rulings, bulk_id: Str, id: Uuid) -> Bool {
  any number: Int {
    rulings.row((id, number))?.bulk_ruling is some(its) and its == bulk_id
  }
}

// The verdict that one ruling gives. One that's undone gives none, as if it had never been made.
pub spec fn given(rulings: Rulings, bulks: BulkRulings, id: Uuid, number: Int) -> Verdict? {
  ruling = try rulings.row((id, number))
  if ruling.bulk_ruling is some(bulk_id) and bulks.row(bulk_id)?.undone is not none { return none }
  ruling.verdict
}

// Whether it's the last verdict that's given, or is none because there's no such verdict.
pub spec fn is_standing(verdict: Verdict?, rulings: Rulings, bulks: BulkRulings, id: Uuid) -> Bool {
  opaque

  if verdict is none {
    return every number: Int { given(rulings, bulks, id, number) is none }
  }

  any number: Int {
    given(rulings, bulks, id, number) == verdict and every later: Int {
      if later > number { given(rulings, bulks, id, later) is none }
    }
  }
}

pub spec fn has_standing_verdict(state: State, id: Uuid) -> Bool {
  is_standing(state.soundings.row(id)?.verdict, state.rulings, state.bulk_rulings, id)
}

pub spec fn follow_the_record(state: State) -> Bool {
  every id: Uuid { has_standing_verdict(state, id) }
}

// No bulk ruling on a sounding comes after a single one.
pub spec fn single_rulings_come_last(rulings: Rulings) -> Bool {
  opaque

  every id: Uuid {
    every number: Int {
      every later: Int {
        if is_single(rulings, id, number)
            and later > number
            and rulings.row((id, later)) is not none {
          is_single(rulings, id, later)
        }
      }
    }
  }
}

pub proof fn new_state_follows_the_record() {
  claim follow_the_record(State {}) and single_rulings_come_last(State {}.rulings)
}

// Whatever has been ruled or undone in bulk, a sounding that was ruled on singly has the verdict of
// its last single ruling.
pub proof fn no_single_ruling_is_overridden(state: State, id: Uuid, last: Int) {
  require follow_the_record(state), single_rulings_come_last(state.rulings)
  require is_single(state.rulings, id, last)
  require every later: Int {
    if later > last { not is_single(state.rulings, id, later) }
  }

  claim state.soundings.row(id)?.verdict == state.rulings.row((id, last))?.verdict
}

// A sounding's verdict is decided by its own rulings alone.
pub proof fn others_change_nothing(was: State, now: State, id: Uuid) {
  require now.soundings.row(id) == was.soundings.row(id)
  require every number: Int {
    given(now.rulings, now.bulk_rulings, id, number)
      == given(was.rulings, was.bulk_rulings, id, number)
  }

  claim has_standing_verdict(now, id) == has_standing_verdict(was, id)
}
