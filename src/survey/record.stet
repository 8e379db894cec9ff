// Puts rulings on record, and gives soundings the verdicts that follow from them.
import uuid { Uuid }
import ../sounding { Sounding, SoundingWithId, Soundings }
import ../state { Ruling, Rulings, State }
import ../tide_rules { misses_no_sounding }
import ../verdicts
import ./filing

// Returns the sounding as it now stands, or none if there's no such sounding.
pub fn rule(edit state: State, id: Uuid, ruling: Ruling) -> Sounding? {
  require ruling.bulk_ruling is none
  claim (result is none) == ((old state).soundings.row(id) is none)
  claim if result is some(ruled) {
    state.soundings.row(id) == ruled and ruled.verdict == ruling.verdict
  }

  claim if misses_no_sounding(old state) { misses_no_sounding(state) }

  if not state.soundings.has(id) { return none }
  rule_each(edit state, [id], ruling)
  state.soundings.get(id)
}

// Gives the same ruling to each of these soundings.
pub fn rule_each(edit state: State, ids: [Uuid], ruling: Ruling) {
  claim is_recorded(ids, ruling, (old state).rulings, state.rulings)
  claim are_applied(ids, (old state).soundings, state)
  claim every id in ids {
    if not verdicts.is_undone(ruling, state.bulk_rulings) {
      state.soundings.row(id)?.verdict == ruling.verdict
    }
  }

  claim if (old state).is_grid_exact() { state.is_grid_exact() }
  claim if misses_no_sounding(old state) { misses_no_sounding(state) }
  claim if verdicts.follow_the_record(old state) { verdicts.follow_the_record(state) }
  claim if verdicts.single_rulings_come_last((old state).rulings)
      and (ruling.bulk_ruling is none
        or every id in ids { not verdicts.any_ruling_is_single((old state).rulings, id) }) {
    verdicts.single_rulings_come_last(state.rulings)
  }

  append(edit state.rulings, ids, ruling)
  prove every id: Uuid {
    if verdicts.follow_the_record(old state) and not ids.has(id) {
      verdicts.has_standing_verdict(state, id)
    }
  } by {
    if not ids.has(id) { verdicts.others_change_nothing(old state, state, id) }
  }

  apply_rulings(edit state, ids, ruling.time)
}

fn append(edit rulings: Rulings, ids: [Uuid], ruling: Ruling) {
  claim is_recorded(ids, ruling, old rulings, rulings)

  for id in ids {
    last = verdicts.last_through(rulings, id, Int.max_value())
    rulings.insert((id, if last is some((number, _)) { number + 1 } else { 0 }), ruling)
  }
}

// It's the last ruling of each of these soundings, and no other has been added or changed.
spec fn is_recorded(ids: [Uuid], ruling: Ruling, was: Rulings, now: Rulings) -> Bool {
  (every id in ids {
    any number: Int { now.row((id, number)) == ruling and ends_by(now, id, number) }
  })
    and every id: Uuid {
      every number: Int {
        now.row((id, number)) == was.row((id, number))
          or (ids.has(id)
            and now.row((id, number)) == ruling
            and was.row((id, number)) is none
            and ends_by(was, id, number)
            and (number == 0
              or (number > Int.min_value() and now.row((id, number - 1)) is not none)))
      }
    }
}

spec fn ends_by(rulings: Rulings, id: Uuid, number: Int) -> Bool {
  every later: Int {
    if later > number { rulings.row((id, later)) is none }
  }
}

// Gives each of these soundings the verdict that its rulings now call for.
pub fn apply_rulings(edit state: State, ids: [Uuid], now: Moment) {
  claim are_applied(ids, (old state).soundings, state)
  claim if (old state).is_grid_exact() { state.is_grid_exact() }
  claim if misses_no_sounding(old state) { misses_no_sounding(state) }

  var changed = List<SoundingWithId>()
  for done, id in ids {
    invariant every (ruled, new) in changed {
      ids.has(ruled) and is_applied(ruled, state.soundings.row(ruled), new, state)
    }

    invariant every i in 0..done {
      changed.any(it => it.0 == ids[i])
        or (state.soundings.row(ids[i]) is some(same) and is_applied(ids[i], same, same, state))
    }

    found = state.soundings.get(id) else panic("a sounding that's ruled on is there")
    verdict = verdicts.standing(state.rulings, state.bulk_rulings, id)
    if verdict != found.verdict {
      changed.push((id, Sounding { ..found, flag: none, verdict }))
    }
  }

  filing.save(edit state, changed, now)
}

// Each of these soundings has its standing verdict, and the others are as they were.
spec fn are_applied(ids: [Uuid], before: Soundings, state: State) -> Bool {
  every id: Uuid {
    if ids.has(id) {
      state.soundings.row(id) is some(now) and is_applied(id, before.row(id), now, state)
    } else {
      state.soundings.row(id) == before.row(id)
    }
  }
}

// Only its flag and its verdict may differ.
spec fn is_applied(id: Uuid, before: Sounding?, now: Sounding, state: State) -> Bool {
  before is some(was)
    and now == Sounding { ..was, flag: now.flag, verdict: now.verdict }
    and verdicts.is_standing(now.verdict, state.rulings, state.bulk_rulings, id)
}
