// Rules on all the soundings of a selection at once, or undoes that. src/previews.stet shows what
// each would do.
import error
import json { Json }
import uuid { Uuid }
import ./bulk_scope { as_undone, fingerprint, reach, rejects_by_the_record, takes, undo_rejects }
import ./selection { Selection }
import ./sounding { Verdict }
import ./state { BulkRuling, Reason, Ruling, State, Undo }
import ./survey/record
import ./verdicts

// `fingerprint` is that of the preview which the hydrographer saw.
pub data Order { verdict: Verdict, select: Selection, fingerprint: Text, reason: GivenReason }
pub Order is Json

pub type GivenReason = Reason where not it.is_empty(), "can't be empty"

pub fn rule(
  edit state: State,
  id: Str,
  order: Order,
  hydrographer: Str,
  time: Moment,
  limit: Size,
) -> BulkRuling {
  claim if succeeds {
    every other: Uuid {
      if takes(old state, order.select, other) {
        state.soundings.row(other)?.verdict == order.verdict
          and verdicts.was_taken_by(state.rulings, id, other)
      } else {
        state.soundings.row(other) == (old state).soundings.row(other) and every number: Int {
          state.rulings.row((other, number)) == (old state).rulings.row((other, number))
        }
      }
    }
  }

  claim if verdicts.follow_the_record(old state) { verdicts.follow_the_record(state) }
  claim if verdicts.single_rulings_come_last((old state).rulings) {
    verdicts.single_rulings_come_last(state.rulings)
  }

  Order { verdict, select, reason, .. } = order
  taken = reach(state, select, limit).taken
  if fingerprint(state, verdict, taken) != order.fingerprint {
    fail error.conflict(
      "The verdict or the soundings aren't as they were previewed. Preview it again.",
      code: "selection_changed",
    )
  }

  if taken.is_empty() {
    fail error.bad_request("That takes no sounding.", code: "nothing_selected")
  }

  made = BulkRuling { verdict, select, reason, hydrographer, time, soundings: taken.size }
  state.bulk_rulings.insert(id, made)
  prove every other: Uuid {
    if verdicts.follow_the_record(old state) { verdicts.has_standing_verdict(state, other) }
  } by {
    verdicts.others_change_nothing(old state, state, other)
  }

  record.rule_each(edit state, taken, Ruling {
    verdict,
    reason: "",
    hydrographer,
    time,
    bulk_ruling: id,
  })

  made
}

// Returns the bulk ruling as it now stands.
pub fn undo(edit state: State, id: Str, undone: Undo) -> BulkRuling {
  spec was = (old state).bulk_rulings.row(id)
  claim succeeds == (was is some(made) and made.undone is none)
  claim if succeeds and was is some(made) {
    state.bulk_rulings.row(id) == BulkRuling { ..made, undone }
  }

  // It rejects just the soundings that its preview looks among.
  claim if succeeds {
    every other: Uuid {
      undo_rejects(old state, id, other)
        == ((old state).soundings.row(other)?.verdict != :reject
          and state.soundings.row(other)?.verdict == :reject)
    }
  }

  claim state.bulk_rulings.differs_only_at((old state).bulk_rulings, id)
  claim if verdicts.follow_the_record(old state) { verdicts.follow_the_record(state) }

  ruling = as_undone(state.bulk_rulings, id, undone)
  state.bulk_rulings.put(id, ruling)
  prove every other: Uuid {
    if verdicts.follow_the_record(old state)
        and not verdicts.was_taken_by(state.rulings, id, other) {
      verdicts.has_standing_verdict(state, other)
    }
  } by {
    if not verdicts.was_taken_by(state.rulings, id, other) {
      verdicts.others_change_nothing(old state, state, other)
    }
  }

  record.apply_rulings(edit state, verdicts.taken_by(state.rulings, id), undone.time)
  prove every other: Uuid {
    undo_rejects(old state, id, other)
      == ((old state).soundings.row(other)?.verdict != :reject
        and state.soundings.row(other)?.verdict == :reject)
  } by {
    rejects_by_the_record(old state, state.bulk_rulings, id, other)
    prove verdicts.is_standing(:reject, state.rulings, state.bulk_rulings, other)
      == (verdicts.standing(state.rulings, state.bulk_rulings, other) == :reject)
  }

  ruling
}
