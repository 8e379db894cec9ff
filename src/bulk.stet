// Rules on all the soundings of a selection at once, with a preview and an undo.
import codec
import error
import json { Json }
import sha256
import uuid { Uuid }
import ./cell { Cell }
import ./selection { Selection }
import ./sounding { Sounding, Verdict }
import ./state { BulkRuling, Reason, Ruling, State, Undo }
import ./survey
import ./verdicts

pub const max_soundings = 200_000

// The soundings that match are taken, unless they've been ruled on singly.
data Reach { taken: List<Uuid>, spared: Int }

fn reach(state: State, select: Selection, limit: Size) -> Reach {
  matching = select.ids_in(state.soundings)
  taken = matching.filter(id => not verdicts.is_ruled_singly(state.rulings, id))
  if taken.size > limit {
    fail error.bad_request(
      "A bulk ruling may take 200,000 soundings. Select fewer.",
      code: "too_many_soundings",
    )
  }

  Reach { taken, spared: matching.size - taken.size }
}

// The ids are sorted, so that it makes no difference how they were found.
fn fingerprint(verdict: Verdict, ids: [Uuid]) -> Text {
  var hash = sha256.Sha256.new()
  hash.add("{verdict.name} ")
  for id in ids.sorted() { hash.add(id.bytes()) }

  codec.hex(hash.digest())
}

pub data Preview {
  soundings: Int,
  spared: Int,
  shallowest: (Uuid, Sounding)?,
  emptied_cells: Int,
  fingerprint: Text,
}

pub fn preview(state: State, verdict: Verdict, select: Selection, limit: Size) -> Preview {
  Reach { taken, spared } = reach(state, select, limit)
  in_grid = state.soundings.get_all(taken).filter(((_, found)) => found.grid_depth() is not none)
  Preview {
    soundings: taken.size,
    spared,
    shallowest: in_grid.min_by(((_, found)) => found.grid_depth() else panic("it's in the grid")),
    emptied_cells: if verdict == :reject { cells_emptied(state, in_grid) } else { 0 },
    fingerprint: fingerprint(verdict, taken),
  }
}

// Counts the finest cells that have no sounding in the grid but these.
fn cells_emptied(state: State, leaving: [(Uuid, Sounding)]) -> Int {
  var counts = Map<Cell, Int>()
  for (_, found) in leaving { counts.increment(found.cell()) }

  counts.count((cell, count) => count == state.quadtree.summary(cell).soundings)
}

// `fingerprint` is that of the preview which the hydrographer saw.
pub data Order { verdict: Verdict, select: Selection, fingerprint: Text, reason: GivenReason }
pub Order is Json

pub type GivenReason = Reason where not it.is_empty(), "can't be empty"

pub fn rule(
  edit state: State,
  id: Str,
  order: Order,
  hydrographer: Str,
  time: Moment,
  limit: Size,
) -> BulkRuling {
  claim if verdicts.follow_the_record(old state) { verdicts.follow_the_record(state) }
  claim if verdicts.single_rulings_come_last((old state).rulings) {
    verdicts.single_rulings_come_last(state.rulings)
  }

  Order { verdict, select, reason, .. } = order
  taken = reach(state, select, limit).taken
  if fingerprint(verdict, taken) != order.fingerprint {
    fail error.conflict(
      "That isn't the verdict or the soundings that were previewed. Preview it again.",
      code: "selection_changed",
    )
  }

  if taken.is_empty() {
    fail error.bad_request("That takes no sounding.", code: "nothing_selected")
  }

  made = BulkRuling { verdict, select, reason, hydrographer, time, soundings: taken.size }
  state.bulk_rulings.insert(id, made)
  prove every other: Uuid {
    if verdicts.follow_the_record(old state) { verdicts.has_standing_verdict(state, other) }
  } by {
    verdicts.others_change_nothing(old state, state, other)
  }

  survey.rule_each(edit state, taken, Ruling {
    verdict,
    reason: "",
    hydrographer,
    time,
    bulk_ruling: id,
  })

  made
}

// Returns the bulk ruling as it now stands.
pub fn undo(edit state: State, id: Str, undone: Undo) -> BulkRuling {
  claim if verdicts.follow_the_record(old state) { verdicts.follow_the_record(state) }

  var ruling = error.found(state.bulk_rulings.get(id))
  if ruling.undone is not none {
    fail error.conflict("That ruling has already been undone.", code: "already_undone")
  }

  ruling.undone = undone
  state.bulk_rulings.put(id, ruling)
  prove every other: Uuid {
    if verdicts.follow_the_record(old state)
        and not verdicts.was_taken_by(state.rulings, id, other) {
      verdicts.has_standing_verdict(state, other)
    }
  } by {
    if not verdicts.was_taken_by(state.rulings, id, other) {
      verdicts.others_change_nothing(old state, state, other)
    }
  }

  survey.apply_rulings(edit state, verdicts.taken_by(state.rulings, id), undone.time)
  ruling
}
