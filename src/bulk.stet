// Rules on all the soundings of a selection at once, or undoes that, with a preview of each.
import codec
import error
import json { Json }
import sha256
import uuid { Uuid }
import ./cell { Cell }
import ./selection { Selection }
import ./sounding { Sounding, Verdict }
import ./state { BulkRuling, BulkRulings, Reason, Ruling, State, Undo }
import ./survey/record
import ./verdicts

pub const max_soundings = 200_000

// The soundings that match are taken, unless they've been ruled on singly.
data Reach { taken: List<Uuid>, spared: Int }

spec fn takes(state: State, select: Selection, id: Uuid) -> Bool {
  state.soundings.row(id) is some(found)
    and select.selects(id, found, state.rulings)
    and not verdicts.has_single_ruling(state.rulings, id)
}

fn reach(state: State, select: Selection, limit: Size) -> Reach {
  claim if succeeds {
    result.taken.size <= limit
      and every id: Uuid { result.taken.has(id) == takes(state, select, id) }
  }

  matching = select.ids_in(state)
  taken = matching.filter(id => not verdicts.is_ruled_singly(state.rulings, id))
  if taken.size > limit {
    fail error.bad_request(
      "A bulk ruling may take 200,000 soundings. Select fewer.",
      code: "too_many_soundings",
    )
  }

  Reach { taken, spared: matching.size - taken.size }
}

fn stored(state: State, id: Uuid) -> Sounding {
  state.soundings.get(id) else panic("a sounding that's taken is there")
}

// It stands for the verdict, and for each sounding with its depth and its own verdict. The ids are
// sorted, so that it makes no difference how they were found.
fn fingerprint(state: State, verdict: Verdict, ids: [Uuid]) -> Text {
  var hash = sha256.Sha256.new()
  hash.add("{verdict.name} ")
  for id in ids.sorted() {
    found = stored(state, id)
    hash.add(id.bytes())
    hash.add("{json.encode(found.depth())} {json.encode(found.verdict)} ")
  }

  codec.hex(hash.digest())
}

type Shown = (Uuid, Sounding)

// Of some soundings, the shallowest that's in the grid, and the shallowest that's pending.
pub data Shoals { in_grid: Shown?, pending: Shown? }

// Whether it shows one of the same status that's no deeper, unless this one is rejected.
spec fn Shoals.warn_of(self, shoal: Sounding) -> Bool {
  (if shoal.grid_depth() is some(depth) {
    @in_grid is some((_, shown)) and shown.grid_depth() is some(least) and least <= depth
  })
    and if shoal.tide is none and shoal.verdict != :reject {
      @pending is some((_, shown))
        and shown.measured.depth + shown.measured.sensor_depth
          <= shoal.measured.depth + shoal.measured.sensor_depth
    }
}

// Whether the two that it shows are stored soundings, and each has the status that it's shown for.
spec fn Shoals.are_real(self, state: State) -> Bool {
  (if @in_grid is some((id, shown)) {
    state.soundings.row(id) == shown and shown.grid_depth() is not none
  })
    and if @pending is some((id, shown)) {
      state.soundings.row(id) == shown and shown.tide is none and shown.verdict != :reject
    }
}

spec fn Shoals.show(self, id: Uuid) -> Bool { @in_grid?.0 == id or @pending?.0 == id }

fn shoals_among(soundings: [Shown]) -> Shoals {
  claim every (_, shoal) in soundings { result.warn_of(shoal) }
  claim if result.in_grid is some(shown) {
    soundings.has(shown) and shown.1.grid_depth() is not none
  }

  claim if result.pending is some(shown) { soundings.has(shown) and shown.1.status() == :pending }

  in_grid = soundings.filter(((_, found)) => found.status() == :in_grid)
  pending = soundings.filter(((_, found)) => found.status() == :pending)
  Shoals {
    in_grid: in_grid.min_by(((_, found)) => found.grid_depth() else panic("it's in the grid")),
    pending: pending.min_by(((_, found)) => found.measured.water_depth()),
  }
}

pub data Preview {
  soundings: Int,
  spared: Int,
  pending: Int,
  restored: Int,
  lifted_orders: Int,
  shallowest: Shoals,
  emptied_cells: Int,
  fingerprint: Text,
}

pub fn preview(state: State, verdict: Verdict, select: Selection, limit: Size) -> Preview {
  claim if succeeds {
    result.shallowest.are_real(state) and every id: Uuid {
      if result.shallowest.show(id) { takes(state, select, id) }
    }
  }

  // No shoal that it would take is shallower than the one that it shows.
  claim if succeeds {
    every id: Uuid {
      if takes(state, select, id) and state.soundings.row(id) is some(shoal) {
        result.shallowest.warn_of(shoal)
      }
    }
  }

  Reach { taken, spared } = reach(state, select, limit)
  soundings = taken.map(id => (id, stored(state, id)))
  Preview {
    soundings: taken.size,
    spared,
    pending: soundings.count(((_, found)) => found.status() == :pending),
    restored: replaced(soundings, :reject, verdict),
    lifted_orders: replaced(soundings, :resurvey, verdict),
    shallowest: shoals_among(soundings),
    emptied_cells: if verdict == :reject { cells_emptied(state, soundings) } else { 0 },
    fingerprint: fingerprint(state, verdict, taken),
  }
}

// Counts those that would lose the verdict `lost`, if they were all given `given`.
fn replaced(soundings: [Shown], lost: Verdict, given: Verdict) -> Int {
  if given == lost { 0 } else { soundings.count(((_, found)) => found.verdict == lost) }
}

// Counts the finest cells that have a depth, and no sounding in the grid but some of these.
fn cells_emptied(state: State, leaving: [Shown]) -> Int {
  var counts = Map<Cell, Int>()
  for (_, found) in leaving {
    if found.status() == :in_grid { counts.increment(found.cell()) }
  }

  counts.count((cell, count) => count == state.quadtree.summary(cell).soundings)
}

// `fingerprint` is that of the preview which the hydrographer saw.
pub data Order { verdict: Verdict, select: Selection, fingerprint: Text, reason: GivenReason }
pub Order is Json

pub type GivenReason = Reason where not it.is_empty(), "can't be empty"

pub fn rule(
  edit state: State,
  id: Str,
  order: Order,
  hydrographer: Str,
  time: Moment,
  limit: Size,
) -> BulkRuling {
  claim if succeeds {
    every other: Uuid {
      if takes(old state, order.select, other) {
        state.soundings.row(other)?.verdict == order.verdict
          and verdicts.was_taken_by(state.rulings, id, other)
      } else {
        state.soundings.row(other) == (old state).soundings.row(other) and every number: Int {
          state.rulings.row((other, number)) == (old state).rulings.row((other, number))
        }
      }
    }
  }

  claim if verdicts.follow_the_record(old state) { verdicts.follow_the_record(state) }
  claim if verdicts.single_rulings_come_last((old state).rulings) {
    verdicts.single_rulings_come_last(state.rulings)
  }

  Order { verdict, select, reason, .. } = order
  taken = reach(state, select, limit).taken
  if fingerprint(state, verdict, taken) != order.fingerprint {
    fail error.conflict(
      "The verdict or the soundings aren't as they were previewed. Preview it again.",
      code: "selection_changed",
    )
  }

  if taken.is_empty() {
    fail error.bad_request("That takes no sounding.", code: "nothing_selected")
  }

  made = BulkRuling { verdict, select, reason, hydrographer, time, soundings: taken.size }
  state.bulk_rulings.insert(id, made)
  prove every other: Uuid {
    if verdicts.follow_the_record(old state) { verdicts.has_standing_verdict(state, other) }
  } by {
    verdicts.others_change_nothing(old state, state, other)
  }

  record.rule_each(edit state, taken, Ruling {
    verdict,
    reason: "",
    hydrographer,
    time,
    bulk_ruling: id,
  })

  made
}

// Returns the bulk ruling as it now stands.
fn mark_undone(edit bulks: BulkRulings, id: Str, undone: Undo) -> BulkRuling {
  var ruling = error.found(bulks.get(id))
  if ruling.undone is not none {
    fail error.conflict("That ruling has already been undone.", code: "already_undone")
  }

  ruling.undone = undone
  bulks.put(id, ruling)
  ruling
}

// `shallowest` is among those that would become rejected.
pub data UndoPreview { rejected: Int, restored: Int, shallowest: Shoals }

// Whether the sounding isn't rejected, and would be if that bulk ruling had never been made.
spec fn undo_rejects(state: State, bulk_id: Str, id: Uuid) -> Bool {
  state.soundings.row(id) is some(found)
    and found.verdict != :reject
    and verdicts.was_taken_by(state.rulings, bulk_id, id)
    and any number: Int {
      given_without(state, bulk_id, id, number) == :reject and every later: Int {
        if later > number { given_without(state, bulk_id, id, later) is none }
      }
    }
}

spec fn given_without(state: State, bulk_id: Str, id: Uuid, number: Int) -> Verdict? {
  if state.rulings.row((id, number))?.bulk_ruling is some(its) and its == bulk_id { return none }
  verdicts.given(state.rulings, state.bulk_rulings, id, number)
}

// `bulks` are the state's bulk rulings, once this one is undone.
proof fn rejects_by_the_record(state: State, bulks: BulkRulings, bulk_id: Str, id: Uuid) {
  require bulks.differs_only_at(state.bulk_rulings, bulk_id), bulks.row(bulk_id)?.undone is not none
  claim undo_rejects(state, bulk_id, id)
    == (state.soundings.row(id) is some(found)
      and found.verdict != :reject
      and verdicts.was_taken_by(state.rulings, bulk_id, id)
      and verdicts.is_standing(:reject, state.rulings, bulks, id))
}

pub fn preview_undo(state: State, id: Str) -> UndoPreview {
  claim succeeds == (state.bulk_rulings.row(id) is some(made) and made.undone is none)
  claim if succeeds {
    result.shallowest.are_real(state) and every other: Uuid {
      if result.shallowest.show(other) { undo_rejects(state, id, other) }
    }
  }

  // No shoal that the undo would reject is shallower than the one that it shows.
  claim if succeeds {
    every other: Uuid {
      if undo_rejects(state, id, other) and state.soundings.row(other) is some(shoal) {
        result.shallowest.warn_of(shoal)
      }
    }
  }

  // The record as it would be. It makes no difference to a verdict who undoes, when or why.
  var bulks = copy state.bulk_rulings

  // allow(lost-edit): a preview changes nothing
  _ = mark_undone(edit bulks, id, Undo { hydrographer: "", time: Moment.epoch(), reason: "" })

  var rejected = List<Shown>(), restored = 0
  ids = verdicts.taken_by(state.rulings, id)
  for done, taken in ids {
    invariant every (other, shoal) in rejected {
      state.soundings.row(other) == shoal and undo_rejects(state, id, other)
    }

    invariant every i in 0..done {
      if undo_rejects(state, id, ids[i]) { rejected.any(it => it.0 == ids[i]) }
    }

    found = stored(state, taken)
    verdict = verdicts.standing(state.rulings, bulks, taken)
    proof rejects_by_the_record(state, bulks, id, taken)
    if verdict == :reject and found.status() != :rejected { rejected.push((taken, found)) }
    if verdict != :reject and found.status() == :rejected { restored += 1 }
  }

  UndoPreview { rejected: rejected.size, restored, shallowest: shoals_among(rejected) }
}

// Returns the bulk ruling as it now stands.
pub fn undo(edit state: State, id: Str, undone: Undo) -> BulkRuling {
  spec was = (old state).bulk_rulings.row(id)
  claim succeeds == (was is some(made) and made.undone is none)
  claim if succeeds and was is some(made) {
    state.bulk_rulings.row(id) == BulkRuling { ..made, undone }
  }

  // It rejects just the soundings that its preview looks among.
  claim if succeeds {
    every other: Uuid {
      undo_rejects(old state, id, other)
        == ((old state).soundings.row(other)?.verdict != :reject
          and state.soundings.row(other)?.verdict == :reject)
    }
  }

  claim state.bulk_rulings.differs_only_at((old state).bulk_rulings, id)
  claim if verdicts.follow_the_record(old state) { verdicts.follow_the_record(state) }

  ruling = mark_undone(edit state.bulk_rulings, id, undone)
  prove every other: Uuid {
    if verdicts.follow_the_record(old state)
        and not verdicts.was_taken_by(state.rulings, id, other) {
      verdicts.has_standing_verdict(state, other)
    }
  } by {
    if not verdicts.was_taken_by(state.rulings, id, other) {
      verdicts.others_change_nothing(old state, state, other)
    }
  }

  record.apply_rulings(edit state, verdicts.taken_by(state.rulings, id), undone.time)
  prove every other: Uuid {
    undo_rejects(old state, id, other)
      == ((old state).soundings.row(other)?.verdict != :reject
        and state.soundings.row(other)?.verdict == :reject)
  } by {
    rejects_by_the_record(old state, state.bulk_rulings, id, other)
    prove verdicts.is_standing(:reject, state.rulings, state.bulk_rulings, other)
      == (verdicts.standing(state.rulings, state.bulk_rulings, other) == :reject)
  }

  ruling
}
