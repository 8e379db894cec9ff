// Shows what a bulk ruling or an undo would do, and changes nothing.
import uuid { Uuid }
import ./bulk_scope {
  Reach, as_undone, fingerprint, reach, rejects_by_the_record, stored, takes, undo_rejects,
}
import ./cell { Cell }
import ./selection { Selection }
import ./sounding { Sounding, SoundingWithId, Verdict }
import ./state { State, Undo }
import ./verdicts

// Of some soundings, the shallowest that's in the grid, and the shallowest that's pending.
pub data Shoals { in_grid: SoundingWithId?, pending: SoundingWithId? }

// Whether it shows one of the same status that's no deeper, unless this one is rejected.
spec fn Shoals.warn_of(self, shoal: Sounding) -> Bool {
  (if shoal.grid_depth() is some(depth) {
    @in_grid is some((_, shown)) and shown.grid_depth() is some(least) and least <= depth
  })
    and if shoal.tide is none and shoal.verdict != :reject {
      @pending is some((_, shown))
        and shown.measured.depth + shown.measured.sensor_depth
          <= shoal.measured.depth + shoal.measured.sensor_depth
    }
}

// Whether the two that it shows are stored soundings, and each has the status that it's shown for.
spec fn Shoals.are_real(self, state: State) -> Bool {
  (if @in_grid is some((id, shown)) {
    state.soundings.row(id) == shown and shown.grid_depth() is not none
  })
    and if @pending is some((id, shown)) {
      state.soundings.row(id) == shown and shown.tide is none and shown.verdict != :reject
    }
}

spec fn Shoals.show(self, id: Uuid) -> Bool { @in_grid?.0 == id or @pending?.0 == id }

fn shoals_among(soundings: [SoundingWithId]) -> Shoals {
  claim every (_, shoal) in soundings { result.warn_of(shoal) }
  claim if result.in_grid is some(shown) {
    soundings.has(shown) and shown.1.grid_depth() is not none
  }

  claim if result.pending is some(shown) { soundings.has(shown) and shown.1.status() == :pending }

  in_grid = soundings.filter(((_, found)) => found.status() == :in_grid)
  pending = soundings.filter(((_, found)) => found.status() == :pending)
  Shoals {
    in_grid: in_grid.min_by(((_, found)) => found.grid_depth() else panic("it's in the grid")),
    pending: pending.min_by(((_, found)) => found.measured.water_depth()),
  }
}

pub data Preview {
  soundings: Int,
  spared: Int,
  pending: Int,
  restored: Int,
  lifted_orders: Int,
  shoals: Shoals,
  emptied_cells: Int,
  fingerprint: Text,
}

pub fn preview(state: State, verdict: Verdict, select: Selection, limit: Size) -> Preview {
  claim if succeeds {
    result.shoals.are_real(state) and every id: Uuid {
      if result.shoals.show(id) { takes(state, select, id) }
    }
  }

  // No shoal that it would take is shallower than the one that it shows.
  claim if succeeds {
    every id: Uuid {
      if takes(state, select, id) and state.soundings.row(id) is some(shoal) {
        result.shoals.warn_of(shoal)
      }
    }
  }

  Reach { taken, spared } = reach(state, select, limit)
  soundings = taken.map(id => (id, stored(state, id)))
  Preview {
    soundings: taken.size,
    spared,
    pending: soundings.count(((_, found)) => found.status() == :pending),
    restored: replaced(soundings, :reject, verdict),
    lifted_orders: replaced(soundings, :resurvey, verdict),
    shoals: shoals_among(soundings),
    emptied_cells: if verdict == :reject { cells_emptied(state, soundings) } else { 0 },
    fingerprint: fingerprint(state, verdict, taken),
  }
}

// Counts those that would lose the verdict `lost`, if they were all given `given`.
fn replaced(soundings: [SoundingWithId], lost: Verdict, given: Verdict) -> Int {
  if given == lost { 0 } else { soundings.count(((_, found)) => found.verdict == lost) }
}

// Counts the finest cells that have a depth, and no sounding in the grid but some of these.
fn cells_emptied(state: State, leaving: [SoundingWithId]) -> Int {
  var counts = Map<Cell, Int>()
  for (_, found) in leaving {
    if found.status() == :in_grid { counts.increment(found.cell()) }
  }

  counts.count((cell, count) => count == state.quadtree.summary(cell).soundings)
}

// `shoals` are among those that would become rejected.
pub data UndoPreview { rejected: Int, restored: Int, shoals: Shoals }

pub fn preview_undo(state: State, id: Str) -> UndoPreview {
  claim succeeds == (state.bulk_rulings.row(id) is some(made) and made.undone is none)
  claim if succeeds {
    result.shoals.are_real(state) and every other: Uuid {
      if result.shoals.show(other) { undo_rejects(state, id, other) }
    }
  }

  // No shoal that the undo would reject is shallower than the one that it shows.
  claim if succeeds {
    every other: Uuid {
      if undo_rejects(state, id, other) and state.soundings.row(other) is some(shoal) {
        result.shoals.warn_of(shoal)
      }
    }
  }

  // The record as it would be. It makes no difference to a verdict who undoes, when or why.
  anyones = Undo { hydrographer: "", time: Moment.epoch(), reason: "" }
  var bulks = copy state.bulk_rulings

  // allow(lost-edit): a preview changes nothing
  bulks.put(id, as_undone(state.bulk_rulings, id, anyones))

  var rejected = List<SoundingWithId>(), restored = 0
  ids = verdicts.taken_by(state.rulings, id)
  for done, taken in ids {
    invariant every (other, shoal) in rejected {
      state.soundings.row(other) == shoal and undo_rejects(state, id, other)
    }

    invariant every i in 0..done {
      if undo_rejects(state, id, ids[i]) { rejected.any(it => it.0 == ids[i]) }
    }

    found = stored(state, taken)
    verdict = verdicts.standing(state.rulings, bulks, taken)
    proof rejects_by_the_record(state, bulks, id, taken)
    if verdict == :reject and found.status() != :rejected { rejected.push((taken, found)) }
    if verdict != :reject and found.status() == :rejected { restored += 1 }
  }

  UndoPreview { rejected: rejected.size, restored, shoals: shoals_among(rejected) }
}
