// Saves soundings, and keeps their cells in step with them.
import uuid { Uuid }
import ../cell { Cell }
import ../sounding { SoundingWithId, Soundings }
import ../state { State }
import ../summary { Summary }
import ../tide_rules { is_looked_after, misses_no_sounding }

// Every sounding is saved here, so the quadtree is brought up to date in the same change. Where a
// depth in the grid has changed, the cells around it are queued to have their flags reviewed. So is
// the cell of a sounding that has lost its verdict, since it can be flagged again.
pub fn save(edit state: State, changed: [SoundingWithId], now: Moment) {
  claim if (old state).is_grid_exact() { state.is_grid_exact() }
  claim is_saved(changed, (old state).soundings, state.soundings)
  claim if misses_no_sounding(old state)
      and (every (id, saved) in changed { is_looked_after(id, saved, old state) }) {
    misses_no_sounding(state)
  }

  var cells = Set<Cell>(), disturbed = Set<Cell>()
  for done, (id, saved) in changed {
    invariant is_saved(changed[..done], (old state).soundings, state.soundings)
    invariant every other: Uuid {
      state.soundings.row(other) == (old state).soundings.row(other)
        or ((state.soundings.row(other) is some(is_now) and cells.has(is_now.cell()))
          and if (old state).soundings.row(other) is some(first) { cells.has(first.cell()) })
    }

    was = state.soundings.get(id)
    if was is some(replaced) { cells.add(replaced.cell()) }
    cells.add(saved.cell())
    if was?.grid_depth() != saved.grid_depth() { disturbed.extend(saved.cell().with_neighbors()) }
    if was?.verdict is not none and saved.verdict is none { disturbed.add(saved.cell()) }
    state.soundings.put(id, saved)
  }

  state.quadtree.set_finest(summaries_of(state.soundings, cells))
  for cell in disturbed {
    if state.quadtree.summary(cell).soundings > 0 and not state.to_review.has(cell) {
      state.to_review.put(cell, now)
    }
  }
}

// Each id in `changed` has a row from there, and the other rows are as they were.
spec fn is_saved(changed: [SoundingWithId], was: Soundings, now: Soundings) -> Bool {
  (every (id, _) in changed { now.row(id) is some(saved) and changed.has((id, saved)) })
    and every id: Uuid {
      now.row(id) == was.row(id) or (now.row(id) is some(saved) and changed.has((id, saved)))
    }
}

fn summaries_of(soundings: Soundings, cells: Set<Cell>) -> Map<Cell, Summary> {
  claim every cell: Cell { result.has(cell) == cells.has(cell) }
  claim every cell, summary in result {
    sounding.is_shallowest_in(summary.shallowest, soundings, cell)
  }

  var summaries = Map<Cell, Summary>()
  for cell in cells { summaries[cell] = sounding.summarize(soundings, cell) }

  summaries
}
