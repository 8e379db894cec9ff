// Reviews the flags in the cells that `filing.save` has queued. src/neighbors.stet has the rule.
import ../cell { Cell }
import ../neighbors
import ../sounding { SoundingWithId }
import ../state { State }
import ../tide_rules { is_looked_after, misses_no_sounding }
import ./background
import ./filing

const cells_per_review = 200

// Brings the flags of a queued cell up to date, and those of the next few, changing up to `limit`.
pub fn review_from(edit state: State, first: Cell, now: Moment, limit: Size) {
  claim if misses_no_sounding(old state) { misses_no_sounding(state) }

  var changed = List<SoundingWithId>()
  for (cell, since) in state.to_review.all().from(first).limit(cells_per_review).to_list() {
    invariant every (id, new) in changed { neighbors.is_reflagged(new, state.soundings.row(id)) }

    changed.append(neighbors.reflagged(state.soundings, cell, limit - changed.size))
    if changed.size == limit {
      state.to_review.put(cell, background.next_turn(since, now))  // It may have more.
      break
    }

    state.to_review.remove(cell)
  }

  prove every (id, new) in changed {
    if misses_no_sounding(old state) { is_looked_after(id, new, state) }
  } by {
    if state.soundings.row(id) is some(was) { tide_rules.flags_change_nothing(id, was, new, state) }
  }

  filing.save(edit state, changed, now)
}
