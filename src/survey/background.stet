// One request can change the tide or the flags of any number of soundings. So that work is saved
// with the request, and done here a part at a time.
import server/http
import server/jobs
import ../state { database }
import ../turns
import ./flags
import ./sweep

// How many soundings one change in the background may handle, while other writers wait.
pub const step_size = 500

pub fn add_jobs(edit router: http.Router<Text>) {
  router.background(() => turns.between_long_changes(() => {
    jobs.when_due(
      database,
      state => state.sweeps.times(it => it.due),
      (state, tx, id) => { sweep.continue_sweep(edit state, id, tx.now, step_size) },
    )
  }))

  router.background(() => turns.between_long_changes(() => {
    jobs.when_due(
      database,
      state => state.to_review.times(it => it.due),
      (state, tx, cell) => { flags.review_from(edit state, cell, tx.now, step_size) },
    )
  }))
}

// Unfinished work goes behind the rest that's waiting. `jobs.when_due` needs its time to change.
pub fn next_turn(due: Moment, now: Moment) -> Moment { max(due + 1ms, now) }
