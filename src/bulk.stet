// Works out which soundings a bulk ruling takes, and what it would do to the grid.
import codec
import error
import sha256
import uuid { Uuid }
import ./cell { Cell }
import ./selection { Selection }
import ./sounding { Sounding, Verdict }
import ./state { State }

pub const max_soundings = 200_000

// The soundings that match are taken, unless they've been ruled on singly.
data Reach { taken: List<Uuid>, spared: Int }

fn reach(state: State, select: Selection, limit: Size) -> Reach {
  matching = select.ids_in(state.soundings)
  taken = matching.filter(id => not state.is_ruled_singly(id))
  if taken.size > limit {
    fail error.bad_request(
      "A bulk ruling may take 200,000 soundings. Select fewer.",
      code: "too_many_soundings",
    )
  }

  Reach { taken, spared: matching.size - taken.size }
}

// The ids are sorted, so that it makes no difference how they were found.
fn fingerprint(verdict: Verdict, ids: [Uuid]) -> Text {
  var hash = sha256.Sha256.new()
  hash.add("{verdict.name} ")
  for id in ids.sorted() { hash.add(id.bytes()) }

  codec.hex(hash.digest())
}

pub data Preview {
  soundings: Int,
  spared: Int,
  shallowest: (Uuid, Sounding)?,
  emptied_cells: Int,
  fingerprint: Text,
}

pub fn preview(state: State, verdict: Verdict, select: Selection, limit: Size) -> Preview {
  Reach { taken, spared } = reach(state, select, limit)
  in_grid = state.soundings.get_all(taken).filter(((_, found)) => found.grid_depth() is not none)
  Preview {
    soundings: taken.size,
    spared,
    shallowest: in_grid.min_by(((_, found)) => found.grid_depth() else panic("it's in the grid")),
    emptied_cells: if verdict == :reject { cells_emptied(state, in_grid) } else { 0 },
    fingerprint: fingerprint(verdict, taken),
  }
}

// Counts the finest cells that have no sounding in the grid but these.
fn cells_emptied(state: State, leaving: [(Uuid, Sounding)]) -> Int {
  var counts = Map<Cell, Int>()
  for (_, found) in leaving { counts.increment(found.cell()) }

  counts.count((cell, count) => count == state.quadtree.summary(cell).soundings)
}
