// What's known about one cell, at any zoom.
import uuid { Uuid }
import ./tide { Depth }

// A cell's least depth, and the sounding that it comes from.
pub data Shallowest { depth: Depth, sounding: Uuid }

// The default is an empty cell.
pub data Summary {
  shallowest: Shallowest? = none,
  soundings: Int = 0,  // those in the grid
  pending: Int = 0,
  flagged: Int = 0,
  rejected: Int = 0,
  to_resurvey: Int = 0,
  covered_cells: Int = 0,  // the finest cells that have a depth
  sounded_cells: Int = 0,  // those too that will have one when their tide arrives
}

pub fn Summary.merged(self, other: Summary) -> Summary {
  Summary {
    shallowest: shallower(@shallowest, other.shallowest),
    soundings: @soundings + other.soundings,
    pending: @pending + other.pending,
    flagged: @flagged + other.flagged,
    rejected: @rejected + other.rejected,
    to_resurvey: @to_resurvey + other.to_resurvey,
    covered_cells: @covered_cells + other.covered_cells,
    sounded_cells: @sounded_cells + other.sounded_cells,
  }
}

fn shallower(a: Shallowest?, b: Shallowest?) -> Shallowest? {
  first = a else return b
  second = b else return a
  if second.depth < first.depth { b } else { a }
}
