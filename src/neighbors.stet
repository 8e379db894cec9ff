// Decides which soundings disagree with their neighbors, which are the soundings in the grid in
// their own finest cell and the eight around it.
//
// One is flagged when most of the others are much deeper than it, or most are much shallower.
// That's a test against the median, so a spike can't drag the standard toward itself, and the order
// in which soundings arrive makes no difference.
import ./cell { Cell }
import ./sounding { Flag, Sounding, SoundingWithId, Soundings }

// Depths here are in millimeters, as in the indexes. With an even number of soundings there are two
// medians, and a depth is held against the farther one, so two lone soundings can flag each other.
data Medians { shallower: Int, deeper: Int }

// Half a meter and 2% of the depth, since echo sounders are less exact in deep water.
fn tolerance(depth: Int) -> Int { 500 + depth.abs() / 50 }

// Returns the least and the greatest depth that should have the flag.
fn Medians.depths_with(self, flag: Flag?) -> (Int, Int) {
  (low, high) = (@deeper - tolerance(@deeper), @shallower + tolerance(@shallower))
  match flag {
    some(:shallow) => (Int.min_value(), low - 1)
    none => (low, high)
    some(:deep) => (max(low, high + 1), Int.max_value())
  }
}

const flags: List<Flag?> = [:shallow, none, :deep]

// Finds up to `limit` of a cell's soundings whose flag is out of date, and returns them with the
// right one. It reads no others, however many the cell has.
pub fn reflagged(soundings: Soundings, cell: Cell, limit: Size) -> List<SoundingWithId> {
  claim every (id, changed) in result { is_reflagged(changed, soundings.row(id)) }

  medians = medians_around(soundings, cell) else return []
  var found = List<SoundingWithId>()
  for flag in flags {
    (first, last) = medians.depths_with(flag)
    for wrong in flags {
      if wrong == flag { continue }
      name = sounding.flag_name(wrong)
      rows =
        soundings.all_by(it => it.unruled).from((cell, name, first)).through((cell, name, last))
      for row in rows.limit(limit - found.size) {
        found.push((row.key(), Sounding { ..row.value(), flag }))
      }
    }
  }

  found
}

pub spec fn is_reflagged(changed: Sounding, stored: Sounding?) -> Bool {
  stored is some(was) and changed == Sounding { ..was, flag: changed.flag }
}

// The depths that one cell has in the grid.
data Spread { cell: Cell, count: Int, least: Int, greatest: Int }

fn spread_of(soundings: Soundings, cell: Cell) -> Spread? {
  Spread {
    cell,
    least: (try soundings.all_by(it => it.in_grid).under(cell).first()).walk_key().1,
    greatest: (try soundings.all_by(it => it.in_grid).under(cell).reversed().first()).walk_key().1,
    count: soundings.all_by(it => it.in_grid).under(cell).count(),
  }
}

fn medians_around(soundings: Soundings, cell: Cell) -> Medians? {
  spreads = cell.with_neighbors().filter_map(near => spread_of(soundings, near))
  total = spreads.sum(spread => spread.count)
  Medians {
    shallower: try nth_depth(soundings, spreads, (total - 1) / 2),
    deeper: try nth_depth(soundings, spreads, total / 2),
  }
}

// Returns the depth that has `n` before it when those of all the cells are sorted. It bisects on
// counts from the index, so that a crowded cell's soundings needn't be read.
fn nth_depth(soundings: Soundings, spreads: [Spread], n: Int) -> Int? {
  var low = try spreads.map(spread => spread.least).min()
  var high = try spreads.map(spread => spread.greatest).max()
  while low < high {
    middle = (low + high).floor_div(2)
    reached = spreads.sum(spread => {
      soundings.all_by(it => it.in_grid).under(spread.cell).through((spread.cell, middle)).count()
    })

    if reached > n { high = middle } else { low = middle + 1 }
  }

  low
}
