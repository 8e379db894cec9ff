// The figures that a chart prints for depths.
import json { Json }
import ./tide { Depth }

// A foot isn't a whole number of millimeters.
pub table Unit | micrometers: Int {
  decimeters   | 100_000
  meters       | 1_000_000
  feet         | 304_800
}

pub Unit is Json

// Rounds down, so a depth gets shallower and a drying bank gets higher.
pub fn figure(depth: Depth, unit: Unit) -> Int {
  claim is_figure_for(result, depth, unit)

  (depth.units * 1_000).floor_div(unit.micrometers)
}

// The figure shows no more water than there is, and the next one would.
pub spec fn is_figure_for(printed: Int, depth: Depth, unit: Unit) -> Bool {
  not is_too_deep(printed, depth, unit) and is_too_deep(printed + 1, depth, unit)
}

spec fn is_too_deep(printed: Int, depth: Depth, unit: Unit) -> Bool {
  millimeters = depth.units
  match unit {
    :decimeters => printed * 100 > millimeters
    :meters => printed * 1_000 > millimeters
    :feet => printed * 3_048 > millimeters * 10
  }
}

// A boat whose draft is within the printed figure clears the bottom, and a bank that dries is never
// printed as water or as awash.
pub proof fn figure_is_safe(depth: Depth, unit: Unit, draft: Depth) {
  claim if draft.units * 1_000 <= figure(depth, unit) * unit.micrometers { draft <= depth }
  claim (figure(depth, unit) < 0) == (depth < 0)
}

// A coarse cell has the least depth of those inside it, so it has their least figure too.
pub proof fn figures_keep_order(shoal: Depth, deeper: Depth, unit: Unit) {
  claim if shoal <= deeper { figure(shoal, unit) <= figure(deeper, unit) }
}
