// The route by which chart makers ask for a grid.
import error
import format
import json { Json }
import uuid { Uuid }
import server/http { Request, SignedIn }
import server/verbs { Verbs }
import ./cell { Cell, Zoom }
import ./chart
import ./coverage { Share, SurveyReason }
import ./geo { Area }
import ./state { State, cell_has_least_depth, database }
import ./summary { Shallowest, Summary }
import ./tide { Depth }

pub fn add_routes(edit router: http.Router<Text>) {
  router.with(http.Options { cpu: 1s }, group => group.read("GET /grid", show))
}

const max_cells = 256 * 256

data Wanted {
  zoom: Zoom,
  area: format.Flat<Area>,
  min_coverage: Share = 1,
  chart_unit: chart.Unit? = none,
}

Wanted is http.Query { null_is_none = false }  // So a blank `chart_unit` is refused.

data CellView {
  x: Int,
  y: Int,
  south: F64,
  west: F64,
  least_depth: Depth?,
  chart_depth: Int??,  // It's left out unless a unit was asked for, and null in an empty cell.
  shallowest_sounding: Uuid?,
  coverage: F64,
  needs_survey: List<SurveyReason>,
  soundings: Int,
  pending: Int,
  flagged: Int,
  rejected: Int,
}

CellView is Json { writes_null = true }

// `is_settled` is false while background work may yet change the grid.
data Grid {
  zoom: Int,
  columns: Int,
  rows: Int,
  cell_width: F64,
  cell_height: F64,
  is_settled: Bool,
  chart_unit: chart.Unit?,
  cells: List<CellView>,
}

Grid is Json

fn show(_: SignedIn<Text>, request: Request, wanted: Wanted) -> Grid {
  database.read(
    request,
    state => grid_of(state, wanted.area.value, wanted.zoom, wanted.min_coverage, wanted.chart_unit),
  )
}

fn grid_of(
  state: State,
  area: Area,
  zoom: Zoom,
  min_coverage: Share,
  chart_unit: chart.Unit?,
) -> Grid {
  spec asked = cell.window_on(area, zoom)
  claim fails == (asked.columns * asked.rows > 65_536)
  claim if succeeds {
    result.zoom == zoom
      and result.is_settled == state.is_settled()
      and result.columns == asked.columns
      and result.rows == asked.rows
      and result.cells.size == asked.columns * asked.rows
  }

  // It has each cell that touches the area, in order, and no other.
  claim if succeeds {
    every wanted: Cell {
      if wanted.zoom == zoom and wanted.touches(area) {
        result.cells.get(asked.index_of(wanted)) is some(sent) and sent.is_at(wanted)
      }
    }
  }

  claim if succeeds {
    every i, sent in result.cells {
      any wanted: Cell {
        wanted.zoom == zoom
          and wanted.touches(area)
          and asked.index_of(wanted) == i
          and sent.is_at(wanted)
      }
    }
  }

  // Each has the depth of the shallowest sounding that was taken in it, or none.
  claim if succeeds and state.is_grid_exact() {
    every sent in result.cells {
      every place: Cell {
        if place.zoom == zoom and sent.is_at(place) { sent.is_true_to(state, place) }
      }
    }
  }

  claim if succeeds {
    result.chart_unit == chart_unit
      and every sent in result.cells { sent.is_charted_in(chart_unit) }
  }

  window = cell.window_on(area, zoom)
  if window.columns * window.rows > max_cells {
    fail error.bad_request(
      "A grid may have 65,536 cells. Ask for less area, or a lower zoom.",
      code: "too_many_cells",
    )
  }

  prove every place: Cell {
    if state.is_grid_exact() { state.is_least_in(state.quadtree.least(place), place) }
  } by {
    cell_has_least_depth(state, place)
  }

  Grid {
    zoom,
    columns: window.columns,
    rows: window.rows,
    cell_width: cell.width(zoom),
    cell_height: cell.height(zoom),
    is_settled: state.is_settled(),
    chart_unit,
    cells: window.cells()
      .map(shown => view(shown, state.quadtree.summary(shown), min_coverage, chart_unit)),
  }
}

spec fn CellView.is_at(self, cell: Cell) -> Bool { @x == cell.x and @y == cell.y }

spec fn CellView.is_true_to(self, state: State, cell: Cell) -> Bool {
  match (@least_depth, @shallowest_sounding) {
    (some(depth), some(sounding)) => state.is_least_in(Shallowest { depth, sounding }, cell)
    (none, none) => state.is_least_in(none, cell)
    else => false
  }
}

// With a unit, a cell has a figure just when it has a depth. Without one, the field is left out.
spec fn CellView.is_charted_in(self, chart_unit: chart.Unit?) -> Bool {
  match (chart_unit, @least_depth, @chart_depth) {
    (some(unit), some(depth), some(some(printed))) => chart.is_figure_for(printed, depth, unit)
    (some(_), none, some(none)) => true
    (none, _, none) => true
    else => false
  }
}

// Asking for a unit adds its two fields to a grid, and changes nothing else.
pub proof fn unit_changes_nothing_else(
  state: State,
  area: Area,
  zoom: Zoom,
  min_coverage: Share,
  unit: chart.Unit,
) {
  // A larger grid is refused, whatever the unit.
  require cell.window_on(area, zoom).columns * cell.window_on(area, zoom).rows <= 65_536

  spec plain = grid_of(state, area, zoom, min_coverage, none)
  spec charted = grid_of(state, area, zoom, min_coverage, unit)
  claim identical(Grid { ..charted, chart_unit: none, cells: plain.cells }, plain)
  claim charted.cells.size == plain.cells.size and every i, sent in charted.cells {
    identical(CellView { ..sent, chart_depth: none }, plain.cells[i])
  }
}

// A chart maker who reads the JSON gets the grid that was made.
pub proof fn grid_reads_back(grid: Grid) {
  claim identical(json.try_decode<Grid>(json.encode(grid)), some(grid))
}

fn view(cell: Cell, summary: Summary, min_coverage: Share, chart_unit: chart.Unit?) -> CellView {
  claim result.is_at(cell) and result.least_depth == summary.shallowest?.depth
  claim result.shallowest_sounding == summary.shallowest?.sounding
  claim result.is_charted_in(chart_unit)

  CellView {
    x: cell.x,
    y: cell.y,
    south: cell.south(),
    west: cell.west(),
    least_depth: summary.shallowest?.depth,
    chart_depth: chart_unit.map(
      unit => summary.shallowest.map(least => chart.figure(least.depth, unit))
    ),
    shallowest_sounding: summary.shallowest?.sounding,
    coverage: coverage.share_covered(summary, cell.zoom),
    needs_survey: coverage.survey_reasons(summary, cell.zoom, min_coverage),
    soundings: summary.soundings,
    pending: summary.pending,
    flagged: summary.flagged,
    rejected: summary.rejected,
  }
}
