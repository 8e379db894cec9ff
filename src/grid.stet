// The route by which chart makers ask for a grid.
import error
import format
import json { Json }
import uuid { Uuid }
import server/http { Request, SignedIn }
import server/verbs { Verbs }
import ./cell { Cell, Zoom }
import ./coverage { Share, SurveyReason }
import ./geo { Area }
import ./state { database }
import ./summary { Summary }
import ./tide { Depth }

pub fn add_routes(edit router: http.Router<Text>) {
  router.with(http.Options { cpu: 1s }, group => group.read("GET /grid", show))
}

const max_cells = 256 * 256

data Wanted is http.Query { zoom: Zoom, area: format.Flat<Area>, min_coverage: Share = 1 }

data CellView {
  x: Int,
  y: Int,
  south: F64,
  west: F64,
  least_depth: Depth?,
  shallowest_sounding: Uuid?,
  coverage: F64,
  needs_survey: List<SurveyReason>,
  soundings: Int,
  pending: Int,
  flagged: Int,
  rejected: Int,
}

CellView is Json { writes_null = true }

// `is_settled` is false while background work may yet change the grid.
data Grid {
  zoom: Int,
  columns: Int,
  rows: Int,
  cell_width: F64,
  cell_height: F64,
  is_settled: Bool,
  cells: List<CellView>,
}

Grid is Json

fn show(_: SignedIn<Text>, request: Request, wanted: Wanted) -> Grid {
  window = cell.window_on(wanted.area.value, wanted.zoom)
  if window.columns * window.rows > max_cells {
    fail error.bad_request(
      "A grid may have 65,536 cells. Ask for less area, or a lower zoom.",
      code: "too_many_cells",
    )
  }

  database.read(request, state => Grid {
    zoom: wanted.zoom,
    columns: window.columns,
    rows: window.rows,
    cell_width: cell.width(wanted.zoom),
    cell_height: cell.height(wanted.zoom),
    is_settled: state.is_settled(),
    cells: window.cells()
      .map(shown => view(shown, state.quadtree.summary(shown), wanted.min_coverage)),
  })
}

fn view(cell: Cell, summary: Summary, min_coverage: Share) -> CellView {
  claim result.least_depth == summary.shallowest?.depth

  CellView {
    x: cell.x,
    y: cell.y,
    south: cell.south(),
    west: cell.west(),
    least_depth: summary.shallowest?.depth,
    shallowest_sounding: summary.shallowest?.sounding,
    coverage: coverage.share_covered(summary, cell.zoom),
    needs_survey: coverage.survey_reasons(summary, cell.zoom, min_coverage),
    soundings: summary.soundings,
    pending: summary.pending,
    flagged: summary.flagged,
    rejected: summary.rejected,
  }
}
