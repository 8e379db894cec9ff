// How much of a cell has been surveyed, and why it may need another survey.
import json { Json }
import ./cell { Zoom, finest_zoom }
import ./summary { Summary }

pub type Share = Decimal(6) where 0 <= it <= 1

// - `unsurveyed`: it has no sounding, or only rejected ones.
// - `gaps`: too few of its finest cells have one.
// - `ordered`: a hydrographer wants one of its soundings checked.
pub type SurveyReason = unsurveyed | gaps | ordered
pub SurveyReason is Json

fn finest_cells_in(zoom: Zoom) -> Int { 1 << (2 * (finest_zoom - zoom)) }

// The share of the cell's finest cells that have a depth.
pub fn share_covered(summary: Summary, zoom: Zoom) -> F64 {
  F64(summary.covered_cells) / F64(finest_cells_in(zoom))
}

// A pending sounding fills a gap here, since what it lacks is a tide and not a boat.
pub fn survey_reasons(summary: Summary, zoom: Zoom, wanted: Share) -> List<SurveyReason> {
  var reasons = List<SurveyReason>()
  if summary.sounded_cells == 0 {
    reasons.push(:unsurveyed)
  } else if i128(summary.sounded_cells) * Share(1).units
      < i128(finest_cells_in(zoom)) * wanted.units {
    reasons.push(:gaps)
  }

  if summary.to_resurvey > 0 { reasons.push(:ordered) }
  reasons
}
