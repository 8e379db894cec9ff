import server/scenarios
import ./scenes { Ping, post_levels, settle, with_bay }

test "a cell has gaps until the wanted share of it is sounded" {
  three = Summary { sounded_cells: 3 }
  expect survey_reasons(three, 21, 0.75) == [] and survey_reasons(three, 21, 0.750001) == [:gaps]
  expect survey_reasons(Summary {}, 21, 0) == [:unsurveyed]
  expect survey_reasons(Summary { sounded_cells: (1 << 44) - 1 }, 0, 1) == [:gaps]
}

test "a grid shows coverage, and where a boat should go" with scenarios {
  with_bay(bay => {
    expect bay.cell_at(22).json_at("cells.0.needs_survey") == `["unsurveyed"]`

    id = bay.sound(Ping {})
    expect bay.cell_at(22).json_at("cells.0.needs_survey") == "[]"
    expect bay.cell_at(22).json_at("cells.0.coverage") == "0"

    expect post_levels(bay.station, [("12:00", "0")]) == 204
    settle()
    expect bay.cell_at(22).json_at("cells.0.coverage") == "1"
    expect bay.cell_at(21).json_at("cells.0.coverage") == "0.25"

    _ = bay.rule(id, "resurvey")
    expect bay.cell_at(21).json_at("cells.0.needs_survey") == `["gaps","ordered"]`
    lenient = bay.boat.get("/grid?zoom=0&south=0&west=0&north=1&east=1&min_coverage=0")
    expect lenient.json_at("cells.0.needs_survey") == `["ordered"]`

    _ = bay.rule(id, "reject")
    expect bay.cell_at(22).json_at("cells.0.needs_survey") == `["unsurveyed"]`
  })
}
