import server/scenarios { anonymous }
import ./scenes {
  Bay, Ping, admin, cell_path, june_ping, new_client, post_levels, settle, steady, with_bay,
  with_sounding,
}

with scenarios

test "a shoal shows at every zoom, and an empty cell has no depth" {
  with_bay(bay => {
    expect post_levels(bay.station, [("12:00", "1")]) == 204
    _ = bay.post([Ping { depth: "20" }, Ping { latitude: "50.9", depth: "30" }])
    shoal = bay.sound(Ping { depth: "4" })
    for zoom in 0..=22 {
      found = bay.cell_at(zoom)
      expect found.json_at("cells.0.least_depth") == "3.000"
      expect found.text_at("cells.0.shallowest_sounding") == shoal
    }

    globe = bay.boat.get("/grid?zoom=1&south=-90&west=-180&north=90&east=180")
    depths = List.filled_by(4, i => globe.json_at("cells.{i}.least_depth"))
    expect depths == ["null", "null", "3.000", "null"] and globe.int_at("cells.2.soundings") == 3
    expect globe.json_at("cells.2.south") == "0" and globe.json_at("cells.2.west") == "-180"
  })
}

test "a pending sounding gives its cell no depth until the tide arrives" {
  with_bay(bay => {
    _ = bay.sound(Ping {})
    waiting = bay.cell_at(5)
    expect waiting.json_at("cells.0.least_depth") == "null"
      and waiting.int_at("cells.0.pending") == 1

    expect post_levels(bay.station, [("12:00", "12")]) == 204
    settle()
    drying = bay.cell_at(5)
    expect drying.json_at("cells.0.least_depth") == "-2.000"
      and drying.int_at("cells.0.pending") == 0
  })
}

test "a grid that's too large or makes no sense is refused" {
  with_bay(bay => {
    globe = "south=-90&west=-180&north=90&east=180"
    expect bay.boat.get("/grid?zoom=9&{globe}").text_at("error") == "too_many_cells"
    expect bay.boat.get("/grid?zoom=22&{globe}").text_at("error") == "too_many_cells"
    expect bay.boat.get("/grid?zoom=23&{globe}").status() == 400
    expect bay.boat.get("/grid?zoom=1&south=2&west=0&north=1&east=1").status() == 400
    expect anonymous().get("/grid?zoom=1&{globe}").status() == 401
  })
}

// This is corrected to 10.120 m.
const seabed = Ping { ..june_ping, depth: "11.12" }

// A cell's least depth, and then its figures in decimeters, meters and feet, as they're sent.
fn Bay.charted(self, latitude: Str, zoom: Int = 22) -> Text {
  path = cell_path(zoom, latitude)
  least_depth = @hydrographer.get(path).json_at("cells.0.least_depth")
  figures = ["decimeters", "meters", "feet"].map(unit => {
    grid = @hydrographer.get("{path}&chart_unit={unit}")
    expect grid.text_at("chart_unit") == unit and grid.json_at("is_settled") == "true"
    expect grid.int_at("cells.size") == 1 and grid.json_at("cells.0.least_depth") == least_depth
    grid.json_at("cells.0.chart_depth")
  })

  "{least_depth}: {figures.join(" ")}"
}

const no_figures = "null: null null null"

test "a cell has its chart figure in the unit that was asked for, at every zoom" {
  with_sounding(seabed, (bay, _) => {
    for zoom in 0..=22 { expect bay.charted("50.5", zoom) == "10.120: 101 10 33" }
  })
}

test "a depth of exactly ten feet is charted as ten, and a millimeter less as nine" {
  with_sounding(seabed, (bay, _) => {
    _ = bay.sound_and_settle(Ping { ..june_ping, latitude: "50.501", depth: "4.048" })
    expect bay.charted("50.501") == "3.048: 30 3 10"
    _ = bay.sound_and_settle(Ping { ..june_ping, latitude: "50.501", depth: "4.047" })
    expect bay.charted("50.501") == "3.047: 30 3 9"
  })
}

test "a coarse cell has a shoal's chart figure until it's rejected" {
  with_sounding(seabed, (bay, _) => {
    shoal = bay.sound_and_settle(Ping { ..june_ping, latitude: "50.502", depth: "5.03" })
    for zoom in [10, 0] { expect bay.charted("50.5", zoom) == "4.030: 40 4 13" }

    expect bay.rule(shoal, "reject").status() == 200
    settle()
    for zoom in [10, 0] { expect bay.charted("50.5", zoom) == "10.120: 101 10 33" }
    expect bay.charted("50.502") == no_figures
  })
}

test "an empty cell has no chart figure, and nor has a pending one until its tide arrives" {
  with_sounding(seabed, (bay, _) => {
    _ = bay.sound_and_settle(Ping { ..june_ping, clock: "14:00", latitude: "50.501", depth: "3" })
    expect bay.charted("50.501") == no_figures and bay.charted("50.6") == no_figures

    bay.set_levels([("14:00", "1")])
    settle()
    expect bay.charted("50.501") == "2.000: 20 2 6"
  })
}

test "a chart figure is zero at chart datum, and negative however little the bottom dries" {
  with_sounding(seabed, (bay, _) => {
    _ = bay.sound_and_settle(Ping { ..june_ping, latitude: "50.501", depth: "1" })
    _ = bay.sound_and_settle(Ping { ..june_ping, latitude: "50.502", depth: "0" })
    _ = bay.sound_and_settle(Ping { ..june_ping, latitude: "50.503", depth: "0.999" })
    expect bay.charted("50.501") == "0.000: 0 0 0"
    expect bay.charted("50.502") == "-1.000: -10 -1 -4"
    expect bay.charted("50.503") == "-0.001: -1 -1 -1"
  })
}

test "a chart figure follows a revised tide" {
  with_sounding(seabed, (bay, _) => {
    bay.set_levels(steady("2"))
    settle()
    expect bay.charted("50.5") == "9.120: 91 9 29"
  })
}

test "any key gets chart figures, even from a grid that isn't settled" {
  with_sounding(seabed, (bay, _) => {
    path = "{cell_path(22)}&chart_unit=feet"
    for reader in [bay.boat, bay.station, new_client("chart_maker", "cato"), admin()] {
      expect reader.get(path).int_at("cells.0.chart_depth") == 33
    }

    expect anonymous().get(path).status() == 401

    _ = bay.sound(Ping { ..june_ping, depth: "5.03" })
    unsettled = bay.boat.get(path)
    expect unsettled.json_at("is_settled") == "false"
    expect unsettled.int_at("cells.0.chart_depth") == 13
  })
}

test "a chart unit that's unknown, empty or given twice is refused" {
  with_sounding(seabed, (bay, _) => {
    path = cell_path(22)
    for unit in ["fathoms", "", "Feet", "feet%20", "feet,meters", "0", "null"] {
      expect bay.boat.get("{path}&chart_unit={unit}").status() == 400
    }

    for (first, second) in [("feet", "meters"), ("feet", "feet"), ("feet", ""), ("", "feet")] {
      expect bay.boat.get("{path}&chart_unit={first}&chart_unit={second}").status() == 400
    }

    expect bay.boat.get("{path}&chart_unit").status() == 400
  })
}

test "a chart unit adds its two fields to a grid, and changes nothing else" {
  with_sounding(seabed, (bay, _) => {
    path = "/grid?zoom=1&south=-90&west=-180&north=90&east=180&min_coverage=0.5"
    plain = bay.boat.get(path).body
    expect not plain.contains("chart_")

    in_feet = bay.boat.get("{path}&chart_unit=feet").body
    expect in_feet.count(`"chart_depth":null,`) == 3
    stripped = in_feet
      .replace(`"chart_unit":"feet",`, "")
      .replace(`"chart_depth":33,`, "")
      .replace(`"chart_depth":null,`, "")
    expect stripped == plain and bay.boat.get(path).body == plain
  })
}
