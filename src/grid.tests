import server/scenarios { anonymous, wait }
import ./scenes { Bay, Ping, admin, new_client, ping_a, post_levels, with_bay }

with scenarios

test "a shoal shows at every zoom, and an empty cell has no depth" {
  with_bay(bay => {
    expect post_levels(bay.station, [("12:00", "1")]) == 204
    _ = bay.post([Ping { depth: "20" }, Ping { latitude: "50.9", depth: "30" }])
    shoal = bay.sound(Ping { depth: "4" })
    for zoom in 0..=22 {
      found = bay.cell_at(zoom)
      expect found.json_at("cells.0.least_depth") == "3.000"
      expect found.text_at("cells.0.shallowest_sounding") == shoal
    }

    globe = bay.boat.get("/grid?zoom=1&south=-90&west=-180&north=90&east=180")
    depths = List.filled_by(4, i => globe.json_at("cells.{i}.least_depth"))
    expect depths == ["null", "null", "3.000", "null"] and globe.int_at("cells.2.soundings") == 3
    expect globe.json_at("cells.2.south") == "0" and globe.json_at("cells.2.west") == "-180"
  })
}

test "a pending sounding gives its cell no depth until the tide arrives" {
  with_bay(bay => {
    _ = bay.sound(Ping {})
    waiting = bay.cell_at(5)
    expect waiting.json_at("cells.0.least_depth") == "null"
      and waiting.int_at("cells.0.pending") == 1

    expect post_levels(bay.station, [("12:00", "12")]) == 204
    wait(2s)
    drying = bay.cell_at(5)
    expect drying.json_at("cells.0.least_depth") == "-2.000"
      and drying.int_at("cells.0.pending") == 0
  })
}

test "a grid that's too large or makes no sense is refused" {
  with_bay(bay => {
    globe = "south=-90&west=-180&north=90&east=180"
    expect bay.boat.get("/grid?zoom=9&{globe}").text_at("error") == "too_many_cells"
    expect bay.boat.get("/grid?zoom=22&{globe}").text_at("error") == "too_many_cells"
    expect bay.boat.get("/grid?zoom=23&{globe}").status() == 400
    expect bay.boat.get("/grid?zoom=1&south=2&west=0&north=1&east=1").status() == 400
    expect anonymous().get("/grid?zoom=1&{globe}").status() == 401
  })
}

// The bay has the level 1 from 12:00 to 12:30, and a sounding at 10.120 m, at latitude 50.5.
fn with_sounding_a(scene: fn(Bay)) {
  with_bay(bay => {
    bay.set_levels([("12:00", "1"), ("12:30", "1")])
    _ = bay.sound_at("50.5", "11.12")
    scene(bay)
  })
}

fn Bay.set_levels(self, levels: [(Str, Str)]) {
  expect post_levels(@station, levels, ping_a.date) == 204
  wait(2s)
}

fn Bay.sound_at(self, latitude: Str, depth: Str, clock: Str = "12:15") -> Text {
  id = @sound(Ping { ..ping_a, latitude, depth, clock })
  wait(2s)
  id
}

// The path of a grid of one cell.
fn path_at(latitude: Str, zoom: Int = 22) -> Text {
  "/grid?zoom={zoom}&south={latitude}&west=-4.5&north={latitude}00001&east=-4.499999999"
}

// A cell's least depth, and then its figures in decimeters, meters and feet, as they're sent.
fn Bay.charted(self, latitude: Str, zoom: Int = 22) -> Text {
  path = path_at(latitude, zoom)
  least_depth = @hydrographer.get(path).json_at("cells.0.least_depth")
  figures = ["decimeters", "meters", "feet"].map(unit => {
    grid = @hydrographer.get("{path}&chart_unit={unit}")
    expect grid.text_at("chart_unit") == unit and grid.json_at("is_settled") == "true"
    expect grid.int_at("cells.size") == 1 and grid.json_at("cells.0.least_depth") == least_depth
    grid.json_at("cells.0.chart_depth")
  })

  "{least_depth}: {figures.join(" ")}"
}

const no_figures = "null: null null null"

test "a cell has its chart figure in the unit that was asked for, at every zoom" {
  with_sounding_a(bay => {
    for zoom in 0..=22 { expect bay.charted("50.5", zoom) == "10.120: 101 10 33" }
  })
}

test "a depth of exactly ten feet is charted as ten, and a millimeter less as nine" {
  with_sounding_a(bay => {
    _ = bay.sound_at("50.501", "4.048")
    expect bay.charted("50.501") == "3.048: 30 3 10"
    _ = bay.sound_at("50.501", "4.047")
    expect bay.charted("50.501") == "3.047: 30 3 9"
  })
}

test "a coarse cell has a shoal's chart figure until it's rejected" {
  with_sounding_a(bay => {
    shoal = bay.sound_at("50.502", "5.03")
    for zoom in [10, 0] { expect bay.charted("50.5", zoom) == "4.030: 40 4 13" }

    expect bay.rule(shoal, "reject").status() == 200
    wait(2s)
    for zoom in [10, 0] { expect bay.charted("50.5", zoom) == "10.120: 101 10 33" }
    expect bay.charted("50.502") == no_figures
  })
}

test "an empty cell has no chart figure, and nor has a pending one until its tide arrives" {
  with_sounding_a(bay => {
    _ = bay.sound_at("50.501", "3", clock: "14:00")
    expect bay.charted("50.501") == no_figures and bay.charted("50.6") == no_figures

    bay.set_levels([("14:00", "1")])
    expect bay.charted("50.501") == "2.000: 20 2 6"
  })
}

test "a chart figure is zero at chart datum, and negative however little the bottom dries" {
  with_sounding_a(bay => {
    _ = bay.sound_at("50.501", "1")
    _ = bay.sound_at("50.502", "0")
    _ = bay.sound_at("50.503", "0.999")
    expect bay.charted("50.501") == "0.000: 0 0 0"
    expect bay.charted("50.502") == "-1.000: -10 -1 -4"
    expect bay.charted("50.503") == "-0.001: -1 -1 -1"
  })
}

test "a chart figure follows a revised tide" {
  with_sounding_a(bay => {
    bay.set_levels([("12:00", "2"), ("12:30", "2")])
    expect bay.charted("50.5") == "9.120: 91 9 29"
  })
}

test "any key gets chart figures, even from a grid that isn't settled" {
  with_sounding_a(bay => {
    path = "{path_at("50.5")}&chart_unit=feet"
    for reader in [bay.boat, bay.station, new_client("chart_maker", "cato"), admin()] {
      expect reader.get(path).int_at("cells.0.chart_depth") == 33
    }

    expect anonymous().get(path).status() == 401

    _ = bay.sound(Ping { ..ping_a, depth: "5.03" })
    unsettled = bay.boat.get(path)
    expect unsettled.json_at("is_settled") == "false"
    expect unsettled.int_at("cells.0.chart_depth") == 13
  })
}

test "a chart unit that's unknown, empty or given twice is refused" {
  with_sounding_a(bay => {
    path = path_at("50.5")
    for unit in ["fathoms", "", "Feet", "feet%20", "feet,meters", "0", "null"] {
      expect bay.boat.get("{path}&chart_unit={unit}").status() == 400
    }

    for (first, second) in [("feet", "meters"), ("feet", "feet"), ("feet", ""), ("", "feet")] {
      expect bay.boat.get("{path}&chart_unit={first}&chart_unit={second}").status() == 400
    }

    expect bay.boat.get("{path}&chart_unit").status() == 400
  })
}

test "a chart unit adds its two fields to a grid, and changes nothing else" {
  with_sounding_a(bay => {
    path = "/grid?zoom=1&south=-90&west=-180&north=90&east=180&min_coverage=0.5"
    plain = bay.boat.get(path).body
    expect not plain.contains("chart_")

    in_feet = bay.boat.get("{path}&chart_unit=feet").body
    expect in_feet.count(`"chart_depth":null,`) == 3
    stripped = in_feet
      .replace(`"chart_unit":"feet",`, "")
      .replace(`"chart_depth":33,`, "")
      .replace(`"chart_depth":null,`, "")
    expect stripped == plain and bay.boat.get(path).body == plain
  })
}
