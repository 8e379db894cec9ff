import server/scenarios { anonymous, wait }
import ./scenes { Ping, post_levels, with_bay }

with scenarios

test "a shoal shows at every zoom, and an empty cell has no depth" {
  with_bay(bay => {
    expect post_levels(bay.station, [("12:00", "1")]) == 204
    _ = bay.post([Ping { depth: "20" }, Ping { latitude: "50.9", depth: "30" }])
    shoal = bay.sound(Ping { depth: "4" })
    for zoom in 0..=22 {
      found = bay.cell_at(zoom)
      expect found.json_at("cells.0.least_depth") == "3.000"
      expect found.text_at("cells.0.shallowest_sounding") == shoal
    }

    globe = bay.boat.get("/grid?zoom=1&south=-90&west=-180&north=90&east=180")
    depths = List.filled_by(4, i => globe.json_at("cells.{i}.least_depth"))
    expect depths == ["null", "null", "3.000", "null"] and globe.int_at("cells.2.soundings") == 3
    expect globe.json_at("cells.2.south") == "0" and globe.json_at("cells.2.west") == "-180"
  })
}

test "a pending sounding gives its cell no depth until the tide arrives" {
  with_bay(bay => {
    _ = bay.sound(Ping {})
    waiting = bay.cell_at(5)
    expect waiting.json_at("cells.0.least_depth") == "null"
      and waiting.int_at("cells.0.pending") == 1

    expect post_levels(bay.station, [("12:00", "12")]) == 204
    wait(2s)
    drying = bay.cell_at(5)
    expect drying.json_at("cells.0.least_depth") == "-2.000"
      and drying.int_at("cells.0.pending") == 0
  })
}

test "a grid that's too large or makes no sense is refused" {
  with_bay(bay => {
    globe = "south=-90&west=-180&north=90&east=180"
    expect bay.boat.get("/grid?zoom=9&{globe}").text_at("error") == "too_many_cells"
    expect bay.boat.get("/grid?zoom=22&{globe}").text_at("error") == "too_many_cells"
    expect bay.boat.get("/grid?zoom=23&{globe}").status() == 400
    expect bay.boat.get("/grid?zoom=1&south=2&west=0&north=1&east=1").status() == 400
    expect anonymous().get("/grid?zoom=1&{globe}").status() == 401
  })
}
