// Tests of the whole server: races, failures, and who may call what.
import json
import tasks
import server/access_test { Customer }
import server/request_search
import server/scenarios { Reply, wait }
import ./scenes {
  Bay, Ping, admin, bay_zone, new_client, post_levels, settle, with_bay, with_server,
}

with scenarios

test "boats, a station and a hydrographer who act at once leave one grid, in any order" {
  with_bay(bay => {
    spike = bay.sound(Ping { depth: "2" })
    statuses = simulate(only: [], () => tasks.map_index(5, i => match i {
      0 => post_levels(bay.station, [("11:45", "1")])
      1 => post_levels(bay.station, [("12:15", "2")])
      2 => bay.rule(spike, "reject").status()
      3 => bay.post([Ping { depth: "10" }, Ping { depth: "5" }]).status()
      else => bay.post([Ping { depth: "10" }, Ping { depth: "10.1" }]).status()
    }))

    expect statuses == [204, 204, 200, 200, 200]
    settle()
    grid = bay.cell_at(3)
    expect grid.json_at("is_settled") == "true" and grid.json_at("cells.0.least_depth") == "3.500"
    expect grid.int_at("cells.0.soundings") == 3 and grid.int_at("cells.0.flagged") == 1
  })
}

test "a revision, a redraw and a ruling that come at once leave no stale tide, in any order" {
  with_bay(bay => {
    expect post_levels(bay.station, [("12:00", "1")]) == 204
    shoal = bay.sound(Ping { depth: "4" })
    statuses = simulate(only: [], () => tasks.map_index(3, i => match i {
      0 => post_levels(bay.station, [("12:00", "3")])
      1 => bay.hydrographer.put("/stations/bay", bay_zone.replace("-4", "-4.9")).status()
      else => bay.rule(shoal, "accept").status()
    }))

    expect statuses == [204, 200, 200]
    settle()
    grid = bay.cell_at(3)
    expect grid.json_at("is_settled") == "true" and grid.json_at("cells.0.least_depth") == "1.000"
    expect bay.listed("out_of_zone") == [shoal]
  })
}

fn upload(bay: Bay, i: Int) -> Reply { bay.post([Ping { depth: "{4 + 6 * i}" }]) }

// This runs many times, each with a different crash, power loss or disk fault inside `simulate`.
test "whatever fails, an acknowledged sounding is kept, counted once, and corrected" {
  with_bay(bay => {
    replies = simulate(() => {
      sent = tasks.map_index(2, i => upload(bay, i))
      _ = bay.station.post(
        "/water-levels",
        `{"levels":[{"time":"2027-02-20T12:00:00Z","level":1}]}`,
      )
      wait(1s)  // The background work is done in this time.
      sent
    })

    for reply in replies {
      if reply.end is :status(200) { expect bay.look_up(reply.text_at("ids.0")).status() == 200 }
    }

    // Levels that were saved aren't sent again, so the work that they began has to finish by
    // itself.
    if bay.station.get("/stations/bay/water-levels").int_at("items.size") == 0 {
      expect post_levels(bay.station, [("12:00", "1")]) == 204
    }

    for i in 0..2 { expect upload(bay, i).status() == 200 }

    wait(2m)
    grid = bay.cell_at(0)
    expect grid.json_at("cells.0.least_depth") == "3.000"
    expect grid.int_at("cells.0.soundings") == 2 and grid.int_at("cells.0.flagged") == 2
  })
}

// Everyone works for one office, so this sets up each role and sends each route a working request.
fn set_up_office(name: Str) -> Customer {
  hydrographer = new_client("hydrographer", name)
  (boat, station) = (new_client("boat", name), new_client("station", name))
  chart_maker = new_client("chart_maker", name)
  bay = Bay { hydrographer, station, boat }
  south = if name == access_test.names[0] { "50" } else { "52" }
  zone = bay_zone.replace("50", south).replace("51", "{south}.9")
  expect hydrographer.put("/stations/{name}", zone).status() == 200
  expect post_levels(station, [("12:00", "1")]) == 204
  id = bay.sound(Ping { latitude: "{south}.5" })
  (since, before) = ("2027-01-01T00:00:00Z", "2027-03-01T00:00:00Z")
  query =
    "boat={name}&sensor_depth=0&since={since}&before={before}&south=50&west=-5&north=53&east=-4"
  expect bay.selected("{query}&from=") == [id]

  log = json.object()
    .put("boat", name)
    .put("sensor_depth", 0)
    .put("since", since)
    .put("before", before)
  select = log.put("south", 50).put("west", -5).put("north", 53).put("east", -4).finish()
  expect bay.undo(bay.rule_in_bulk("reject", select)).status() == 200
  expect bay.preview_undo(bay.rule_in_bulk("resurvey", select)).status() == 200
  expect bay.rule(id, "resurvey").status() == 200
  expect bay.listed("resurvey").size > 0 and bay.cell_at(3).status() == 200

  writes = "POST PUT DELETE /*"
  Customer {
    people: [hydrographer, chart_maker, boat, station],
    staff: [admin()],
    staff_only: ["/keys/*"],
    refused: [
      (chart_maker, writes),
      (chart_maker, "GET /bulk-rulings/:id/undo/preview"),
      (hydrographer, "POST /soundings"),
      (hydrographer, "POST /water-levels"),
      (boat, "{writes} except /soundings"),
      (station, "{writes} except /water-levels"),
      (boat, "GET /soundings/*"),
      (station, "GET /soundings/*"),
      (boat, "GET /bulk-rulings/*"),
      (station, "GET /bulk-rulings/*"),
    ],
  }
}

test "each role is refused the routes that aren't for it" {
  set_time_limit(5m)
  access_test.run(with_server, set_up_office, [:shared("/*")])
}

test "no sequence of requests breaks a rule, panics or gets a 500" (seed: request_search.Seed) {
  request_search.run(with_server, seed, set_up_office)
}
