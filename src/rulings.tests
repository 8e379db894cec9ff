import json
import uuid
import server/scenarios
import ./scenes { Ping, june_ping, new_client, post_levels, settle, with_bay, with_sounding }

with scenarios

test "only a hydrographer's rejection takes a shoal out of the grid, and a later ruling brings it back" {
  with_bay(bay => {
    expect post_levels(bay.station, [("12:00", "0")]) == 204
    _ = bay.sound(Ping { depth: "20" })
    shoal = bay.sound(Ping { depth: "4" })
    for other in [bay.boat, bay.station, new_client("chart_maker", "cato"), scenes.admin()] {
      expect other.post("/soundings/{shoal}/rulings", `{"verdict":"reject"}`).status() == 403
    }

    for (verdict, depth) in [("resurvey", "4.000"), ("reject", "20.000"), ("accept", "4.000")] {
      expect bay.rule(shoal, verdict).text_at("verdict") == verdict
      for zoom in [0, 11, 22] {
        expect bay.cell_at(zoom).json_at("cells.0.least_depth") == depth
      }
    }

    history = bay.hydrographer.get("/soundings/{shoal}/rulings")
    expect history.int_at("items.size") == 3 and history.text_at("items.1.verdict") == "reject"
    expect history.text_at("items.1.hydrographer") == "hana"
  })
}

test "a rejected sounding isn't brought back by its tide, or by being sent again" {
  with_bay(bay => {
    id = bay.sound(Ping {})
    expect bay.rule(id, "reject").text_at("status") == "rejected"
    expect post_levels(bay.station, [("12:00", "0")]) == 204
    expect bay.sound(Ping {}) == id
    settle()

    found = bay.cell_at(0)
    expect found.json_at("cells.0.least_depth") == "null"
    expect found.int_at("cells.0.rejected") == 1 and found.int_at("cells.0.pending") == 0
  })
}

test "accepting a pending sounding doesn't give it a depth" {
  with_bay(bay => {
    expect bay.rule(bay.sound(Ping {}), "accept").text_at("status") == "pending"
    expect bay.cell_at(0).json_at("cells.0.least_depth") == "null"
    expect bay.rule("{uuid.nil}", "accept").status() == 404
  })
}

test "a flagged shoal stays in the grid, and a ruling closes its flag" {
  with_bay(bay => {
    expect post_levels(bay.station, [("12:00", "0")]) == 204
    shoal = bay.sound(Ping { depth: "4" })

    // These are in the cells to its north and south.
    _ = bay.post([Ping { latitude: "50.50004" }, Ping { latitude: "50.49996" }])
    settle()
    expect bay.listed("flagged").has(shoal) and bay.look_up(shoal).text_at("flag") == "shallow"
    flagged = bay.cell_at(22)
    expect flagged.json_at("cells.0.least_depth") == "4.000"
      and flagged.int_at("cells.0.flagged") == 1

    _ = bay.rule(shoal, "accept")
    _ = bay.sound(Ping {})
    settle()
    expect bay.listed("flagged") == [] and bay.cell_at(0).int_at("cells.0.flagged") == 0
  })
}

test "a flag is lifted when later soundings bear the reading out" {
  with_bay(bay => {
    expect post_levels(bay.station, [("12:00", "0")]) == 204
    deep = bay.sound(Ping { depth: "10" })
    _ = bay.sound(Ping { depth: "4" })
    settle()
    expect bay.listed("flagged").size == 2

    _ = bay.sound(Ping { depth: "4.1" })
    settle()
    expect bay.listed("flagged") == [deep]
  })
}

test "a reason may have 4,000 bytes, and is kept whole" {
  with_sounding(june_ping, (bay, id) => {
    (path, longest) = ("/soundings/{id}/rulings", "é".repeat(2_000))
    for (reason, status, depth) in [(longest + "é", 400, "10.000"), (longest, 200, "null")] {
      body = json.object().put("verdict", "reject").put("reason", reason).finish()
      expect bay.hydrographer.post(path, body).status() == status and bay.least_depth() == depth
    }

    history = bay.hydrographer.get(path)
    expect history.int_at("items.size") == 1 and history.text_at("items.0.reason") == longest
  })
}
