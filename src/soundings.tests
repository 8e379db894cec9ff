import server/scenarios { Reply, power_loss, start }
import ./scenes {
  Bay, Ping, june_ping, new_client, post_levels, with_bay, with_june_bay, with_sounding,
}

with scenarios

test "a sounding is corrected for the tide and the sensor's depth" {
  with_bay(bay => {
    expect post_levels(bay.station, [("12:00", "1"), ("12:30", "2")]) == 204
    found = bay.look_up(bay.sound(Ping { clock: "12:15", depth: "10", sensor_depth: "0.75" }))
    expect found.json_at("depth") == "9.250" and found.text_at("boat") == "petrel"
    expect found.json_at("tide") == `{"station":"bay","level":1.500}`
  })
}

test "a sounding is pending outside every zone, or outside its station's readings" {
  with_bay(bay => {
    expect post_levels(bay.station, [("12:00", "1"), ("12:30", "2")]) == 204
    for ping in [Ping { latitude: "51" }, Ping { clock: "12:31" }] {
      expect bay.look_up(bay.sound(ping)).json_at("depth") == "null"
    }
  })
}

test "a sounding that's sent again counts once, but another depth at its time and place is kept" {
  with_bay(bay => {
    expect bay.post([Ping {}, Ping {}]).int_at("added") == 1
    power_loss()
    start([])
    expect bay.post([Ping { depth: "10.0" }]).int_at("added") == 0
    expect bay.post([Ping {}, Ping { depth: "3" }]).int_at("added") == 1
  })
}

// Posts a `june_ping` with its time written another way.
fn Bay.post_at(self, time: Str) -> Reply {
  sent = june_ping.json().replace("2026-06-01T12:15:00Z", time)
  @boat.post("/soundings", "\{\"sensor_depth\":0,\"soundings\":[{sent}]}")
}

test "a time is the same at any offset, and is cut to the microsecond" {
  with_sounding(june_ping, (bay, id) => {
    for time in ["2026-06-01T14:15:00+02:00", "2026-06-01T12:15:00.0000009Z"] {
      again = bay.post_at(time)
      expect again.int_at("added") == 0 and again.text_at("ids.0") == id
    }

    expect bay.post_at("2026-06-01T12:15:00.000001Z").int_at("added") == 1
    expect bay.cell_at(22).int_at("cells.0.soundings") == 2
  })
}

test "a batch has 1 to 1,000 soundings, and no number in it is rounded" {
  with_june_bay(bay => {
    for refused in [
      bay.post([Ping { ..june_ping, depth: "11.0001" }]),
      bay.post([Ping { ..june_ping, latitude: "50.5000000001" }]),
      bay.boat.post("/soundings", `{"sensor_depth":0,"soundings":[]}`),
      bay.post(List.filled(1_001, june_ping)),
    ] {
      expect refused.status() == 400
    }

    expect bay.selected("boat=petrel").is_empty()
    largest = bay.post(List.filled(1_000, june_ping))
    expect largest.int_at("ids.size") == 1_000 and largest.int_at("added") == 1
  })
}

test "a batch with one bad sounding saves none" {
  with_bay(bay => {
    for bad in [Ping { depth: "-1" }, Ping { latitude: "90.1" }, Ping { longitude: "181" }] {
      expect bay.post([Ping {}, bad]).status() == 400
    }

    early = `{"time":"2028-01-01T00:00:00Z","latitude":50,"longitude":-5,"depth":1}`
    refused =
      bay.boat.post("/soundings", "\{\"sensor_depth\":0,\"soundings\":[{Ping {}.json()},{early}]}")
    expect refused.status() == 400 and refused.text_at("field") == "soundings[1].time"
    expect bay.post([Ping {}]).int_at("added") == 1
  })
}

test "only a boat posts soundings, and only the office looks them up" {
  with_bay(bay => {
    path = "/soundings/{bay.sound(Ping {})}"
    expect bay.hydrographer.post("/soundings", "\{}").status() == 403
    expect bay.boat.get(path).status() == 403
    expect new_client("chart_maker", "cato").get(path).status() == 200
  })
}

test "each group of soundings is listed a page at a time" {
  with_bay(bay => {
    ids = ["1", "2", "3"].map(depth => bay.sound(Ping { depth }))
    _ = bay.rule(ids[0], "reject")
    _ = bay.rule(ids[1], "resurvey")
    expect bay.listed("rejected") == [ids[0]] and bay.listed("resurvey") == [ids[1]]

    first = bay.hydrographer.get("/soundings?group=pending&limit=1")
    second = bay.hydrographer.get("/soundings?group=pending&from={first.text_at("next")}")
    expect [first.text_at("items.0.id"), second.text_at("items.0.id")].sorted() == ids[1..].sorted()
    expect second.json_at("next") == "null"
  })
}
