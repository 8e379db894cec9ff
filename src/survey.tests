import server/scenarios { day, kill, start, wait }
import ./scenes { Ping, bay_zone, new_client, post_levels, with_bay }

test "a pending sounding is corrected days later, and again when its tide is refined"
    with scenarios {
  with_bay(bay => {
    id = bay.sound(Ping { clock: "12:30" })
    wait(day * 3)
    for (clock, level, depth) in [
      ("13:00", "2", "null"),
      ("12:00", "1", "8.500"),
      ("12:30", "1.75", "8.250"),
      ("12:30", "1.25", "8.750"),
    ] {
      expect post_levels(bay.station, [(clock, level)]) == 204
      wait(2s)
      expect bay.look_up(id).json_at("depth") == depth
    }
  })
}

test "a zone that's drawn later takes in the soundings that were waiting" with scenarios {
  with_bay(bay => {
    id = bay.sound(Ping { longitude: "-3.5" })
    expect post_levels(bay.station, [("12:00", "1")]) == 204
    expect bay.hydrographer.put("/stations/bay", bay_zone.replace("-4", "-3")).status() == 200
    wait(2s)
    expect bay.look_up(id).json_at("depth") == "9.000"
  })
}

test "a sounding whose zone is redrawn keeps its tide until its new station has one"
    with scenarios {
  with_bay(bay => {
    expect post_levels(bay.station, [("12:00", "1")]) == 204
    id = bay.sound(Ping {})
    expect bay.hydrographer.put("/stations/bay", bay_zone.replace("-4", "-4.9")).status() == 200
    expect bay.hydrographer.put("/stations/point", bay_zone.replace("-5", "-4.9")).status() == 200
    wait(2s)
    expect bay.look_up(id).json_at("depth") == "9.000"

    expect post_levels(new_client("station", "point"), [("12:00", "3")]) == 204
    wait(2s)
    expect bay.look_up(id).json_at("tide") == `{"station":"point","level":3.000}`
  })
}

test "a sweep of several steps outlasts a crash, and misses nothing" with scenarios {
  with_bay(bay => {
    sent = bay.post(List.filled_by(step_size + 10, i => Ping { depth: "{i}" }))
    expect post_levels(bay.station, [("12:00", "0")]) == 204
    kill()
    start([])
    wait(2s)
    for i in 0..step_size + 10 {
      expect bay.look_up(sent.text_at("ids.{i}")).json_at("depth") == "{i}.000"
    }
  })
}
