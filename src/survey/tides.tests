import server/scenarios { Reply, day, kill, start, wait }
import ../geo { Degrees }
import ../scenes {
  Bay, Ping, bay_zone, june_1, june_ping, new_client, post_levels, settle, steady, with_bay,
  with_june_bay, with_sounding, with_unzoned_bay,
}
import ./background { step_size }

test "a pending sounding is corrected days later, and again when its tide is refined"
    with scenarios {
  with_bay(bay => {
    id = bay.sound(Ping { clock: "12:30" })
    wait(day * 3)
    for (clock, level, depth) in [
      ("13:00", "2", "null"),
      ("12:00", "1", "8.500"),
      ("12:30", "1.75", "8.250"),
      ("12:30", "1.25", "8.750"),
    ] {
      expect post_levels(bay.station, [(clock, level)]) == 204
      settle()
      expect bay.look_up(id).json_at("depth") == depth
    }
  })
}

test "a zone that's drawn later takes in the soundings that were waiting" with scenarios {
  with_bay(bay => {
    id = bay.sound(Ping { longitude: "-3.5" })
    expect post_levels(bay.station, [("12:00", "1")]) == 204
    expect bay.hydrographer.put("/stations/bay", bay_zone.replace("-4", "-3")).status() == 200
    settle()
    expect bay.look_up(id).json_at("depth") == "9.000"
  })
}

test "a sounding whose zone is redrawn keeps its tide until its new station has one"
    with scenarios {
  with_bay(bay => {
    expect post_levels(bay.station, [("12:00", "1")]) == 204
    id = bay.sound(Ping {})
    expect bay.hydrographer.put("/stations/bay", bay_zone.replace("-4", "-4.9")).status() == 200
    expect bay.hydrographer.put("/stations/point", bay_zone.replace("-5", "-4.9")).status() == 200
    settle()
    expect bay.look_up(id).json_at("depth") == "9.000"

    expect post_levels(new_client("station", "point"), [("12:00", "3")]) == 204
    settle()
    expect bay.look_up(id).json_at("tide") == `{"station":"point","level":3.000}`
  })
}

test "a sweep of several steps outlasts a crash, and misses nothing" with scenarios {
  with_bay(bay => {
    sent = bay.post(List.filled_by(step_size + 10, i => Ping { depth: "{i}" }))
    expect post_levels(bay.station, [("12:00", "0")]) == 204
    kill()
    start([])
    settle()
    for i in 0..step_size + 10 {
      expect bay.look_up(sent.text_at("ids.{i}")).json_at("depth") == "{i}.000"
    }
  })
}

test "a late level reaches a sounding that's just under an hour before or after it" with scenarios {
  (first, late, time) =
    each(("12:00", "13:00", "12:00:00.000001"), ("13:00", "12:00", "12:59:59.999999"))
  with_bay(bay => {
    expect post_levels(bay.station, [(first, "1")]) == 204
    sent = Ping {}.json().replace("12:00:00", time)
    id = bay.boat.post("/soundings", "\{\"sensor_depth\":0,\"soundings\":[{sent}]}")
      .text_at("ids.0")
    expect bay.look_up(id).text_at("status") == "pending"

    expect post_levels(bay.station, [(late, "1")]) == 204
    settle()
    expect bay.look_up(id).json_at("depth") == "9.000"
  })
}

// No Moment is outside `all_time`.
expect Moment.checked_from_micros(all_time.first.micros() - 1) is none
expect Moment.checked_from_micros(all_time.last.micros() + 1) is none

// With `rising_levels` on its date, this is corrected to 3 m.
const shoal = Ping { date: "1990-06-01", clock: "12:15", depth: "4", sensor_depth: "0.5" }

const rising_levels: List<(Str, Str)> = [("12:00", "1"), ("12:30", "2")]

// Waits for the background work, and returns a grid of just the shoal's cell.
fn settled_grid(bay: Bay) -> Reply {
  settle()
  grid = bay.cell_at(10)
  expect grid.json_at("is_settled") == "true" and grid.int_at("cells.size") == 1
  grid
}

test "a zone that's drawn last corrects an old survey along with a recent one" with scenarios {
  with_unzoned_bay(bay => {
    id = bay.sound(shoal)
    _ = bay.sound(Ping { ..shoal, date: june_1, depth: "12" })
    for date in [shoal.date, june_1] { bay.set_levels(rising_levels, date) }
    bay.set_zone("bay", bay_zone)

    grid = settled_grid(bay)
    expect grid.json_at("cells.0.least_depth") == "3.000" and grid.int_at("cells.0.pending") == 0
    expect grid.int_at("cells.0.soundings") == 2 and grid.int_at("cells.0.flagged") == 2

    found = bay.look_up(id)
    expect found.text_at("status") == "in_grid" and found.json_at("depth") == "3.000"
    expect found.json_at("tide") == `{"station":"bay","level":1.500}`
    expect found.text_at("flag") == "shallow"
  })
}

test "an old sounding in a zone that was drawn later is pending until its levels come"
    with scenarios {
  with_unzoned_bay(bay => {
    id = bay.sound(shoal)
    bay.set_zone("bay", bay_zone)
    expect settled_grid(bay).json_at("cells.0.least_depth") == "null"
    expect bay.look_up(id).text_at("status") == "pending"

    bay.set_levels(rising_levels, shoal.date)
    expect settled_grid(bay).json_at("cells.0.least_depth") == "3.000"
    expect bay.look_up(id).json_at("depth") == "3.000"
  })
}

test "an old sounding whose zone is redrawn takes its new station's tide" with scenarios {
  with_bay(bay => {
    bay.set_levels(rising_levels, shoal.date)
    id = bay.sound(shoal)
    bay.set_zone("bay", bay_zone.replace("-4", "-4.9"))
    bay.set_zone("point", bay_zone.replace("-5", "-4.9"))
    expect settled_grid(bay).json_at("cells.0.least_depth") == "3.000"
    expect bay.look_up(id).json_at("depth") == "3.000"

    bay.as_station("point").set_levels(steady("3"), shoal.date)
    expect settled_grid(bay).json_at("cells.0.least_depth") == "1.500"
    expect bay.look_up(id).json_at("depth") == "1.500"
    expect bay.look_up(id).json_at("tide") == `{"station":"point","level":3.000}`
  })
}

test "a zone takes in a sounding from before 1970, back to the first year" with scenarios {
  date = each("1850-06-01", "0001-01-01", "0000-01-01")
  with_unzoned_bay(bay => {
    id = bay.sound(Ping { ..shoal, date })
    bay.set_levels(rising_levels, date)
    bay.set_zone("bay", bay_zone)
    expect settled_grid(bay).json_at("cells.0.least_depth") == "3.000"
    expect bay.look_up(id).json_at("depth") == "3.000"
  })
}

test "an old sounding that was rejected gets its tide, and stays out of the grid" with scenarios {
  with_unzoned_bay(bay => {
    id = bay.sound(shoal)
    expect bay.rule(id, "reject").status() == 200
    bay.set_levels(rising_levels, shoal.date)
    bay.set_zone("bay", bay_zone)

    grid = settled_grid(bay)
    expect grid.json_at("cells.0.least_depth") == "null" and grid.int_at("cells.0.rejected") == 1
    found = bay.look_up(id)
    expect found.text_at("status") == "rejected" and found.json_at("depth") == "3.000"
  })
}

test "a zone's sweep of an old survey outlasts a crash, and misses nothing" with scenarios {
  with_unzoned_bay(bay => {
    _ = bay.post(List.filled_by(step_size + 10, i => Ping { ..shoal, depth: "{4 + i}" }))
    bay.set_levels(rising_levels, shoal.date)
    bay.set_zone("bay", bay_zone)
    kill()
    start([])
    expect settled_grid(bay).int_at("cells.0.soundings") == step_size + 10
  })
}

// In the June bay, this is corrected to 3 m.
const june_shoal = Ping { ..june_ping, depth: "4" }

// Leaves the shoal outside the bay's zone.
fn shrink(bay: Bay) { bay.set_zone("bay", bay_zone.replace("-4", "-4.9")) }

fn expect_settled_shoal(bay: Bay, id: Str, depth: Str, station: Str, level: Str) {
  expect settled_grid(bay).json_at("cells.0.least_depth") == depth
  found = bay.look_up(id)
  expect found.json_at("depth") == depth
  expect found.text_at("tide.station") == station and found.json_at("tide.level") == level
}

test "a kept tide follows its station's revisions, up and down" with scenarios {
  with_sounding(june_shoal, (bay, id) => {
    shrink(bay)
    expect_settled_shoal(bay, id, "3.000", "bay", "1.000")
    expect bay.listed("out_of_zone") == [id]

    bay.set_levels(steady("3"))
    expect_settled_shoal(bay, id, "1.000", "bay", "3.000")
    bay.set_levels(steady("0.5"))
    expect_settled_shoal(bay, id, "3.500", "bay", "0.500")
  })
}

test "a kept tide follows a new level of its station's" with scenarios {
  with_sounding(june_shoal, (bay, id) => {
    shrink(bay)
    settle()
    bay.set_levels([("12:10", "2")])
    expect_settled_shoal(bay, id, "2.250", "bay", "1.750")
  })
}

test "a kept tide follows its station in another's zone, until that one takes over" with scenarios {
  with_sounding(june_shoal, (bay, id) => {
    shrink(bay)
    bay.set_zone("point", bay_zone.replace("-5", "-4.9"))
    settle()
    bay.set_levels(steady("3"))
    expect_settled_shoal(bay, id, "1.000", "bay", "3.000")
    expect bay.listed("out_of_zone") == [id]

    bay.as_station("point").set_levels(steady("2"))
    expect_settled_shoal(bay, id, "2.000", "point", "2.000")
    expect bay.listed("out_of_zone").is_empty()

    bay.set_levels(steady("0"))
    expect_settled_shoal(bay, id, "2.000", "point", "2.000")
  })
}

test "a revision just before a redraw reaches every sounding" with scenarios {
  with_sounding(june_shoal, (bay, _) => {
    line = List.filled_by(step_size + 10, i => Degrees.units(50_500_010_000 + 10_000 * i))
    sent = bay.post(line.map(latitude => Ping { ..june_shoal, latitude: "{latitude}" }))
    bay.set_levels(steady("3"))
    shrink(bay)

    _ = settled_grid(bay)
    for i in 0..line.size {
      expect bay.look_up(sent.text_at("ids.{i}")).json_at("depth") == "1.000"
    }

    expect Set.of(bay.listed("out_of_zone")).size == line.size + 1
  })
}

test "a tide from a zone that was drawn by mistake is listed, and followed while it's rejected"
    with scenarios {
  with_sounding(june_shoal, (bay, _) => {
    far = bay.sound(Ping { ..june_shoal, latitude: "55", depth: "6" })
    expect bay.look_up(far).text_at("status") == "pending" and bay.listed("out_of_zone").is_empty()
    for north in ["56", "51"] {
      bay.set_zone("bay", bay_zone.replace("51", north))
      settle()
    }

    kept = bay.look_up(far)
    expect kept.text_at("status") == "in_grid" and kept.json_at("depth") == "5.000"
    expect bay.listed("out_of_zone") == [far]

    expect bay.rule(far, "reject").status() == 200 and bay.listed("out_of_zone").is_empty()
    bay.set_levels(steady("3"))
    settle()
    accepted = bay.rule(far, "accept")
    expect accepted.text_at("status") == "in_grid" and accepted.json_at("depth") == "3.000"
    expect bay.listed("out_of_zone") == [far]
    expect bay.rule(far, "resurvey").status() == 200 and bay.listed("out_of_zone") == [far]
    expect bay.boat.get("/soundings?group=out_of_zone").status() == 403
  })
}

test "flags follow a kept tide, and stay when its zone is given back" with scenarios {
  with_sounding(june_shoal, (bay, id) => {
    bay.set_levels([("18:00", "1")])
    other = bay.sound(Ping { ..june_shoal, clock: "18:00" })
    shrink(bay)
    expect_settled_shoal(bay, id, "3.000", "bay", "1.000")
    expect bay.look_up(other).json_at("depth") == "3.000" and bay.listed("flagged").is_empty()
    expect Set.of(bay.listed("out_of_zone")) == Set.of([other, id])

    bay.set_levels(steady("3"))
    for is_given_back in [false, true] {
      if is_given_back { bay.set_zone("bay", bay_zone) }
      expect_settled_shoal(bay, id, "1.000", "bay", "3.000")
      expect bay.look_up(id).text_at("flag") == "shallow"
      deeper = bay.look_up(other)
      expect deeper.json_at("depth") == "3.000" and deeper.text_at("flag") == "deep"
      expect bay.listed("out_of_zone").is_empty() == is_given_back
    }
  })
}

test "a level corrects the soundings on both sides of it, up to the next levels" with scenarios {
  with_june_bay(bay => {
    bay.set_levels([("14:30", "1")])
    ids = ["12:45", "14:15"].map(clock => bay.sound(Ping { ..june_shoal, clock, depth: "11" }))
    expect bay.listed("pending").size == 2

    for (clock, level, depths) in [("13:30", "3", "9.500 9.500"), ("13:00", "1", "10.000 9.500")] {
      bay.set_levels([(clock, level)])
      settle()
      expect ids.map(id => bay.look_up(id).json_at("depth")).join(" ") == depths
    }
  })
}
