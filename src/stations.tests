import tasks
import server/scenarios
import ./scenes { bay_zone, new_client, post_levels, with_server }

with scenarios

const east_of_bay = `{"zone":{"south":50,"west":-4,"north":51,"east":-3}}`

test "a hydrographer gives each station a zone of its own" {
  with_server(() => {
    (hana, station) = (new_client("hydrographer", "hana"), new_client("station", "bay"))
    expect station.put("/stations/bay", bay_zone).status() == 403
    expect hana.put("/stations/bay", bay_zone).status() == 200
    expect hana.put("/stations/bay", bay_zone).status() == 200
    expect hana.put("/stations/point", bay_zone).status() == 409
    expect hana.put("/stations/point", east_of_bay).status() == 200
    expect hana.put("/stations/bay", east_of_bay).status() == 409
    expect hana.put("/stations/bay", bay_zone.replace("51", "49")).status() == 400
    expect station.get("/stations").text_at("items.1.name") == "point"
  })
}

test "of two stations that are given one zone at once, one gets it" {
  with_server(() => {
    hana = new_client("hydrographer", "hana")
    statuses = simulate(only: [], () => {
      tasks.map_index(2, i => hana.put("/stations/s{i}", bay_zone).status())
    })

    expect statuses.sorted() == [200, 409]
  })
}

test "a station posts its own levels in any order, and may revise one" {
  with_server(() => {
    bay = new_client("station", "bay")
    expect post_levels(bay, [("12:30", "2"), ("12:00", "1")]) == 204
    expect post_levels(bay, [("12:30", "2.5")]) == 204
    expect post_levels(new_client("boat", "bay"), [("12:30", "9")]) == 403
    expect post_levels(new_client("station", "point"), [("12:30", "9")]) == 204

    listed = bay.get("/stations/bay/water-levels")
    expect listed.int_at("items.size") == 2 and listed.json_at("items.0.level") == "2.500"
  })
}

test "a batch with one bad level saves none" {
  with_server(() => {
    bay = new_client("station", "bay")
    expect post_levels(bay, [("12:00", "1"), ("12:30", "9999")]) == 400
    early = bay.post(
      "/water-levels",
      `{"levels":[{"time":"2027-02-20T12:00:00Z","level":1},{"time":"2027-03-01T10:00:00Z","level":1}]}`,
    )
    expect early.status() == 400 and early.text_at("field") == "levels[1].time"
    expect bay.get("/stations/bay/water-levels").int_at("items.size") == 0
  })
}
