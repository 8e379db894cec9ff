import tasks
import server/scenarios
import ./scenes { bay_zone, new_client, with_server }

with scenarios

const east_of_bay = `{"zone":{"south":50,"west":-4,"north":51,"east":-3}}`

test "a hydrographer gives each station a zone of its own" {
  with_server(() => {
    (hana, station) = (new_client("hydrographer", "hana"), new_client("station", "bay"))
    expect station.put("/stations/bay", bay_zone).status() == 403
    expect hana.put("/stations/bay", bay_zone).status() == 200
    expect hana.put("/stations/bay", bay_zone).status() == 200
    expect hana.put("/stations/point", bay_zone).status() == 409
    expect hana.put("/stations/point", east_of_bay).status() == 200
    expect hana.put("/stations/bay", east_of_bay).status() == 409
    expect hana.put("/stations/bay", bay_zone.replace("51", "49")).status() == 400
    expect station.get("/stations").text_at("items.1.name") == "point"
  })
}

test "of two stations that are given one zone at once, one gets it" {
  with_server(() => {
    hana = new_client("hydrographer", "hana")
    statuses = simulate(only: [], () => {
      tasks.map_index(2, i => hana.put("/stations/s{i}", bay_zone).status())
    })

    expect statuses.sorted() == [200, 409]
  })
}
