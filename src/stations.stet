// The routes for tide stations.
import json { Json }
import server/http { Request, Response, SignedIn }
import server/verbs { Verbs }
import ./access { Hydrographer }
import ./batch { Batch }
import ./geo { Area }
import ./paging { Listing }
import ./role { Name }
import ./state { database }
import ./survey/tides
import ./tide { Level }
import ./turns

pub fn add_routes(edit router: http.Router<Text>) {
  router.write("PUT /stations/:name", set_zone)
  router.read("GET /stations", list)
  router.with(batch.options, group => group.write("POST /water-levels", add_levels))
  router.read("GET /stations/:name/water-levels", list_levels)
}

data NewStation is Json { zone: Area }
data StationView is Json { name: Text, zone: Area }

// A zone that overlaps another gets 409 from `State.rules`.
fn set_zone(by: Hydrographer, request: Request, name: Name, new: NewStation) -> Response {
  turns.write(request, by.caller, (state, tx) => {
    tides.set_zone(edit state, edit tx, name, new.zone)
    http.json_of(200, StationView { name, zone: new.zone })
  })
}

fn list(_: SignedIn<Text>, request: Request, wanted: paging.Wanted) -> Listing<StationView> {
  database.read(request, state => {
    page = state.stations.all().page(wanted.from, wanted.limit, (name, station) => {
      StationView { name, zone: station.zone }
    })

    paging.listing(page)
  })
}

data WaterLevel is Json { time: Moment, level: Level }
data NewLevels is Json { levels: Batch<WaterLevel> }

fn add_levels(station: access.Station, request: Request, new: NewLevels) -> Response {
  turns.write(request, station.caller, (state, tx) => {
    for i, reading in new.levels { batch.check_time("levels[{i}].time", reading.time, tx.now) }

    readings = new.levels.map(reading => (reading.time, reading.level))
    tides.set_levels(edit state, edit tx, station.name, readings)
    http.empty(204)
  })
}

// The latest come first.
fn list_levels(
  _: SignedIn<Text>,
  request: Request,
  name: Name,
  wanted: paging.Wanted,
) -> Listing<WaterLevel> {
  database.read(request, state => {
    latest_first = state.levels.all().under(name).reversed()
    paging.listing(latest_first.page(wanted.from, wanted.limit, ((_, time), level) => WaterLevel {
      time,
      level,
    }))
  })
}
