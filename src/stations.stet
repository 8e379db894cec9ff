// The routes for tide stations.
import json { Json }
import server/http { Request, Response, SignedIn }
import server/verbs { Verbs }
import ./access { Hydrographer }
import ./geo { Area }
import ./paging { Listing }
import ./role { Name }
import ./state { database, Station }

pub fn add_routes(edit router: http.Router<Text>) {
  router.write("PUT /stations/:name", set_zone)
  router.read("GET /stations", list)
}

data NewStation is Json { zone: Area }
data StationView is Json { name: Text, zone: Area }

// A zone that overlaps another gets 409 from `State.rules`.
fn set_zone(by: Hydrographer, request: Request, name: Name, new: NewStation) -> Response {
  database.write(request, by.caller, (state, _) => {
    state.stations.put(name, Station { zone: new.zone })
    http.json_of(200, StationView { name, zone: new.zone })
  })
}

fn list(_: SignedIn<Text>, request: Request, wanted: paging.Wanted) -> Listing<StationView> {
  database.read(request, state => {
    page = state.stations.all().page(wanted.from, wanted.limit, (name, station) => {
      StationView { name, zone: station.zone }
    })

    paging.listing(page)
  })
}
