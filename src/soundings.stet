// The routes by which boats post soundings, and the office looks them up.
import error
import json { Json }
import url
import uuid { Uuid }
import server/http { Request, Response }
import server/verbs { Verbs }
import ./access { Boat, Office }
import ./batch { Batch }
import ./geo { Latitude, Longitude, Position }
import ./paging { Listing }
import ./selection { Selection }
import ./sounding { Flag, Measurement, Sounding, Status, Verdict }
import ./state { database }
import ./survey/uploads
import ./tide { Depth, Level, MeasuredDepth, SensorDepth }
import ./turns

pub fn add_routes(edit router: http.Router<Text>) {
  router.with(batch.options, group => group.write("POST /soundings", add))
  router.with(http.Options { slow: :finish }, group => group.read("GET /soundings", list))
  router.read("GET /soundings/:id", show)
}

data NewSounding is Json {
  time: Moment,
  latitude: Latitude,
  longitude: Longitude,
  depth: MeasuredDepth,
}

data NewSoundings is Json { sensor_depth: SensorDepth, soundings: Batch<NewSounding> }
data Receipt is Json { added: Int, ids: List<Uuid> }

fn add(boat: Boat, request: Request, new: NewSoundings) -> Response {
  measurements = new.soundings.map(sent => Measurement {
    boat: boat.name,
    time: sent.time,
    position: Position { latitude: sent.latitude, longitude: sent.longitude },
    depth: sent.depth,
    sensor_depth: new.sensor_depth,
  })

  turns.write(request, boat.caller, (state, tx) => {
    for i, measured in measurements {
      batch.check_time("soundings[{i}].time", measured.time, tx.now)
    }

    known = state.soundings.size()
    ids = uploads.add(edit state, measurements, tx.now)
    http.json_of(200, Receipt { added: state.soundings.size() - known, ids })
  })
}

data TideView { station: Text, level: Level }

pub data SoundingView {
  id: Uuid,
  boat: Text,
  time: Moment,
  latitude: Latitude,
  longitude: Longitude,
  measured_depth: MeasuredDepth,
  sensor_depth: SensorDepth,
  tide: TideView?,
  depth: Depth?,
  status: Status,
  flag: Flag?,
  verdict: Verdict?,
}

pub SoundingView is Json { writes_null = true }

pub fn view(id: Uuid, sounding: Sounding) -> SoundingView {
  measured = sounding.measured
  SoundingView {
    id,
    boat: measured.boat,
    time: measured.time,
    latitude: measured.position.latitude,
    longitude: measured.position.longitude,
    measured_depth: measured.depth,
    sensor_depth: measured.sensor_depth,
    tide: sounding.tide.map(tide => TideView { station: tide.station, level: tide.level }),
    depth: sounding.depth(),
    status: sounding.status(),
    flag: sounding.flag,
    verdict: sounding.verdict,
  }
}

fn show(_: Office, id: Uuid) -> SoundingView {
  view(id, error.found(database.state().soundings.get(id)))
}

fn list(
  _: Office,
  request: Request,
  select: Selection,
  wanted: paging.Wanted,
) -> Listing<SoundingView> {
  refuse_unknown_names(request)
  database.read(request, state => {
    page = select.page(state, wanted.from, wanted.limit)
    Listing { items: page.items.map(((id, found)) => view(id, found)), next: page.next }
  })
}

// The server library would ignore them.
fn refuse_unknown_names(request: Request) {
  (_, query) = request.target().cut('?')
  for given in url.parse_query(query else "") {
    if not selection.names.has(given.name) and given.name is not "from" | "limit" {
      fail error.with_field(error.bad_request("isn't part of a selection"), given.name)
    }
  }
}
