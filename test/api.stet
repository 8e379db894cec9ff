// The requests that more than one script sends, and what they read of the replies.
import json { Json }
import tasks
import web

pub type Degrees = Decimal(9)
pub type Meters = Decimal(3)

pub data Zone is Json { south: Int, west: Int, north: Int, east: Int }
pub const bay_zone = Zone { south: 50, west: -5, north: 51, east: -4 }

pub fn set_zone(hydrographer: web.Client, station: Str, zone: Zone) {
  body = json.object().put("zone", zone).finish()
  _ = hydrographer.request("/stations/{station}", web.Request { method: "PUT", body: :json(body) })
}

data WaterLevel is Json { time: Moment, level: Int }
data Levels is Json { levels: List<WaterLevel> }

// Posts the same level for each of the times.
pub fn post_levels(station: web.Client, times: [Moment], level: Int) {
  levels = times.map(time => WaterLevel { time, level })
  _ = station.post("/water-levels", :json(json.encode(Levels { levels })))
}

pub data Sounding is Json { time: Moment, latitude: Degrees, longitude: Degrees, depth: Int }
data Soundings is Json { sensor_depth: Int, soundings: List<Sounding> }
data Receipt is Json { added: Int }

// They all have to be new.
pub fn post_soundings(boat: web.Client, soundings: [Sounding], sensor_depth: Int = 0) {
  body = json.encode(Soundings { sensor_depth, soundings })
  if boat.post_json<Receipt>("/soundings", body).added != soundings.size {
    panic("some soundings weren't added")
  }
}

pub data Cell is Json {
  least_depth: Meters?,
  chart_depth: Int?,
  soundings: Int,
  pending: Int,
  flagged: Int,
  rejected: Int,
}

pub data Grid is Json { is_settled: Bool, cells: List<Cell> }

// Returns the grid of the whole globe.
pub fn globe(reader: web.Client, zoom: Int = 0, chart_unit: Str? = none) -> Grid {
  whole: Url = "/grid?zoom={zoom}&south=-90&west=-180&north=90&east=180"
  path: Url = if chart_unit is some(unit) { "{whole}&chart_unit={unit}" } else { whole }
  json.decode<Grid>(reader.request(path, web.Request { max_body: 32 << 20 }).body)
}

// Waits for the background work.
pub fn settle(reader: web.Client) {
  for _ in 0..600 {
    if globe(reader).is_settled { return }
    _ = tasks.sleep(100ms)
  }

  panic("the grid didn't settle")
}
