// Runs the built server, for what a simulation can't show: real sockets and files, and speed.
import exec
import json { Json }
import tasks
import unix
import web
import ./built_server { new_client, start }

type Degrees = Decimal(5)
type Meters = Decimal(3)
data Sounding is Json { time: Moment, latitude: Degrees, longitude: Degrees, depth: Int }
data Soundings is Json { sensor_depth: Int, soundings: List<Sounding> }
data Receipt is Json { added: Int }
data WaterLevel is Json { time: Moment, level: Int }
data Levels is Json { levels: List<WaterLevel> }
data Cell is Json { least_depth: Meters?, chart_depth: Int?, soundings: Int, flagged: Int }
data Grid is Json { is_settled: Bool, cells: List<Cell> }
data Tide { level: Meters }
data Listed { id: Text, tide: Tide }
data Page is Json { items: List<Listed>, next: Text? }

const survey_start = Moment.from_seconds(1_700_000_000)
const largest_batch = 1_000

// Of an empty cell, a shoal and the rest of the survey, at the first tide.
const figures_in_feet: List<(Meters?, Int?)> = [(none, none), (4, 13), (19, 62)]

// Posts the largest batch, of depths of 20 m with one shoal. `step` is in units of about a meter.
fn post_line(boat: web.Client, line: Int, latitude: Int, step: Int) {
  soundings = List.filled_by(largest_batch, i => Sounding {
    time: survey_start + 1s * (line * largest_batch + i),
    latitude: Degrees.units(latitude),
    longitude: Degrees.units(i * step),
    depth: if i == 500 { 5 } else { 20 },
  })

  receipt =
    boat.post_json<Receipt>("/soundings", json.encode(Soundings { sensor_depth: 1, soundings }))
  if receipt.added != largest_batch { panic("some soundings weren't added") }
}

// Waits for the background work, and returns the grid of the whole globe.
fn settled_globe(reader: web.Client, zoom: Int) -> List<Cell> {
  for _ in 0..600 {
    if globe(reader, 0).is_settled { return globe(reader, zoom).cells }
    _ = tasks.sleep(100ms)
  }

  panic("the grid didn't settle")
}

fn globe(reader: web.Client, zoom: Int) -> Grid {
  request = web.Request { max_body: 32 << 20 }
  json.decode<Grid>(
    reader.request("/grid?zoom={zoom}&south=-90&west=-180&north=90&east=180", request).body
  )
}

fn largest_grid_in_feet(reader: web.Client) -> Grid {
  request = web.Request { max_body: 32 << 20 }
  json.decode<Grid>(
    reader.request(
      "/grid?zoom=8&south=-90&west=-180&north=90&east=180&chart_unit=feet",
      request,
    ).body
  )
}

fn set_zone(hydrographer: web.Client, north: Int) {
  area = json.object().put("south", -90).put("west", -180).put("north", north).put("east", 180)
  zone = json.object().object("zone", area).finish()
  _ = hydrographer.request("/stations/world", web.Request { method: "PUT", body: :json(zone) })
}

// Posts the largest batch, which covers the whole survey.
fn post_levels(station: web.Client, level: Int) {
  levels = List.filled_by(largest_batch, i => WaterLevel { time: survey_start + 6m * i, level })
  _ = station.post("/water-levels", :json(json.encode(Levels { levels })))
}

fn out_of_zone(reader: web.Client) -> List<Listed> {
  var listed = List<Listed>(), cursor = ""
  loop {
    page = reader.get_json<Page>("/soundings?group=out_of_zone&limit=1000&from={cursor}")
    listed.extend(page.items)
    cursor = page.next else return listed
  }
}

fn main() {
  var server = start()
  (boat, station) = (new_client("boat", "petrel"), new_client("station", "world"))
  hydrographer = new_client("hydrographer", "hana")
  set_zone(hydrographer, north: 90)

  // A close survey, a boat at its mooring, and soundings too far apart to share many coarse cells.
  for line in 0..20 { post_line(boat, line, latitude: line * 2, step: 3) }
  for line in 20..40 { post_line(boat, line, latitude: 1_000, step: 0) }
  post_line(boat, 40, latitude: 5_000_000, step: 18_000)

  // The tide arrives, and the server is killed with the corrections still to make.
  post_levels(station, 2)
  _ = exec.stop(server, :kill, 0s)
  server = start()

  cells = settled_globe(boat, 8)
  if cells.size != 65_536 { panic("the largest grid is incomplete") }
  if cells.sum(cell => cell.soundings) != 41_000 { panic("soundings are lost or pending") }
  if cells.filter_map(cell => cell.least_depth).min() != 4 { panic("the least depth is wrong") }

  in_feet = largest_grid_in_feet(boat).cells
  if in_feet.map(cell => Cell { ..cell, chart_depth: none }) != cells {
    panic("a unit changes the grid")
  }

  if Set.of(in_feet.map(cell => (cell.least_depth, cell.chart_depth))) != Set.of(figures_in_feet) {
    panic("a chart figure is wrong")
  }

  // The last line's shoal has no neighbors to disagree with.
  if cells.sum(cell => cell.flagged) != 40 { panic("the flags are wrong") }

  // The tide is revised, and at once the zone is redrawn without any of the survey.
  post_levels(station, 4)
  set_zone(hydrographer, north: -1)
  if settled_globe(boat, 0)[0].least_depth != 2 { panic("the least depth is stale") }
  listed = out_of_zone(hydrographer)
  if listed.any(item => item.tide.level != 4) { panic("a kept tide is stale") }
  if listed.size != 41_000 or Set.of(listed.map(item => item.id)).size != 41_000 {
    panic("the list doesn't have each sounding once")
  }

  // On Windows, :term is a kill.
  stopped = exec.stop(server, :term, 10s)
  if stopped is not :exited(0) and Process.system() is not :windows {
    panic("the server didn't stop cleanly")
  }
}
