// Runs the built server, for what a simulation can't show: real sockets and files, and speed.
import exec
import json { Json }
import unix
import web
import ./api {
  Cell, Degrees, Meters, Sounding, Zone, globe, post_levels, post_soundings, set_zone, settle,
}
import ./built_server { new_client, start }

data Tide { level: Meters }
data Listed { id: Text, tide: Tide }
data Page is Json { items: List<Listed>, next: Text? }

const survey_start = Moment.from_seconds(1_700_000_000)
const largest_batch = 1_000

const world = Zone { south: -90, west: -180, north: 90, east: 180 }

// The largest batch of levels, which covers the whole survey.
const level_times = List.filled_by(largest_batch, i => survey_start + 6m * i)

// Of an empty cell, a shoal and the rest of the survey, at the first tide.
const figures_in_feet: List<(Meters?, Int?)> = [(none, none), (4, 13), (19, 62)]

// Posts the largest batch, of depths of 20 m with one shoal. They're `step` degrees apart.
fn post_line(boat: web.Client, line: Int, latitude: Degrees, step: Degrees) {
  soundings = List.filled_by(largest_batch, i => Sounding {
    time: survey_start + 1s * (line * largest_batch + i),
    latitude,
    longitude: step * i,
    depth: if i == 500 { 5 } else { 20 },
  })

  post_soundings(boat, soundings, sensor_depth: 1)
}

fn out_of_zone(reader: web.Client) -> List<Listed> {
  var listed = List<Listed>(), cursor = ""
  loop {
    page = reader.get_json<Page>("/soundings?group=out_of_zone&limit=1000&from={cursor}")
    listed.extend(page.items)
    cursor = page.next else return listed
  }
}

fn main() {
  var server = start()
  (boat, station) = (new_client("boat", "petrel"), new_client("station", "world"))
  hydrographer = new_client("hydrographer", "hana")
  set_zone(hydrographer, "world", world)

  // A close survey, a boat at its mooring, and soundings too far apart to share many coarse cells.
  for line in 0..20 {
    post_line(boat, line, latitude: Degrees(0.00002) * line, step: 0.00003)
  }

  for line in 20..40 { post_line(boat, line, latitude: 0.01, step: 0) }
  post_line(boat, 40, latitude: 50, step: 0.18)

  // The tide arrives, and the server is killed with the corrections still to make.
  post_levels(station, level_times, 2)
  _ = exec.stop(server, :kill, 0s)
  server = start()

  settle(boat)
  cells = globe(boat, zoom: 8).cells
  if cells.size != 65_536 { panic("the largest grid is incomplete") }
  if cells.sum(cell => cell.soundings) != 41_000 { panic("soundings are lost or pending") }
  if cells.filter_map(cell => cell.least_depth).min() != 4 { panic("the least depth is wrong") }

  in_feet = globe(boat, zoom: 8, chart_unit: "feet").cells
  if in_feet.map(cell => Cell { ..cell, chart_depth: none }) != cells {
    panic("a unit changes the grid")
  }

  if Set.of(in_feet.map(cell => (cell.least_depth, cell.chart_depth))) != Set.of(figures_in_feet) {
    panic("a chart figure is wrong")
  }

  // The last line's shoal has no neighbors to disagree with.
  if cells.sum(cell => cell.flagged) != 40 { panic("the flags are wrong") }

  // The tide is revised, and at once the zone is redrawn without any of the survey.
  post_levels(station, level_times, 4)
  set_zone(hydrographer, "world", Zone { ..world, north: -1 })
  settle(boat)
  if globe(boat).cells[0].least_depth != 2 { panic("the least depth is stale") }
  listed = out_of_zone(hydrographer)
  if listed.any(item => item.tide.level != 4) { panic("a kept tide is stale") }
  if listed.size != 41_000 or Set.of(listed.map(item => item.id)).size != 41_000 {
    panic("the list doesn't have each sounding once")
  }

  // On Windows, :term is a kill.
  stopped = exec.stop(server, :term, 10s)
  if stopped is not :exited(0) and Process.system() is not :windows {
    panic("the server didn't stop cleanly")
  }
}
