// After an hour with 360,000 soundings, a gauge posts a level each second: for a minute by itself,
// and for another while the boat goes on. After `stet build`:
//
//     PROGRAM=tmp/main DATA=$(mktemp -d) PORT=8099 URL=http://127.0.0.1:8099 \
//       stet run slow/live_gauge.stet
import exec
import json { Json }
import tasks
import web
import /test/built_server { new_client, start }

const noon = Moment.from_seconds(1_780_315_200)  // on 2026-06-01
const per_second = 100

type Degrees = Decimal(5)
type Meters = Decimal(3)
data Sounding is Json { time: Moment, latitude: Degrees, longitude: Degrees, depth: Int }
data Soundings is Json { sensor_depth: Int, soundings: List<Sounding> }
data WaterLevel is Json { time: Moment, level: Int }
data Levels is Json { levels: List<WaterLevel> }
data Cell is Json { least_depth: Meters?, pending: Int }
data Grid is Json { is_settled: Bool, cells: List<Cell> }

// The survey's soundings are numbered from 0, at an hour before noon.
fn survey(first: Int, count: Size) -> List<Sounding> {
  List.filled_by(count, i => Sounding {
    time: noon - 1h + 10ms * (first + i),
    latitude: Degrees.units(5_050_000 + (first + i) / 2_000 * 2),
    longitude: Degrees.units(-450_000 + (first + i) % 2_000 * 2),
    depth: 21,
  })
}

fn post_soundings(boat: web.Client, take soundings: List<Sounding>) {
  _ = boat.post("/soundings", :json(json.encode(Soundings { sensor_depth: 0, soundings })))
}

fn post_levels(station: web.Client, times: [Moment]) {
  levels = times.map(time => WaterLevel { time, level: 1 })
  _ = station.post("/water-levels", :json(json.encode(Levels { levels })))
}

fn globe(reader: web.Client) -> Grid {
  reader.get_json<Grid>("/grid?zoom=0&south=-90&west=-180&north=90&east=180")
}

fn settle(reader: web.Client) {
  for _ in 0..600 {
    if globe(reader).is_settled { return }
    _ = tasks.sleep(100ms)
  }

  panic("the grid didn't settle")
}

fn main() {
  server = start()
  (petrel, bay) = (new_client("boat", "petrel"), new_client("station", "bay"))
  hana = new_client("hydrographer", "hana")
  zone = `{"zone":{"south":50,"west":-5,"north":51,"east":-4}}`
  _ = hana.request("/stations/bay", web.Request { method: "PUT", body: :json(zone) })
  post_levels(bay, List.filled_by(61, i => noon - 1m * i))
  for first in 0..3_600 * per_second by 1_000 { post_soundings(petrel, survey(first, 1_000)) }

  settle(hana)
  post_soundings(petrel, [
    Sounding { time: noon + 500ms, latitude: 50.6, longitude: -4.5, depth: 3 },
  ])
  for minute in 0..2 {
    var times_settled = 0
    for second in minute * 60..minute * 60 + 60 {
      if minute == 1 {
        post_soundings(petrel, survey((3_600 + second) * per_second, per_second))
      }

      post_levels(bay, [noon + 1s * (second + 1)])
      _ = tasks.sleep(1s)

      grid = globe(hana)
      if second >= 9 and grid.cells[0].least_depth != 2 { panic("the shoal is held up") }
      if grid.cells[0].pending >= 10 * per_second { panic("the new soundings are held up") }
      if grid.is_settled { times_settled += 1 }
    }

    Console.print("The grid was settled {times_settled} times of 60.")
    if times_settled <= 30 { panic("the grid was seldom settled") }
  }

  _ = exec.stop(server, :kill, 0s)
}
