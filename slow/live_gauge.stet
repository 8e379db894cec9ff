// After an hour with 360,000 soundings, a gauge posts a level each second: for a minute by itself,
// and for another while the boat goes on. After `stet build`:
//
//     PROGRAM=tmp/main DATA=$(mktemp -d) PORT=8099 URL=http://127.0.0.1:8099 \
//       stet run slow/live_gauge.stet
import exec
import tasks
import /test/api {
  Degrees, Sounding, bay_zone, globe, post_levels, post_soundings, set_zone, settle,
}
import /test/built_server { new_client, start }

const noon = Moment.from_seconds(1_780_315_200)  // on 2026-06-01
const per_second = 100
const step: Degrees = 0.00002

// The survey's soundings are numbered from 0, at an hour before noon.
fn survey(first: Int, count: Size) -> List<Sounding> {
  List.filled_by(count, i => Sounding {
    time: noon - 1h + 10ms * (first + i),
    latitude: step * ((first + i) / 2_000) + 50.5,
    longitude: step * ((first + i) % 2_000) - 4.5,
    depth: 21,
  })
}

fn main() {
  server = start()
  (petrel, bay) = (new_client("boat", "petrel"), new_client("station", "bay"))
  hana = new_client("hydrographer", "hana")
  set_zone(hana, "bay", bay_zone)
  post_levels(bay, List.filled_by(61, i => noon - 1m * i), 1)
  for first in 0..3_600 * per_second by 1_000 { post_soundings(petrel, survey(first, 1_000)) }

  settle(hana)
  post_soundings(petrel, [
    Sounding { time: noon + 500ms, latitude: 50.6, longitude: -4.5, depth: 3 },
  ])
  for minute in 0..2 {
    var times_settled = 0
    for second in minute * 60..minute * 60 + 60 {
      if minute == 1 {
        post_soundings(petrel, survey((3_600 + second) * per_second, per_second))
      }

      post_levels(bay, [noon + 1s * (second + 1)], 1)
      _ = tasks.sleep(1s)

      grid = globe(hana)
      if second >= 9 and grid.cells[0].least_depth != 2 { panic("the shoal is held up") }
      if grid.cells[0].pending >= 10 * per_second { panic("the new soundings are held up") }
      if grid.is_settled { times_settled += 1 }
    }

    Console.print("The grid was settled {times_settled} times of 60.")
    if times_settled <= 30 { panic("the grid was seldom settled") }
  }

  _ = exec.stop(server, :kill, 0s)
}
