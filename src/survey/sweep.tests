// How much work the sweeps make, and that none of it is held up.
import server/scenarios { day }
import ../geo { Area, Degrees }
import ../samples { bay_area, measurement, noon }
import ../tide { Level }
import ./tides { set_levels, set_zone }
import ./uploads

const hundred_days = List.filled_by(100, i => Moment.from_seconds(1_700_000_000) + day * i)

fn box(west: Int) -> Area {
  Area { south: 50, west: Degrees(west), north: 51, east: Degrees(west + 1) }
}

// Does the waiting work a sounding at a time, and returns how many it went through.
fn soundings_swept(edit state: State) -> Int {
  var swept = 0
  while state.sweeps.all().keys().first() is some(id) {
    continue_sweep(edit state, id, Moment.epoch(), 1)
    swept += 1
  }

  swept
}

// A sounding a day in the bay, which has no zone yet.
fn daily_survey() -> State {
  var state = State {}
  _ = uploads.add(edit state, hundred_days.map(time => measurement(10, time)), Moment.epoch())
  state
}

test "many zones that are drawn together go through the soundings in no zone once" {
  var state = daily_survey(), tx = saved_state.fake_tx("", Moment.epoch())
  for west in 0..20 { set_zone(edit state, edit tx, "s{west}", box(west)) }

  expect soundings_swept(edit state) == 100
}

test "levels that are far apart in one batch leave the soundings between them alone" {
  var state = daily_survey(), tx = saved_state.fake_tx("", Moment.epoch())
  set_zone(edit state, edit tx, "bay", bay_area)
  _ = soundings_swept(edit state)

  set_levels(edit state, edit tx, "bay", [(hundred_days[0], 1), (hundred_days[99], 1)])
  expect soundings_swept(edit state) == 2
}

test "levels that are sent again, unchanged, make no more work" {
  var state = daily_survey(), tx = saved_state.fake_tx("", Moment.epoch())
  set_zone(edit state, edit tx, "bay", bay_area)
  readings: List<(Moment, Level)> = hundred_days.map(time => (time, 1))
  set_levels(edit state, edit tx, "bay", readings)
  _ = soundings_swept(edit state)

  set_levels(edit state, edit tx, "bay", readings)
  expect soundings_swept(edit state) == 0
}

test "of two levels for one time in a batch, only the last counts" {
  var state = daily_survey(), tx = saved_state.fake_tx("", Moment.epoch())
  set_zone(edit state, edit tx, "bay", bay_area)
  readings: List<(Moment, Level)> = [(hundred_days[0], 2), (hundred_days[0], 1)]
  set_levels(edit state, edit tx, "bay", readings)
  expect state.levels.get(("bay", hundred_days[0])) == 1
  _ = soundings_swept(edit state)

  set_levels(edit state, edit tx, "bay", readings)
  expect soundings_swept(edit state) == 0
}

// The hour before noon has a corrected sounding and the level 1 for each minute.
fn busy_hour(edit tx: Tx) -> State {
  var state = State {}
  set_zone(edit state, edit tx, "bay", bay_area)
  set_levels(edit state, edit tx, "bay", List.filled_by(61, i => (noon - 1m * i, Level(1))))
  _ = uploads.add(edit state, List.filled_by(60, i => measurement(21, noon - 1h + 1m * i)), noon)
  state
}

// A server that has time for just five soundings of each sweep before the next level comes.
fn work_briefly(edit state: State) {
  for id in state.sweeps.all().keys() { continue_sweep(edit state, id, noon, 5) }
}

test "after a busy hour, each of a live gauge's levels corrects its shoal at once" {
  var tx = saved_state.fake_tx("", noon)
  var state = busy_hour(edit tx)
  for second in 1..=60 {
    time = noon + 1s * second
    ids = uploads.add(edit state, [measurement(3, time - 500ms)], noon)
    set_levels(edit state, edit tx, "bay", [(time, 1)])
    work_briefly(edit state)
    expect state.soundings.get(ids[0])?.depth() == 2 and state.sweeps.size() == 0
  }
}

test "a live gauge's shoal doesn't wait for the revision of an hour's levels, in any order" {
  var tx = saved_state.fake_tx("", noon)
  var state = busy_hour(edit tx)
  stride = each(1, 60, 17)
  set_levels(
    edit state,
    edit tx,
    "bay",
    List.filled_by(61, i => (noon - 1m * (i * stride % 61), Level(2))),
  )
  expect state.sweeps.size() == 1

  ids = uploads.add(edit state, [measurement(3, noon + 1s)], noon)
  set_levels(edit state, edit tx, "bay", [(noon + 1s, 1)])
  work_briefly(edit state)
  expect state.soundings.get(ids[0])?.depth() == 2
}

test "a gauge that goes on revising the whole hour doesn't hold up a shoal at its end" {
  var tx = saved_state.fake_tx("", noon)
  var state = busy_hour(edit tx)
  ids = uploads.add(edit state, [measurement(3, noon + 500ms)], noon)
  for second in 1..=13 {
    revised = List.filled_by(61, i => (noon - 1m * i, Level(1 + second % 2)))
    set_levels(edit state, edit tx, "bay", revised + [(noon + 1s * second, Level(1))])
    work_briefly(edit state)
  }

  expect state.soundings.get(ids[0])?.depth() is not none
}
