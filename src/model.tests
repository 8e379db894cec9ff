// Runs generated actions on the survey and on a plain model of the rules, and compares every
// sounding and every cell. The model has no indexes, no tree and no background work.
import uuid { Uuid }
import server/saved_state
import ./cell { Cell }
import ./geo { Area, Degrees, Position }
import ./sounding { Flag, Measurement, Verdict }
import ./state { Ruling, State }
import ./survey
import ./tide { Meters }

// The world is small, so that actions meet. It's 4 by 4 finest cells around 0° N, 0° E, where the
// largest cells meet too. Times are in steps of 20 minutes, from a start that may be of any age.
type Age = Duration where it >= 0s
type Offset = Int where -2 <= it < 2
type Tick = Int where 0 <= it < 6
type Choice = Int where 0 <= it < 4
type Station = left | right

// The two zones meet at the offset `border`, and the rows from `top` on are in neither.
type Line = Int where -1 <= it <= 1
data Zones { border: Line = 0, top: Line = 1 }

data Ping { x: Offset, y: Offset, tick: Tick, depth: Choice }

type Action =
  | sound(List<Ping>)
  | level(Station, Tick, Choice)
  | rule(u8, Verdict)
  | zones(Zones)
  | work

type Actions = List<Action> where it.size <= 30

// In millimeters.
const depths = [4_000, 9_400, 10_000, 10_700]
const levels = [0, 100, 1_000, -333]

data Row { id: Uuid, ping: Ping, tide: Int? = none, verdict: Verdict? = none }

fn Row.depth(self) -> Int? {
  if @verdict == :reject { none } else { depths[@ping.depth] + 250 - try @tide }
}

data Model {
  start: Moment,
  rows: List<Row> = [],
  levels: Map<(Station, Int), Int> = Map(),
  zones: Zones? = none,
}

fn Model.station_for(self, ping: Ping) -> Station? {
  zones = try @zones
  if ping.y >= zones.top { return none }
  if ping.x < zones.border { Station.left } else { Station.right }
}

fn Model.tide_for(self, ping: Ping) -> Int? {
  station = try @station_for(ping)
  ticks = @levels.keys().filter(key => key.0 == station).map(key => key.1)
  before = try ticks.filter(tick => tick <= ping.tick).max()
  after = try ticks.filter(tick => tick >= ping.tick).min()
  (first, second) = (try @levels.get((station, before)), try @levels.get((station, after)))
  if before == after { return first }
  if after - before > 3 { return none }
  (first * (after - ping.tick) + second * (ping.tick - before)).ceil_div(after - before)
}

fn Model.correct(edit self) {
  for i in 0..@rows.size { @rows[i].tide = @tide_for(@rows[i].ping) else @rows[i].tide }
}

// A sounding is flagged when more than half of its neighbors are much deeper, or much shallower.
fn Model.flag(self, row: Row) -> Flag? {
  depth = try row.depth()
  if row.verdict is not none { return none }
  others = @rows
    .filter(
      it => it.id != row.id
        and (it.ping.x - row.ping.x).abs() <= 1
        and (it.ping.y - row.ping.y).abs() <= 1
    )
    .filter_map(it => it.depth())
  if others.count(other => other - depth > 500 + other / 50) * 2 > others.size { return :shallow }
  if others.count(other => depth - other > 500 + other / 50) * 2 > others.size { return :deep }
  none
}

const now = Moment.from_seconds(1_800_000_000)

// These are just inside the south-west corner of the cell at an offset.
fn longitude(x: Int) -> Degrees { Degrees.units(x * 85_830 + 100) }
fn latitude(y: Int) -> Degrees { Degrees.units(y * 42_915 + 100) }

fn measurement(ping: Ping, start: Moment) -> Measurement {
  Measurement {
    boat: "petrel",
    time: start + 20m * ping.tick,
    position: Position { latitude: latitude(ping.y), longitude: longitude(ping.x) },
    depth: Meters.units(depths[ping.depth]),
    sensor_depth: 0.25,
  }
}

fn set_zones(edit state: State, edit tx: saved_state.Tx, zones: Zones) {
  (south, north, border) = (latitude(-2), latitude(zones.top), zones.border)
  survey.set_zone(edit state, edit tx, "left", Area {
    south,
    north,
    west: -1,
    east: longitude(border),
  })

  survey.set_zone(edit state, edit tx, "right", Area {
    south,
    north,
    west: longitude(border),
    east: 1,
  })
}

// Takes one step of each kind of background work, with a small limit so that work is left over.
fn work(edit state: State) {
  if state.sweeps.all().keys().last() is some(id) { survey.continue_sweep(edit state, id, now, 2) }

  if state.to_review.all().keys().last() is some(cell) {
    survey.review_from(edit state, cell, now, 2)
  }
}

fn settle(edit state: State) {
  while not state.is_settled() { work(edit state) }
}

fn act(edit state: State, edit model: Model, edit tx: saved_state.Tx, action: Action) {
  match action {
    :sound(pings) => {
      ids = survey.add(edit state, pings.map(ping => measurement(ping, model.start)), now)
      for i, ping in pings {
        if not model.rows.any(row => row.ping == ping) { model.rows.push(Row { id: ids[i], ping }) }
      }
    }
    :level(station, tick, choice) => {
      survey.set_levels(edit state, edit tx, station.name, [
        (model.start + 20m * tick, Meters.units(levels[choice])),
      ])
      model.levels[(station, tick)] = levels[choice]
    }
    :rule(which, verdict) => if not model.rows.is_empty() {
      edit row = model.rows[which % model.rows.size]
      row.verdict = verdict
      _ = survey.rule(edit state, row.id, Ruling {
        verdict,
        reason: "",
        hydrographer: "hana",
        time: now,
      })
    }
    :zones(zones) => {
      set_zones(edit state, edit tx, zones)
      model.zones = zones
    }
    :work => work(edit state)
  }

  model.correct()
}

fn compare(state: State, model: Model) {
  expect state.soundings.size() == model.rows.size
  for row in model.rows {
    expect state.soundings.get(row.id) is some(found)
      and found.grid_depth()?.units == row.depth()
      and found.tide?.level.units == row.tide
      and found.flag == model.flag(row)
  }

  for zoom in [22, 21, 20, 11, 1, 0] {
    index = List.filled_by(4, i => ((1 << 21) + i - 2) >> (22 - zoom))
    for x in Set.of(index) {
      for y in Set.of(index) {
        inside = model.rows.filter(row => index[row.ping.x + 2] == x and index[row.ping.y + 2] == y)
        compare_cell(state, model, Cell { zoom, x, y }, inside)
      }
    }
  }
}

fn compare_cell(state: State, model: Model, cell: Cell, inside: [Row]) {
  found = state.quadtree.summary(cell)
  in_grid = inside.filter(row => row.depth() is not none)
  kept = inside.filter(row => row.verdict != :reject)
  expect found.shallowest?.depth.units == inside.filter_map(row => row.depth()).min()
  if found.shallowest is some(least) {
    expect inside.any(row => row.id == least.sounding and row.depth() == least.depth.units)
  }

  expect found.soundings == in_grid.size and found.pending == kept.size - in_grid.size
  expect found.rejected == inside.size - kept.size
  expect found.flagged == inside.count(row => model.flag(row) is not none)
  expect found.to_resurvey == inside.count(row => row.verdict == :resurvey)
  expect found.covered_cells == Set.of(in_grid.map(row => (row.ping.x, row.ping.y))).size
  expect found.sounded_cells == Set.of(kept.map(row => (row.ping.x, row.ping.y))).size
}

// What's there before the generated actions begin.
data Outset { age: Age, has_zones: Bool, has_tides: Bool }

fn begin(outset: Outset, edit tx: saved_state.Tx) -> (State, Model) {
  var state = State {}, model = Model { start: now - outset.age }
  if outset.has_zones { act(edit state, edit model, edit tx, :zones(Zones {})) }
  if outset.has_tides {
    for tick in [0, 3, 5] {
      act(edit state, edit model, edit tx, :level(:right, tick, 0))
    }
  }

  (state, model)
}

test "the survey agrees with a plain model" (outset: Outset, actions: Actions) {
  var tx = saved_state.fake_tx("", now)
  var (state, model) = begin(outset, edit tx)
  for action in actions {
    // The tide that a sounding keeps depends on the work that was done by then.
    if action is :zones(_) { settle(edit state) }
    act(edit state, edit model, edit tx, action)
  }

  settle(edit state)
  compare(state, model)
}

// A sounding that its station's levels cover has that tide, and one that was never covered has
// none.
fn compare_tides(state: State, model: Model) {
  for row in model.rows {
    found = state.soundings.get(row.id) else panic("no sounding is lost")
    if model.tide_for(row.ping) is some(level) {
      expect found.tide is some(used)
        and used.level.units == level
        and Station.from_name(used.station) == model.station_for(row.ping)
    }

    if row.tide is none { expect found.tide is none }
  }
}

test "soundings of any age get their tides, though zones change while work is waiting" (
  outset: Outset,
  actions: Actions,
) {
  var tx = saved_state.fake_tx("", now)
  var (state, model) = begin(outset, edit tx)
  for action in actions { act(edit state, edit model, edit tx, action) }

  settle(edit state)
  compare_tides(state, model)
}

test "setting the zones again, unchanged, corrects whatever earlier sweeps missed" (
  outset: Outset,
  actions: Actions,
) {
  var tx = saved_state.fake_tx("", now)
  var (state, model) = begin(outset, edit tx)
  for action in actions {
    act(edit state, edit model, edit tx, action)
    for id in state.sweeps.all().keys() { state.sweeps.remove(id) }
  }

  set_zones(edit state, edit tx, model.zones else return)
  settle(edit state)
  compare_tides(state, model)
}
