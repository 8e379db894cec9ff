// Runs generated actions on the survey and on a plain model of the rules, and compares every
// sounding and every cell. The model has no indexes, no tree and no background work.
import json { Json }
import uuid { Uuid }
import server/saved_state
import server/scenarios { Reply, TestClient, power_loss, start, wait }
import ./bulk
import ./bulk_scope { max_soundings }
import ./cell { Cell, Zoom }
import ./geo { Area, Degrees, Position }
import ./previews
import ./scenes { new_client, with_server }
import ./selection { Group, Selection }
import ./sounding { Flag, Measurement, Sounding, Verdict }
import ./state { Ruling, State, Undo }
import ./survey/flags
import ./survey/record
import ./survey/sweep { continue_sweep, reached }
import ./survey/tides
import ./survey/uploads
import ./tide { Level, Meters }

// A world is small, so that actions meet. It has 4 by 4 finest cells, six times, four depths and
// four levels. Which ones those are is generated.
data World { place: Place, age: Age, pace: Pace, sea: Sea }

const across = 1 << 22

// The finest cell at the offset (0, 0). The largest cells meet at the first two.
table Place  | x: Int     | y: Int {
  equator    | across / 2 | across / 2
  date_line  | 0          | across / 4
  bay        | 2_044_723  | 3_273_887
  north_pole | 1          | across - 2
  south_pole | across - 1 | 2
}

// How long before now the survey began.
type Age = Duration where it >= 0s

const forty_years = Duration.from_seconds(40 * 365 * 86_400)

table Pace   | times: [Duration; 6] {
  steady     | [0m, 20m, 40m, 60m, 80m, 100m]
  borderline | [0m, 1us, 1h, 1h + 1us, 2h, 2h + 1us]
  resumed    | [0m, 7m, 1h, forty_years, forty_years + 53m, forty_years + 1h]
}

// In millimeters. Some depths are about as far apart as it takes to flag them, and the last two
// seas reach the least and the greatest depth that there can be.
table Sea | depths: [Int; 4]                                 | sensor: Int | levels: [Int; 4] {
  coastal | [4_000, 9_400, 10_000, 10_700]                   | 250         | [0, 100, 1_000, -333]
  shore   | [0, 500, 511, 1_020]                             | 250         | [750, 760, 1_270, 0]
  drying  | [0, 2_451, 2_500, 9_000]                         | 0           | [100_000, 99_999, 2_500, -333]
  ocean   | [10_000_000, 10_440_501, 10_449_490, 12_000_000] | 12_000_000  | [0, -100_000, 1, -333]
}

type Offset = Int where -2 <= it < 2
type Tick = Int where 0 <= it < 6
type Choice = Int where 0 <= it < 4
type Station = left | right

// The two zones meet at the offset `border`, and the rows from `top` on are in neither.
type Line = Int where -1 <= it <= 1
data Zones { border: Line = 0, top: Line = 1 }

data Ping { x: Offset, y: Offset, tick: Tick, depth: Choice }

// A selection. Its area is one that a station's zone could be, and without a group or an area it
// names the boat.
data Pick { group: Group?, since: Tick?, before: Tick?, area: (Station, Zones)? }
  where (since else -1) < (before else 6)

const everything = Pick { group: none, since: none, before: none, area: none }

// The other groups depend on how far the background work has got, which the model doesn't know.
type SteadyPick = Pick
  where it.group is none | some(:rejected) | some(:resurvey) | some(:ruled_singly)

type Action =
  | sound(List<Ping>)
  | levels(Station, List<(Tick, Choice)>)
  | rule(u8, Verdict)
  | bulk(SteadyPick, Verdict)
  | undo(u8)
  | zones(Zones)
  | work

type Actions = List<Action> where it.size <= 30

// `sounded` is the depth below the waterline, and `station` is the one that its tide is from.
data Row {
  id: Uuid,
  ping: Ping,
  sounded: Int,
  station: Station? = none,
  tide: Int? = none,
  single_verdict: Verdict? = none,
  verdict: Verdict? = none,
}

data Bulk { id: Text, verdict: Verdict, taken: List<Uuid> }

fn Row.depth(self) -> Int? {
  if @verdict == :reject { none } else { @sounded - try @tide }
}

data Model {
  world: World,
  rows: List<Row> = [],
  levels: Map<(Station, Int), Int> = Map(),  // by microseconds from the start
  zones: Zones? = none,
  bulks: List<Bulk> = [],  // An undo forgets one, as if it had never been made.
}

fn Model.station_for(self, ping: Ping) -> Station? {
  zones = try @zones
  if ping.y >= zones.top { return none }
  if ping.x < zones.border { Station.left } else { Station.right }
}

fn Model.tide_for(self, ping: Ping) -> Int? { @tide_from(try @station_for(ping), ping) }

fn Model.tide_from(self, station: Station, ping: Ping) -> Int? {
  taken = @world.pace.times[ping.tick].micros()
  times = @levels.keys().filter(key => key.0 == station).map(key => key.1)
  before = try times.filter(time => time <= taken).max()
  after = try times.filter(time => time >= taken).min()
  (first, second) = (try @levels.get((station, before)), try @levels.get((station, after)))
  if before == after { return first }
  if after - before > 3_600_000_000 { return none }
  (first * (after - taken) + second * (taken - before)).ceil_div(after - before)
}

// A sounding keeps its station until one whose zone holds it has a tide for it.
fn Model.correct(edit self) {
  for i in 0..@rows.size {
    ping = @rows[i].ping
    if @tide_for(ping) is not none { @rows[i].station = @station_for(ping) }
    if @rows[i].station is some(station) { @rows[i].tide = @tide_from(station, ping) }
  }
}

fn Model.is_out_of_zone(self, row: Row) -> Bool {
  row.verdict != :reject and row.station is not none and row.station != @station_for(row.ping)
}

fn Model.is_in(self, row: Row, group: Group) -> Bool {
  match group {
    :pending => row.verdict != :reject and row.tide is none
    :flagged => @flag(row) is not none
    :resurvey => row.verdict == :resurvey
    :rejected => row.verdict == :reject
    :out_of_zone => @is_out_of_zone(row)
    :ruled_singly => row.single_verdict is not none
  }
}

fn Model.matching(self, pick: Pick) -> List<Row> {
  @rows.filter(row => {
    if pick.group is some(group) and not @is_in(row, group) { return false }
    if not (pick.since else 0) <= row.ping.tick < (pick.before else 6) { return false }
    (side, zones) = pick.area else return true
    row.ping.y < zones.top and (row.ping.x < zones.border) == (side == :left)
  })
}

fn Model.taken(self, pick: Pick) -> List<Row> {
  @matching(pick).filter(row => row.single_verdict is none)
}

fn Model.give_verdicts(edit self) {
  for i in 0..@rows.size {
    in_bulk = @bulks.last_where(it => it.taken.has(@rows[i].id))?.verdict
    @rows[i].verdict = @rows[i].single_verdict else in_bulk
  }
}

// `ids` are those that an action's soundings were given, and `bulk_id` is its bulk ruling's.
fn Model.follow(edit self, action: Action, ids: [Uuid], bulk_id: Text?) {
  World { pace, sea, .. } = @world
  match action {
    :sound(pings) => for i, ping in pings {
      if @rows.any(row => row.ping == ping) { continue }
      @rows.push(Row { id: ids[i], ping, sounded: sea.depths[ping.depth] + sea.sensor })
    }
    :levels(station, sent) => for (tick, choice) in sent {
      @levels[(station, pace.times[tick].micros())] = sea.levels[choice]
    }
    :rule(which, verdict) => if not @rows.is_empty() {
      @rows[which % @rows.size].single_verdict = verdict
    }
    :bulk(pick, verdict) => {
      taken = @taken(pick).map(row => row.id)
      expect (bulk_id is none) == taken.is_empty()
      if bulk_id is some(id) { @bulks.push(Bulk { id, verdict, taken }) }
    }
    :undo(which) => if not @bulks.is_empty() { _ = @bulks.remove(which % @bulks.size) }
    :zones(zones) => @zones = zones
    :work => {}
  }

  @give_verdicts()
  @correct()
}

fn Model.chosen(self, which: u8) -> Uuid? {
  if @rows.is_empty() { none } else { @rows[which % @rows.size].id }
}

fn Model.chosen_bulk(self, which: u8) -> Text? {
  if @bulks.is_empty() { none } else { @bulks[which % @bulks.size].id }
}

// A sounding is flagged when more than half of its neighbors are much deeper, or much shallower.
fn Model.flag(self, row: Row) -> Flag? {
  depth = try row.depth()
  if row.verdict is not none { return none }
  others = @rows
    .filter(
      it => it.id != row.id
        and (it.ping.x - row.ping.x).abs() <= 1
        and (it.ping.y - row.ping.y).abs() <= 1
    )
    .filter_map(it => it.depth())
  if others.count(other => other - depth > 500 + other.abs() / 50) * 2 > others.size {
    return :shallow
  }

  if others.count(other => depth - other > 500 + other.abs() / 50) * 2 > others.size {
    return :deep
  }

  none
}

const now = Moment.from_seconds(1_800_000_000)

fn Place.column(self, x: Int) -> Int { (@x + x).floor_mod(across) }
fn Place.row(self, y: Int) -> Int { @y + y }

// These are the first position in the cell at an offset.
fn Place.longitude(self, x: Int) -> Degrees {
  Degrees.units((@column(x) * 360_000_000_000).ceil_div(across)) - 180
}

fn Place.latitude(self, y: Int) -> Degrees {
  Degrees.units((@row(y) * 180_000_000_000).ceil_div(across)) - 90
}

// From the offset `west` up to `east`, and from the world's first row up to `top`.
fn Place.area(self, west: Int, east: Int, top: Int) -> Area {
  Area {
    south: @latitude(-2),
    west: @longitude(west),
    north: @latitude(top),
    east: if @column(east) == 0 { 180 } else { @longitude(east) },
  }
}

fn Place.zones(self, zones: Zones) -> [(Station, Area); 2] {
  [(:left, @area(-2, zones.border, zones.top)), (:right, @area(zones.border, 2, zones.top))]
}

fn World.time(self, tick: Tick) -> Moment {
  began = now - @pace.times[5] - @age
  began + @pace.times[tick]
}

fn World.measurement(self, ping: Ping) -> Measurement {
  Measurement {
    boat: "petrel",
    time: @time(ping.tick),
    position: Position { latitude: @place.latitude(ping.y), longitude: @place.longitude(ping.x) },
    depth: Meters.units(@sea.depths[ping.depth]),
    sensor_depth: Meters.units(@sea.sensor),
  }
}

fn World.reading(self, tick: Tick, choice: Choice) -> (Moment, Level) {
  (@time(tick), Meters.units(@sea.levels[choice]))
}

fn World.selection(self, pick: Pick) -> Selection {
  area = pick.area.map(((side, zones)) => @place.zones(zones)[if side == :left { 0 } else { 1 }].1)
  Selection {
    group: pick.group,
    boat: if pick.group is none and area is none { "petrel" } else { none },
    since: pick.since.map(tick => @time(tick)),
    before: pick.before.map(tick => @time(tick)),
    south: area?.south,
    west: area?.west,
    north: area?.north,
    east: area?.east,
  }
}

fn preview(state: State, verdict: Verdict, select: Selection) -> previews.Preview {
  previews.preview(state, verdict, select, max_soundings) catch e { panic("{e}") }
}

// Returns the ruling's id, or none if it takes no sounding.
fn rule_in_bulk(edit state: State, verdict: Verdict, select: Selection) -> Text? {
  fingerprint = preview(state, verdict, select).fingerprint
  order = bulk.Order { verdict, select, fingerprint, reason: "a bad log" }
  id = "{state.bulk_rulings.size()}"
  _ = bulk.rule(edit state, id, order, "hana", now, max_soundings) catch _ { return none }
  id
}

fn set_zones(edit state: State, edit tx: saved_state.Tx, place: Place, zones: Zones) {
  for (station, zone) in place.zones(zones) {
    tides.set_zone(edit state, edit tx, station.name, zone)
  }
}

// Takes one step of each kind of background work, with a small limit so that work is left over.
fn work(edit state: State) {
  if state.sweeps.all().keys().last() is some(id) { continue_sweep(edit state, id, now, 2) }

  if state.to_review.all().keys().last() is some(cell) {
    flags.review_from(edit state, cell, now, 2)
  }
}

fn settle(edit state: State) {
  while not state.is_settled() { work(edit state) }
}

fn act(edit state: State, edit model: Model, edit tx: saved_state.Tx, action: Action) {
  world = model.world
  var ids = List<Uuid>(), bulk_id: Text? = none
  match action {
    :sound(pings) => ids = uploads.add(edit state, pings.map(ping => world.measurement(ping)), now)
    :levels(station, sent) => {
      readings = sent.map(((tick, choice)) => world.reading(tick, choice))
      tides.set_levels(edit state, edit tx, station.name, readings)
    }
    :rule(which, verdict) => if model.chosen(which) is some(id) {
      _ = record.rule(edit state, id, Ruling {
        verdict,
        reason: "",
        hydrographer: "hana",
        time: now,
      })
    }
    :bulk(pick, verdict) => bulk_id = rule_in_bulk(edit state, verdict, world.selection(pick))
    :undo(which) => if model.chosen_bulk(which) is some(id) {
      undone = Undo { hydrographer: "hana", time: now, reason: "a good log" }
      _ = bulk.undo(edit state, id, undone) catch e { panic("{e}") }
    }
    :zones(zones) => set_zones(edit state, edit tx, world.place, zones)
    :work => work(edit state)
  }

  model.follow(action, ids, bulk_id)
}

fn station_of(sounding: Sounding) -> Station? { Station.from_name((try sounding.tide).station) }

fn compare(state: State, model: Model) {
  expect state.soundings.size() == model.rows.size
  for row in model.rows {
    expect state.soundings.get(row.id) is some(found)
      and found.grid_depth()?.units == row.depth()
      and found.tide?.level.units == row.tide
      and station_of(found) == row.station
      and found.flag == model.flag(row)
      and found.verdict == row.verdict
  }

  for zoom in [22, 21, 20, 11, 1, 0] {
    for cell in model.world.place.cells(zoom) {
      compare_cell(state, model, cell, model.rows_in(cell))
    }
  }
}

fn Place.cell(self, x: Int, y: Int, zoom: Zoom) -> Cell {
  Cell { zoom, x: @column(x) >> (22 - zoom), y: @row(y) >> (22 - zoom) }
}

// The cells that the world touches, in rows from the south-west.
fn Place.cells(self, zoom: Zoom) -> List<Cell> {
  Set.of(List.filled_by(16, i => @cell(i % 4 - 2, i / 4 - 2, zoom))).keys()
}

fn Model.rows_in(self, cell: Cell) -> List<Row> {
  @rows.filter(row => @world.place.cell(row.ping.x, row.ping.y, cell.zoom) == cell)
}

fn compare_cell(state: State, model: Model, cell: Cell, inside: [Row]) {
  found = state.quadtree.summary(cell)
  in_grid = inside.filter(row => row.depth() is not none)
  kept = inside.filter(row => row.verdict != :reject)
  expect found.shallowest?.depth.units == inside.filter_map(row => row.depth()).min()
  if found.shallowest is some(least) {
    expect inside.any(row => row.id == least.sounding and row.depth() == least.depth.units)
  }

  expect found.soundings == in_grid.size and found.pending == kept.size - in_grid.size
  expect found.rejected == inside.size - kept.size
  expect found.flagged == inside.count(row => model.flag(row) is not none)
  expect found.to_resurvey == inside.count(row => row.verdict == :resurvey)
  expect found.covered_cells == cells_with(in_grid)
  expect found.sounded_cells == cells_with(kept)
}

fn cells_with(rows: [Row]) -> Int { Set.of(rows.map(row => (row.ping.x, row.ping.y))).size }

// What's there before the generated actions begin.
data Outset { world: World, has_zones: Bool, has_tides: Bool }

fn Outset.actions(self) -> List<Action> {
  var actions = List<Action>()
  if @has_zones { actions.push(:zones(Zones {})) }
  if @has_tides { actions.push(:levels(:right, [(0, 0), (3, 0), (5, 0)])) }
  actions
}

fn begin(outset: Outset, edit tx: saved_state.Tx) -> (State, Model) {
  var state = State {}, model = Model { world: outset.world }
  for action in outset.actions() { act(edit state, edit model, edit tx, action) }
  (state, model)
}

fn settled_after(outset: Outset, actions: [Action]) -> (State, Model) {
  var tx = saved_state.fake_tx("", now)
  var (state, model) = begin(outset, edit tx)
  for action in actions {
    // The tide that a sounding keeps depends on the work that was done by then.
    if action is :zones(_) { settle(edit state) }
    act(edit state, edit model, edit tx, action)
  }

  settle(edit state)
  (state, model)
}

test "the survey agrees with a plain model" (outset: Outset, actions: Actions) {
  (state, model) = settled_after(outset, actions)
  compare(state, model)
}

test "a preview says what its ruling does, and an undo puts everything back" (
  outset: Outset,
  actions: Actions,
  pick: Pick,
  verdict: Verdict,
) {
  var (state, model) = settled_after(outset, actions)
  select = model.world.selection(pick)
  (matching, taken) = (model.matching(pick), model.taken(pick))
  listed = select.page(state, "", 1_000_000).items.map(((id, _)) => id)
  expect listed.sorted() == matching.map(row => row.id).sorted()

  shown = preview(state, verdict, select)
  expect shown.soundings == taken.size and shown.spared == matching.size - taken.size
  expect shown.pending == taken.count(row => model.is_in(row, :pending))
  compare_shoals(shown.shoals, model, taken)

  before = copy model
  id = rule_in_bulk(edit state, verdict, select) else return
  model.bulks.push(Bulk { id, verdict, taken: taken.map(row => row.id) })
  model.give_verdicts()
  settle(edit state)
  compare(state, model)
  expect shown.emptied_cells
    == before.cells_with_depths().difference(model.cells_with_depths()).size
  expect shown.restored == before.only_with(:reject, model).size
  expect shown.lifted_orders == before.only_with(:resurvey, model).size

  _ = bulk.undo(edit state, id, Undo { hydrographer: "hugo", time: now, reason: "a good log" })
  settle(edit state)
  compare(state, before)
}

// A preview shows the shallowest of these rows that's in the grid, and of those that are pending.
fn compare_shoals(shown: previews.Shoals, model: Model, rows: [Row]) {
  expect shown.in_grid?.1.grid_depth()?.units == rows.filter_map(row => row.depth()).min()
  if shown.in_grid is some((id, _)) { expect rows.any(row => row.id == id) }

  pending = rows.filter(row => model.is_in(row, :pending))
  expect (shown.pending is none) == pending.is_empty()
  expect pending.first_where(row => row.id == shown.pending?.0)?.sounded
    == pending.map(row => row.sounded).min()
}

// The ids of the rows that have the verdict in this model, and not in the other.
fn Model.only_with(self, verdict: Verdict, other: Model) -> List<Uuid> {
  @rows
    .filter(row => row.verdict == verdict)
    .map(row => row.id)
    .filter(id => other.rows.any(it => it.id == id and it.verdict != verdict))
}

test "each undo's preview says what that undo does" (
  outset: Outset,
  actions: Actions,
  verdicts: [Verdict; 2],
  pick: SteadyPick,
  last: Action,
) {
  // An undo can only reject soundings where rulings overlap.
  overlapping: List<Action> = [:bulk(everything, verdicts[0]), :bulk(pick, verdicts[1]), last]
  (state, model) = settled_after(outset, actions + overlapping)
  for which, made in model.bulks {
    var undone = copy model
    undone.follow(:undo(u8(which)), [], none)
    rejected = undone.only_with(:reject, model)

    shown = previews.preview_undo(state, made.id)
    expect shown.rejected == rejected.size
    expect shown.restored == model.only_with(:reject, undone).size
    compare_shoals(shown.shoals, model, model.rows.filter(row => rejected.has(row.id)))
  }
}

// What a hydrographer rules on: each sounding that's taken, with its depth and its verdict.
fn Model.seen(self, pick: Pick) -> List<(Uuid, Int?, Verdict?)> {
  @taken(pick).map(row => (row.id, row.tide.map(tide => row.sounded - tide), row.verdict))
}

test "whatever comes after a preview, its ruling goes ahead just if it's on what was seen" (
  outset: Outset,
  actions: Actions,
  pick: Pick,
  verdict: Verdict,
) {
  var tx = saved_state.fake_tx("", now)
  var (state, model) = begin(outset, edit tx)
  for action in actions {
    orders = [pick, everything].map(it => {
      select = outset.world.selection(it)
      fingerprint = preview(state, verdict, select).fingerprint
      (it, model.seen(it), bulk.Order { verdict, select, fingerprint, reason: "a bad log" })
    })

    act(edit state, edit model, edit tx, action)
    settle(edit state)
    for (picked, seen, order) in orders {
      right = if model.seen(picked) != seen {
        "selection_changed"
      } else if seen.is_empty() {
        "nothing_selected"
      } else {
        ""
      }

      expect refusal_of(copy state, order) == right
    }
  }
}

// Returns the code that the order would be refused with, or "".
fn refusal_of(take state: State, order: bulk.Order) -> Text {
  _ = bulk.rule(edit state, "new", order, "hana", now, max_soundings) catch e { return "{e.code}" }

  ""
}

fn Model.cells_with_depths(self) -> Set<(Int, Int)> {
  Set.of(
    @rows.filter(row => row.depth() is not none).map(row => (Int(row.ping.x), Int(row.ping.y)))
  )
}

// A sounding that its station's levels cover has that tide, and one that was never covered has
// none. Whichever station a tide is from, it's what that station's levels now give, and it's listed
// if that station's zone doesn't hold it.
fn compare_tides(state: State, model: Model) {
  listed = state.soundings.all_by(it => it.by_concern).under("out_of_zone").keys()
  for row in model.rows {
    found = state.soundings.get(row.id) else panic("no sounding is lost")
    if model.tide_for(row.ping) is some(level) {
      expect found.tide is some(used)
        and used.level.units == level
        and Station.from_name(used.station) == model.station_for(row.ping)
    }

    if row.tide is none { expect found.tide is none }
    if station_of(found) is some(station) {
      expect found.tide?.level.units == model.tide_from(station, row.ping)
    }

    expect listed.has(row.id) == model.is_out_of_zone(Row { ..row, station: station_of(found) })
  }
}

test "soundings of any age get their tides, though zones change while work is waiting" (
  outset: Outset,
  actions: Actions,
) {
  var tx = saved_state.fake_tx("", now)
  var (state, model) = begin(outset, edit tx)
  for action in actions { act(edit state, edit model, edit tx, action) }

  settle(edit state)
  compare_tides(state, model)
}

test "setting the zones again, unchanged, corrects whatever earlier sweeps missed" (
  outset: Outset,
  actions: Actions,
) {
  var tx = saved_state.fake_tx("", now)
  var (state, model) = begin(outset, edit tx)
  for action in actions {
    act(edit state, edit model, edit tx, action)
    for id in state.sweeps.all().keys() { state.sweeps.remove(id) }
  }

  set_zones(edit state, edit tx, outset.world.place, model.zones else return)
  settle(edit state)
  compare_tides(state, model)
}

test "the repair corrects whatever earlier sweeps missed, though requests come meanwhile" (
  outset: Outset,
  actions: Actions,
  since_upgrade: Choice,
) {
  var tx = saved_state.fake_tx("", now)
  var (state, model) = begin(outset, edit tx)
  later = actions.last_items(since_upgrade)
  for action in actions[..actions.size - later.size] {
    // The earlier version loses any work that the next request finds waiting.
    if action is not :work {
      for id in state.sweeps.all().keys() { state.sweeps.remove(id) }
    }

    act(edit state, edit model, edit tx, action)
  }

  tides.start_repair(edit state, edit tx)
  for action in later { act(edit state, edit model, edit tx, action) }

  settle(edit state)
  compare_tides(state, model)
}

// The soundings that the sweeps have still to go through, once for each sweep, with its station.
fn waiting(state: State) -> List<(Text, Uuid)> {
  state.sweeps.all().values().flat_map(sweep => {
    reached(state.soundings, sweep).map(((id, _)) => (sweep.zone, id))
  })
}

// Whether the tide that `sender` has for the sounding is drawn from a level that's new or revised.
fn rests_on_new_level(sounding: Sounding, sender: Str, before: State, after: State) -> Bool {
  times = after.levels.all().under(sender).keys().map(key => key.1)
  earlier = times.filter(time => time <= sounding.measured.time).max() else return false
  later = times.filter(time => time >= sounding.measured.time).min() else return false
  later - earlier <= 1h and [earlier, later].any(time => {
    before.levels.get((sender, time)) != after.levels.get((sender, time))
  })
}

test "no sounding waits twice for one station, or for levels that can't change its tide" (
  outset: Outset,
  actions: Actions,
) {
  var tx = saved_state.fake_tx("", now)
  var (state, model) = begin(outset, edit tx)
  for action in actions {
    before = copy state
    act(edit state, edit model, edit tx, action)

    (was_waiting, is_waiting) = (waiting(before), waiting(state))
    expect Set.of(is_waiting).size == is_waiting.size
    for (station, id) in is_waiting {
      found = state.soundings.get(id) else panic("no sounding is lost")
      expect station == found.zone or station == found.tide?.station
      if action is :levels(_, _) and not was_waiting.has((station, id)) {
        expect rests_on_new_level(found, station, before, state)
      }
    }
  }
}

// What a station posts over and over, with other levels each time.
type Reports = List<(Station, List<Tick>)> where 1 <= it.size <= 3

test "whatever the stations go on posting, every sounding that waits gets its turn" (
  outset: Outset,
  actions: Actions,
  reports: Reports,
) {
  var tx = saved_state.fake_tx("", now)
  var (state, model) = begin(outset, edit tx)
  for action in actions { act(edit state, edit model, edit tx, action) }

  // At worst, each of these sweeps in turn has to go through all the soundings.
  var unreached = Set.of(waiting(state))
  for round in 0..state.sweeps.size() * state.soundings.size() {
    if unreached.is_empty() { break }
    for (station, ticks) in reports {
      readings = ticks.map(tick => outset.world.reading(tick, round % 4))
      tides.set_levels(edit state, edit tx, station.name, readings)
    }

    for id in state.sweeps.all().keys() { continue_sweep(edit state, id, now, 1) }

    unreached = unreached.intersection(Set.of(waiting(state)))
  }

  expect unreached.is_empty()
}

// The rest sends the same actions to the whole server, and reads what a chart maker is sent.
data Callers { hydrographer: TestClient, boat: TestClient, left: TestClient, right: TestClient }

data SentSounding is Json { time: Moment, latitude: Degrees, longitude: Degrees, depth: Meters }
data SentSoundings is Json { sensor_depth: Meters, soundings: List<SentSounding> }
data Receipt is Json { ids: List<Uuid> }
data SentLevel is Json { time: Moment, level: Meters }
data SentLevels is Json { levels: List<SentLevel> }
data SentZone is Json { zone: Area }

fn Callers.send(self, edit model: Model, action: Action) {
  world = model.world
  var ids = List<Uuid>(), bulk_id: Text? = none
  match action {
    :sound([]) | :levels(_, []) => {}  // The routes refuse an empty batch.
    :sound(pings) => ids = @post_soundings(world, pings)
    :levels(station, sent) => {
      levels = sent.map(((tick, choice)) => {
        (time, level) = world.reading(tick, choice)
        SentLevel { time, level }
      })

      client = if station == :left { @left } else { @right }
      expect client.post("/water-levels", json.encode(SentLevels { levels })).status() == 204
    }
    :rule(which, verdict) => if model.chosen(which) is some(id) {
      body = json.object().put("verdict", verdict.name).finish()
      expect @hydrographer.post("/soundings/{id}/rulings", body).status() == 200
    }
    :bulk(pick, verdict) => bulk_id = @rule_in_bulk(verdict, world.selection(pick))
    :undo(which) => if model.chosen_bulk(which) is some(id) {
      expect @hydrographer.post("/bulk-rulings/{id}/undo", `{"reason":"a good log"}`).status()
        == 200
    }
    :zones(zones) => @put_zones(model, zones)
    :work => {
      power_loss()  // The work has to go on by itself.
      start([])
    }
  }

  model.follow(action, ids, bulk_id)
}

fn Callers.post_soundings(self, world: World, pings: [Ping]) -> List<Uuid> {
  soundings = pings.map(ping => {
    Measurement { time, position, depth, .. } = world.measurement(ping)
    SentSounding { time, latitude: position.latitude, longitude: position.longitude, depth }
  })

  body = json.encode(SentSoundings { sensor_depth: Meters.units(world.sea.sensor), soundings })
  json.decode<Receipt>(@boat.post("/soundings", body).body).ids
}

fn Callers.preview(self, verdict: Verdict, select: Selection) -> Reply {
  proposal = json.object().put("verdict", verdict).put("select", select).finish()
  @hydrographer.post("/bulk-rulings/preview", proposal)
}

fn Callers.rule_in_bulk(self, verdict: Verdict, select: Selection) -> Text? {
  globe = @hydrographer.get("/grid?zoom=0&south=-90&west=-180&north=90&east=180")
  was_settled = globe.json_at("is_settled") == "true"
  fingerprint = @preview(verdict, select).text_at("fingerprint")
  var order = bulk.Order { verdict, select, fingerprint, reason: "a bad log" }
  var made = @hydrographer.post("/bulk-rulings", json.encode(order))
  if made.status() == 409 {
    // That's right only if a tide came in between. Once the work is done, no other can.
    expect made.text_at("error") == "selection_changed" and not was_settled
    wait(5s)
    order.fingerprint = @preview(verdict, select).text_at("fingerprint")
    expect order.fingerprint != fingerprint
    made = @hydrographer.post("/bulk-rulings", json.encode(order))
  }

  if made.status() == 201 { return made.text_at("id") }
  expect made.text_at("error") == "nothing_selected"
  none
}

fn Callers.put_zones(self, model: Model, zones: Zones) {
  wait(5s)  // The tide that a sounding keeps depends on the work that was done by then.

  // The zone that shrinks goes first, or they'd overlap.
  var drawn = model.world.place.zones(zones)
  if zones.border > (model.zones?.border else 0) { drawn.reverse() }
  for (station, zone) in drawn {
    body = json.encode(SentZone { zone })
    expect @hydrographer.put("/stations/{station.name}", body).status() == 200
  }
}

data ShownCell {
  x: Int,
  y: Int,
  south: F64,
  west: F64,
  least_depth: Meters?,
  chart_depth: Int?,
  shallowest_sounding: Uuid?,
  coverage: F64,
  needs_survey: List<Text>,
  soundings: Int,
  pending: Int,
  flagged: Int,
  rejected: Int,
}

data ShownGrid is Json {
  cell_width: F64,
  cell_height: F64,
  is_settled: Bool,
  cells: List<ShownCell>,
}

type UnitLength = Decimal(4)

table ChartUnit | in_meters: UnitLength {
  decimeters    | 0.1
  meters        | 1
  feet          | 0.3048
}

fn compare_grid(reader: TestClient, model: Model, zoom: Zoom) {
  place = model.world.place
  north = if place == :north_pole { Degrees(90) } else { place.latitude(2) - 0.000000001 }
  east = place.longitude(1) + 0.000000001
  area = "south={place.latitude(-2)}&west={place.longitude(-2)}&north={north}&east={east}"
  path = "/grid?zoom={zoom}&{area}&min_coverage=0.5"
  grid = json.decode<ShownGrid>(reader.get(path).body)

  expect grid.is_settled
  expect grid.cell_width * F64(1 << zoom) == 360.0 and grid.cell_height * F64(1 << zoom) == 180.0
  expect grid.cells.map(shown => Cell { zoom, x: shown.x, y: shown.y }) == place.cells(zoom)
  for shown in grid.cells {
    expect (shown.west + 180.0) / grid.cell_width == F64(shown.x)
    expect (shown.south + 90.0) / grid.cell_height == F64(shown.y)
    compare_shown(shown, model, Cell { zoom, x: shown.x, y: shown.y })
  }

  for unit in ChartUnit.all {
    charted = json.decode<ShownGrid>(reader.get("{path}&chart_unit={unit.name}").body)
    cells = charted.cells.map(shown => ShownCell { ..shown, chart_depth: none })
    expect ShownGrid { ..charted, cells } == grid
    for shown in charted.cells { compare_figure(shown, unit) }
  }
}

// The bottom is no shallower than the figure, and less than one unit deeper.
fn compare_figure(shown: ShownCell, unit: ChartUnit) {
  expect (shown.chart_depth is none) == (shown.least_depth is none)
  if (shown.chart_depth, shown.least_depth) is (some(figure), some(depth)) {
    expect 0 <= depth.units * 10 - figure * unit.in_meters.units < unit.in_meters.units
  }
}

fn compare_shown(shown: ShownCell, model: Model, cell: Cell) {
  inside = model.rows_in(cell)
  in_grid = inside.filter(row => row.depth() is not none)
  kept = inside.filter(row => row.verdict != :reject)
  expect shown.least_depth?.units == in_grid.filter_map(row => row.depth()).min()
  expect in_grid.first_where(row => row.id == shown.shallowest_sounding)?.depth()
    == shown.least_depth?.units
  expect shown.soundings == in_grid.size and shown.pending == kept.size - in_grid.size
  expect shown.rejected == inside.size - kept.size
  expect shown.flagged == inside.count(row => model.flag(row) is not none)

  finest_cells = 1 << (2 * (22 - cell.zoom))
  expect shown.coverage * F64(finest_cells) == F64(cells_with(in_grid))

  var reasons = List<Text>()
  if kept.is_empty() { reasons.push("unsurveyed") }
  if 0 < cells_with(kept) * 2 < finest_cells { reasons.push("gaps") }
  if inside.any(row => row.verdict == :resurvey) { reasons.push("ordered") }
  expect shown.needs_survey == reasons
}

data Listed { id: Uuid }
data ShownList is Json { items: List<Listed> }

fn compare_list(reader: TestClient, group: Str, rows: [Row]) {
  reply = reader.get("/soundings?group={group}&limit=1000")
  expect reply.status() == 200
  listed = json.decode<ShownList>(reply.body).items.map(item => item.id)
  expect listed.sorted() == rows.map(row => row.id).sorted()
}

test "a chart maker is sent the model's grid, whenever the power fails" (
  outset: Outset,
  actions: Actions,
) with scenarios {
  with_server(() => {
    callers = Callers {
      hydrographer: new_client("hydrographer", "hana"),
      boat: new_client("boat", "petrel"),
      left: new_client("station", "left"),
      right: new_client("station", "right"),
    }

    var model = Model { world: outset.world }
    for action in outset.actions() + actions { callers.send(edit model, action) }

    wait(5s)
    chart_maker = new_client("chart_maker", "cato")
    for zoom in [22, 21, 20, 11, 1, 0] { compare_grid(chart_maker, model, zoom) }
    compare_list(chart_maker, "out_of_zone", model.rows.filter(row => model.is_out_of_zone(row)))

    // Every sounding that a bulk ruling would spare can be found.
    taken = model.taken(everything)
    compare_list(chart_maker, "ruled_singly", model.rows.filter(row => not taken.has(row)))
  })
}
