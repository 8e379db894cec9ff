// A plain model of the rules in README.md and NOTES.md. It has no indexes, no tree and no
// background work, and calls none of the code that it checks.
import uuid { Uuid }
import ../cell { Cell }
import ../selection { Group }
import ../sounding { Flag, Verdict }
import ./world { Action, Pick, Ping, Station, World, Zones }

// `sounded` is the depth below the waterline, and `station` is the one that its tide is from.
pub data Row {
  id: Uuid,
  ping: Ping,
  sounded: Int,
  station: Station? = none,
  tide: Int? = none,
  single_verdict: Verdict? = none,
  verdict: Verdict? = none,
}

pub data Bulk { id: Text, verdict: Verdict, taken: List<Uuid> }

pub fn Row.depth(self) -> Int? {
  if @verdict == :reject { none } else { @sounded - try @tide }
}

pub data Model {
  world: World,
  rows: List<Row> = [],
  levels: Map<(Station, Int), Int> = Map(),  // by microseconds from the start
  zones: Zones? = none,
  bulks: List<Bulk> = [],  // An undo forgets one, as if it had never been made.
}

pub fn Model.station_for(self, ping: Ping) -> Station? {
  zones = try @zones
  if ping.y >= zones.top { return none }
  if ping.x < zones.border { Station.left } else { Station.right }
}

pub fn Model.tide_for(self, ping: Ping) -> Int? { @tide_from(try @station_for(ping), ping) }

// The times of the station's nearest levels on each side, if they're at most an hour apart.
fn Model.readings_around(self, station: Station, ping: Ping) -> (Int, Int)? {
  taken = @world.pace.times[ping.tick].micros()
  times = @levels.keys().filter(key => key.0 == station).map(key => key.1)
  before = try times.filter(time => time <= taken).max()
  after = try times.filter(time => time >= taken).min()
  if after - before > 3_600_000_000 { none } else { (before, after) }
}

pub fn Model.tide_from(self, station: Station, ping: Ping) -> Int? {
  taken = @world.pace.times[ping.tick].micros()
  (before, after) = try @readings_around(station, ping)
  (first, second) = (try @levels.get((station, before)), try @levels.get((station, after)))
  if before == after { return first }
  (first * (after - taken) + second * (taken - before)).ceil_div(after - before)
}

// A sounding keeps its station until one whose zone holds it has a tide for it.
fn Model.correct(edit self) {
  for i in 0..@rows.size {
    ping = @rows[i].ping
    if @tide_for(ping) is not none { @rows[i].station = @station_for(ping) }
    if @rows[i].station is some(station) { @rows[i].tide = @tide_from(station, ping) }
  }
}

// Whether the tide that the station has for a ping is drawn from a level that's new or revised.
pub fn Model.rests_on_new_level(self, station: Station, ping: Ping, was: Model) -> Bool {
  (before, after) = @readings_around(station, ping) else return false
  [before, after].any(time => @levels.get((station, time)) != was.levels.get((station, time)))
}

pub fn Model.is_out_of_zone(self, row: Row) -> Bool {
  row.verdict != :reject and row.station is not none and row.station != @station_for(row.ping)
}

// A sounding is flagged when more than half of its neighbors are much deeper, or much shallower.
pub fn Model.flag(self, row: Row) -> Flag? {
  depth = try row.depth()
  if row.verdict is not none { return none }
  others = @rows
    .filter(
      it => it.id != row.id
        and (it.ping.x - row.ping.x).abs() <= 1
        and (it.ping.y - row.ping.y).abs() <= 1
    )
    .filter_map(it => it.depth())
  if others.count(other => other - depth > 500 + other.abs() / 50) * 2 > others.size {
    return :shallow
  }

  if others.count(other => depth - other > 500 + other.abs() / 50) * 2 > others.size {
    return :deep
  }

  none
}

fn Model.is_in(self, row: Row, group: Group) -> Bool {
  match group {
    :pending => row.verdict != :reject and row.tide is none
    :flagged => @flag(row) is not none
    :resurvey => row.verdict == :resurvey
    :rejected => row.verdict == :reject
    :out_of_zone => @is_out_of_zone(row)
    :ruled_singly => row.single_verdict is not none
  }
}

pub fn Model.matching(self, pick: Pick) -> List<Row> {
  @rows.filter(row => {
    if pick.group is some(group) and not @is_in(row, group) { return false }
    if not (pick.since else 0) <= row.ping.tick < (pick.before else 6) { return false }
    (side, zones) = pick.area else return true
    row.ping.y < zones.top and (row.ping.x < zones.border) == (side == :left)
  })
}

pub fn Model.taken(self, pick: Pick) -> List<Row> {
  @matching(pick).filter(row => row.single_verdict is none)
}

fn Model.give_verdicts(edit self) {
  for i in 0..@rows.size {
    in_bulk = @bulks.last_where(it => it.taken.has(@rows[i].id))?.verdict
    @rows[i].verdict = @rows[i].single_verdict else in_bulk
  }
}

pub fn Model.rule_in_bulk(edit self, id: Str, pick: Pick, verdict: Verdict) {
  @bulks.push(Bulk { id, verdict, taken: @taken(pick).map(row => row.id) })
  @give_verdicts()
}

// `ids` are those that an action's soundings were given, and `bulk_id` is its bulk ruling's.
pub fn Model.follow(edit self, action: Action, ids: [Uuid], bulk_id: Text?) {
  World { pace, sea, .. } = @world
  match action {
    :sound(pings) => for i, ping in pings {
      if @rows.any(row => row.ping == ping) { continue }
      @rows.push(Row { id: ids[i], ping, sounded: sea.depths[ping.depth] + sea.sensor })
    }
    :levels(station, sent) => for (tick, choice) in sent {
      @levels[(station, pace.times[tick].micros())] = sea.levels[choice]
    }
    :rule(which, verdict) => if not @rows.is_empty() {
      @rows[which % @rows.size].single_verdict = verdict
    }
    :bulk(pick, verdict) => {
      expect (bulk_id is none) == @taken(pick).is_empty()
      if bulk_id is some(id) { @rule_in_bulk(id, pick, verdict) }
    }
    :undo(which) => if not @bulks.is_empty() { _ = @bulks.remove(which % @bulks.size) }
    :zones(zones) => @zones = zones
    :work => {}
  }

  @give_verdicts()
  @correct()
}

pub fn Model.chosen(self, which: u8) -> Uuid? {
  if @rows.is_empty() { none } else { @rows[which % @rows.size].id }
}

pub fn Model.chosen_bulk(self, which: u8) -> Text? {
  if @bulks.is_empty() { none } else { @bulks[which % @bulks.size].id }
}

// The least of some depths, and the rows that have it, any of which may be the one that's shown.
pub data Least { depth: Int?, ids: List<Uuid> }

fn least_of(rows: [Row], depth_of: fn(Row) -> Int?) -> Least {
  depth = rows.filter_map(depth_of).min()
  tied = rows.filter(row => depth is not none and depth_of(row) == depth)
  Least { depth, ids: tied.map(row => row.id) }
}

pub fn Least.may_show(self, id: Uuid?) -> Bool {
  if id is some(shown) { @ids.has(shown) } else { @ids.is_empty() }
}

// What a cell should show, at any zoom.
pub data CellFacts {
  shallowest: Least,
  soundings: Int,
  pending: Int,
  flagged: Int,
  rejected: Int,
  to_resurvey: Int,
  finest_cells: Int,
  covered_cells: Int,
  sounded_cells: Int,
}

pub fn Model.cell(self, cell: Cell) -> CellFacts {
  inside = @rows.filter(row => @world.place.cell(row.ping.x, row.ping.y, cell.zoom) == cell)
  in_grid = inside.filter(row => row.depth() is not none)
  kept = inside.filter(row => row.verdict != :reject)
  CellFacts {
    shallowest: least_of(inside, row => row.depth()),
    soundings: in_grid.size,
    pending: kept.size - in_grid.size,
    flagged: inside.count(row => @flag(row) is not none),
    rejected: inside.size - kept.size,
    to_resurvey: inside.count(row => row.verdict == :resurvey),
    finest_cells: 1 << (2 * (22 - cell.zoom)),
    covered_cells: cells_with(in_grid).size,
    sounded_cells: cells_with(kept).size,
  }
}

fn cells_with(rows: [Row]) -> Set<(Int, Int)> {
  Set.of(rows.map(row => (Int(row.ping.x), Int(row.ping.y))))
}

// With a `min_coverage` of a half.
pub fn CellFacts.needs_survey(self) -> List<Text> {
  var reasons = List<Text>()
  if @soundings + @pending == 0 { reasons.push("unsurveyed") }
  if 0 < @sounded_cells * 2 < @finest_cells { reasons.push("gaps") }
  if @to_resurvey > 0 { reasons.push("ordered") }
  reasons
}

pub type UnitLength = Decimal(4)

pub table ChartUnit | in_meters: UnitLength {
  decimeters        | 0.1
  meters            | 1
  feet              | 0.3048
}

// The bottom is no shallower than the figure, and less than one unit deeper.
pub fn CellFacts.has_figure(self, figure: Int?, unit: ChartUnit) -> Bool {
  match (figure, @shallowest.depth) {
    (some(whole), some(depth)) =>
      0 <= depth * 10 - whole * unit.in_meters.units < unit.in_meters.units
    (none, none) => true
    else => false
  }
}

// A preview shows the shallowest of its rows that's in the grid, and of those that are pending.
pub data ShoalFacts { in_grid: Least, pending: Least }

fn Model.shoals_among(self, rows: [Row]) -> ShoalFacts {
  ShoalFacts {
    in_grid: least_of(rows, row => row.depth()),
    pending: least_of(rows.filter(row => @is_in(row, :pending)), row => row.sounded),
  }
}

pub data PreviewFacts {
  soundings: Int,
  spared: Int,
  pending: Int,
  restored: Int,
  lifted_orders: Int,
  shoals: ShoalFacts,
  emptied_cells: Int,
}

// It makes the ruling on a copy, and sees what has changed.
pub fn Model.preview(self, pick: Pick, verdict: Verdict) -> PreviewFacts {
  var ruled = copy self
  ruled.rule_in_bulk("previewed", pick, verdict)
  taken = @taken(pick)
  PreviewFacts {
    soundings: taken.size,
    spared: @matching(pick).size - taken.size,
    pending: taken.count(row => @is_in(row, :pending)),
    restored: @only_with(:reject, ruled).size,
    lifted_orders: @only_with(:resurvey, ruled).size,
    shoals: @shoals_among(taken),
    emptied_cells: @cells_with_depths().difference(ruled.cells_with_depths()).size,
  }
}

pub data UndoFacts { rejected: Int, restored: Int, shoals: ShoalFacts }

pub fn Model.preview_undo(self, which: u8) -> UndoFacts {
  var undone = copy self
  undone.follow(:undo(which), [], none)
  rejected = undone.only_with(:reject, self)
  UndoFacts {
    rejected: rejected.size,
    restored: @only_with(:reject, undone).size,
    shoals: @shoals_among(@rows.filter(row => rejected.has(row.id))),
  }
}

fn Model.cells_with_depths(self) -> Set<(Int, Int)> {
  cells_with(@rows.filter(row => row.depth() is not none))
}

// The ids of the rows that have the verdict in this model, and not in the other.
fn Model.only_with(self, verdict: Verdict, other: Model) -> List<Uuid> {
  @rows
    .filter(row => row.verdict == verdict)
    .map(row => row.id)
    .filter(id => other.rows.any(it => it.id == id and it.verdict != verdict))
}

// Returns the code that a bulk ruling is refused with, or "", if it was previewed in `previewed`.
pub fn Model.refusal(self, pick: Pick, previewed: Model) -> Str {
  if @seen(pick) != previewed.seen(pick) { return "selection_changed" }
  if @taken(pick).is_empty() { "nothing_selected" } else { "" }
}

// What a hydrographer rules on: each sounding that's taken, with its depth and its verdict.
fn Model.seen(self, pick: Pick) -> List<(Uuid, Int?, Verdict?)> {
  @taken(pick).map(row => (row.id, row.tide.map(tide => row.sounded - tide), row.verdict))
}
