// A plain model of the rules in README.md and NOTES.md. It has no indexes, no tree and no
// background work, and calls none of the code that it checks.
import uuid { Uuid }
import ../cell { Cell }
import ../selection { Group }
import ../sounding { Flag, Verdict }
import ./world { Action, Pick, Ping, Station, World, Zones }

// `sounded` is the depth below the waterline, and `station` is the one that its tide is from.
pub data Row {
  id: Uuid,
  ping: Ping,
  sounded: Int,
  station: Station? = none,
  tide: Int? = none,
  single_verdict: Verdict? = none,
  verdict: Verdict? = none,
}

pub data Bulk { id: Text, verdict: Verdict, taken: List<Uuid> }

pub fn Row.depth(self) -> Int? {
  if @verdict == :reject { none } else { @sounded - try @tide }
}

pub data Model {
  world: World,
  rows: List<Row> = [],
  levels: Map<(Station, Int), Int> = Map(),  // by microseconds from the start
  zones: Zones? = none,
  bulks: List<Bulk> = [],  // An undo forgets one, as if it had never been made.
}

pub fn Model.station_for(self, ping: Ping) -> Station? {
  zones = try @zones
  if ping.y >= zones.top { return none }
  if ping.x < zones.border { Station.left } else { Station.right }
}

pub fn Model.tide_for(self, ping: Ping) -> Int? { @tide_from(try @station_for(ping), ping) }

pub fn Model.tide_from(self, station: Station, ping: Ping) -> Int? {
  taken = @world.pace.times[ping.tick].micros()
  times = @levels.keys().filter(key => key.0 == station).map(key => key.1)
  before = try times.filter(time => time <= taken).max()
  after = try times.filter(time => time >= taken).min()
  (first, second) = (try @levels.get((station, before)), try @levels.get((station, after)))
  if before == after { return first }
  if after - before > 3_600_000_000 { return none }
  (first * (after - taken) + second * (taken - before)).ceil_div(after - before)
}

// A sounding keeps its station until one whose zone holds it has a tide for it.
fn Model.correct(edit self) {
  for i in 0..@rows.size {
    ping = @rows[i].ping
    if @tide_for(ping) is not none { @rows[i].station = @station_for(ping) }
    if @rows[i].station is some(station) { @rows[i].tide = @tide_from(station, ping) }
  }
}

pub fn Model.is_out_of_zone(self, row: Row) -> Bool {
  row.verdict != :reject and row.station is not none and row.station != @station_for(row.ping)
}

pub fn Model.is_in(self, row: Row, group: Group) -> Bool {
  match group {
    :pending => row.verdict != :reject and row.tide is none
    :flagged => @flag(row) is not none
    :resurvey => row.verdict == :resurvey
    :rejected => row.verdict == :reject
    :out_of_zone => @is_out_of_zone(row)
    :ruled_singly => row.single_verdict is not none
  }
}

pub fn Model.matching(self, pick: Pick) -> List<Row> {
  @rows.filter(row => {
    if pick.group is some(group) and not @is_in(row, group) { return false }
    if not (pick.since else 0) <= row.ping.tick < (pick.before else 6) { return false }
    (side, zones) = pick.area else return true
    row.ping.y < zones.top and (row.ping.x < zones.border) == (side == :left)
  })
}

pub fn Model.taken(self, pick: Pick) -> List<Row> {
  @matching(pick).filter(row => row.single_verdict is none)
}

pub fn Model.give_verdicts(edit self) {
  for i in 0..@rows.size {
    in_bulk = @bulks.last_where(it => it.taken.has(@rows[i].id))?.verdict
    @rows[i].verdict = @rows[i].single_verdict else in_bulk
  }
}

// `ids` are those that an action's soundings were given, and `bulk_id` is its bulk ruling's.
pub fn Model.follow(edit self, action: Action, ids: [Uuid], bulk_id: Text?) {
  World { pace, sea, .. } = @world
  match action {
    :sound(pings) => for i, ping in pings {
      if @rows.any(row => row.ping == ping) { continue }
      @rows.push(Row { id: ids[i], ping, sounded: sea.depths[ping.depth] + sea.sensor })
    }
    :levels(station, sent) => for (tick, choice) in sent {
      @levels[(station, pace.times[tick].micros())] = sea.levels[choice]
    }
    :rule(which, verdict) => if not @rows.is_empty() {
      @rows[which % @rows.size].single_verdict = verdict
    }
    :bulk(pick, verdict) => {
      taken = @taken(pick).map(row => row.id)
      expect (bulk_id is none) == taken.is_empty()
      if bulk_id is some(id) { @bulks.push(Bulk { id, verdict, taken }) }
    }
    :undo(which) => if not @bulks.is_empty() { _ = @bulks.remove(which % @bulks.size) }
    :zones(zones) => @zones = zones
    :work => {}
  }

  @give_verdicts()
  @correct()
}

pub fn Model.chosen(self, which: u8) -> Uuid? {
  if @rows.is_empty() { none } else { @rows[which % @rows.size].id }
}

pub fn Model.chosen_bulk(self, which: u8) -> Text? {
  if @bulks.is_empty() { none } else { @bulks[which % @bulks.size].id }
}

// A sounding is flagged when more than half of its neighbors are much deeper, or much shallower.
pub fn Model.flag(self, row: Row) -> Flag? {
  depth = try row.depth()
  if row.verdict is not none { return none }
  others = @rows
    .filter(
      it => it.id != row.id
        and (it.ping.x - row.ping.x).abs() <= 1
        and (it.ping.y - row.ping.y).abs() <= 1
    )
    .filter_map(it => it.depth())
  if others.count(other => other - depth > 500 + other.abs() / 50) * 2 > others.size {
    return :shallow
  }

  if others.count(other => depth - other > 500 + other.abs() / 50) * 2 > others.size {
    return :deep
  }

  none
}

pub fn Model.rows_in(self, cell: Cell) -> List<Row> {
  @rows.filter(row => @world.place.cell(row.ping.x, row.ping.y, cell.zoom) == cell)
}

pub fn cells_with(rows: [Row]) -> Int { Set.of(rows.map(row => (row.ping.x, row.ping.y))).size }

pub fn Model.cells_with_depths(self) -> Set<(Int, Int)> {
  Set.of(
    @rows.filter(row => row.depth() is not none).map(row => (Int(row.ping.x), Int(row.ping.y)))
  )
}

// The ids of the rows that have the verdict in this model, and not in the other.
pub fn Model.only_with(self, verdict: Verdict, other: Model) -> List<Uuid> {
  @rows
    .filter(row => row.verdict == verdict)
    .map(row => row.id)
    .filter(id => other.rows.any(it => it.id == id and it.verdict != verdict))
}

// What a hydrographer rules on: each sounding that's taken, with its depth and its verdict.
pub fn Model.seen(self, pick: Pick) -> List<(Uuid, Int?, Verdict?)> {
  @taken(pick).map(row => (row.id, row.tide.map(tide => row.sounded - tide), row.verdict))
}
