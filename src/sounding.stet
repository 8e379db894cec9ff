// One sounding: what a boat measured, and what the office has made of it.
import json { Json }
import sha256
import uuid { Uuid }
import server/store
import ./cell { Cell, finest_zoom }
import ./geo { Position }
import ./role { Name }
import ./summary { Shallowest, Summary }
import ./tide { Depth, Level, MeasuredDepth, Meters, SensorDepth }

pub data Measurement {
  boat: Name,
  time: Moment,
  position: Position,
  depth: MeasuredDepth,
  sensor_depth: SensorDepth,
}

// The id is a hash of all that was measured. So a boat that sends its log again adds nothing, while
// two depths at one time and place are both kept. Saved ids depend on this exact text.
pub fn Measurement.id(self) -> Uuid {
  place = "{@position.latitude} {@position.meridian()}"
  hash = sha256.sha256("{@boat} {@time.micros()} {place} {@depth} {@sensor_depth}")
  uuid.of_version(8, hash[..16])
}

// From the waterline down to the bottom, which is known without a tide.
pub fn Measurement.water_depth(self) -> Meters { @depth + @sensor_depth }

// The water level that a sounding was corrected with.
pub data Tide { station: Text, level: Level }

// A hydrographer's decision. With `resurvey`, the depth stands but a boat should check it.
pub type Verdict = accept | resurvey | reject
pub Verdict is Json

// How a sounding disagrees with its neighbors. A flag lasts only until there's a verdict.
pub type Flag = shallow | deep
pub Flag is Json

pub fn flag_name(flag: Flag?) -> Str { flag.map(it => it.name) else "" }

// `zone` is the name of the station whose zone it lies in, or `no_zone`.
pub data Sounding {
  measured: Measurement,
  zone: Text,
  tide: Tide? = none,
  flag: Flag? = none,
  verdict: Verdict? = none,
}

pub type SoundingWithId = (Uuid, Sounding)

pub const no_zone = ""

// Returns the station whose tide it has kept, if that station's zone no longer holds it.
pub fn Sounding.kept_station(self) -> Text? {
  station = (try @tide).station
  if station == @zone { none } else { station }
}

// Whether this station's sweeps go through it.
pub spec fn Sounding.is_filed_under(self, station: Str) -> Bool {
  @zone == station or (@tide is some(used) and used.station == station)
}

// Returns the depth below chart datum, or none while the sounding is pending.
pub fn Sounding.depth(self) -> Depth? {
  claim (result is none) == (@tide is none)
  claim if result is some(depth) and @tide is some(used) {
    depth + used.level == @measured.depth + @measured.sensor_depth
  }

  tide.corrected(@measured.depth, @measured.sensor_depth, (try @tide).level)
}

pub type Status = pending | in_grid | rejected

pub fn Sounding.status(self) -> Status {
  if @verdict == :reject { :rejected } else if @tide is none { :pending } else { :in_grid }
}

// Returns the depth that the grid takes from this sounding, if any.
pub fn Sounding.grid_depth(self) -> Depth? {
  claim (result is none) == (@tide is none or @verdict is some(:reject))
  claim if result is not none { result == @depth() }

  if @status() == :in_grid { @depth() } else { none }
}

pub fn Sounding.cell(self) -> Cell {
  claim result.zoom == finest_zoom and result.holds(@measured.position)

  cell.containing(@measured.position, finest_zoom)
}

// Whether it should count in the grid, with this depth. This is the rule as a chart maker would
// check it, from what was measured.
pub spec fn Sounding.counts_as(self, depth: Depth) -> Bool {
  @verdict != :reject
    and @tide is some(used)
    and depth == @measured.depth + @measured.sensor_depth - used.level
}

// Why a sounding may need attention. It can have more than one.
pub type Concern = pending | flagged | resurvey | rejected | out_of_zone

pub fn Sounding.has(self, concern: Concern) -> Bool {
  match concern {
    :pending => @status() == :pending
    :flagged => @flag is not none
    :resurvey => @verdict == :resurvey
    :rejected => @status() == :rejected
    :out_of_zone => @status() == :in_grid and @kept_station() is not none
  }
}

pub data SoundingIndexes {
  // Those in the grid, by their cell and their depth in millimeters.
  in_grid: store.Index<(Cell, Int)>,
  // Those of them that have no verdict, by their cell, their flag's name and their depth.
  unruled: store.Index<(Cell, Text, Int)>,
  // By the name of each concern that they have, and their cell. Callers' cursors depend on this
  // index's name and key.
  by_group: store.Index<(Text, Cell)>,
  // Each is under its zone, and under any station whose tide it has kept, by its time in
  // microseconds. The id lets a sweep go on from among soundings that have the same time.
  by_zone: store.Index<(Text, Int, Uuid)>,
}

pub SoundingIndexes is store.Indexes<Uuid, Sounding> {
  fn add_keys(edit self, id: Uuid, sounding: Sounding) {
    micros = sounding.measured.time.micros()
    @by_zone.add((sounding.zone, micros, id))
    if sounding.kept_station() is some(kept) { @by_zone.add((kept, micros, id)) }

    cell = sounding.cell()
    if sounding.grid_depth() is some(depth) {
      @in_grid.add((cell, depth.units))
      if sounding.verdict is none { @unruled.add((cell, flag_name(sounding.flag), depth.units)) }
    }

    for concern in Concern.all {
      if sounding.has(concern) { @by_group.add((concern.name, cell)) }
    }
  }
}

pub type Soundings = store.Table<Uuid, Sounding, store.InMemory, SoundingIndexes>

pub fn ids_with(soundings: Soundings, concern: Concern) -> List<Uuid> {
  claim every id: Uuid {
    if soundings.row(id) is some(found) and found.has(concern) { result.has(id) }
  }

  soundings.all_by(it => it.by_group).under(concern.name).keys()
}

// Summarizes a finest cell. It reads only the shallowest sounding, since a moored boat can put any
// number of them in one cell.
pub fn summarize(soundings: Soundings, cell: Cell) -> Summary {
  claim is_shallowest_in(result.shallowest, soundings, cell)

  in_grid = soundings.all_by(it => it.in_grid).under(cell).count()
  pending = count_in(soundings, :pending, cell)
  Summary {
    shallowest: shallowest_in(soundings, cell),
    soundings: in_grid,
    pending,
    flagged: count_in(soundings, :flagged, cell),
    rejected: count_in(soundings, :rejected, cell),
    to_resurvey: count_in(soundings, :resurvey, cell),
    covered_cells: if in_grid > 0 { 1 } else { 0 },
    sounded_cells: if in_grid + pending > 0 { 1 } else { 0 },
  }
}

fn count_in(soundings: Soundings, concern: Concern, cell: Cell) -> Int {
  soundings.count_by(it => it.by_group, (concern.name, cell))
}

fn shallowest_in(soundings: Soundings, cell: Cell) -> Shallowest? {
  claim is_shallowest_in(result, soundings, cell)

  [(id, first)] = soundings.all_by(it => it.in_grid).under(cell).limit(1).to_list() else return none
  Shallowest {
    depth: first.grid_depth() else panic("a sounding in the grid has a depth"),
    sounding: id,
  }
}

// Whether `shown` is a sounding that's in the grid in this finest cell, and no other there is
// shallower. It's none only if there's no such sounding.
pub spec fn is_shallowest_in(shown: Shallowest?, soundings: Soundings, cell: Cell) -> Bool {
  (if shown is some(least) { depth_in(soundings, least.sounding, cell) == least.depth })
    and every id: Uuid {
      if depth_in(soundings, id, cell) is some(depth) {
        shown is some(least) and least.depth <= depth
      }
    }
}

pub spec fn depth_in(soundings: Soundings, id: Uuid, cell: Cell) -> Depth? {
  found = try soundings.row(id)
  if found.cell() == cell { found.grid_depth() } else { none }
}
