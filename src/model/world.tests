// The generated inputs of the model's tests, and what each stands for in the real program.
import ../cell { Cell, Zoom }
import ../geo { Area, Degrees, Position }
import ../selection { Group, Selection }
import ../sounding { Measurement, Verdict }
import ../tide { Level, Meters }

// A world is small, so that actions meet. It has 4 by 4 finest cells, six times, four depths and
// four levels. Which ones those are is generated.
pub data World { place: Place, age: Age, pace: Pace, sea: Sea }

const across = 1 << 22

// The finest cell at the offset (0, 0). The largest cells meet at the first two.
pub table Place | x: Int     | y: Int {
  equator       | across / 2 | across / 2
  date_line     | 0          | across / 4
  bay           | 2_044_723  | 3_273_887
  north_pole    | 1          | across - 2
  south_pole    | across - 1 | 2
}

// How long before now the survey began.
pub type Age = Duration where it >= 0s

const forty_years = Duration.from_seconds(40 * 365 * 86_400)

pub table Pace | times: [Duration; 6] {
  steady       | [0m, 20m, 40m, 60m, 80m, 100m]
  borderline   | [0m, 1us, 1h, 1h + 1us, 2h, 2h + 1us]
  resumed      | [0m, 7m, 1h, forty_years, forty_years + 53m, forty_years + 1h]
}

// In millimeters. Some depths are about as far apart as it takes to flag them, and the last two
// seas reach the least and the greatest depth that there can be.
pub table Sea | depths: [Int; 4]                                 | sensor: Int | levels: [Int; 4] {
  coastal     | [4_000, 9_400, 10_000, 10_700]                   | 250         | [0, 100, 1_000, -333]
  shore       | [0, 500, 511, 1_020]                             | 250         | [750, 760, 1_270, 0]
  drying      | [0, 2_451, 2_500, 9_000]                         | 0           | [100_000, 99_999, 2_500, -333]
  ocean       | [10_000_000, 10_440_501, 10_449_490, 12_000_000] | 12_000_000  | [0, -100_000, 1, -333]
}

pub type Offset = Int where -2 <= it < 2
pub type Tick = Int where 0 <= it < 6
pub type Choice = Int where 0 <= it < 4
pub type Station = left | right

// The two zones meet at the offset `border`, and the rows from `top` on are in neither.
pub type Line = Int where -1 <= it <= 1
pub data Zones { border: Line = 0, top: Line = 1 }

pub data Ping { x: Offset, y: Offset, tick: Tick, depth: Choice }

// A selection. Its area is one that a station's zone could be, and without a group or an area it
// names the boat.
pub data Pick { group: Group?, since: Tick?, before: Tick?, area: (Station, Zones)? }
  where (since else -1) < (before else 6)

pub const everything = Pick { group: none, since: none, before: none, area: none }

// The other groups depend on how far the background work has got, which the model doesn't know.
pub type SteadyPick = Pick
  where it.group is none | some(:rejected) | some(:resurvey) | some(:ruled_singly)

pub type Action =
  | sound(List<Ping>)
  | levels(Station, List<(Tick, Choice)>)
  | rule(u8, Verdict)
  | bulk(SteadyPick, Verdict)
  | undo(u8)
  | zones(Zones)
  | work

pub type Actions = List<Action> where it.size <= 30

// What's there before the generated actions begin.
pub data Outset { world: World, has_zones: Bool, has_tides: Bool }

pub fn Outset.actions(self) -> List<Action> {
  var actions = List<Action>()
  if @has_zones { actions.push(:zones(Zones {})) }
  if @has_tides { actions.push(:levels(:right, [(0, 0), (3, 0), (5, 0)])) }
  actions
}

pub const now = Moment.from_seconds(1_800_000_000)

fn Place.column(self, x: Int) -> Int { (@x + x).floor_mod(across) }
fn Place.row(self, y: Int) -> Int { @y + y }

// These are the first position in the cell at an offset.
pub fn Place.longitude(self, x: Int) -> Degrees {
  Degrees.units((@column(x) * 360_000_000_000).ceil_div(across)) - 180
}

pub fn Place.latitude(self, y: Int) -> Degrees {
  Degrees.units((@row(y) * 180_000_000_000).ceil_div(across)) - 90
}

// From the offset `west` up to `east`, and from the world's first row up to `top`.
fn Place.area(self, west: Int, east: Int, top: Int) -> Area {
  Area {
    south: @latitude(-2),
    west: @longitude(west),
    north: @latitude(top),
    east: if @column(east) == 0 { 180 } else { @longitude(east) },
  }
}

pub fn Place.zones(self, zones: Zones) -> [(Station, Area); 2] {
  [(:left, @area(-2, zones.border, zones.top)), (:right, @area(zones.border, 2, zones.top))]
}

fn World.time(self, tick: Tick) -> Moment {
  began = now - @pace.times[5] - @age
  began + @pace.times[tick]
}

pub fn World.measurement(self, ping: Ping) -> Measurement {
  Measurement {
    boat: "petrel",
    time: @time(ping.tick),
    position: Position { latitude: @place.latitude(ping.y), longitude: @place.longitude(ping.x) },
    depth: Meters.units(@sea.depths[ping.depth]),
    sensor_depth: Meters.units(@sea.sensor),
  }
}

pub fn World.reading(self, tick: Tick, choice: Choice) -> (Moment, Level) {
  (@time(tick), Meters.units(@sea.levels[choice]))
}

pub fn World.selection(self, pick: Pick) -> Selection {
  area = pick.area.map(((side, zones)) => @place.zones(zones)[if side == :left { 0 } else { 1 }].1)
  Selection {
    group: pick.group,
    boat: if pick.group is none and area is none { "petrel" } else { none },
    since: pick.since.map(tick => @time(tick)),
    before: pick.before.map(tick => @time(tick)),
    south: area?.south,
    west: area?.west,
    north: area?.north,
    east: area?.east,
  }
}

pub fn Place.cell(self, x: Int, y: Int, zoom: Zoom) -> Cell {
  Cell { zoom, x: @column(x) >> (22 - zoom), y: @row(y) >> (22 - zoom) }
}

// The cells that the world touches, in rows from the south-west.
pub fn Place.cells(self, zoom: Zoom) -> List<Cell> {
  Set.of(List.filled_by(16, i => @cell(i % 4 - 2, i / 4 - 2, zoom))).keys()
}
