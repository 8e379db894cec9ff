// Places on the globe.
import json { Json }

// Exact, so that which side of a border a position is on never depends on rounding.
pub type Degrees = Decimal(9)
pub type Latitude = Degrees where -90 <= it <= 90
pub type Longitude = Degrees where -180 <= it <= 180

pub data Position { latitude: Latitude, longitude: Longitude }

// 180° east and 180° west are one meridian, which counts as west.
pub fn Position.meridian(self) -> Longitude {
  if @longitude == 180 { -180 } else { @longitude }
}

// A box that has its south and west edges, and leaves the other two to the boxes beside it. It runs
// east from `west`, so it crosses the 180th meridian if `west` is the greater.
pub data Area { south: Latitude, west: Longitude, north: Latitude, east: Longitude }
  where are_edges(south, west, north, east),
    "needs south < north and west != east, with 180 written as -180 for west and 180 for east"

pub Area is Json

pub fn are_edges(south: Latitude, west: Longitude, north: Latitude, east: Longitude) -> Bool {
  south < north and west != east and west != 180 and east != -180
}

pub fn Area.contains(self, position: Position) -> Bool {
  claim result == @holds(position)

  @spans_latitude(position.latitude) and @spans_meridian(position.meridian())
}

// Going east from the west edge, one reaches the position before the east edge.
pub spec fn Area.holds(self, position: Position) -> Bool {
  full_turn = 360_000_000_000
  to_position = (position.longitude.units - @west.units).floor_mod(full_turn)
  to_edge = @east.units - @west.units + if @east < @west { full_turn } else { 0 }
  to_position < to_edge
    and (@south <= position.latitude < @north or (position.latitude == 90 and @north == 90))
}

pub fn Area.overlaps(self, other: Area) -> Bool {
  claim every position: Position {
    if @contains(position) and other.contains(position) { result }
  }

  (@spans_latitude(other.south) or other.spans_latitude(@south))
    and (@spans_meridian(other.west) or other.spans_meridian(@west))
}

// No box lies north of the pole, so one that reaches the pole has it.
fn Area.spans_latitude(self, latitude: Latitude) -> Bool {
  @south <= latitude and (latitude < @north or @north == 90)
}

fn Area.spans_meridian(self, meridian: Longitude) -> Bool {
  if @west < @east { @west <= meridian < @east } else { @west <= meridian or meridian < @east }
}
