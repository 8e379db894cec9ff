// Values for the tests that call the survey's functions directly, with no server.
import ./geo { Area, Position }
import ./sounding { Measurement }
import ./tide { MeasuredDepth }

pub const noon = Moment.from_seconds(1_780_315_200)  // on 2026-06-01

pub const bay_area = Area { south: 50, west: -5, north: 51, east: -4 }

// What petrel measured in the middle of the bay.
pub fn measurement(depth: MeasuredDepth, time: Moment = noon) -> Measurement {
  position = Position { latitude: 50.5, longitude: -4.5 }
  Measurement { boat: "petrel", time, position, depth, sensor_depth: 0 }
}
