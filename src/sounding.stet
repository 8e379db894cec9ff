// One sounding: what a boat measured, and what the office has made of it.
import sha256
import uuid { Uuid }
import server/store
import ./geo { Position }
import ./role { Name }
import ./tide { Depth, Level, MeasuredDepth, SensorDepth }

pub data Measurement {
  boat: Name,
  time: Moment,
  position: Position,
  depth: MeasuredDepth,
  sensor_depth: SensorDepth,
}

// The id is a hash of all that was measured. So a boat that sends its log again adds nothing, while
// two depths at one time and place are both kept. Saved ids depend on this exact text.
pub fn Measurement.id(self) -> Uuid {
  place = "{@position.latitude} {@position.meridian()}"
  hash = sha256.sha256("{@boat} {@time.micros()} {place} {@depth} {@sensor_depth}")
  uuid.of_version(8, hash[..16])
}

// The water level that a sounding was corrected with.
pub data Tide { station: Text, level: Level }

// `zone` is the name of the station whose zone it lies in, or `no_zone`.
pub data Sounding { measured: Measurement, zone: Text, tide: Tide? = none }

pub const no_zone = ""

// Returns the depth below chart datum, or none while the sounding is pending.
pub fn Sounding.depth(self) -> Depth? {
  claim (result is none) == (@tide is none)

  tide.corrected(@measured.depth, @measured.sensor_depth, (try @tide).level)
}

pub data SoundingIndexes {
  // The id lets a walk go on from among soundings that have the same time.
  by_zone: store.Index<(Text, Moment, Uuid)>,
}

pub SoundingIndexes is store.Indexes<Uuid, Sounding> {
  fn add_keys(edit self, id: Uuid, sounding: Sounding) {
    @by_zone.add((sounding.zone, sounding.measured.time, id))
  }
}

pub type Soundings = store.Table<Uuid, Sounding, store.InMemory, SoundingIndexes>
