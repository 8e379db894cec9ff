// Works out the tide at a time from a station's water levels, and corrects a depth for it.
import server/store

pub type Meters = Decimal(3)

// The height of the water above chart datum.
pub type Level = Meters where -100 <= it <= 100

// From the sensor down to the bottom. The deepest ocean is under 11,000 m.
pub type MeasuredDepth = Meters where 0 <= it <= 12_000

// From the waterline down to the sensor.
pub type SensorDepth = Meters where 0 <= it <= 12_000

// From chart datum down to the bottom. It's negative where the bottom dries at low water.
pub type Depth = Meters where -100 <= it <= 24_100

pub fn corrected(measured: MeasuredDepth, sensor: SensorDepth, tide: Level) -> Depth {
  // The bottom is as far below the waterline by the chart as it was by the echo sounder.
  claim result + tide == sensor + measured

  measured + sensor - tide
}

// Across a longer gap, a straight line says too little about the tide.
pub const longest_gap = 1h

data Reading { time: Moment, level: Level }

// Returns the level on the line between two readings, or none if they don't cover the time. It's
// rounded up, since more tide makes for less depth.
fn interpolate(earlier: Reading, later: Reading, time: Moment) -> Level? {
  claim (result is not none)
    == (earlier.time <= time <= later.time and later.time - earlier.time <= 1h)
  claim if result is some(level) and earlier.time < later.time {
    is_rounded_up_from_line(level, earlier, later, time)
  }

  claim if result is some(level) {
    min(earlier.level, later.level) <= level <= max(earlier.level, later.level)
  }

  gap = later.time - earlier.time
  if time < earlier.time or time > later.time or gap > longest_gap { return none }
  if time == earlier.time { return earlier.level }

  rise = (later.level - earlier.level).units
  earlier.level + Meters.units((rise * (time - earlier.time).micros()).ceil_div(gap.micros()))
}

// On the line, each reading weighs as much as the time is far from the other.
spec fn is_rounded_up_from_line(
  level: Level,
  earlier: Reading,
  later: Reading,
  time: Moment,
) -> Bool {
  (since, until) = (time.micros() - earlier.time.micros(), later.time.micros() - time.micros())
  weighted = earlier.level.units * until + later.level.units * since
  (level.units - 1) * (since + until) < weighted <= level.units * (since + until)
}

pub type WaterLevels = store.Table<(Text, Moment), Level>  // by station and time

// Returns none unless the station has a reading at that time, or close ones on both sides of it.
pub fn level_at(levels: WaterLevels, station: Str, time: Moment) -> Level? {
  claim (result is not none) == is_covered(levels, station, time)
  claim if result is some(level) { is_tide_at(level, levels, station, time) }

  earlier = try reading_before(levels, station, time)
  later = try reading_after(levels, station, time)
  interpolate(earlier, later, time)
}

// The times from `first` through `last`.
pub data Span { first: Moment, last: Moment }

pub spec fn Span.holds(self, time: Moment) -> Bool { @first <= time <= @last }

// Returns the times whose tide is drawn from the station's reading at `time`. They stop short of
// the next reading on each side, and at `time` itself if there's none that's close enough.
pub fn span_of(levels: WaterLevels, station: Str, time: Moment) -> Span {
  claim every other: Moment {
    result.holds(other) == is_drawn_from(other, time, levels, station)
  }

  var span = Span { first: time, last: time }
  if reading_before(levels, station, time - 1us) is some(earlier)
      and 0s < time - earlier.time <= longest_gap {
    span.first = earlier.time + 1us
  }

  if reading_after(levels, station, time + 1us) is some(later)
      and 0s < later.time - time <= longest_gap {
    span.last = later.time - 1us
  }

  span
}

// Whether the tide at `time` lies on a line of at most an hour, from the reading at `source` to the
// station's next one.
pub spec fn is_drawn_from(time: Moment, source: Moment, levels: WaterLevels, station: Str) -> Bool {
  if time == source { return true }
  (any end: Moment {
    levels.row((station, end)) is not none
      and ((source < time < end and end - source <= 1h)
        or (end < time < source and source - end <= 1h))
  })
    and every other: Moment {
      if source < other <= time or time <= other < source { levels.row((station, other)) is none }
    }
}

// Returns the same times in order, in as few spans as can hold them.
pub fn joined(spans: [Span]) -> List<Span> {
  claim every time: Moment {
    if spans.any(it => it.holds(time)) { result.any(it => it.holds(time)) }
  }

  var whole = List<Span>()
  in_order = spans.sorted_by(it => it.first)
  for done, span in in_order {
    invariant every open in whole {
      every i in done..in_order.size { open.first <= in_order[i].first }
    }

    invariant every i in 0..done {
      whole.any(it => it.first <= in_order[i].first and in_order[i].last <= it.last)
    }

    if whole.last() is some(open) and span.first <= open.last + 1us {
      whole[whole.size - 1].last = max(open.last, span.last)
    } else {
      whole.push(span)
    }
  }

  whole
}

// These two return a reading at the time itself, if there is one.
fn reading_before(levels: WaterLevels, station: Str, time: Moment) -> Reading? {
  claim if result is some(found) {
    found.time <= time and levels.row((station, found.time)) == found.level
  }

  claim every other: Moment {
    if other <= time and levels.row((station, other)) is not none {
      result is some(found) and other <= found.time
    }
  }

  row = try levels.all().under(station).through((station, time)).reversed().first()
  Reading { time: row.key().1, level: row.value() }
}

fn reading_after(levels: WaterLevels, station: Str, time: Moment) -> Reading? {
  claim if result is some(found) {
    time <= found.time and levels.row((station, found.time)) == found.level
  }

  claim every other: Moment {
    if time <= other and levels.row((station, other)) is not none {
      result is some(found) and found.time <= other
    }
  }

  row = try levels.all().under(station).from((station, time)).first()
  Reading { time: row.key().1, level: row.value() }
}

// Whether the station has readings on both sides of the time, at most an hour apart.
pub spec fn is_covered(levels: WaterLevels, station: Str, time: Moment) -> Bool {
  any first: Moment {
    any last: Moment {
      first <= time <= last
        and last - first <= 1h
        and levels.row((station, first)) is not none
        and levels.row((station, last)) is not none
    }
  }
}

// Whether the level is on the line between the station's nearest readings on each side of the time,
// and those are at most an hour apart.
pub spec fn is_tide_at(level: Level, levels: WaterLevels, station: Str, time: Moment) -> Bool {
  any first: Moment {
    any last: Moment {
      last - first <= 1h
        and are_nearest(first, last, levels, station, time)
        and levels.row((station, first)) is some(a)
        and levels.row((station, last)) is some(b)
        and min(a, b) <= level <= max(a, b)
        and if first < last {
          is_rounded_up_from_line(
            level,
            Reading { time: first, level: a },
            Reading { time: last, level: b },
            time,
          )
        }
    }
  }
}

spec fn are_nearest(
  first: Moment,
  last: Moment,
  levels: WaterLevels,
  station: Str,
  time: Moment,
) -> Bool {
  first <= time <= last and every other: Moment {
    if levels.row((station, other)) is not none {
      (if other <= time { other <= first }) and (if time <= other { last <= other })
    }
  }
}
