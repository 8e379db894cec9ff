// Picks out soundings by their group, boat, sensor depth, time and place.
import json { Json }
import uuid { Uuid }
import server/http
import server/store
import ./geo { Area, Latitude, Longitude }
import ./role { Name }
import ./sounding { Group, Measurement, Sounding, Soundings }
import ./tide { SensorDepth }

// A sounding has to match all that's given.
pub data Selection {
  group: Group? = none,
  boat: Name? = none,
  sensor_depth: SensorDepth? = none,
  since: Moment? = none,
  before: Moment? = none,
  south: Latitude? = none,
  west: Longitude? = none,
  north: Latitude? = none,
  east: Longitude? = none,
}
  where is_area_or_absent(south, west, north, east),
    "needs all four edges of an area or none, and they have to be valid for a zone",
    group is not none or boat is not none or south is not none, "needs a group, a boat or an area",
    is_in_order(since, before), "needs `since` to be earlier than `before`"

// A blank or misspelled part is refused, since leaving it out would select more.
pub Selection is Json { null_is_none = false }
pub Selection is http.Query { null_is_none = false }

pub const names: List<Text> = [
  "group", "boat", "sensor_depth", "since", "before", "south", "west", "north", "east",
]

fn is_area_or_absent(
  south: Latitude?,
  west: Longitude?,
  north: Latitude?,
  east: Longitude?,
) -> Bool {
  match (south, west, north, east) {
    (some(s), some(w), some(n), some(e)) => geo.are_edges(s, w, n, e)
    (none, none, none, none) => true
    else => false
  }
}

fn is_in_order(since: Moment?, before: Moment?) -> Bool {
  (since else return true) < (before else return true)
}

fn Selection.area(self) -> Area? {
  Area { south: try @south, west: try @west, north: try @north, east: try @east }
}

// The rule as a hydrographer would check it, from what a sounding shows.
pub spec fn Selection.selects(self, sounding: Sounding) -> Bool {
  Measurement { boat, time, position, sensor_depth, .. } = sounding.measured
  (if @group is some(group) { is_member(sounding, group) })
    and (@boat is none or @boat == boat)
    and (@sensor_depth is none or @sensor_depth == sensor_depth)
    and (if @since is some(since) { since <= time })
    and (if @before is some(before) { time < before })
    and if (@south, @west, @north, @east) is (some(south), some(west), some(north), some(east)) {
      Area { south, west, north, east }.holds(position)
    }
}

spec fn is_member(sounding: Sounding, group: Group) -> Bool {
  Sounding { zone, tide, flag, verdict, .. } = sounding
  match group {
    :pending => tide is none and verdict != :reject
    :flagged => flag is not none
    :resurvey => verdict == :resurvey
    :rejected => verdict == :reject
    :out_of_zone => tide is some(used) and used.station != zone and verdict != :reject
  }
}

fn Selection.matches(self, sounding: Sounding) -> Bool {
  claim result == @selects(sounding)

  measured = sounding.measured
  if @group is some(group) and not sounding.is_in(group) { return false }
  if @boat is some(boat) and measured.boat != boat { return false }
  if @sensor_depth is some(depth) and measured.sensor_depth != depth { return false }
  if @since is some(since) and measured.time < since { return false }
  if @before is some(before) and measured.time >= before { return false }
  if @area() is some(area) and not area.contains(measured.position) { return false }
  true
}

// Only a group has an index. Any other would slow every upload, and going through a million
// soundings takes about 0.2 s.
pub fn Selection.ids_in(self, soundings: Soundings) -> List<Uuid> {
  claim every id: Uuid {
    result.has(id) == (soundings.row(id) is some(found) and @selects(found))
  }

  if @group is some(group) {
    return ids_in_group(soundings, group)
      .filter(id => soundings.get(id) is some(found) and @matches(found))
  }

  var ids = List<Uuid>()
  for row in soundings.all() {
    if @matches(row.value()) { ids.push(row.key()) }
  }

  ids
}

fn ids_in_group(soundings: Soundings, group: Group) -> List<Uuid> {
  claim every id: Uuid {
    if soundings.row(id) is some(found) and is_member(found, group) { result.has(id) }
  }

  soundings.all_by(it => it.by_group).under(group.name).keys()
}

// Returns a page of the soundings that `ids_in` finds.
pub fn Selection.page(
  self,
  soundings: Soundings,
  cursor: Str,
  limit: Int,
) -> store.Page<(Uuid, Sounding)> {
  group = @group else return soundings.all().page(cursor, limit, (id, it) => @item(id, it))
  in_group = soundings.all_by(it => it.by_group).under(group.name)
  in_group.page(cursor, limit, (id, it) => @item(id, it))
}

fn Selection.item(self, id: Uuid, sounding: Sounding) -> (Uuid, Sounding)? {
  if @matches(sounding) { (id, sounding) } else { none }
}
