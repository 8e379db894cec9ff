// Picks out soundings by their group, boat, sensor depth, time and place.
import json { Json }
import uuid { Uuid }
import server/http
import server/store
import ./geo { Area, Latitude, Longitude }
import ./role { Name }
import ./sounding { Group, Measurement, Sounding }
import ./state { Rulings, State }
import ./tide { SensorDepth }
import ./verdicts

// A sounding has to match all that's given.
pub data Selection {
  group: Group? = none,
  boat: Name? = none,
  sensor_depth: SensorDepth? = none,
  since: Moment? = none,
  before: Moment? = none,
  south: Latitude? = none,
  west: Longitude? = none,
  north: Latitude? = none,
  east: Longitude? = none,
}
  where is_area_or_absent(south, west, north, east),
    "needs all four edges of an area or none, and they have to be valid for a zone",
    group is not none or boat is not none or south is not none, "needs a group, a boat or an area",
    is_in_order(since, before), "needs `since` to be earlier than `before`"

// A blank or misspelled part is refused, since leaving it out would select more.
pub Selection is Json { null_is_none = false }
pub Selection is http.Query { null_is_none = false }

pub const names: List<Text> = [
  "group", "boat", "sensor_depth", "since", "before", "south", "west", "north", "east",
]

fn is_area_or_absent(
  south: Latitude?,
  west: Longitude?,
  north: Latitude?,
  east: Longitude?,
) -> Bool {
  match (south, west, north, east) {
    (some(s), some(w), some(n), some(e)) => geo.are_edges(s, w, n, e)
    (none, none, none, none) => true
    else => false
  }
}

fn is_in_order(since: Moment?, before: Moment?) -> Bool {
  (since else return true) < (before else return true)
}

fn Selection.area(self) -> Area? {
  Area { south: try @south, west: try @west, north: try @north, east: try @east }
}

// The rule as a hydrographer would check it, from what a sounding and its rulings show.
pub spec fn Selection.selects(self, id: Uuid, sounding: Sounding, rulings: Rulings) -> Bool {
  Measurement { boat, time, position, sensor_depth, .. } = sounding.measured
  (if @group is some(group) { is_member(id, sounding, rulings, group) })
    and (@boat is none or @boat == boat)
    and (@sensor_depth is none or @sensor_depth == sensor_depth)
    and (if @since is some(since) { since <= time })
    and (if @before is some(before) { time < before })
    and if (@south, @west, @north, @east) is (some(south), some(west), some(north), some(east)) {
      Area { south, west, north, east }.holds(position)
    }
}

spec fn is_member(id: Uuid, sounding: Sounding, rulings: Rulings, group: Group) -> Bool {
  Sounding { zone, tide, flag, verdict, .. } = sounding
  match group {
    :pending => tide is none and verdict != :reject
    :flagged => flag is not none
    :resurvey => verdict == :resurvey
    :rejected => verdict == :reject
    :out_of_zone => tide is some(used) and used.station != zone and verdict != :reject
    :ruled_singly => verdicts.has_single_ruling(rulings, id)
  }
}

fn is_in(id: Uuid, sounding: Sounding, rulings: Rulings, group: Group) -> Bool {
  match group {
    :pending => sounding.is_pending()
    :flagged => sounding.flag is not none
    :resurvey => sounding.verdict == :resurvey
    :rejected => sounding.is_rejected()
    :out_of_zone => not sounding.is_rejected() and sounding.kept_station() is not none
    :ruled_singly => verdicts.is_ruled_singly(rulings, id)
  }
}

fn Selection.matches(self, id: Uuid, sounding: Sounding, rulings: Rulings) -> Bool {
  claim result == @selects(id, sounding, rulings)

  measured = sounding.measured
  if @group is some(group) and not is_in(id, sounding, rulings, group) { return false }
  if @boat is some(boat) and measured.boat != boat { return false }
  if @sensor_depth is some(depth) and measured.sensor_depth != depth { return false }
  if @since is some(since) and measured.time < since { return false }
  if @before is some(before) and measured.time >= before { return false }
  if @area() is some(area) and not area.contains(measured.position) { return false }
  true
}

// Only a group has an index. Any other would slow every upload, and going through a million
// soundings takes about 0.2 s.
pub fn Selection.ids_in(self, state: State) -> List<Uuid> {
  claim every id: Uuid {
    result.has(id)
      == (state.soundings.row(id) is some(found) and @selects(id, found, state.rulings))
  }

  if @group is some(group) {
    return ids_in_group(state, group)
      .filter(id => state.soundings.get(id) is some(found) and @matches(id, found, state.rulings))
  }

  var ids = List<Uuid>()
  for row in state.soundings.all() {
    if @matches(row.key(), row.value(), state.rulings) { ids.push(row.key()) }
  }

  ids
}

fn ids_in_group(state: State, group: Group) -> List<Uuid> {
  claim every id: Uuid {
    if state.soundings.row(id) is some(found) and is_member(id, found, state.rulings, group) {
      result.has(id)
    }
  }

  if group == :ruled_singly { return verdicts.ruled_singly(state.rulings) }
  state.soundings.all_by(it => it.by_group).under(group.name).keys()
}

// Returns a page of the soundings that `ids_in` finds.
pub fn Selection.page(self, state: State, cursor: Str, limit: Int) -> store.Page<(Uuid, Sounding)> {
  State { soundings, rulings, .. } = state
  match @group {
    none => soundings.all().page(cursor, limit, (id, it) => @item(id, it, rulings))
    some(:ruled_singly) => rulings
      .all_by(it => it.single)
      .page(cursor, limit, ((id, number), _) => {
        // A sounding is listed at its first single ruling, so that later ones don't repeat it.
        if rulings.all_with_key(it => it.single, id).first()?.key() != (id, number) { return none }
        @item(id, soundings.get(id) else panic("a sounding that's ruled on is there"), rulings)
      })
    some(group) => {
      in_group = soundings.all_by(it => it.by_group).under(group.name)
      in_group.page(cursor, limit, (id, it) => @item(id, it, rulings))
    }
  }
}

fn Selection.item(self, id: Uuid, sounding: Sounding, rulings: Rulings) -> (Uuid, Sounding)? {
  if @matches(id, sounding, rulings) { (id, sounding) } else { none }
}
