// Picks out soundings by their group, boat, sensor depth, time and place.
import json { Json }
import uuid { Uuid }
import server/http
import server/store
import ./geo { Area, Latitude, Longitude }
import ./role { Name }
import ./sounding { Concern, Measurement, Sounding, SoundingWithId }
import ./state { Rulings, State }
import ./tide { SensorDepth }
import ./verdicts

pub type Group = pending | flagged | resurvey | rejected | out_of_zone | ruled_singly
pub Group is Json

// A sounding has to match all that's given.
pub data Selection {
  group: Group? = none,
  boat: Name? = none,
  sensor_depth: SensorDepth? = none,
  since: Moment? = none,
  before: Moment? = none,
  south: Latitude? = none,
  west: Longitude? = none,
  north: Latitude? = none,
  east: Longitude? = none,
}
  where is_area_or_absent(south, west, north, east),
    "needs all four edges of an area or none, and they have to be valid for a zone",
    group is not none or boat is not none or south is not none, "needs a group, a boat or an area",
    is_in_order(since, before), "needs `since` to be earlier than `before`"

// A blank or misspelled part is refused, since leaving it out would select more.
pub Selection is Json { null_is_none = false }
pub Selection is http.Query { null_is_none = false }

pub const names: List<Text> = [
  "group", "boat", "sensor_depth", "since", "before", "south", "west", "north", "east",
]

fn is_area_or_absent(
  south: Latitude?,
  west: Longitude?,
  north: Latitude?,
  east: Longitude?,
) -> Bool {
  match (south, west, north, east) {
    (some(s), some(w), some(n), some(e)) => geo.are_edges(s, w, n, e)
    (none, none, none, none) => true
    else => false
  }
}

fn is_in_order(since: Moment?, before: Moment?) -> Bool {
  (since else return true) < (before else return true)
}

fn Selection.area(self) -> Area? {
  Area { south: try @south, west: try @west, north: try @north, east: try @east }
}

// The rule as a hydrographer would check it, from what a sounding and its rulings show.
pub spec fn Selection.selects(self, id: Uuid, sounding: Sounding, rulings: Rulings) -> Bool {
  Measurement { boat, time, position, sensor_depth, .. } = sounding.measured
  (if @group is some(group) { is_member(id, sounding, rulings, group) })
    and (@boat is none or @boat == boat)
    and (@sensor_depth is none or @sensor_depth == sensor_depth)
    and (if @since is some(since) { since <= time })
    and (if @before is some(before) { time < before })
    and if (@south, @west, @north, @east) is (some(south), some(west), some(north), some(east)) {
      Area { south, west, north, east }.holds(position)
    }
}

spec fn is_member(id: Uuid, sounding: Sounding, rulings: Rulings, group: Group) -> Bool {
  Sounding { zone, tide, flag, verdict, .. } = sounding
  match group {
    :pending => tide is none and verdict != :reject
    :flagged => flag is not none
    :resurvey => verdict == :resurvey
    :rejected => verdict == :reject
    :out_of_zone => tide is some(used) and used.station != zone and verdict != :reject
    :ruled_singly => verdicts.any_ruling_is_single(rulings, id)
  }
}

// Where a selection's soundings are looked for. Only a group has an index. Any other would slow
// every upload, and going through a million soundings takes about 0.2 s.
type Source = all_soundings | concern(Concern) | single_rulings

table source_of(group: Group?) -> Source {
  none                => :all_soundings
  some(:pending)      => :concern(:pending)
  some(:flagged)      => :concern(:flagged)
  some(:resurvey)     => :concern(:resurvey)
  some(:rejected)     => :concern(:rejected)
  some(:out_of_zone)  => :concern(:out_of_zone)
  some(:ruled_singly) => :single_rulings
}

fn is_in(id: Uuid, sounding: Sounding, rulings: Rulings, source: Source) -> Bool {
  match source {
    :all_soundings => true
    :concern(concern) => sounding.has(concern)
    :single_rulings => verdicts.is_ruled_singly(rulings, id)
  }
}

fn Selection.matches(self, id: Uuid, sounding: Sounding, rulings: Rulings) -> Bool {
  claim result == @selects(id, sounding, rulings)

  measured = sounding.measured
  if not is_in(id, sounding, rulings, source_of(@group)) { return false }
  if @boat is some(boat) and measured.boat != boat { return false }
  if @sensor_depth is some(depth) and measured.sensor_depth != depth { return false }
  if @since is some(since) and measured.time < since { return false }
  if @before is some(before) and measured.time >= before { return false }
  if @area() is some(area) and not area.contains(measured.position) { return false }
  true
}

pub fn Selection.ids_in(self, state: State) -> List<Uuid> {
  claim every id: Uuid {
    result.has(id)
      == (state.soundings.row(id) is some(found) and @selects(id, found, state.rulings))
  }

  State { soundings, rulings, .. } = state
  match source_of(@group) {
    :all_soundings => {
      var ids = List<Uuid>()
      for row in soundings.all() {
        if @matches(row.key(), row.value(), rulings) { ids.push(row.key()) }
      }

      ids
    }
    :concern(concern) => @matching(sounding.ids_with(soundings, concern), state)
    :single_rulings => @matching(verdicts.ids_ruled_singly(rulings), state)
  }
}

fn Selection.matching(self, ids: [Uuid], state: State) -> List<Uuid> {
  ids.filter(id => state.soundings.get(id) is some(found) and @matches(id, found, state.rulings))
}

// Returns a page of the soundings that `ids_in` finds. Those with a concern come a cell at a time.
pub fn Selection.page(self, state: State, cursor: Str, limit: Int) -> store.Page<SoundingWithId> {
  State { soundings, rulings, .. } = state
  match source_of(@group) {
    :all_soundings => soundings.all().page(cursor, limit, (id, it) => @item(id, it, rulings))
    :concern(concern) => {
      with_concern = soundings.all_by(it => it.by_group).under(concern.name)
      with_concern.page(cursor, limit, (id, it) => @item(id, it, rulings))
    }
    :single_rulings => rulings.all_by(it => it.single).page(cursor, limit, ((id, number), _) => {
      // A sounding is listed at its first single ruling, so that later ones don't repeat it.
      if rulings.all_with_key(it => it.single, id).first()?.key() != (id, number) { return none }
      @item(id, soundings.get(id) else panic("a sounding that's ruled on is there"), rulings)
    })
  }
}

fn Selection.item(self, id: Uuid, sounding: Sounding, rulings: Rulings) -> SoundingWithId? {
  if @matches(id, sounding, rulings) { (id, sounding) } else { none }
}
