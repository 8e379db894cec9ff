// The changes that soundings go through. One upload of water levels can affect millions of them, so
// that work is saved with the upload, and then done in the background a part at a time.
import uuid { Uuid }
import server/http
import server/jobs
import server/saved_state { Tx }
import ./cell { Cell }
import ./geo { Area }
import ./sounding { Measurement, Sounding, Tide, no_zone }
import ./state { Ruling, State, Station, Sweep, database }
import ./tide { Level, WaterLevels }

// How many soundings one change in the background may handle, while other writers wait.
const step_size = 500

pub fn add_background_work(edit router: http.Router<Text>) {
  router.background(() => {
    jobs.when_due(
      database,
      state => state.sweeps.times(it => it.due),
      (state, tx, id) => { continue_sweep(edit state, id, tx.now, step_size) },
    )
  })
}

// Files the measurements that are new, and returns the ids of all of them.
pub fn add(edit state: State, measurements: [Measurement]) -> List<Uuid> {
  stations = state.stations.all().to_list()
  ids = measurements.map(measured => measured.id())
  var added = List<(Uuid, Sounding)>()
  for i, measured in measurements {
    if state.soundings.has(ids[i]) { continue }
    added.push((ids[i], with_tide(Sounding { measured, zone: no_zone }, stations, state.levels)))
  }

  save(edit state, added)
  ids
}

// Returns the sounding as it now stands, or none if there's no such sounding.
pub fn rule(edit state: State, id: Uuid, ruling: Ruling) -> Sounding? {
  ruled = Sounding { ..try state.soundings.get(id), verdict: ruling.verdict }
  state.rulings.insert((id, state.rulings.count_under(id)), ruling)
  save(edit state, [(id, ruled)])
  ruled
}

// Every sounding is saved here, so the quadtree is brought up to date in the same change.
fn save(edit state: State, changed: [(Uuid, Sounding)]) {
  var cells = Set<Cell>()
  for (id, saved) in changed {
    state.soundings.put(id, saved)
    cells.add(saved.cell())
  }

  state.quadtree.set_finest(cells.map(cell => (cell, sounding.summarize(state.soundings, cell))))
}

// Finds the sounding's zone, and corrects it if that station's levels cover its time. If they
// don't, it keeps any tide that it has, so that redrawing a zone never takes a depth out of the
// grid.
fn with_tide(
  take sounding: Sounding,
  stations: [(Text, Station)],
  levels: WaterLevels,
) -> Sounding {
  claim result.measured == old sounding.measured
  claim if old sounding.tide is not none { result.tide is not none }

  (name, _) = stations.first_where(
    ((_, station)) => station.zone.contains(sounding.measured.position)
  ) else return Sounding { ..sounding, zone: no_zone }
  level = tide.level_at(levels, name, sounding.measured.time)
    else return Sounding { ..sounding, zone: name }
  Sounding { ..sounding, zone: name, tide: Tide { station: name, level } }
}

pub fn set_zone(edit state: State, edit tx: Tx, station: Str, zone: Area) {
  state.stations.put(station, Station { zone })

  // Soundings may leave the zone, and those in no zone may enter it.
  for affected in [station, no_zone] {
    start_sweep(edit state, edit tx, affected, tx.now - forever, tx.now + forever)
  }
}

pub fn set_levels(edit state: State, edit tx: Tx, station: Str, readings: [(Moment, Level)]) {
  for (time, level) in readings { state.levels.put((station, time), level) }

  times = readings.map(((time, _)) => time)
  if (times.min(), times.max()) is (some(first), some(last)) {
    start_sweep(edit state, edit tx, station, first - tide.longest_gap, last + tide.longest_gap)
  }
}

fn start_sweep(edit state: State, edit tx: Tx, zone: Str, first: Moment, last: Moment) {
  affected =
    state.soundings.all_by(it => it.by_zone).from((zone, first)).through((zone, last)).limit(1)
  if affected.count() == 0 { return }
  state.sweeps.insert(tx.new_id(), Sweep { zone, next: (first, uuid.nil), last, due: tx.now })
}

// Corrects up to `limit` of a sweep's soundings. It goes by the zones and levels as they are now,
// so sweeps may overlap and run in any order.
pub fn continue_sweep(edit state: State, sweep_id: Str, now: Moment, limit: Size) {
  sweep = state.sweeps.get(sweep_id) else panic("a sweep that's due is there")
  (time, first_id) = sweep.next
  found = state.soundings
    .all_by(it => it.by_zone)
    .from((sweep.zone, time, first_id))
    .through((sweep.zone, sweep.last))
    .limit(limit + 1)
    .to_list()

  stations = state.stations.all().to_list()
  changed = found.first_items(limit).filter_map(((id, sounding)) => {
    corrected = with_tide(sounding, stations, state.levels)
    if corrected == sounding { none } else { (id, corrected) }
  })

  save(edit state, changed)

  (id, next) = found.get(limit) else return state.sweeps.remove(sweep_id)
  due = max(sweep.due + 1ms, now)  // It goes behind the other sweeps that are waiting.
  state.sweeps.put(sweep_id, Sweep { ..sweep, next: (next.measured.time, id), due })
}
