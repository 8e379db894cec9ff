// The changes that soundings go through. One upload can change the tide or the flags of any number
// of others, so that work is saved with the upload, and done in the background a part at a time.
import uuid { Uuid }
import server/http
import server/jobs
import server/saved_state { Tx }
import ./cell { Cell, finest_zoom }
import ./geo { Area }
import ./neighbors
import ./sounding { Measurement, Sounding, Soundings, Tide, no_zone }
import ./state { Ruling, State, Station, Sweep, database }
import ./summary { Summary }
import ./tide { Level, WaterLevels }

// How many soundings and cells one change in the background may handle, while other writers wait.
const step_size = 500
const cells_per_review = 200

// The two ends of a Moment's range, so no sounding's time is outside them.
const earliest = Moment.epoch() - (1 << 59) * 1us
const latest = Moment.epoch() + (1 << 59) * 1us

pub fn add_background_work(edit router: http.Router<Text>) {
  router.background(() => {
    jobs.when_due(
      database,
      state => state.sweeps.times(it => it.due),
      (state, tx, id) => { continue_sweep(edit state, id, tx.now, step_size) },
    )
  })

  router.background(() => {
    jobs.when_due(
      database,
      state => state.to_review.times(it => it.due),
      (state, tx, cell) => { review_from(edit state, cell, tx.now, step_size) },
    )
  })
}

// Files the measurements that are new, and returns the ids of all of them.
pub fn add(edit state: State, measurements: [Measurement], now: Moment) -> List<Uuid> {
  stations = state.stations.all().to_list()
  ids = measurements.map(measured => measured.id())
  var added = List<(Uuid, Sounding)>()
  for i, measured in measurements {
    if state.soundings.has(ids[i]) { continue }
    added.push((ids[i], with_tide(Sounding { measured, zone: no_zone }, stations, state.levels)))
  }

  save(edit state, added, now)
  ids
}

// Returns the sounding as it now stands, or none if there's no such sounding.
pub fn rule(edit state: State, id: Uuid, ruling: Ruling) -> Sounding? {
  ruled = Sounding { ..try state.soundings.get(id), flag: none, verdict: ruling.verdict }
  state.rulings.insert((id, state.rulings.count_under(id)), ruling)
  save(edit state, [(id, ruled)], ruling.time)
  ruled
}

// Every sounding is saved here, so the quadtree is brought up to date in the same change. Where a
// depth in the grid has changed, the cells around it are queued to have their flags reviewed.
fn save(edit state: State, changed: [(Uuid, Sounding)], now: Moment) {
  claim if (old state).is_grid_exact() { state.is_grid_exact() }

  var cells = Set<Cell>(), disturbed = Set<Cell>()
  for (id, saved) in changed {
    invariant every other: Uuid {
      state.soundings.row(other) == (old state).soundings.row(other)
        or ((state.soundings.row(other) is some(is_now) and cells.has(is_now.cell()))
          and if (old state).soundings.row(other) is some(first) { cells.has(first.cell()) })
    }

    was = state.soundings.get(id)
    if was is some(replaced) { cells.add(replaced.cell()) }
    cells.add(saved.cell())
    if was?.grid_depth() != saved.grid_depth() { disturbed.extend(saved.cell().with_neighbors()) }
    state.soundings.put(id, saved)
  }

  state.quadtree.set_finest(summaries_of(state.soundings, cells))
  for cell in disturbed {
    if state.quadtree.summary(cell).soundings > 0 and not state.to_review.has(cell) {
      state.to_review.put(cell, now)
    }
  }
}

fn summaries_of(soundings: Soundings, cells: Set<Cell>) -> Map<Cell, Summary> {
  claim every cell: Cell { result.has(cell) == cells.has(cell) }
  claim every cell, summary in result {
    sounding.is_shallowest_in(summary.shallowest, soundings, cell)
  }

  var summaries = Map<Cell, Summary>()
  for cell in cells { summaries[cell] = sounding.summarize(soundings, cell) }

  summaries
}

// Brings the flags of a queued cell up to date, and those of the next few, changing up to `limit`.
pub fn review_from(edit state: State, first: Cell, now: Moment, limit: Size) {
  var changed = List<(Uuid, Sounding)>()
  for (cell, since) in state.to_review.all().from(first).limit(cells_per_review).to_list() {
    changed.append(neighbors.reflagged(state.soundings, cell, limit - changed.size))
    if changed.size == limit {
      state.to_review.put(cell, next_turn(since, now))  // It may have more.
      break
    }

    state.to_review.remove(cell)
  }

  save(edit state, changed, now)
}

// Unfinished work goes behind the rest that's waiting. `jobs.when_due` needs its time to change.
fn next_turn(due: Moment, now: Moment) -> Moment { max(due + 1ms, now) }

// Finds the sounding's zone, and corrects it if that station's levels cover its time. If they
// don't, it keeps any tide that it has, so that redrawing a zone never takes a depth out of the
// grid.
fn with_tide(
  take sounding: Sounding,
  stations: [(Text, Station)],
  levels: WaterLevels,
) -> Sounding {
  claim result.measured == old sounding.measured
  claim if old sounding.tide is not none { result.tide is not none }
  claim if result.tide is some(found) and result.tide != old sounding.tide {
    tide.is_tide_at(found.level, levels, found.station, result.measured.time)
      and stations.any(
        ((name, station)) => name == found.station
          and station.zone.contains(result.measured.position)
      )
  }

  (name, _) = stations.first_where(
    ((_, station)) => station.zone.contains(sounding.measured.position)
  ) else return Sounding { ..sounding, zone: no_zone }
  level = tide.level_at(levels, name, sounding.measured.time)
    else return Sounding { ..sounding, zone: name }
  Sounding { ..sounding, zone: name, tide: Tide { station: name, level } }
}

pub fn set_zone(edit state: State, edit tx: Tx, station: Str, zone: Area) {
  state.stations.put(station, Station { zone })

  // Soundings may leave the zone, and those in no zone may enter it, whatever their age.
  for affected in [station, no_zone] {
    start_sweep(edit state, edit tx, affected, earliest, latest)
  }
}

pub fn set_levels(edit state: State, edit tx: Tx, station: Str, readings: [(Moment, Level)]) {
  for (time, level) in readings { state.levels.put((station, time), level) }

  times = readings.map(((time, _)) => time)
  if (times.min(), times.max()) is (some(first), some(last)) {
    start_sweep(edit state, edit tx, station, first - tide.longest_gap, last + tide.longest_gap)
  }
}

fn start_sweep(edit state: State, edit tx: Tx, zone: Str, first: Moment, last: Moment) {
  affected =
    state.soundings.all_by(it => it.by_zone).from((zone, first)).through((zone, last)).limit(1)
  if affected.count() == 0 { return }
  state.sweeps.insert(tx.new_id(), Sweep { zone, next: (first, uuid.nil), last, due: tx.now })
}

// Corrects up to `limit` of a sweep's soundings. It goes by the zones and levels as they are now,
// so sweeps may overlap and run in any order.
pub fn continue_sweep(edit state: State, sweep_id: Str, now: Moment, limit: Size) {
  sweep = state.sweeps.get(sweep_id) else panic("a sweep that's due is there")
  (time, first_id) = sweep.next
  found = state.soundings
    .all_by(it => it.by_zone)
    .from((sweep.zone, time, first_id))
    .through((sweep.zone, sweep.last))
    .limit(limit + 1)
    .to_list()

  stations = state.stations.all().to_list()
  changed = found.first_items(limit).filter_map(((id, sounding)) => {
    corrected = with_tide(sounding, stations, state.levels)
    if corrected == sounding { none } else { (id, corrected) }
  })

  save(edit state, changed, now)

  (id, next) = found.get(limit) else return state.sweeps.remove(sweep_id)
  due = next_turn(sweep.due, now)
  state.sweeps.put(sweep_id, Sweep { ..sweep, next: (next.measured.time, id), due })
}
