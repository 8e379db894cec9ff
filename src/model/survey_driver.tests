// Runs actions on the survey itself, with no server, and compares its tables with the model.
import uuid { Uuid }
import server/saved_state
import ../bulk
import ../bulk_scope { max_soundings }
import ../previews
import ../selection { Selection }
import ../sounding { Sounding, Verdict }
import ../state { Ruling, State, Undo }
import ../summary { Summary }
import ../survey/flags
import ../survey/record
import ../survey/sweep { continue_sweep, reached }
import ../survey/tides
import ../survey/uploads
import ./model { CellFacts, Model, PreviewFacts, Row, ShoalFacts, UndoFacts }
import ./world { Action, Outset, Place, Station, Zones, now }

pub fn preview(state: State, verdict: Verdict, select: Selection) -> previews.Preview {
  previews.preview(state, verdict, select, max_soundings) catch e { panic("{e}") }
}

// Returns the ruling's id, or none if it takes no sounding.
pub fn rule_in_bulk(edit state: State, verdict: Verdict, select: Selection) -> Text? {
  fingerprint = preview(state, verdict, select).fingerprint
  order = bulk.Order { verdict, select, fingerprint, reason: "a bad log" }
  id = "{state.bulk_rulings.size()}"
  _ = bulk.rule(edit state, id, order, "hana", now, max_soundings) catch _ { return none }
  id
}

// Returns the code that the order would be refused with, or "".
pub fn refusal_of(take state: State, order: bulk.Order) -> Text {
  _ = bulk.rule(edit state, "new", order, "hana", now, max_soundings) catch e { return "{e.code}" }

  ""
}

pub fn set_zones(edit state: State, edit tx: saved_state.Tx, place: Place, zones: Zones) {
  for (station, zone) in place.zones(zones) {
    tides.set_zone(edit state, edit tx, station.name, zone)
  }
}

// Takes one step of each kind of background work, with a small limit so that work is left over.
fn work(edit state: State) {
  if state.sweeps.all().keys().last() is some(id) { continue_sweep(edit state, id, now, 2) }

  if state.to_review.all().keys().last() is some(cell) {
    flags.review_from(edit state, cell, now, 2)
  }
}

pub fn settle(edit state: State) {
  while not state.is_settled() { work(edit state) }
}

pub fn act(edit state: State, edit model: Model, edit tx: saved_state.Tx, action: Action) {
  world = model.world
  var ids = List<Uuid>(), bulk_id: Text? = none
  match action {
    :sound(pings) => ids = uploads.add(edit state, pings.map(ping => world.measurement(ping)), now)
    :levels(station, sent) => {
      readings = sent.map(((tick, choice)) => world.reading(tick, choice))
      tides.set_levels(edit state, edit tx, station.name, readings)
    }
    :rule(which, verdict) => if model.chosen(which) is some(id) {
      _ = record.rule(edit state, id, Ruling {
        verdict,
        reason: "",
        hydrographer: "hana",
        time: now,
      })
    }
    :bulk(pick, verdict) => bulk_id = rule_in_bulk(edit state, verdict, world.selection(pick))
    :undo(which) => if model.chosen_bulk(which) is some(id) {
      undone = Undo { hydrographer: "hana", time: now, reason: "a good log" }
      _ = bulk.undo(edit state, id, undone) catch e { panic("{e}") }
    }
    :zones(zones) => set_zones(edit state, edit tx, world.place, zones)
    :work => work(edit state)
  }

  model.follow(action, ids, bulk_id)
}

pub fn begin(outset: Outset, edit tx: saved_state.Tx) -> (State, Model) {
  var state = State {}, model = Model { world: outset.world }
  for action in outset.actions() { act(edit state, edit model, edit tx, action) }
  (state, model)
}

pub fn settled_after(outset: Outset, actions: [Action]) -> (State, Model) {
  var tx = saved_state.fake_tx("", now)
  var (state, model) = begin(outset, edit tx)
  for action in actions {
    // The tide that a sounding keeps depends on the work that was done by then.
    if action is :zones(_) { settle(edit state) }
    act(edit state, edit model, edit tx, action)
  }

  settle(edit state)
  (state, model)
}

// The soundings that the sweeps have still to go through, once for each sweep, with its station.
pub fn waiting(state: State) -> List<(Text, Uuid)> {
  state.sweeps.all().values().flat_map(sweep => {
    reached(state.soundings, sweep).map(((id, _)) => (sweep.zone, id))
  })
}

fn station_of(sounding: Sounding) -> Station? { Station.from_name((try sounding.tide).station) }

pub fn compare(state: State, model: Model) {
  expect state.soundings.size() == model.rows.size
  for row in model.rows {
    expect state.soundings.get(row.id) is some(found)
      and found.grid_depth()?.units == row.depth()
      and found.tide?.level.units == row.tide
      and station_of(found) == row.station
      and found.flag == model.flag(row)
      and found.verdict == row.verdict
  }

  for zoom in [22, 21, 20, 11, 1, 0] {
    for cell in model.world.place.cells(zoom) {
      compare_cell(state.quadtree.summary(cell), model.cell(cell))
    }
  }
}

fn compare_cell(found: Summary, right: CellFacts) {
  expect found.shallowest?.depth.units == right.shallowest.depth
  expect right.shallowest.may_show(found.shallowest?.sounding)
  expect found.soundings == right.soundings and found.pending == right.pending
  expect found.flagged == right.flagged and found.rejected == right.rejected
  expect found.to_resurvey == right.to_resurvey
  expect found.covered_cells == right.covered_cells and found.sounded_cells == right.sounded_cells
}

pub fn compare_preview(shown: previews.Preview, right: PreviewFacts) {
  expect shown.soundings == right.soundings and shown.spared == right.spared
  expect shown.pending == right.pending and shown.emptied_cells == right.emptied_cells
  expect shown.restored == right.restored and shown.lifted_orders == right.lifted_orders
  compare_shoals(shown.shoals, right.shoals)
}

pub fn compare_undo_preview(shown: previews.UndoPreview, right: UndoFacts) {
  expect shown.rejected == right.rejected and shown.restored == right.restored
  compare_shoals(shown.shoals, right.shoals)
}

fn compare_shoals(shown: previews.Shoals, right: ShoalFacts) {
  expect shown.in_grid?.1.grid_depth()?.units == right.in_grid.depth
  expect right.in_grid.may_show(shown.in_grid?.0) and right.pending.may_show(shown.pending?.0)
}

// A sounding that its station's levels cover has that tide, and one that was never covered has
// none. Whichever station a tide is from, it's what that station's levels now give, and it's listed
// if that station's zone doesn't hold it.
pub fn compare_tides(state: State, model: Model) {
  listed = state.soundings.all_by(it => it.by_group).under("out_of_zone").keys()
  for row in model.rows {
    found = state.soundings.get(row.id) else panic("no sounding is lost")
    if model.tide_for(row.ping) is some(level) {
      expect found.tide is some(used)
        and used.level.units == level
        and Station.from_name(used.station) == model.station_for(row.ping)
    }

    if row.tide is none { expect found.tide is none }
    if station_of(found) is some(station) {
      expect found.tide?.level.units == model.tide_from(station, row.ping)
    }

    expect listed.has(row.id) == model.is_out_of_zone(Row { ..row, station: station_of(found) })
  }
}
