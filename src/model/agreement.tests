// Runs generated actions on the program and on the model, and compares the two.
import server/saved_state
import server/scenarios { wait }
import ../bulk
import ../previews
import ../scenes { new_client, with_server }
import ../sounding { Verdict }
import ../state { Undo }
import ../survey/sweep { continue_sweep }
import ../survey/tides
import ./model { Model }
import ./server_driver { Callers, compare_grid, compare_list }
import ./survey_driver {
  act, begin, compare, compare_preview, compare_tides, compare_undo_preview, preview, refusal_of,
  rule_in_bulk, set_zones, settle, settled_after, waiting,
}
import ./world { Action, Actions, Choice, Outset, Pick, Station, SteadyPick, Tick, everything, now }

test "the survey agrees with a plain model" (outset: Outset, actions: Actions) {
  (state, model) = settled_after(outset, actions)
  compare(state, model)
}

test "a preview says what its ruling does, and an undo puts everything back" (
  outset: Outset,
  actions: Actions,
  pick: Pick,
  verdict: Verdict,
) {
  var (state, model) = settled_after(outset, actions)
  select = model.world.selection(pick)
  listed = select.page(state, "", 1_000_000).items.map(((id, _)) => id)
  expect listed.sorted() == model.matching(pick).map(row => row.id).sorted()
  compare_preview(preview(state, verdict, select), model.preview(pick, verdict))

  before = copy model
  id = rule_in_bulk(edit state, verdict, select) else return
  model.rule_in_bulk(id, pick, verdict)
  settle(edit state)
  compare(state, model)

  _ = bulk.undo(edit state, id, Undo { hydrographer: "hugo", time: now, reason: "a good log" })
  settle(edit state)
  compare(state, before)
}

test "each undo's preview says what that undo does" (
  outset: Outset,
  actions: Actions,
  verdicts: [Verdict; 2],
  pick: SteadyPick,
  last: Action,
) {
  // An undo can only reject soundings where rulings overlap.
  overlapping: List<Action> = [:bulk(everything, verdicts[0]), :bulk(pick, verdicts[1]), last]
  (state, model) = settled_after(outset, actions + overlapping)
  for which, made in model.bulks {
    compare_undo_preview(previews.preview_undo(state, made.id), model.preview_undo(u8(which)))
  }
}

test "whatever comes after a preview, its ruling goes ahead just if it's on what was seen" (
  outset: Outset,
  actions: Actions,
  pick: Pick,
  verdict: Verdict,
) {
  var tx = saved_state.fake_tx("", now)
  var (state, model) = begin(outset, edit tx)
  for action in actions {
    previewed = copy model
    orders = [pick, everything].map(it => {
      select = outset.world.selection(it)
      fingerprint = preview(state, verdict, select).fingerprint
      (it, bulk.Order { verdict, select, fingerprint, reason: "a bad log" })
    })

    act(edit state, edit model, edit tx, action)
    settle(edit state)
    for (picked, order) in orders {
      expect refusal_of(copy state, order) == model.refusal(picked, previewed)
    }
  }
}

test "soundings of any age get their tides, though zones change while work is waiting" (
  outset: Outset,
  actions: Actions,
) {
  var tx = saved_state.fake_tx("", now)
  var (state, model) = begin(outset, edit tx)
  for action in actions { act(edit state, edit model, edit tx, action) }

  settle(edit state)
  compare_tides(state, model)
}

test "setting the zones again, unchanged, corrects whatever earlier sweeps missed" (
  outset: Outset,
  actions: Actions,
) {
  var tx = saved_state.fake_tx("", now)
  var (state, model) = begin(outset, edit tx)
  for action in actions {
    act(edit state, edit model, edit tx, action)
    for id in state.sweeps.all().keys() { state.sweeps.remove(id) }
  }

  set_zones(edit state, edit tx, outset.world.place, model.zones else return)
  settle(edit state)
  compare_tides(state, model)
}

test "the repair corrects whatever earlier sweeps missed, though requests come meanwhile" (
  outset: Outset,
  actions: Actions,
  since_upgrade: Choice,
) {
  var tx = saved_state.fake_tx("", now)
  var (state, model) = begin(outset, edit tx)
  later = actions.last_items(since_upgrade)
  for action in actions[..actions.size - later.size] {
    // The earlier version loses any work that the next request finds waiting.
    if action is not :work {
      for id in state.sweeps.all().keys() { state.sweeps.remove(id) }
    }

    act(edit state, edit model, edit tx, action)
  }

  tides.start_repair(edit state, edit tx)
  for action in later { act(edit state, edit model, edit tx, action) }

  settle(edit state)
  compare_tides(state, model)
}

test "no sounding waits twice for one station, or for levels that can't change its tide" (
  outset: Outset,
  actions: Actions,
) {
  var tx = saved_state.fake_tx("", now)
  var (state, model) = begin(outset, edit tx)
  for action in actions {
    (before, was_waiting) = (copy model, waiting(state))
    act(edit state, edit model, edit tx, action)

    is_waiting = waiting(state)
    expect Set.of(is_waiting).size == is_waiting.size
    for (station, id) in is_waiting {
      found = state.soundings.get(id) else panic("no sounding is lost")
      expect station == found.zone or station == found.tide?.station
      if action is :levels(_, _) and not was_waiting.has((station, id)) {
        expect Station.from_name(station) is some(sender)
          and model.rows.any(
            row => row.id == id and model.rests_on_new_level(sender, row.ping, before)
          )
      }
    }
  }
}

// What a station posts over and over, with other levels each time.
type Reports = List<(Station, List<Tick>)> where 1 <= it.size <= 3

test "whatever the stations go on posting, every sounding that waits gets its turn" (
  outset: Outset,
  actions: Actions,
  reports: Reports,
) {
  var tx = saved_state.fake_tx("", now)
  var (state, model) = begin(outset, edit tx)
  for action in actions { act(edit state, edit model, edit tx, action) }

  // At worst, each of these sweeps in turn has to go through all the soundings.
  var unreached = Set.of(waiting(state))
  for round in 0..state.sweeps.size() * state.soundings.size() {
    if unreached.is_empty() { break }
    for (station, ticks) in reports {
      readings = ticks.map(tick => outset.world.reading(tick, round % 4))
      tides.set_levels(edit state, edit tx, station.name, readings)
    }

    for id in state.sweeps.all().keys() { continue_sweep(edit state, id, now, 1) }

    unreached = unreached.intersection(Set.of(waiting(state)))
  }

  expect unreached.is_empty()
}

test "a chart maker is sent the model's grid, whenever the power fails" (
  outset: Outset,
  actions: Actions,
) with scenarios {
  with_server(() => {
    callers = Callers {
      hydrographer: new_client("hydrographer", "hana"),
      boat: new_client("boat", "petrel"),
      left: new_client("station", "left"),
      right: new_client("station", "right"),
    }

    var model = Model { world: outset.world }
    for action in outset.actions() + actions { callers.send(edit model, action) }

    wait(5s)
    chart_maker = new_client("chart_maker", "cato")
    for zoom in [22, 21, 20, 11, 1, 0] { compare_grid(chart_maker, model, zoom) }
    compare_list(chart_maker, "out_of_zone", model.rows.filter(row => model.is_out_of_zone(row)))

    // Every sounding that a bulk ruling would spare can be found.
    taken = model.taken(everything)
    compare_list(chart_maker, "ruled_singly", model.rows.filter(row => not taken.has(row)))
  })
}
