import json
import tasks
import server/scenarios { Reply, wait }
import ./scenes {
  Bay, OldSurvey, Ping, june_ping, new_client, next_day_ping, settle, steady, with_june_bay,
  with_old_survey, with_sounding,
}

with scenarios

const petrel = `{"boat":"petrel"}`
const old_bay = `{"south":50,"west":-5,"north":51,"east":-4,"before":"2026-06-02T00:00:00Z"}`

test "a preview shows the wreck and the cells that would be emptied, and changes nothing" {
  with_old_survey((bay, survey) => {
    _ = bay.as_boat("skua").sound_and_settle(next_day_ping)
    grid = bay.cell_at(0).body
    first = bay.preview("reject", old_bay)
    expect first.int_at("soundings") == 3 and first.int_at("spared") == 0
    expect first.json_at("shallowest") == bay.look_up(survey.wreck).body
    expect first.int_at("emptied_cells") == 2 and bay.cell_at(0).body == grid
    expect bay.preview(each("accept", "resurvey"), old_bay).int_at("emptied_cells") == 0

    _ = bay.rule(survey.wreck, "accept")
    second = bay.preview("reject", old_bay)
    expect second.int_at("soundings") == 2 and second.int_at("spared") == 1
    expect second.json_at("shallowest.depth") == "10.000" and second.int_at("emptied_cells") == 1
  })
}

test "a preview counts a pending sounding, which is never its shallowest" {
  with_old_survey((bay, _) => {
    _ = bay.sound(Ping { ..june_ping, clock: "14:00", depth: "3" })
    all = bay.preview("reject", petrel)
    expect all.int_at("soundings") == 4 and all.json_at("shallowest.depth") == "4.000"
    expect all.int_at("emptied_cells") == 3

    pending = bay.preview("reject", `{"group":"pending"}`)
    expect pending.int_at("soundings") == 1 and pending.json_at("shallowest") == "null"
    expect pending.int_at("emptied_cells") == 0
  })
}

test "a fingerprint stands for a verdict and the soundings, however they were selected" {
  with_old_survey((bay, survey) => {
    for latitude in ["50.1", "50.2", "50.3", "50.4"] {
      _ = bay.sound(Ping { ..june_ping, clock: "14:00", latitude })
    }

    by_group = bay.fingerprint("reject", `{"group":"pending"}`)
    expect by_group == bay.fingerprint("reject", `{"boat":"petrel","since":"2026-06-01T13:00:00Z"}`)
    expect by_group != bay.fingerprint("accept", `{"group":"pending"}`)

    // One leaves and one comes, so there are as many as before.
    earlier = bay.fingerprint("reject", petrel)
    _ = bay.rule(survey.middle, "accept")
    _ = bay.sound(Ping { ..june_ping, depth: "3" })
    expect bay.fingerprint("reject", petrel) != earlier
  })
}

test "a preview's selection is refused as a list's is" {
  with_old_survey((bay, _) => {
    for select in [
      `{}`,
      `{"since":"2026-06-01T12:15:00Z"}`,
      `{"boat":"petrel","south":50}`,
      `{"group":"flagged","baot":"skua"}`,
      `{"group":"flagged","boat":null}`,
      `{"boat":"petrel","limit":1}`,
      `{"boat":"petrel","since":"2026-06-01T12:15:00Z","before":"2026-06-01T12:15:00Z"}`,
    ] {
      expect (select, bay.preview("reject", select).status()) == (select, 400)
    }
  })
}

test "a bulk ruling is on record, in the list and with each of its soundings" {
  with_old_survey((bay, survey) => {
    first = bay.rule_in_bulk("accept", old_bay)
    made = bay.order("reject", petrel, bay.fingerprint("reject", petrel), reason: "wrong datum")
    id = made.text_at("id")
    expect made.status() == 201 and made.int_at("soundings") == 3 and bay.least_depth() == "null"
    expect made.text_at("verdict") == "reject" and made.json_at("select") == petrel
    expect made.text_at("reason") == "wrong datum" and made.text_at("hydrographer") == "hana"

    cato = new_client("chart_maker", "cato")
    expect cato.get("/bulk-rulings/{id}").body == made.body
    expect cato.get("/bulk-rulings/{survey.south}").status() == 404
    newest = cato.get("/bulk-rulings?limit=1")
    oldest = cato.get("/bulk-rulings?from={newest.text_at("next")}")
    expect newest.json_at("items") == "[{made.body}]" and oldest.text_at("items.0.id") == first
    expect oldest.json_at("next") == "null"

    _ = bay.rule(survey.south, "accept")
    history = cato.get("/soundings/{survey.south}/rulings")
    expect history.int_at("items.size") == 3 and history.text_at("items.1.bulk_ruling") == id
    for field in ["verdict", "reason", "hydrographer", "time"] {
      expect history.text_at("items.1.{field}") == made.text_at(field)
    }

    expect history.json_at("items.2.bulk_ruling") == "null" and bay.least_depth() == "10.000"
  })
}

test "a bulk ruling takes just what was previewed, and nothing that comes later" {
  with_old_survey((bay, survey) => {
    first = bay.fingerprint("reject", petrel)
    _ = bay.rule(survey.middle, "accept")
    _ = bay.sound(Ping { ..june_ping, clock: "14:00", depth: "3" })
    second = bay.preview("reject", petrel)
    expect second.int_at("soundings") == 3
    for (verdict, fingerprint) in [("reject", first), ("accept", second.text_at("fingerprint"))] {
      refused = bay.order(verdict, petrel, fingerprint)
      expect refused.status() == 409 and refused.text_at("error") == "selection_changed"
    }

    made = bay.order("reject", petrel, second.text_at("fingerprint"))
    expect made.status() == 201 and bay.look_up(survey.middle).text_at("verdict") == "accept"
    bay.set_levels([("14:00", "1")])
    expect bay.sound(june_ping) == survey.south
    settle()
    expect bay.least_depth() == "null" and bay.cell_at(22).int_at("cells.0.rejected") == 2

    _ = bay.sound(Ping { ..june_ping, depth: "7" })
    expect bay.least_depth() == "6.000"
    expect bay.undo(made.text_at("id")).status() == 200 and bay.least_depth() == "2.000"
  })
}

test "a bulk ruling on a group closes just its own soundings' flags, until it's undone" {
  with_old_survey((bay, survey) => {
    _ = bay.as_boat("skua").sound_and_settle(next_day_ping)
    id = bay.rule_in_bulk("accept", `{"group":"flagged","boat":"skua"}`)
    expect bay.hydrographer.get("/bulk-rulings/{id}").int_at("soundings") == 1
    expect bay.listed("flagged") == [survey.south]

    // No depth changes, and the flag still has to come back.
    expect bay.undo(id).status() == 200 and bay.listed("flagged").size == 2
  })
}

test "a bulk ruling needs a reason and some soundings" {
  with_old_survey((bay, _) => {
    expect bay.order("reject", petrel, bay.fingerprint("reject", petrel), reason: "").status()
      == 400

    unknown = `{"boat":"tern"}`
    empty = bay.preview("reject", unknown)
    expect empty.int_at("soundings") == 0 and empty.json_at("shallowest") == "null"
    refused = bay.order("reject", unknown, empty.text_at("fingerprint"))
    expect refused.status() == 400 and refused.text_at("error") == "nothing_selected"
    expect bay.order("reject", unknown, bay.fingerprint("reject", petrel)).status() == 409
    expect bay.hydrographer.get("/bulk-rulings").int_at("items.size") == 0
  })
}

// The depth of a `june_ping`'s cell, and how many of its soundings are in the grid and rejected.
fn Bay.depth_and_counts(self) -> (Text, Int, Int) {
  cell = @cell_at(22)
  (@least_depth(), cell.int_at("cells.0.soundings"), cell.int_at("cells.0.rejected"))
}

fn Bay.verdicts(self, survey: OldSurvey) -> Text {
  [survey.south, survey.middle, survey.wreck]
    .map(id => @look_up(id).json_at("verdict").replace("\"", ""))
    .join(" ")
}

test "a log with the wrong sensor depth is rejected, and that can be undone once" {
  with_old_survey((bay, _) => {
    skua = bay.as_boat("skua")
    for sensor_depth in ["0.06", "0.6"] {
      _ = skua.sound_and_settle(Ping { ..next_day_ping, depth: "10.4", sensor_depth })
    }

    log = `{"boat":"skua","sensor_depth":0.06}`
    preview = bay.preview("reject", log)
    expect preview.int_at("soundings") == 1 and preview.int_at("spared") == 0
    expect preview.json_at("shallowest.depth") == "9.460" and preview.int_at("emptied_cells") == 0
    expect bay.depth_and_counts() == ("9.460", 3, 0)

    made = bay.order("reject", log, preview.text_at("fingerprint"))
    id = made.text_at("id")
    expect made.json_at("undone") == "null" and bay.depth_and_counts() == ("10.000", 2, 1)

    expect bay.undo(id, reason: "").status() == 400 and bay.undo("lost").status() == 404
    undone = bay.undo(id)
    expect undone.status() == 200 and bay.depth_and_counts() == ("9.460", 3, 0)
    again = bay.undo(id, reason: "once more")
    expect again.status() == 409 and again.text_at("error") == "already_undone"
    expect bay.hydrographer.get("/bulk-rulings/{id}").body == undone.body
  })
}

test "an old survey is rejected around its wreck, and an undo brings back depths and flags" {
  with_old_survey((bay, survey) => {
    deeper = bay.as_boat("skua").sound_and_settle(next_day_ping)
    flags = "{bay.look_up(survey.south).text_at("flag")} {bay.look_up(deeper).text_at("flag")}"
    expect flags == "shallow deep"

    with_wreck = bay.fingerprint("reject", old_bay)
    _ = bay.rule(survey.wreck, "accept")
    expect bay.order("reject", old_bay, with_wreck).status() == 409
    id = bay.rule_in_bulk("reject", old_bay)
    expect bay.least_depth() == "12.000" and bay.listed("flagged").is_empty()
    expect bay.least_depth("50.501") == "null"
    expect bay.cell_at(22, "50.501").json_at("cells.0.needs_survey") == `["unsurveyed"]`
    expect bay.least_depth("50.502") == "4.000"

    expect bay.undo(id).status() == 200 and bay.least_depth() == "10.000"
    expect bay.least_depth("50.501") == "10.000"
    expect bay.look_up(survey.south).text_at("flag") == "shallow"
    expect bay.look_up(deeper).text_at("flag") == "deep"
  })
}

test "bulk rulings that overlap are undone in either order" {
  is_oldest_first = each(true, false)
  with_old_survey((bay, survey) => {
    first = bay.rule_in_bulk("reject", petrel)
    second = bay.rule_in_bulk("resurvey", `{"south":50.5,"west":-4.5,"north":50.501,"east":-4.4}`)
    expect bay.verdicts(survey) == "resurvey reject reject" and bay.least_depth() == "10.000"
    expect bay.cell_at(22).json_at("cells.0.needs_survey") == `["ordered"]`

    if is_oldest_first {
      expect bay.undo(first).status() == 200 and bay.verdicts(survey) == "resurvey null null"
      expect bay.cell_at(0).int_at("cells.0.soundings") == 3 and bay.undo(second).status() == 200
    } else {
      expect bay.undo(second).status() == 200 and bay.verdicts(survey) == "reject reject reject"
      expect bay.undo(first).status() == 200
    }

    expect bay.verdicts(survey) == "null null null"
  })
}

test "another hydrographer's undo leaves single rulings standing, and tides up to date" {
  with_old_survey((bay, survey) => {
    id = bay.rule_in_bulk("reject", petrel)
    _ = bay.rule(survey.middle, "accept")
    _ = bay.rule(survey.wreck, "reject")
    bay.set_levels(steady("2"))
    settle()

    undone = bay.as_hydrographer("hugo").undo(id, "it was right")
    expect undone.text_at("hydrographer") == "hana" and undone.text_at("reason") == "a bad log"
    expect undone.text_at("undone.hydrographer") == "hugo"
    expect undone.text_at("undone.reason") == "it was right"
    expect undone.text_at("undone.time") > undone.text_at("time")
    expect bay.verdicts(survey) == "null accept reject" and bay.least_depth() == "9.000"
    expect bay.least_depth("50.501") == "9.000"

    history = bay.hydrographer.get("/soundings/{survey.middle}/rulings")
    expect history.int_at("items.size") == 2
    expect history.text_at("items.0.bulk_ruling") == id
      and history.json_at("items.0.is_undone") == "true"
    expect history.json_at("items.1.bulk_ruling") == "null"
      and history.json_at("items.1.is_undone") == "false"

    _ = bay.rule_in_bulk("accept", petrel)
    expect bay.hydrographer.get("/bulk-rulings").int_at("items.0.soundings") == 1
    expect bay.verdicts(survey) == "accept accept reject"
  })
}

test "only a hydrographer previews, rules and undoes, and a chart maker may read" {
  with_old_survey((bay, _) => {
    id = bay.rule_in_bulk("accept", petrel)
    fingerprint = bay.fingerprint("reject", petrel)
    for (client, on_read) in [(new_client("chart_maker", "cato"), 200), (bay.boat, 403)] {
      other = Bay { ..bay, hydrographer: client }
      expect other.preview("reject", petrel).status() == 403
      expect other.order("reject", petrel, fingerprint).status() == 403
      expect other.undo(id).status() == 403
      expect client.get("/bulk-rulings").status() == on_read
      expect client.get("/bulk-rulings/{id}").status() == on_read
    }
  })
}

test "a bulk ruling that comes along with a single one and an upload takes what was previewed" {
  with_old_survey((bay, survey) => {
    fingerprint = bay.fingerprint("reject", petrel)
    replies = simulate(only: [], () => tasks.map_index(3, i => match i {
      0 => bay.order("reject", petrel, fingerprint)
      1 => bay.rule(survey.wreck, "accept")
      else => bay.post([Ping { ..june_ping, depth: "7" }])
    }))

    expect replies[1].status() == 200 and replies[2].status() == 200
    expect (replies[0].status(), bay.verdicts(survey)) is (201, "reject reject accept")
      | (409, "null null accept")
    expect bay.least_depth() == "6.000"
  })
}

test "of two undos that come at once, along with another ruling, one is on record" {
  with_old_survey((bay, survey) => {
    id = bay.rule_in_bulk("reject", petrel)
    hugos = bay.as_hydrographer("hugo")
    shallows = `{"south":50.501,"west":-5,"north":51,"east":-4}`
    fingerprint = bay.fingerprint("resurvey", shallows)
    statuses = simulate(only: [], () => tasks.map_index(3, i => match i {
      0 => bay.undo(id).status()
      1 => hugos.undo(id).status()
      else => bay.order("resurvey", shallows, fingerprint).status()
    }))

    undone = bay.hydrographer.get("/bulk-rulings/{id}")
    is_hanas = undone.text_at("undone.hydrographer") == "hana"
    expect statuses[..2] == if is_hanas { [200, 409] } else { [409, 200] }

    // The undo changes the verdicts that the other ruling's preview saw, so that has to come first.
    newest = bay.hydrographer.get("/bulk-rulings")
    if newest.text_at("items.0.id") == id {
      expect statuses[2] == 409 and bay.verdicts(survey) == "null null null"
    } else {
      expect statuses[2] == 201 and bay.verdicts(survey) == "null resurvey resurvey"
      expect json.decode<Moment>(newest.json_at("items.0.time"))
        <= json.decode<Moment>(undone.json_at("undone.time"))
    }
  })
}

// This runs many times, each with a different crash, power loss or disk fault inside `simulate`.
test "whatever fails, a ruling or an undo is whole or absent, and flags follow it" {
  is_undo = each(false, true)
  with_old_survey((bay, survey) => {
    _ = bay.as_boat("skua").sound_and_settle(next_day_ping)
    fingerprint = bay.fingerprint("reject", petrel)
    id = if is_undo { bay.rule_in_bulk("reject", petrel) } else { "" }
    reply = simulate(() => {
      sent = if is_undo { bay.undo(id) } else { bay.order("reject", petrel, fingerprint) }
      wait(1s)  // The background work is done in this time.
      sent
    })

    wait(2m)
    made = bay.hydrographer.get("/bulk-rulings")
    stands = made.int_at("items.size") > 0 and made.json_at("items.0.undone") == "null"
    if reply.end is :status(200) | :status(201) { expect stands != is_undo }
    expect bay.verdicts(survey) == if stands { "reject reject reject" } else { "null null null" }
    expect bay.least_depth() == if stands { "12.000" } else { "10.000" }
    expect bay.listed("flagged").size == if stands { 0 } else { 2 }
  })
}

fn Bay.expect_changed(self, verdict: Str, select: Str, preview: Reply) {
  refused = @order(verdict, select, preview.text_at("fingerprint"))
  expect refused.status() == 409 and refused.text_at("error") == "selection_changed"
}

test "a preview shows a pending shoal, and stops fitting when its tide comes or is revised" {
  with_june_bay(bay => {
    _ = bay.as_boat("tern").sound_and_settle(Ping { ..june_ping, depth: "21" })
    shoal = bay.sound(Ping { ..june_ping, clock: "14:00", depth: "3" })
    _ = bay.sound(Ping { ..june_ping, clock: "14:00", depth: "2", sensor_depth: "4" })
    (first, as_pending) = (bay.preview("reject", petrel), bay.look_up(shoal).body)

    bay.set_levels([("14:00", "1")])
    settle()
    bay.expect_changed("reject", petrel, first)
    expect bay.least_depth() == "2.000"
    expect first.int_at("soundings") == 2 and first.int_at("pending") == 2
    expect first.json_at("shallowest") == "null"
      and first.json_at("shallowest_pending") == as_pending

    second = bay.preview("reject", petrel)
    expect second.int_at("pending") == 0 and second.json_at("shallowest_pending") == "null"
    expect second.json_at("shallowest.depth") == "2.000"

    bay.set_levels([("14:00", "1.5")])
    settle()
    bay.expect_changed("reject", petrel, second)
    _ = bay.rule_in_bulk("reject", petrel)
    expect bay.least_depth() == "20.000"
  })
}

const whole_bay = `{"south":50,"west":-5,"north":51,"east":-4}`

// How many soundings a preview would take, bring back, and lift an order to resurvey from.
fn verdict_counts(preview: Reply) -> (Int, Int, Int) {
  (preview.int_at("soundings"), preview.int_at("restored"), preview.int_at("lifted_orders"))
}

fn Bay.is_resurvey_ordered(self) -> Bool {
  @cell_at(22).json_at("cells.0.needs_survey") == `["ordered"]`
}

test "a preview counts the rejected soundings that it would bring back, and then stops fitting" {
  with_june_bay(bay => {
    _ = bay.sound(Ping { ..june_ping, depth: "21", sensor_depth: "5" })
    _ = bay.rule_in_bulk("reject", petrel)
    expect verdict_counts(bay.preview("reject", whole_bay)) == (1, 0, 0)
    preview = bay.preview("resurvey", whole_bay)
    expect verdict_counts(preview) == (1, 1, 0)

    keyed = Bay { ..bay, hydrographer: bay.hydrographer.with_header("idempotency-key", "once") }
    made = keyed.order("resurvey", whole_bay, preview.text_at("fingerprint"))
    expect made.status() == 201 and bay.least_depth() == "25.000" and bay.is_resurvey_ordered()

    bay.expect_changed("resurvey", whole_bay, preview)
    repeat = keyed.order("resurvey", whole_bay, preview.text_at("fingerprint"))
    expect repeat.status() == 201 and repeat.body == made.body
    expect bay.hydrographer.get("/bulk-rulings").int_at("items.size") == 2
  })
}

test "a bulk ruling lifts no order to resurvey that its preview didn't count" {
  with_june_bay(bay => {
    _ = bay.sound(Ping { ..june_ping, depth: "21" })
    first = bay.preview("accept", petrel)
    _ = bay.rule_in_bulk("resurvey", petrel)
    bay.expect_changed("accept", petrel, first)
    expect bay.is_resurvey_ordered()

    second = bay.preview("accept", petrel)
    expect verdict_counts(second) == (1, 0, 1)
    expect verdict_counts(bay.preview("reject", petrel)) == (1, 0, 1)
    expect verdict_counts(bay.preview("resurvey", petrel)) == (1, 0, 0)

    _ = bay.as_boat("tern").sound_and_settle(Ping { ..june_ping, depth: "3" })
    bay.set_levels([("12:10", "1")])
    settle()
    expect bay.order("accept", petrel, second.text_at("fingerprint")).status() == 201
  })
}

test "anyone's fingerprint fits again after a ruling that changed no verdict, until a depth changes" {
  with_sounding(june_ping, (bay, _) => {
    _ = bay.rule_in_bulk("reject", petrel)
    preview = bay.preview("reject", petrel)
    hugos = bay.as_hydrographer("hugo")
    for _ in 0..2 {
      expect hugos.order("reject", petrel, preview.text_at("fingerprint")).status() == 201
    }

    expect bay.hydrographer.get("/bulk-rulings").int_at("items.size") == 3
    bay.set_levels(steady("2"))
    settle()
    hugos.expect_changed("reject", petrel, preview)
  })
}

test "a rejected sounding with no tide isn't pending in a preview, and is once it's restored" {
  with_sounding(Ping { ..june_ping, clock: "14:00", depth: "3" }, (bay, id) => {
    _ = bay.rule_in_bulk("reject", petrel)
    preview = bay.preview("accept", petrel)
    expect verdict_counts(preview) == (1, 1, 0) and preview.int_at("pending") == 0
    for shoal in ["shallowest", "shallowest_pending"] { expect preview.json_at(shoal) == "null" }

    expect bay.order("accept", petrel, preview.text_at("fingerprint")).status() == 201
    expect bay.depth_and_counts() == ("null", 0, 0)
    expect bay.cell_at(22).int_at("cells.0.pending") == 1 and bay.listed("pending") == [id]
  })
}

test "an undo's preview shows the shoal that it would take out of the grid, and changes nothing" {
  with_june_bay(bay => {
    _ = bay.as_boat("tern").sound_and_settle(Ping { ..june_ping, depth: "21" })
    shoal = bay.sound(Ping { ..june_ping, depth: "3" })
    rejection = bay.rule_in_bulk("reject", petrel)
    acceptance = bay.rule_in_bulk("accept", petrel)

    preview = bay.preview_undo(acceptance)
    expect preview.status() == 200
    expect preview.int_at("rejected") == 1 and preview.int_at("restored") == 0
    expect preview.json_at("shallowest") == bay.look_up(shoal).body
    expect preview.json_at("shallowest.depth") == "2.000" and bay.least_depth() == "2.000"
    expect preview.json_at("shallowest_pending") == "null"

    harmless = `{"rejected":0,"restored":0,"shallowest":null,"shallowest_pending":null}`
    expect bay.preview_undo(rejection).body == harmless

    expect bay.undo(acceptance).status() == 200 and bay.least_depth() == "20.000"
    refused = bay.preview_undo(acceptance)
    expect refused.status() == 409 and refused.text_at("error") == "already_undone"
    expect bay.preview_undo(rejection).body == harmless.replace(`"restored":0`, `"restored":1`)
    expect bay.preview_undo("lost").status() == 404

    catos = Bay { ..bay, hydrographer: new_client("chart_maker", "cato") }
    expect catos.preview_undo(rejection).status() == 403
  })
}

test "an undo's preview shows a pending shoal that it would reject, but none that was ruled singly" {
  with_june_bay(bay => {
    ids = ["2", "3", "4"].map(depth => bay.sound(Ping { ..june_ping, clock: "14:00", depth }))
    _ = bay.rule_in_bulk("reject", petrel)
    order = bay.rule_in_bulk("resurvey", petrel)
    _ = bay.rule(ids[0], "accept")

    preview = bay.preview_undo(order)
    expect preview.status() == 200 and preview.int_at("rejected") == 2
    expect preview.json_at("shallowest") == "null"
    expect preview.json_at("shallowest_pending") == bay.look_up(ids[1]).body
  })
}
