// These tests break each rule in `State.rules` on purpose. The routes never do, so nothing else
// would notice if a rule were weakened or removed.
import ./bulk
import ./previews
import ./samples { bay_area, measurement, noon }
import ./sounding { Measurement, Sounding, Tide }
import ./survey/record
import ./survey/uploads

const shoal = measurement(4)

// Returns the rule that an edit breaks, or "", starting with one accepted sounding in the grid,
// and another that was rejected in bulk, and again after an undo.
fn broken_by(role: Role, make_edit: fn(edit State)) -> Text {
  var before = State {}
  before.stations.put("bay", Station { zone: bay_area })
  before.levels.put(("bay", noon), 0)
  _ = uploads.add(edit before, [shoal], noon)
  rule(edit before, :accept)
  reject_in_bulk(edit before, "undone", spike)
  undo(edit before, "undone", "bay")
  reject_in_bulk(edit before, "old", spike)

  var after = copy before, tx = saved_state.fake_tx(role.caller_id("bay"), noon, role.code)
  make_edit(edit after)
  saved_state.run_rules(before, after, edit tx)
  tx.broken_rule.map(broken => "{broken.text()}") else ""
}

// The caller in these tests is named "bay", whatever their role.
fn ruling(verdict: Verdict) -> Ruling {
  Ruling { verdict, reason: "", hydrographer: "bay", time: noon }
}

fn rule(edit state: State, verdict: Verdict) {
  _ = record.rule(edit state, shoal.id(), ruling(verdict))
}

fn edit_shoal(edit state: State, change: fn(edit Sounding)) {
  expect state.soundings.update(shoal.id(), change)
}

test "only an admin issues a key" {
  key = Key { role: :hydrographer, name: "eve", hash: "00" }
  expect broken_by(:admin, state => state.keys.insert("1", key)) == ""
  expect broken_by(:boat, state => state.keys.insert("1", key)).contains("only an admin")
}

test "a water level is set only by its station, and is never removed" {
  expect broken_by(:station, state => state.levels.put(("bay", noon), 1)) == ""
  expect broken_by(:station, state => state.levels.put(("point", noon), 1)).contains("its station")
  expect broken_by(:station, state => state.levels.remove(("bay", noon))).contains("its station")
}

test "what a boat measured is never altered or removed" {
  expect broken_by(:boat, state => state.soundings.remove(shoal.id())).contains("never altered")
  expect broken_by(:boat, state => edit_shoal(edit state, it => it.measured.depth = 9))
    .contains("never altered")
}

test "only a hydrographer's ruling takes a sounding out of the grid" {
  expect broken_by(:hydrographer, state => rule(edit state, :reject)) == ""
  expect broken_by(:boat, state => rule(edit state, :reject)).contains("hydrographer")
  expect broken_by(:hydrographer, state => edit_shoal(edit state, it => it.verdict = :reject))
    .contains("on record")
  expect broken_by(:hydrographer, state => edit_shoal(edit state, it => it.tide = none))
    .contains("until it's rejected")
  expect broken_by(:hydrographer, state => state.rulings.remove((shoal.id(), 0)))
    .contains("never changed")
}

test "a verdict has to be the one that its ruling gives" {
  (recorded, applied) = (each(Verdict.all), each(Verdict.all))
  broken = broken_by(:hydrographer, state => {
    rule(edit state, applied)
    state.rulings.put((shoal.id(), 1), ruling(recorded))
  })

  if recorded == applied { expect broken == "" } else { expect broken.contains("on record") }
}

test "a ruling is about a sounding, and goes right after those before it" {
  key = each((shoal.id(), -1), (shoal.id(), 2), (uuid.nil, 0))
  expect broken_by(:hydrographer, state => state.rulings.insert(key, ruling(:accept)))
    .contains("on record")
}

test "only a hydrographer rules, and in their own name, even if the verdict stays the same" {
  expect broken_by(:hydrographer, state => rule(edit state, :accept)) == ""
  expect broken_by(:boat, state => rule(edit state, :accept)).contains("only a hydrographer")

  forged = Ruling { ..ruling(:accept), hydrographer: "hana" }
  expect broken_by(:hydrographer, state => { _ = record.rule(edit state, shoal.id(), forged) })
    .contains("own name")
}

test "a sounding and its cell change together" {
  higher = Tide { station: "bay", level: 1 }
  expect broken_by(:station, state => edit_shoal(edit state, it => it.tide = higher))
    .contains("its cell")
}

const petrels = Selection { boat: "petrel" }
const spike = measurement(1)
const other = measurement(5)

// Adds a sounding, and rejects in bulk all but the shoal.
fn reject_in_bulk(edit state: State, id: Str = "new", added: Measurement = other) {
  _ = uploads.add(edit state, [added], noon)
  fingerprint = (previews.preview(state, :reject, petrels, 9) catch e { panic("{e}") }).fingerprint
  order = bulk.Order { verdict: :reject, select: petrels, fingerprint, reason: "a bad log" }
  _ = bulk.rule(edit state, id, order, "bay", noon, 9) catch e { panic("{e}") }
}

test "only a hydrographer rules in bulk, and in their own name" {
  expect broken_by(:hydrographer, state => reject_in_bulk(edit state)) == ""
  expect broken_by(:boat, state => reject_in_bulk(edit state)).contains("only a hydrographer")
  expect broken_by(:hydrographer, state => {
    reject_in_bulk(edit state)
    expect state.bulk_rulings.update("new", it => it.hydrographer = "hana")
  }).contains("own name")
}

test "a bulk ruling never overrides a single one" {
  expect broken_by(:hydrographer, state => {
    reject_in_bulk(edit state)
    record.rule_each(edit state, [shoal.id()], Ruling { ..ruling(:reject), bulk_ruling: "new" })
  }).contains("never overrides")
}

test "a bulk ruling is never changed or removed" {
  expect broken_by(:hydrographer, state => state.bulk_rulings.remove("old"))
    .contains("never changed")
  expect broken_by(:hydrographer, state => {
    expect state.bulk_rulings.update("old", it => it.reason = "another")
  }).contains("never changed")
}

test "a bulk ruling gives only its own verdict, and takes no sounding afterwards" {
  (bulk_id, verdict) =
    each(("old", Verdict.reject), ("new", Verdict.accept), ("lost", Verdict.reject))
  expect broken_by(:hydrographer, state => {
    reject_in_bulk(edit state)
    record.rule_each(edit state, [other.id()], Ruling { ..ruling(verdict), bulk_ruling: bulk_id })
  }).contains("never later")
}

fn undo(edit state: State, id: Str, hydrographer: Str) {
  _ = bulk.undo(edit state, id, Undo { hydrographer, time: noon, reason: "a good log" }) catch e {
    panic("{e}")
  }
}

test "only a hydrographer undoes, and in their own name" {
  expect broken_by(:hydrographer, state => undo(edit state, "old", "bay")) == ""
  expect broken_by(:hydrographer, state => undo(edit state, "old", "hana")).contains("own name")
  expect broken_by(:boat, state => undo(edit state, "old", "bay")).contains("only a hydrographer")
}

test "an undo has to reach its soundings, and is never changed or taken back" {
  another = Undo { hydrographer: "bay", time: noon, reason: "another" }
  expect broken_by(:hydrographer, state => {
    expect state.bulk_rulings.update("old", it => it.undone = another)
  }).contains("on record")

  undone: Undo? = each(some(another), none)
  expect broken_by(:hydrographer, state => {
    expect state.bulk_rulings.update("undone", it => it.undone = undone)
  }).contains("undone once")
}
