// The stored data, and the rules that every change to it has to pass.
import error
import uuid { Uuid }
import server/saved_state { Tx }
import server/store
import ./cell { Cell, finest_zoom }
import ./geo { Area }
import ./quadtree { Quadtree }
import ./role { KeyRole, Name, Role }
import ./selection { Selection }
import ./sounding { Soundings, Verdict }
import ./summary { Shallowest }
import ./survey/sweep { Sweeps }
import ./tide { Depth, WaterLevels }
import ./tide_rules
import ./verdicts

// A credential. Only the hash of its token is kept.
pub data Key { role: KeyRole, name: Name, hash: Text }
pub data KeyIndexes { hash: store.Index<Text> }

pub KeyIndexes is store.Indexes<Text, Key> {
  fn add_keys(edit self, _id: Text, key: Key) { @hash.add_unique(key.hash) }
}

// A tide station, whose water levels correct the soundings in its zone.
pub data Station { zone: Area }

pub type Reason = Text where it.size <= 4_000

// A ruling on one sounding. If it's part of a bulk ruling, its reason is left empty, so that a long
// one isn't saved 200,000 times.
pub data Ruling {
  verdict: Verdict,
  reason: Reason,
  hydrographer: Text,
  time: Moment,
  bulk_ruling: Text? = none,
}

pub data RulingIndexes { single: store.Index<Uuid>, by_bulk_ruling: store.Index<Text> }

pub RulingIndexes is store.Indexes<(Uuid, Int), Ruling> {
  fn add_keys(edit self, key: (Uuid, Int), ruling: Ruling) {
    if ruling.bulk_ruling is some(bulk_id) {
      @by_bulk_ruling.add(bulk_id)
    } else {
      @single.add(key.0)
    }
  }
}

// By sounding, oldest first. A sounding's rulings are numbered from 0.
pub type Rulings = store.Table<(Uuid, Int), Ruling, store.InMemory, RulingIndexes>

// `select` is kept only for the record. Each sounding that was taken has a Ruling of its own.
pub data BulkRuling {
  verdict: Verdict,
  select: Selection,
  reason: Reason,
  hydrographer: Text,
  time: Moment,
  soundings: Int,
  undone: Undo? = none,
}

pub data Undo { hydrographer: Text, time: Moment, reason: Reason }

pub type BulkRulings = store.Table<Text, BulkRuling>  // oldest first

pub data ReviewIndexes { due: store.Due }

pub ReviewIndexes is store.Indexes<Cell, Moment> {
  fn add_keys(edit self, _cell: Cell, since: Moment) { @due.add(since) }
}

pub type State {
  pub keys: store.Table<Text, Key, store.InMemory, KeyIndexes> = store.Table(),
  pub stations: store.Table<Text, Station> = store.Table(),  // by name
  pub levels: WaterLevels = store.Table(),
  pub soundings: Soundings = store.Table(),
  pub rulings: Rulings = store.Table(),
  pub bulk_rulings: BulkRulings = store.Table(),
  pub quadtree: Quadtree = Quadtree.new(),
  pub sweeps: Sweeps = store.Table(),
  // The finest cells whose flags may be out of date, and since when.
  pub to_review: store.Table<Cell, Moment, store.InMemory, ReviewIndexes> = store.Table(),
  // It's saved along with the repair's sweeps, so those are queued only once.
  pub has_started_repair: Bool = false,
}

pub State is store.Tables

pub fn State.is_settled(self) -> Bool { @sweeps.size() == 0 and @to_review.size() == 0 }

// Each finest cell shows the shallowest of its soundings, and each coarse one that of its children.
pub spec fn State.is_grid_exact(self) -> Bool {
  @quadtree.is_exact() and every cell: Cell {
    if cell.zoom == finest_zoom {
      sounding.is_shallowest_in(@quadtree.least(cell), @soundings, cell)
    }
  }
}

pub proof fn new_grid_is_exact() { claim State {}.is_grid_exact() }

// Whether a cell should show `shown`: the shallowest of the soundings that count and were taken in
// it, or none if there aren't any.
pub spec fn State.is_least_in(self, shown: Shallowest?, cell: Cell) -> Bool {
  @was_sounded(shown, cell) and @hides_no_shoal(shown, cell)
}

spec fn State.was_sounded(self, shown: Shallowest?, cell: Cell) -> Bool {
  if shown is some(least) {
    @soundings.row(least.sounding) is some(source)
      and cell.holds(source.measured.position)
      and source.counts_as(least.depth)
  }
}

spec fn State.hides_no_shoal(self, shown: Shallowest?, cell: Cell) -> Bool {
  every id: Uuid {
    every depth: Depth {
      if @soundings.row(id) is some(shoal)
          and cell.holds(shoal.measured.position)
          and shoal.counts_as(depth) {
        shown is some(least) and least.depth <= depth
      }
    }
  }
}

// At every zoom, a cell has the depth of the shallowest sounding that was taken in it.
pub proof fn cell_has_least_depth(state: State, outer: Cell) {
  require state.is_grid_exact()
  claim state.is_least_in(state.quadtree.least(outer), outer)

  every_depth_was_sounded(state, outer)
  prove every id: Uuid {
    every depth: Depth {
      if state.soundings.row(id) is some(shoal)
          and outer.holds(shoal.measured.position)
          and shoal.counts_as(depth) {
        state.quadtree.least(outer) is some(least) and least.depth <= depth
      }
    }
  } by {
    every_shoal_shows(state, id, outer)
  }
}

// No cell at any zoom looks deeper than a sounding in it that's corrected and hasn't been rejected.
proof fn every_shoal_shows(state: State, id: Uuid, outer: Cell) {
  require state.is_grid_exact()
  claim if state.soundings.row(id) is some(shoal)
      and outer.holds(shoal.measured.position)
      and shoal.depth() is some(depth)
      and shoal.verdict != :reject {
    state.quadtree.least(outer) is some(shown) and shown.depth <= depth
  }

  if state.soundings.row(id) is some(shoal) and outer.holds(shoal.measured.position) {
    cell.filed_by_position(shoal.measured.position, outer)
    quadtree.no_shoal_is_hidden(state.quadtree, shoal.cell(), outer)
  }
}

// A cell's depth is that of a sounding inside it, which has a tide and hasn't been rejected.
proof fn every_depth_was_sounded(state: State, outer: Cell) {
  require state.is_grid_exact()
  claim state.was_sounded(state.quadtree.least(outer), outer)

  quadtree.no_depth_is_invented(state.quadtree, outer)
  if state.quadtree.least(outer) is some(shown)
      and state.soundings.row(shown.sounding) is some(source) {
    cell.filed_by_position(source.measured.position, outer)
  }
}

pub const database = saved_state.Database<State>.new()

pub State is saved_state.Stored {
  // A key may be revoked while a request that used it is still running.
  fn check_caller(self, user: saved_state.AppUser, _now: Moment) {
    hash = user.key_hash else return
    if @keys.find(it => it.hash, hash) is none { fail error.new(401, code: "key_revoked") }
  }

  fn rules(before: State, after: State, edit tx: Tx) {
    // A new table won't compile until it's listed here.
    State {
      keys,
      stations,
      levels,
      soundings: _,
      rulings: _,
      bulk_rulings: _,
      quadtree: _,
      sweeps: _,
      to_review: _,
      has_started_repair: _,
    } = after

    by_admin = keys.all_changes(before.keys, (_, _, _) => tx.role == Role.admin.code)
    tx.guard_rule("only an admin issues or revokes a key", by_admin)

    by_own_station = levels.all_changes(before.levels, ((station, _), _, level) => {
      level is not none and tx.user_id == Role.station.caller_id(station)
    })

    tx.guard_rule("a water level is set only by its station, and is never removed", by_own_station)

    zones_apart = stations.all_changes(before.stations, (name, _, station) => {
      zone = station?.zone else return true
      stations.all().all(other => other.key() == name or not other.value().zone.overlaps(zone))
    })

    tx.guard_rule(
      "no two zones overlap",
      zones_apart,
      message: "That zone overlaps another station's.",
    )

    guard_soundings(before, after, edit tx)
    guard_rulings(before, after, edit tx)
    guard_bulk_rulings(before, after, edit tx)
    guard_cells(before, after, edit tx)

    // Every route and job has to prove this. The `if` leaves out tests that break rules on purpose.
    if not tx.skips_proof {
      proved require if before.is_grid_exact() { after.is_grid_exact() }
      proved require tide_rules.guesses_no_tide(before.soundings, after)
      proved require if tide_rules.misses_no_sounding(before) {
        tide_rules.misses_no_sounding(after)
      }

      proved require if verdicts.follow_the_record(before) { verdicts.follow_the_record(after) }
      proved require if verdicts.single_rulings_come_last(before.rulings) {
        verdicts.single_rulings_come_last(after.rulings)
      }
    }
  }
}

fn guard_soundings(before: State, after: State, edit tx: Tx) {
  as_measured = after.soundings.all_changes(before.soundings, (_, was, now) => {
    was is none or was?.measured == now?.measured
  })

  kept_as_measured = tx.keeps_rule("what a boat measured is never altered or removed", as_measured)
  proved require kept_as_measured

  stays_in = after.soundings.all_changes(before.soundings, (_, was, now) => {
    was?.grid_depth() is none or now?.grid_depth() is not none or now?.verdict == :reject
  })

  kept_stays_in = tx.keeps_rule("a sounding stays in the grid until it's rejected", stays_in)
  proved require kept_stays_in
}

fn guard_rulings(before: State, after: State, edit tx: Tx) {
  kept_rulings = tx.keeps_rule(
    "a ruling is never changed",
    after.rulings.all_old_rows(before.rulings, _ => false),
  )
  proved require kept_rulings

  by_hydrographer = after.rulings.all_new_values(
    before.rulings,
    it => it.hydrographer,
    name => is_by_hydrographer(tx, name),
  )

  tx.guard_rule("only a hydrographer rules, and in their own name", by_hydrographer)

  verdicts_recorded = after.soundings.all_changes(before.soundings, (id, was, now) => {
    was?.verdict == now?.verdict or after.is_verdict_on_record(id)
  })

  rulings_applied = after.rulings.all_changes(before.rulings, ((id, number), _, _) => {
    (number == 0 or after.rulings.has((id, number - 1))) and after.is_verdict_on_record(id)
  })

  undos_applied = after.bulk_rulings.all_changes(before.bulk_rulings, (bulk_id, was, _) => {
    was is none
      or verdicts.taken_by(after.rulings, bulk_id).all(id => after.is_verdict_on_record(id))
  })

  kept_verdicts = tx.keeps_rule(
    "a verdict is the last one on record that isn't undone",
    verdicts_recorded and rulings_applied and undos_applied,
  )
  proved require kept_verdicts
}

fn State.is_verdict_on_record(self, id: Uuid) -> Bool {
  @soundings.get(id)?.verdict == verdicts.standing(@rulings, @bulk_rulings, id)
}

fn is_by_hydrographer(tx: Tx, name: Str) -> Bool {
  tx.role == Role.hydrographer.code and tx.user_id == Role.hydrographer.caller_id(name)
}

fn guard_bulk_rulings(before: State, after: State, edit tx: Tx) {
  only_undone = after.bulk_rulings.all_changes(before.bulk_rulings, (_, was, now) => {
    ruling = now else return false
    if was is none { ruling.undone is none } else { was == BulkRuling { ..ruling, undone: none } }
  })

  kept_only_undone =
    tx.keeps_rule("a bulk ruling is never changed, except to be undone once", only_undone)
  proved require kept_only_undone

  by_hydrographer = after.bulk_rulings.all_changes(before.bulk_rulings, (_, _, now) => {
    ruling = now else return true
    is_by_hydrographer(tx, ruling.undone?.hydrographer else ruling.hydrographer)
  })

  tx.guard_rule("only a hydrographer rules in bulk or undoes, in their own name", by_hydrographer)

  at_once = after.rulings.all_changes(before.rulings, (_, _, now) => {
    bulk_id = now?.bulk_ruling else return true
    not before.bulk_rulings.has(bulk_id)
      and after.bulk_rulings.get(bulk_id)?.verdict == now?.verdict
  })

  kept_at_once =
    tx.keeps_rule("a bulk ruling gives its verdict when it's made, and never later", at_once)
  proved require kept_at_once

  spares = after.rulings.all_changes(before.rulings, ((id, _), _, now) => {
    now?.bulk_ruling is none or not verdicts.is_ruled_singly(before.rulings, id)
  })

  tx.guard_rule("a bulk ruling never overrides a single one", spares)
}

fn guard_cells(before: State, after: State, edit tx: Tx) {
  in_step = after.soundings.all_changes(before.soundings, (id, _, now) => {
    changed = now else return true
    least = after.quadtree.summary(changed.cell()).shallowest
    depth = changed.grid_depth() else return least?.sounding != id
    least is some(shown)
      and if shown.sounding == id { shown.depth == depth } else { shown.depth <= depth }
  })

  tx.guard_rule("a sounding and its cell change together", in_step)
}
