// The routes by which hydrographers rule on many soundings at once.
import error
import json { Json }
import system
import server/http { Request, Response }
import server/verbs { Verbs }
import ./access { Hydrographer, Office }
import ./bulk
import ./bulk_scope { max_soundings }
import ./paging { Listing }
import ./previews
import ./selection { Selection }
import ./sounding { SoundingWithId, Verdict }
import ./soundings { SoundingView }
import ./state { BulkRuling, Undo, database }
import ./turns

// A ruling or an undo is one change, however long it takes. With a `time_limit`, that shares its
// core with reads, and may use 40 times `cpu`. The memory that these need grows with the selection.
const long_change = http.Options { time_limit: 10m, cpu: 15s, memory: system.no_limit }
const long_read = http.Options { slow: :finish, memory: system.no_limit }

pub fn add_routes(edit router: http.Router<Text>) {
  router.with(long_read, group => {
    group.read("POST /bulk-rulings/preview", preview)
    group.read("GET /bulk-rulings/:id/undo/preview", preview_undo)
  })

  router.with(long_change, group => {
    group.write("POST /bulk-rulings", rule)
    group.write("POST /bulk-rulings/:id/undo", undo)
  })

  router.read("GET /bulk-rulings", list)
  router.read("GET /bulk-rulings/:id", show)
}

data Proposal is Json { verdict: Verdict, select: Selection }

data PreviewView {
  soundings: Int,
  spared: Int,
  pending: Int,
  restored: Int,
  lifted_orders: Int,
  shallowest: SoundingView?,
  shallowest_pending: SoundingView?,
  emptied_cells: Int,
  fingerprint: Text,
}

PreviewView is Json { writes_null = true }

fn shoal_view(shoal: SoundingWithId?) -> SoundingView? {
  shoal.map(((id, found)) => soundings.view(id, found))
}

fn preview(_: Hydrographer, request: Request, proposal: Proposal) -> PreviewView {
  database.read(request, state => {
    found = previews.preview(state, proposal.verdict, proposal.select, max_soundings)
    PreviewView {
      soundings: found.soundings,
      spared: found.spared,
      pending: found.pending,
      restored: found.restored,
      lifted_orders: found.lifted_orders,
      shallowest: shoal_view(found.shoals.in_grid),
      shallowest_pending: shoal_view(found.shoals.pending),
      emptied_cells: found.emptied_cells,
      fingerprint: found.fingerprint,
    }
  })
}

data BulkRulingView {
  id: Text,
  verdict: Verdict,
  select: Selection,
  reason: Text,
  hydrographer: Text,
  time: Moment,
  soundings: Int,
  undone: Undo?,
}

BulkRulingView is Json { writes_null = true }

fn view(id: Str, ruling: BulkRuling) -> BulkRulingView {
  BulkRuling { verdict, select, reason, hydrographer, time, soundings: count, undone } = ruling
  BulkRulingView { id, verdict, select, reason, hydrographer, time, soundings: count, undone }
}

fn rule(by: Hydrographer, request: Request, order: bulk.Order) -> Response {
  turns.write_alone(request, by.caller, (state, tx) => {
    id = tx.new_id()
    http.json_of(201, view(id, bulk.rule(edit state, id, order, by.name, tx.now, max_soundings)))
  })
}

data UndoPreviewView {
  rejected: Int,
  restored: Int,
  shallowest: SoundingView?,
  shallowest_pending: SoundingView?,
}

UndoPreviewView is Json { writes_null = true }

fn preview_undo(_: Hydrographer, request: Request, id: Str) -> UndoPreviewView {
  database.read(request, state => {
    found = previews.preview_undo(state, id)
    UndoPreviewView {
      rejected: found.rejected,
      restored: found.restored,
      shallowest: shoal_view(found.shoals.in_grid),
      shallowest_pending: shoal_view(found.shoals.pending),
    }
  })
}

data NewUndo is Json { reason: bulk.GivenReason }

fn undo(by: Hydrographer, request: Request, id: Str, new: NewUndo) -> Response {
  turns.write_alone(request, by.caller, (state, tx) => {
    undone = Undo { hydrographer: by.name, time: tx.now, reason: new.reason }
    http.json_of(200, view(id, bulk.undo(edit state, id, undone)))
  })
}

fn list(_: Office, request: Request, wanted: paging.Wanted) -> Listing<BulkRulingView> {
  database.read(request, state => {
    newest_first = state.bulk_rulings.all().reversed()
    paging.listing(newest_first.page(wanted.from, wanted.limit, (id, ruling) => view(id, ruling)))
  })
}

fn show(_: Office, id: Str) -> BulkRulingView {
  view(id, error.found(database.state().bulk_rulings.get(id)))
}
