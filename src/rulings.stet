// The routes by which hydrographers rule on soundings.
import error
import json { Json }
import uuid { Uuid }
import server/http { Request, Response }
import server/verbs { Verbs }
import ./access { Hydrographer, Office }
import ./paging { Listing }
import ./sounding { Verdict }
import ./soundings
import ./state { Reason, Ruling, State, database }
import ./survey/record
import ./turns
import ./verdicts

pub fn add_routes(edit router: http.Router<Text>) {
  router.write("POST /soundings/:id/rulings", rule)
  router.read("GET /soundings/:id/rulings", list)
}

data NewRuling is Json { verdict: Verdict, reason: Reason = "" }

data RulingView {
  verdict: Verdict,
  reason: Text,
  hydrographer: Text,
  time: Moment,
  bulk_ruling: Text?,
  is_undone: Bool,
}

RulingView is Json { writes_null = true }

fn view(state: State, ruling: Ruling) -> RulingView {
  Ruling { verdict, reason, hydrographer, time, bulk_ruling } = ruling
  bulk = bulk_ruling.map(id => state.bulk_rulings.get(id) else panic("no bulk ruling is removed"))
  RulingView {
    verdict,
    reason: bulk?.reason else reason,
    hydrographer,
    time,
    bulk_ruling,
    is_undone: verdicts.is_undone(ruling, state.bulk_rulings),
  }
}

fn rule(by: Hydrographer, request: Request, id: Uuid, new: NewRuling) -> Response {
  turns.write(request, by.caller, (state, tx) => {
    ruling = Ruling {
      verdict: new.verdict,
      reason: new.reason,
      hydrographer: by.name,
      time: tx.now,
    }

    http.json_of(200, soundings.view(id, error.found(record.rule(edit state, id, ruling))))
  })
}

fn list(_: Office, request: Request, id: Uuid, wanted: paging.Wanted) -> Listing<RulingView> {
  database.read(request, state => {
    if not state.soundings.has(id) { fail error.not_found() }
    oldest_first = state.rulings.all().under(id)
    paging.listing(oldest_first.page(wanted.from, wanted.limit, (_, ruling) => view(state, ruling)))
  })
}
