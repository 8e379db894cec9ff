// The routes by which hydrographers rule on soundings.
import error
import json { Json }
import uuid { Uuid }
import server/http { Request, Response }
import server/verbs { Verbs }
import ./access { Hydrographer, Office }
import ./paging { Listing }
import ./sounding { Verdict }
import ./soundings
import ./state { database, Reason, Ruling }
import ./survey

pub fn add_routes(edit router: http.Router<Text>) {
  router.write("POST /soundings/:id/rulings", rule)
  router.read("GET /soundings/:id/rulings", list)
}

data NewRuling is Json { verdict: Verdict, reason: Reason = "" }
data RulingView is Json { verdict: Verdict, reason: Text, hydrographer: Text, time: Moment }

fn rule(by: Hydrographer, request: Request, id: Uuid, new: NewRuling) -> Response {
  database.write(request, by.caller, (state, tx) => {
    ruling = Ruling {
      verdict: new.verdict,
      reason: new.reason,
      hydrographer: by.name,
      time: tx.now,
    }

    http.json_of(200, soundings.view(id, error.found(survey.rule(edit state, id, ruling))))
  })
}

fn list(_: Office, request: Request, id: Uuid, wanted: paging.Wanted) -> Listing<RulingView> {
  database.read(request, state => {
    if not state.soundings.has(id) { fail error.not_found() }
    page = state.rulings.all().under(id).page(wanted.from, wanted.limit, (_, ruling) => {
      Ruling { verdict, reason, hydrographer, time } = ruling
      RulingView { verdict, reason, hydrographer, time }
    })

    paging.listing(page)
  })
}
