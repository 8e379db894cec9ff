// The routes by which hydrographers rule on many soundings at once.
import json { Json }
import server/http { Request }
import server/verbs { Verbs }
import ./access { Hydrographer }
import ./bulk { max_soundings }
import ./selection { Selection }
import ./sounding { Verdict }
import ./soundings { SoundingView }
import ./state { database }

pub fn add_routes(edit router: http.Router<Text>) {
  router.with(http.Options { slow: :finish }, group => {
    group.read("POST /bulk-rulings/preview", preview)
  })
}

data Proposal is Json { verdict: Verdict, select: Selection }

data PreviewView {
  soundings: Int,
  spared: Int,
  shallowest: SoundingView?,
  emptied_cells: Int,
  fingerprint: Text,
}

PreviewView is Json { writes_null = true }

fn preview(_: Hydrographer, request: Request, proposal: Proposal) -> PreviewView {
  database.read(request, state => {
    found = bulk.preview(state, proposal.verdict, proposal.select, max_soundings)
    PreviewView {
      soundings: found.soundings,
      spared: found.spared,
      shallowest: found.shallowest.map(((id, least)) => soundings.view(id, least)),
      emptied_cells: found.emptied_cells,
      fingerprint: found.fingerprint,
    }
  })
}
