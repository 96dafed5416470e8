// The routes that show what the evidence says, and save nothing.
import json { Json }
import server/http { Request, SignedIn }
import server/verbs { Verbs }
import ./access
import ./api { Dates }
import ./loops { Contradiction }
import ./review { Review }
import ./state { database }

pub fn add_routes(edit router: http.Router<Text>) {
  router.read("GET /probes/:id/proposal", show_proposal)
  router.read("GET /contradictions", list_contradictions)
}

fn show_proposal(caller: SignedIn<Text>, request: Request, id: Str, dates: Dates) -> Review {
  span = dates.span()
  database.read(request, state => {
    _ = access.probe(state, access.permit(state, caller.id, :see_everything), id)
    state.review(id, span)
  })
}

data Contradictions is Json { items: List<Contradiction> }

fn list_contradictions(caller: SignedIn<Text>, request: Request, dates: Dates) -> Contradictions {
  span = dates.span()
  database.read(request, state => {
    _ = access.permit(state, caller.id, :see_everything)
    Contradictions { items: review.contradictions(state.evidence(span)) }
  })
}
