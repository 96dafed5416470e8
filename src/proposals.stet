// The routes that show a probe's proposal and the loops that disagree. They save nothing.
import json { Json }
import server/http { Request, SignedIn }
import server/verbs { Verbs }
import ./access
import ./api { Dates }
import ./loops { Contradiction }
import ./review { Review }
import ./state { database }
import ./trial { Trial }

pub fn add_routes(edit router: http.Router<Text>) {
  router.read("GET /probes/:id/proposal", show_proposal)
  router.read("GET /contradictions", list_contradictions)
}

fn show_proposal(
  caller: SignedIn<Text>,
  request: Request,
  id: Str,
  dates: Dates,
  trial: Trial,
) -> Review {
  span = dates.span()
  database.read(request, state => {
    _ = access.probe(state, access.permit(state, caller.id, :see_everything), id)
    review.assess(trial.evidence(state, span), id, span)
  })
}

data Contradictions is Json { items: List<Contradiction> }

fn list_contradictions(
  caller: SignedIn<Text>,
  request: Request,
  dates: Dates,
  trial: Trial,
) -> Contradictions {
  span = dates.span()
  database.read(request, state => {
    _ = access.permit(state, caller.id, :see_everything)
    Contradictions { items: review.contradictions(trial.evidence(state, span)) }
  })
}
