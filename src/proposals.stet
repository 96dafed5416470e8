// The routes that show what the evidence says, and save nothing.
import error
import json { Json }
import server/http { Request, SignedIn }
import server/verbs { Verbs }
import ./access
import ./api { Dates }
import ./links { Link }
import ./loops { Contradiction }
import ./measures { Span }
import ./review { Review }
import ./state { database, State }

pub fn add_routes(edit router: http.Router<Text>) {
  router.read("GET /probes/:id/proposal", show_proposal)
  router.read("GET /contradictions", list_contradictions)
}

const max_tried = 20

// A withdrawal to try out. `without` is measurement ids, separated by commas.
data Trial { without: Text? }
Trial is http.Query { null_is_none = false }

// Call this after checking the caller's role, since its refusal shows which ids exist.
fn Trial.evidence(self, state: State, span: Span) -> List<Link> {
  listed = @without else return state.evidence(span)
  ids = listed.split(',').list()
  error.check(listed != "" and ids.size <= max_tried, "without takes 1 to {max_tried} ids")
  are_known = ids.all(id => state.measurements.has(id))
  error.check(are_known, "no measurement has that id", code: "unknown_measurement")
  state.evidence_without(span, ids)
}

fn show_proposal(
  caller: SignedIn<Text>,
  request: Request,
  id: Str,
  dates: Dates,
  trial: Trial,
) -> Review {
  span = dates.span()
  database.read(request, state => {
    _ = access.probe(state, access.permit(state, caller.id, :see_everything), id)
    review.assess(trial.evidence(state, span), id, span)
  })
}

data Contradictions is Json { items: List<Contradiction> }

fn list_contradictions(
  caller: SignedIn<Text>,
  request: Request,
  dates: Dates,
  trial: Trial,
) -> Contradictions {
  span = dates.span()
  database.read(request, state => {
    _ = access.permit(state, caller.id, :see_everything)
    Contradictions { items: review.contradictions(trial.evidence(state, span)) }
  })
}
