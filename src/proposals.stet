// The routes that show what the evidence says, and save nothing.
import error
import format
import json { Json }
import tasks
import server/http { Request, SignedIn }
import server/verbs { Verbs }
import ./access
import ./api { Dates, Identified, identified }
import ./links { Link }
import ./loops { Contradiction }
import ./measures { Span }
import ./meshes
import ./records { Measurement }
import ./remedies
import ./review { Review }
import ./state { database, State }

pub fn add_routes(edit router: http.Router<Text>) {
  router.read("GET /probes/:id/proposal", show_proposal)
  router.read("GET /contradictions", list_contradictions)
  router.read("GET /suspects", list_suspects)
}

const max_tried = 20

// A withdrawal to try out. `without` is measurement ids, separated by commas.
data Trial { without: Text? }
Trial is http.Query { null_is_none = false }

// Call this after checking the caller's role, since its refusal shows which ids exist.
fn Trial.evidence(self, state: State, span: Span) -> List<Link> {
  listed = @without else return state.evidence(span)
  ids = listed.split(',').list()
  error.check(listed != "" and ids.size <= max_tried, "without takes 1 to {max_tried} ids")
  are_known = ids.all(id => state.measurements.has(id))
  error.check(are_known, "no measurement has that id", code: "unknown_measurement")
  state.evidence_without(span, ids)
}

fn show_proposal(
  caller: SignedIn<Text>,
  request: Request,
  id: Str,
  dates: Dates,
  trial: Trial,
) -> Review {
  span = dates.span()
  database.read(request, state => {
    _ = access.probe(state, access.permit(state, caller.id, :see_everything), id)
    review.assess(trial.evidence(state, span), id, span)
  })
}

data Contradictions is Json { items: List<Contradiction> }

fn list_contradictions(
  caller: SignedIn<Text>,
  request: Request,
  dates: Dates,
  trial: Trial,
) -> Contradictions {
  span = dates.span()
  database.read(request, state => {
    _ = access.permit(state, caller.id, :see_everything)
    Contradictions { items: review.contradictions(trial.evidence(state, span)) }
  })
}

data SuspectView { measurement: format.Flat<Measurement>, certain: Bool }

data Group { contradiction: Contradiction, fewest: Int?, suspects: List<Identified<SuspectView>> }
Group is Json { writes_null = true }

data Groups is Json { items: List<Group> }

// Three long loops can have billions of remedies, so the search has to be stopped somewhere.
const search_limits = tasks.Limits { cpu: :total(3s) }

fn list_suspects(caller: SignedIn<Text>, request: Request, dates: Dates, trial: Trial) -> Groups {
  span = dates.span()
  tasks.isolated(limits: search_limits, () => {
    database.read(request, state => groups_for(state, caller.id, span, trial))
  }) catch tasks.StopReport(report) {
    match report.reason {
      :cpu | :memory =>
        fail error.new(422, "finding the suspects is too much work", code: "too_much_work")
      :canceled | :shutdown => fail error.new(503)
      :panic => panic("the search for suspects panicked")
    }
  }
}

fn groups_for(state: State, user_id: Str, span: Span, trial: Trial) -> Groups {
  _ = access.permit(state, user_id, :see_everything)
  Groups { items: meshes.split(trial.evidence(state, span)).filter_map(mesh => group(state, mesh)) }
}

// It's none if the mesh's loops agree, so that the groups are those of `review.contradictions`.
fn group(state: State, mesh: [Link]) -> Group? {
  contradiction = try loops.find_contradiction(mesh)
  diagnosis = remedies.diagnose(mesh)
  suspects = diagnosis.suspects.map(suspect => {
    stored = state.measurements.get(suspect.measurement) else panic("every link is of a stored row")
    identified(suspect.measurement, SuspectView {
      measurement: format.Flat(stored),
      certain: suspect.certain,
    })
  })

  Group { contradiction, fewest: diagnosis.fewest, suspects }
}
