// The route that names the measurements that may be at fault. groups.stet splits the evidence into
// groups, loops.stet finds a loop that disagrees in each, and remedies.stet finds that group's
// suspects.
import error
import format
import json { Json }
import tasks
import server/http { Request, SignedIn }
import server/verbs { Verbs }
import ./access
import ./api { Dates, Identified, identified }
import ./groups
import ./links { Link }
import ./loops { Contradiction }
import ./measures { Span }
import ./records { Measurement }
import ./remedies
import ./state { database, State }
import ./trial { Trial }

pub fn add_routes(edit router: http.Router<Text>) { router.read("GET /suspects", list_suspects) }

data SuspectView { measurement: format.Flat<Measurement>, certain: Bool }

data GroupView {
  contradiction: Contradiction,
  fewest: Int?,
  suspects: List<Identified<SuspectView>>,
}

GroupView is Json { writes_null = true }

data Suspects is Json { items: List<GroupView> }

// Three long loops can have billions of remedies, so the search has to be stopped somewhere.
const search_limits = tasks.Limits { cpu: :total(3s) }

fn list_suspects(caller: SignedIn<Text>, request: Request, dates: Dates, trial: Trial) -> Suspects {
  span = dates.span()
  tasks.isolated(limits: search_limits, () => {
    database.read(request, state => suspects_for(state, caller.id, span, trial))
  }) catch tasks.StopReport(report) {
    match report.reason {
      :cpu | :memory =>
        fail error.new(422, "finding the suspects is too much work", code: "too_much_work")
      :canceled | :shutdown => fail error.new(503)
      :panic => panic("the search for suspects panicked")
    }
  }
}

fn suspects_for(state: State, user_id: Str, span: Span, trial: Trial) -> Suspects {
  _ = access.permit(state, user_id, :see_everything)
  Suspects {
    items: groups.split(trial.evidence(state, span))
      .filter_map(group => view_if_contradicted(state, group)),
  }
}

// It's none if the group's loops agree, so that the same groups are listed as by
// `review.contradictions`.
fn view_if_contradicted(state: State, group: [Link]) -> GroupView? {
  contradiction = try loops.find_contradiction(group)
  diagnosis = remedies.diagnose(group)
  suspects = diagnosis.suspects.map(suspect => {
    stored = state.measurements.get(suspect.measurement) else panic("every link is of a stored row")
    identified(suspect.measurement, SuspectView {
      measurement: format.Flat(stored),
      certain: suspect.certain,
    })
  })

  GroupView { contradiction, fewest: diagnosis.fewest, suspects }
}
