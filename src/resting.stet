// The route that finds the cases whose offset still rests on a measurement.
import error
import time { Date }
import server/http { Request, SignedIn }
import server/verbs { Verbs }
import ./access
import ./api { Page, Paging }
import ./case { Case }
import ./case_view { CaseView }
import ./measures
import ./state { database, State }

pub fn add_routes(edit router: http.Router<Text>) {
  router.read("GET /measurements/:id/cases", list_resting)
}

fn list_resting(
  caller: SignedIn<Text>,
  request: Request,
  id: Str,
  paging: Paging,
) -> Page<CaseView> {
  database.read(request, state => {
    _ = access.permit(state, caller.id, :see_everything)
    if not state.measurements.has(id) { fail error.not_found() }

    // An index of every chain's links would slow each approval, for a question that's seldom asked.
    api.page(state.cases.all().page(paging.cursor, paging.limit, (case_id, found) => {
      view_if_resting(state, id, case_id, found)
    }))
  })
}

// It's none unless the case's offset is still in use, and came from this measurement.
fn view_if_resting(state: State, measurement: Str, id: Str, found: Case) -> CaseView? {
  claim (result is not none)
    == (found.approval() is some(approval)
      and any link in approval.proposal.chain { link.measurement == measurement }
      and any date: Date { state.is_corrected_by(found, date) })

  claim if result is some(view) {
    view.id == id
      and view.applies is some(spans)
      and measures.are_apart(spans)
      and every date: Date {
        measures.any_has(spans, date) == state.is_corrected_by(found, date)
      }
  }

  if not found.rests_on(measurement) { return none }
  applies = state.dates_corrected_by(found)
  if applies.is_empty() { return none }
  CaseView { ..CaseView.of(id, found), applies }
}
