// The routes that list and show cases. Those that change them are in decisions.stet and
// revocation.stet.
import server/http { Request, SignedIn }
import server/verbs { Verbs }
import ./access
import ./api { Page, Paging }
import ./basis
import ./case { Case }
import ./case_view { CaseView, Stage }
import ./state { database, State }

pub fn add_routes(edit router: http.Router<Text>) {
  router.read("GET /cases", list)
  router.read("GET /cases/:id", show)
}

data Filter is http.Query { probe: Text?, status: Stage? }

fn Filter.matches(self, found: Case) -> Bool {
  (@probe is none or @probe == found.probe) and (@status is none or @status == Stage.of(found))
}

fn list(
  caller: SignedIn<Text>,
  request: Request,
  filter: Filter,
  paging: Paging,
) -> Page<CaseView> {
  database.read(request, state => cases_for(state, caller.id, filter, paging))
}

fn cases_for(state: State, user_id: Str, filter: Filter, paging: Paging) -> Page<CaseView> {
  claim if succeeds {
    every item in result.items {
      not access.is_hidden(state, user_id, item.probe)
        and item.basis is none
        and item.chain is none
        and item.review is none
    }
  }

  viewer = access.permit(state, user_id, :see_own_probes)
  api.page(state.cases.all().page(paging.cursor, paging.limit, (id, found) => {
    if filter.matches(found) { view_if_visible(state, viewer, id, found) } else { none }
  }))
}

fn view_if_visible(state: State, viewer: access.Viewer, id: Str, found: Case) -> CaseView? {
  if viewer.can_see(state.probe_of(found)) { some(CaseView.of(id, found)) } else { none }
}

fn show(caller: SignedIn<Text>, request: Request, id: Str) -> CaseView {
  database.read(request, state => case_for(state, caller.id, id))
}

pub fn case_for(state: State, user_id: Str, id: Str) -> CaseView {
  claim if succeeds {
    match state.cases.row(id)?.approval() {
      some(approval) => result.basis is some(entries)
        and basis.tells(entries, approval.proposal.chain, state, user_id)
      none => result.basis is none
    }
  }

  viewer = access.permit(state, user_id, :see_own_probes)
  found = access.find_case(state, viewer, id)
  var view = CaseView.of(id, found)
  view.basis = found.approval().map(approval => basis.of(state, viewer, approval.proposal.chain))
  if viewer.sees_everything() {
    view.chain = found.approval()?.proposal.chain
    view.review = state.review(found.probe, found.span)
  }

  view
}

// Nothing that happens after an approval changes the basis that someone in the same role is shown.
// Nothing calls this. It's only here to be proved, since it takes two calls of `case_for` to say.
pub fn basis_never_changes(earlier: State, later: State, user_id: Str, id: Str) -> ProofOnly<Bool> {
  claim if succeeds { result }

  (was, now) = (case_for(earlier, user_id, id).basis, case_for(later, user_id, id).basis)
  proof_only(
    if was is not none
        and later.keeps_records_of(earlier)
        and later.roles.row(user_id) == earlier.roles.row(user_id) {
      now == was
    }
  )
}
