// The routes that take a case from opening to closing.
import error
import json { Json }
import server/http { Created, Reply, Request, Response, SignedIn }
import server/verbs { Verbs }
import ./access
import ./api { Dates, Page, Paging, Reason }
import ./case { Case }
import ./case_view { CaseView, Stage }
import ./records { Remark }
import ./state { database, signature }

pub fn add_routes(edit router: http.Router<Text>) {
  router.read("GET /cases", list)
  router.read("GET /cases/:id", show)
  router.write("POST /cases", open)
  router.write("POST /cases/:id/reject", reject)
}

data Filter is http.Query { probe: Text?, status: Stage? }

fn Filter.matches(self, found: Case) -> Bool {
  (@probe is none or @probe == found.probe) and (@status is none or @status == Stage.of(found))
}

fn list(
  caller: SignedIn<Text>,
  request: Request,
  filter: Filter,
  paging: Paging,
) -> Page<CaseView> {
  database.read(request, state => {
    viewer = access.permit(state, caller.id, :see_own_probes)
    api.page(state.cases.all().page(paging.cursor, paging.limit, (id, found) => {
      is_listed = filter.matches(found) and viewer.can_see(state.probe_of(found))
      if is_listed { some(CaseView.of(id, found)) } else { none }
    }))
  })
}

fn show(caller: SignedIn<Text>, request: Request, id: Str) -> CaseView {
  database.read(request, state => {
    viewer = access.permit(state, caller.id, :see_own_probes)
    CaseView.of(id, access.find_case(state, viewer, id))
  })
}

data NewCase is Json { probe: Text, span: Dates }

fn open(caller: SignedIn<Text>, request: Request, new: NewCase) -> Response {
  span = new.span.span()
  database.write(request, caller, (state, tx) => {
    _ = access.permit(state, tx.user_id, :open_case)
    error.check(state.probes.has(new.probe), "no probe has that id", code: "unknown_probe")

    id = tx.new_id()
    opened = Case { probe: new.probe, span, opened: signature(tx) }
    state.cases.insert(id, opened)
    Created(CaseView.of(id, opened)).respond()
  })
}

fn reject(caller: SignedIn<Text>, request: Request, id: Str, given: Reason) -> Response {
  database.write(request, caller, (state, tx) => {
    var found = access.find_case(state, access.permit(state, tx.user_id, :decide), id)
    refuse_if_decided(found)

    found.status = :rejected(Remark { reason: given.reason, signed: signature(tx) })
    state.cases.put(id, found)
    http.json_of(200, CaseView.of(id, found))
  })
}

fn refuse_if_decided(found: Case) {
  if found.status is not :open {
    fail error.conflict("the case has already been decided", code: "already_decided")
  }
}
