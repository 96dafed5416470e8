// The route that takes an approval back.
import error
import time { Date }
import server/http { Created, Reply, Request, Response, SignedIn }
import server/verbs { Verbs }
import ./access
import ./api { Reason }
import ./case { Case, Revocation }
import ./case_view { CaseView }
import ./measures
import ./records { Signature }
import ./state { database, signature, State, TakenBack }

pub fn add_routes(edit router: http.Router<Text>) { router.write("POST /cases/:id/revoke", revoke) }

fn revoke(caller: SignedIn<Text>, request: Request, id: Str, given: Reason) -> Response {
  database.write(request, caller, (state, tx) => {
    Created(revoke_case(edit state, signature(tx), id, given, tx.new_id())).respond()
  })
}

// This doesn't look at the evidence, since an offset may be wrong for the very lack of it.
fn revoke_case(
  edit state: State,
  signed: Signature,
  id: Str,
  given: Reason,
  new_id: Str,
) -> CaseView {
  claim if succeeds {
    result.cleared is some(spans)
      and measures.are_apart(spans)
      and (old state).cases.row(id) is some(was)
      and state.cases.row(id) is some(now)
      and every date: Date {
        measures.any_has(spans, date) == (old state).is_corrected_by(was, date)
          and not state.is_corrected_by(now, date)
      }
  }

  var found = access.find_case(state, access.permit(state, signed.by, :decide), id)
  if found.approval() is none {
    fail error.conflict("the case has no approval to revoke", code: "not_approved")
  }

  if found.revoked_by is not none {
    fail error.conflict("its approval has already been revoked", code: "already_revoked")
  }

  TakenBack { cleared, changed_days } = state.taken_back_by_revoking(found)
  revocation = Revocation { revokes: id, reason: given.reason, changed_days, signed }
  opened = Case {
    probe: found.probe,
    span: found.span,
    opened: signed,
    status: :revocation(revocation, none),
    revoked_by: none,
  }

  state.cases.insert(new_id, opened)

  found.revoked_by = new_id
  state.cases.put(id, found)
  CaseView { ..CaseView.of(new_id, opened), cleared }
}
