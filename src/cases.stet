// The routes that take a case from opening to closing.
import error
import json { Json }
import time { Date }
import server/http { Created, Reply, Request, Response, SignedIn }
import server/verbs { Verbs }
import ./access
import ./api { Dates, Page, Paging, Reason }
import ./basis
import ./case { Approval, Case, Revocation }
import ./case_view { CaseView, Stage }
import ./chains { Proposal }
import ./measures { Percent }
import ./records { Remark, Signature }
import ./state { database, signature, State, TakenBack }

pub fn add_routes(edit router: http.Router<Text>) {
  router.read("GET /cases", list)
  router.read("GET /cases/:id", show)
  router.read("GET /measurements/:id/cases", list_resting)
  router.write("POST /cases", open)
  router.write("POST /cases/:id/approve", approve)
  router.write("POST /cases/:id/reject", reject)
  router.write("POST /cases/:id/revoke", revoke)

  // The body lists every changed day, and this is room for centuries of them.
  router.with(http.Options { max_body: 2_000_000 }, group => {
    group.write("POST /cases/:id/acknowledge", acknowledge)
  })
}

data Filter is http.Query { probe: Text?, status: Stage? }

fn Filter.matches(self, found: Case) -> Bool {
  (@probe is none or @probe == found.probe) and (@status is none or @status == Stage.of(found))
}

fn list(
  caller: SignedIn<Text>,
  request: Request,
  filter: Filter,
  paging: Paging,
) -> Page<CaseView> {
  database.read(request, state => cases_for(state, caller.id, filter, paging))
}

fn cases_for(state: State, user_id: Str, filter: Filter, paging: Paging) -> Page<CaseView> {
  claim if succeeds {
    every item in result.items {
      not access.is_hidden(state, user_id, item.probe)
        and item.basis is none
        and item.chain is none
        and item.review is none
    }
  }

  viewer = access.permit(state, user_id, :see_own_probes)
  api.page(state.cases.all().page(paging.cursor, paging.limit, (id, found) => {
    if filter.matches(found) { view_if_visible(state, viewer, id, found) } else { none }
  }))
}

fn view_if_visible(state: State, viewer: access.Viewer, id: Str, found: Case) -> CaseView? {
  if viewer.can_see(state.probe_of(found)) { some(CaseView.of(id, found)) } else { none }
}

fn show(caller: SignedIn<Text>, request: Request, id: Str) -> CaseView {
  database.read(request, state => case_for(state, caller.id, id))
}

pub fn case_for(state: State, user_id: Str, id: Str) -> CaseView {
  claim if succeeds {
    match state.cases.row(id)?.approval() {
      some(approval) => result.basis is some(entries)
        and basis.tells(entries, approval.proposal.chain, state, user_id)
      none => result.basis is none
    }
  }

  viewer = access.permit(state, user_id, :see_own_probes)
  found = access.find_case(state, viewer, id)
  var view = CaseView.of(id, found)
  view.basis = found.approval().map(approval => basis.of(state, viewer, approval.proposal.chain))
  if viewer.sees_everything() {
    view.chain = found.approval()?.proposal.chain
    view.review = state.review(found.probe, found.span)
  }

  view
}

// Nothing that happens after an approval changes the basis that someone in the same role is shown.
pub fn basis_never_changes(earlier: State, later: State, user_id: Str, id: Str) -> ProofOnly<Bool> {
  claim if succeeds { result }

  (was, now) = (case_for(earlier, user_id, id).basis, case_for(later, user_id, id).basis)
  proof_only(
    if was is not none
        and later.keeps_records_of(earlier)
        and later.roles.row(user_id) == earlier.roles.row(user_id) {
      now == was
    }
  )
}

fn list_resting(
  caller: SignedIn<Text>,
  request: Request,
  id: Str,
  paging: Paging,
) -> Page<CaseView> {
  database.read(request, state => {
    _ = access.permit(state, caller.id, :see_everything)
    if not state.measurements.has(id) { fail error.not_found() }

    // An index of every chain's links would slow each approval, for a question that's seldom asked.
    api.page(state.cases.all().page(paging.cursor, paging.limit, (case_id, found) => {
      view_if_resting(state, id, case_id, found)
    }))
  })
}

// It's none unless the case's offset is still in use, and came from this measurement.
fn view_if_resting(state: State, measurement: Str, id: Str, found: Case) -> CaseView? {
  claim (result is not none)
    == (found.approval() is some(approval)
      and any link in approval.proposal.chain { link.measurement == measurement }
      and any date: Date { state.is_corrected_by(found, date) })

  claim if result is some(view) {
    view.id == id
      and view.applies is some(spans)
      and measures.are_apart(spans)
      and every date: Date {
        measures.any_has(spans, date) == state.is_corrected_by(found, date)
      }
  }

  if not found.rests_on(measurement) { return none }
  applies = state.dates_corrected_by(found)
  if applies.is_empty() { return none }
  CaseView { ..CaseView.of(id, found), applies }
}

data NewCase is Json { probe: Text, span: Dates }

fn open(caller: SignedIn<Text>, request: Request, new: NewCase) -> Response {
  span = new.span.span()
  database.write(request, caller, (state, tx) => {
    _ = access.permit(state, tx.user_id, :open_case)
    error.check(state.probes.has(new.probe), "no probe has that id", code: "unknown_probe")

    id = tx.new_id()
    opened = Case { probe: new.probe, span, opened: signature(tx) }
    state.cases.insert(id, opened)
    Created(CaseView.of(id, opened)).respond()
  })
}

// The agronomist names what they reviewed, since new evidence may have changed it.
data Reviewed is Json { offset: Percent, uncertainty: Percent? }

// The evidence is assessed inside the change, so that nothing can arrive between the two.
fn approve(caller: SignedIn<Text>, request: Request, id: Str, reviewed: Reviewed) -> Response {
  database.write(request, caller, (state, tx) => {
    var found = access.find_case(state, access.permit(state, tx.user_id, :decide), id)
    refuse_if_decided(found)
    proposal = supported_proposal(state, found)
    if proposal.offset != reviewed.offset {
      fail error.conflict("the evidence gives a different offset", code: "different_offset")
    }

    if reviewed.uncertainty is some(confirmed) and confirmed != proposal.uncertainty {
      fail error.conflict(
        "the evidence gives a different uncertainty",
        code: "different_uncertainty",
      )
    }

    changed_days = state.days_changed_by(found, proposal.offset)
    found.approve(Approval { proposal, changed_days, signed: signature(tx), sequence: tx.new_id() })
    state.cases.put(id, found)
    http.json_of(200, CaseView.of(id, found))
  })
}

fn supported_proposal(state: State, found: Case) -> Proposal {
  match state.review(found.probe, found.span) {
    :supported(proposal) => proposal
    :no_chain =>
      fail error.conflict("no chain leads to a reference in calibration", code: "no_chain")
    :contradicted(_) =>
      fail error.conflict("it relies on a loop that disagrees", code: "contradicted")
  }
}

fn reject(caller: SignedIn<Text>, request: Request, id: Str, given: Reason) -> Response {
  database.write(request, caller, (state, tx) => {
    var found = access.find_case(state, access.permit(state, tx.user_id, :decide), id)
    refuse_if_decided(found)

    found.status = :rejected(Remark { reason: given.reason, signed: signature(tx) })
    state.cases.put(id, found)
    http.json_of(200, CaseView.of(id, found))
  })
}

fn refuse_if_decided(found: Case) {
  if found.status is not :open {
    fail error.conflict("the case has already been decided", code: "already_decided")
  }
}

fn revoke(caller: SignedIn<Text>, request: Request, id: Str, given: Reason) -> Response {
  database.write(request, caller, (state, tx) => {
    Created(revoke_case(edit state, signature(tx), id, given, tx.new_id())).respond()
  })
}

// This doesn't look at the evidence, since an offset may be wrong for the very lack of it.
fn revoke_case(
  edit state: State,
  signed: Signature,
  id: Str,
  given: Reason,
  new_id: Str,
) -> CaseView {
  claim if succeeds {
    result.cleared is some(spans)
      and measures.are_apart(spans)
      and (old state).cases.row(id) is some(was)
      and state.cases.row(id) is some(now)
      and every date: Date {
        measures.any_has(spans, date) == (old state).is_corrected_by(was, date)
          and not state.is_corrected_by(now, date)
      }
  }

  var found = access.find_case(state, access.permit(state, signed.by, :decide), id)
  if found.approval() is none {
    fail error.conflict("the case has no approval to revoke", code: "not_approved")
  }

  if found.revoked_by is not none {
    fail error.conflict("its approval has already been revoked", code: "already_revoked")
  }

  TakenBack { cleared, changed_days } = state.taken_back_by_revoking(found)
  revocation = Revocation { revokes: id, reason: given.reason, changed_days, signed }
  opened = Case {
    probe: found.probe,
    span: found.span,
    opened: signed,
    status: :revocation(revocation, none),
    revoked_by: none,
  }

  state.cases.insert(new_id, opened)

  found.revoked_by = new_id
  state.cases.put(id, found)
  CaseView { ..CaseView.of(new_id, opened), cleared }
}

data Acknowledgment is Json { days: List<Date> }

fn acknowledge(
  caller: SignedIn<Text>,
  request: Request,
  id: Str,
  sent: Acknowledgment,
) -> Response {
  database.write(request, caller, (state, tx) => {
    var found = access.find_case(state, access.permit(state, tx.user_id, :acknowledge), id)
    listed = found.awaited_days()
      else fail error.conflict("the case isn't waiting for you", code: "not_awaiting_farmer")

    if Set.of(sent.days) != Set.of(listed.map(day => day.date)) {
      fail error.conflict("those aren't the days that the case lists", code: "different_days")
    }

    found.acknowledge(signature(tx))
    state.cases.put(id, found)
    http.json_of(200, CaseView.of(id, found))
  })
}
