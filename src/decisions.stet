// The routes that take a case from opening to closing.
import error
import json { Json }
import time { Date }
import server/http { Created, Reply, Request, Response, SignedIn }
import server/verbs { Verbs }
import ./access
import ./api { Dates, Reason }
import ./case { Approval, Case }
import ./case_view { CaseView }
import ./chains { Proposal }
import ./measures { Percent }
import ./records { Remark }
import ./state { database, signature, State }

pub fn add_routes(edit router: http.Router<Text>) {
  router.write("POST /cases", open)
  router.write("POST /cases/:id/approve", approve)
  router.write("POST /cases/:id/reject", reject)

  // The body lists every changed day, and this is room for centuries of them.
  router.with(http.Options { max_body: 2_000_000 }, group => {
    group.write("POST /cases/:id/acknowledge", acknowledge)
  })
}

data NewCase is Json { probe: Text, span: Dates }

fn open(caller: SignedIn<Text>, request: Request, new: NewCase) -> Response {
  span = new.span.span()
  database.write(request, caller, (state, tx) => {
    _ = access.permit(state, tx.user_id, :open_case)
    error.check(state.probes.has(new.probe), "no probe has that id", code: "unknown_probe")

    id = tx.new_id()
    opened = Case { probe: new.probe, span, opened: signature(tx) }
    state.cases.insert(id, opened)
    Created(CaseView.of(id, opened)).respond()
  })
}

// The agronomist names what they reviewed, since new evidence may have changed it.
data Reviewed is Json { offset: Percent, uncertainty: Percent? }

// The evidence is assessed inside the change, so that nothing can arrive between the two.
fn approve(caller: SignedIn<Text>, request: Request, id: Str, reviewed: Reviewed) -> Response {
  database.write(request, caller, (state, tx) => {
    var found = access.find_case(state, access.permit(state, tx.user_id, :decide), id)
    refuse_if_decided(found)
    proposal = supported_proposal(state, found)
    if proposal.offset != reviewed.offset {
      fail error.conflict("the evidence gives a different offset", code: "different_offset")
    }

    if reviewed.uncertainty is some(confirmed) and confirmed != proposal.uncertainty {
      fail error.conflict(
        "the evidence gives a different uncertainty",
        code: "different_uncertainty",
      )
    }

    changed_days = state.days_changed_by(found, proposal.offset)
    found.approve(Approval { proposal, changed_days, signed: signature(tx), sequence: tx.new_id() })
    state.cases.put(id, found)
    http.json_of(200, CaseView.of(id, found))
  })
}

fn supported_proposal(state: State, found: Case) -> Proposal {
  match state.review(found.probe, found.span) {
    :supported(proposal) => proposal
    :no_chain =>
      fail error.conflict("no chain leads to a reference in calibration", code: "no_chain")
    :contradicted(_) =>
      fail error.conflict("it relies on a loop that disagrees", code: "contradicted")
  }
}

fn reject(caller: SignedIn<Text>, request: Request, id: Str, given: Reason) -> Response {
  database.write(request, caller, (state, tx) => {
    var found = access.find_case(state, access.permit(state, tx.user_id, :decide), id)
    refuse_if_decided(found)

    found.status = :rejected(Remark { reason: given.reason, signed: signature(tx) })
    state.cases.put(id, found)
    http.json_of(200, CaseView.of(id, found))
  })
}

fn refuse_if_decided(found: Case) {
  if found.status is not :open {
    fail error.conflict("the case has already been decided", code: "already_decided")
  }
}

data Acknowledgment is Json { days: List<Date> }

fn acknowledge(
  caller: SignedIn<Text>,
  request: Request,
  id: Str,
  sent: Acknowledgment,
) -> Response {
  database.write(request, caller, (state, tx) => {
    var found = access.find_case(state, access.permit(state, tx.user_id, :acknowledge), id)
    listed = found.awaited_days()
      else fail error.conflict("the case isn't waiting for you", code: "not_awaiting_farmer")

    if Set.of(sent.days) != Set.of(listed.map(day => day.date)) {
      fail error.conflict("those aren't the days that the case lists", code: "different_days")
    }

    found.acknowledge(signature(tx))
    state.cases.put(id, found)
    http.json_of(200, CaseView.of(id, found))
  })
}
