// Proves what a farmer can't learn from a reply, by asking the same thing of two states. Nothing
// calls this code.
//
// Someone else's probe or case looks as if it didn't exist. A farmer's own probe or case comes from
// their own rows, except for a case's basis. That also shows its chain's probes that are no
// farmer's, and the dates and uncertainties of a neighbor's measurements on that chain.
//
// For a farmer's own readings and advice, nothing is proved here. Those walk a range of a table,
// and a proof doesn't know which rows land on a page, or that two walks agree. access.tests checks
// them.
import error
import server/http
import ./access
import ./api { Paging }
import ./case { Case }
import ./case_view { CaseView }
import ./cases
import ./measures { Span }
import ./probes
import ./readings
import ./records { Finding, Side }
import ./state { State }

// Every GET that takes an id and is open to farmers. Add a case for each new one.
pub type Get = probe | case | readings(Span, Paging) | advice(Span)

type Outcome = replied(http.Response) | refused(error.Error)

fn reply_to(state: State, user_id: Str, get: Get, id: Str) -> http.Response {
  match get {
    :probe => http.json_of(200, probes.probe_for(state, user_id, id))
    :case => http.json_of(200, cases.case_for(state, user_id, id))
    :readings(span, paging) =>
      http.json_of(200, readings.readings_for(state, user_id, id, span, paging))
    :advice(span) => http.json_of(200, readings.advice_for(state, user_id, id, span))
  }
}

fn outcome_of(state: State, user_id: Str, get: Get, id: Str) -> Outcome {
  :replied(reply_to(state, user_id, get, id) catch refusal { return :refused(refusal) })
}

// Someone else's probe or case is refused just as one that doesn't exist is. The two states may
// differ in everything but the user's role.
pub fn hidden_looks_missing(
  one: State,
  other: State,
  user_id: Str,
  get: Get,
  id: Str,
) -> ProofOnly<Bool> fails nothing {
  claim result

  (first, second) = (outcome_of(one, user_id, get, id), outcome_of(other, user_id, get, id))
  proof_only(
    one.roles.row(user_id) != other.roles.row(user_id)
      or not asks_for_hidden(one, user_id, get, id)
      or not asks_for_hidden(other, user_id, get, id)
      or (first is :refused(_) and identical(first, second))
  )
}

spec fn asks_for_hidden(state: State, user_id: Str, get: Get, id: Str) -> Bool {
  if get is not :case { return access.is_hidden(state, user_id, id) }
  state.cases.row(id) is not some(found) or access.is_hidden(state, user_id, found.probe)
}

// A farmer's view of a probe comes from that probe's row alone.
pub fn probe_shows_only_its_row(one: State, other: State, farmer: Str, id: Str) -> ProofOnly<Bool>
    fails nothing {
  claim result

  (first, second) = (outcome_of(one, farmer, :probe, id), outcome_of(other, farmer, :probe, id))
  proof_only(if agree_on_probe(one, other, farmer, id) { identical(first, second) })
}

// A farmer's view of a case comes from that case, its probe, and what they may see of its chain.
pub fn case_shows_only_its_rows_and_visible_chain(
  one: State,
  other: State,
  farmer: Str,
  id: Str,
) -> ProofOnly<Bool> fails nothing {
  claim result

  (first, second) = (outcome_of(one, farmer, :case, id), outcome_of(other, farmer, :case, id))
  proof_only(
    if agree_on_case(one, other, farmer, id) and chain_looks_alike(one, other, farmer, id) {
      identical(first, second)
    }
  )
}

// Whatever its chain's rows hold, they reach no part of a farmer's case but the basis.
pub fn only_the_basis_reads_other_rows(
  one: State,
  other: State,
  farmer: Str,
  id: Str,
) -> ProofOnly<Bool> fails nothing {
  claim result

  first = outcome_without_basis(one, farmer, id)
  second = outcome_without_basis(other, farmer, id)
  proof_only(if agree_on_case(one, other, farmer, id) { identical(first, second) })
}

fn outcome_without_basis(state: State, farmer: Str, id: Str) -> Outcome {
  view = cases.case_for(state, farmer, id) catch refusal { return :refused(refusal) }
  :replied(http.json_of(200, CaseView { ..view, basis: none }))
}

// Whether the user is a farmer in both states, and this probe is the same, or missing from both.
spec fn agree_on_probe(one: State, other: State, farmer: Str, id: Str) -> Bool {
  one.roles.row(farmer) == :farmer
    and other.roles.row(farmer) == :farmer
    and one.probes.row(id) == other.probes.row(id)
}

// The same for a case, and its probe.
spec fn agree_on_case(one: State, other: State, farmer: Str, id: Str) -> Bool {
  one.cases.row(id) == other.cases.row(id)
    and agree_on_probe(one, other, farmer, one.cases.row(id)?.probe else id)
}

// The two may differ in the names, owners, readings, certificates and offsets of the neighbors'
// probes that the case's chain passes through.
spec fn chain_looks_alike(one: State, other: State, farmer: Str, id: Str) -> Bool {
  approval = one.cases.row(id)?.approval() else return true
  every link in approval.proposal.chain {
    one.measurements.row(link.measurement) is some(first)
      and other.measurements.row(link.measurement) is some(second)
      and findings_look_alike(one, other, farmer, first.finding, second.finding)
  }
}

spec fn findings_look_alike(
  one: State,
  other: State,
  farmer: Str,
  first: Finding,
  second: Finding,
) -> Bool {
  match (first, second) {
    (:calibration(a), :calibration(b)) => a.probe == b.probe
      and (a.valid, a.uncertainty) == (b.valid, b.uncertainty)
      and (is_a_neighbors(one, other, farmer, a.probe)
        or (a == b and one.probes.row(a.probe) == other.probes.row(a.probe)))
    (:comparison(a), :comparison(b)) => (a.date, a.uncertainty) == (b.date, b.uncertainty)
      and sides_look_alike(one, other, farmer, a.first, b.first)
      and sides_look_alike(one, other, farmer, a.second, b.second)
    else => false
  }
}

spec fn sides_look_alike(one: State, other: State, farmer: Str, a: Side, b: Side) -> Bool {
  a.probe == b.probe
    and (is_a_neighbors(one, other, farmer, a.probe)
      or (a == b and one.probes.row(a.probe) == other.probes.row(a.probe)))
}

spec fn is_a_neighbors(one: State, other: State, farmer: Str, probe: Str) -> Bool {
  access.is_another_farmers(one, farmer, probe) and access.is_another_farmers(other, farmer, probe)
}
