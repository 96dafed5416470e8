// Proves that what a farmer reads doesn't depend on anyone else's data. Nothing calls this code.
import error
import server/http
import ./access
import ./api { Paging }
import ./case { Case }
import ./case_view { CaseView }
import ./cases
import ./measures { Span }
import ./probes
import ./readings
import ./records { Finding, Side }
import ./state { State }

// Every GET that takes an id and is open to farmers. Add a case for each new one.
pub type Get = probe | case | readings(Span, Paging) | advice(Span)

type Outcome = replied(http.Response) | refused(error.Error)

fn reply_to(state: State, user_id: Str, get: Get, id: Str) -> http.Response {
  match get {
    :probe => http.json_of(200, probes.probe_for(state, user_id, id))
    :case => http.json_of(200, cases.case_for(state, user_id, id))
    :readings(span, paging) =>
      http.json_of(200, readings.readings_for(state, user_id, id, span, paging))
    :advice(span) => http.json_of(200, readings.advice_for(state, user_id, id, span))
  }
}

fn outcome_of(state: State, user_id: Str, get: Get, id: Str) -> Outcome {
  :replied(reply_to(state, user_id, get, id) catch refusal { return :refused(refusal) })
}

// Someone else's probe or case is refused just as one that doesn't exist is. The two states may
// differ in everything but the user's role.
pub fn hidden_looks_missing(
  one: State,
  other: State,
  user_id: Str,
  get: Get,
  id: Str,
) -> ProofOnly<Bool> fails nothing {
  claim result

  (first, second) = (outcome_of(one, user_id, get, id), outcome_of(other, user_id, get, id))
  proof_only(
    one.roles.row(user_id) != other.roles.row(user_id)
      or not asks_for_hidden(one, user_id, get, id)
      or not asks_for_hidden(other, user_id, get, id)
      or (first is :refused(_) and identical(first, second))
  )
}

spec fn asks_for_hidden(state: State, user_id: Str, get: Get, id: Str) -> Bool {
  if get is not :case { return access.is_hidden(state, user_id, id) }
  state.cases.row(id) is not some(found) or access.is_hidden(state, user_id, found.probe)
}

// A farmer's view of a probe or a case comes from that case and its probe, and from no other row
// but what they may see of its approved chain.
pub fn own_rows_decide_the_reply(
  one: State,
  other: State,
  farmer: Str,
  get: Get,
  id: Str,
) -> ProofOnly<Bool> fails nothing {
  claim result

  if get is not :probe | :case { return proof_only(true) }
  probe: Text = if get is :case { one.cases.get(id)?.probe else id } else { id }
  are_alike = one.roles.get(farmer) == :farmer
    and other.roles.get(farmer) == :farmer
    and one.probes.get(probe) == other.probes.get(probe)
    and (get is :probe or one.cases.get(id) == other.cases.get(id))
  if not are_alike { return proof_only(true) }

  (first, second) = (outcome_of(one, farmer, get, id), outcome_of(other, farmer, get, id))
  proof_only(
    (get is :case and not chain_looks_alike(one, other, farmer, id)) or identical(first, second)
  )
}

// Whatever its chain's rows hold, they reach no part of a farmer's case but the basis.
pub fn only_the_basis_reads_other_rows(
  one: State,
  other: State,
  farmer: Str,
  id: Str,
) -> ProofOnly<Bool> fails nothing {
  claim result

  probe: Text = one.cases.get(id)?.probe else id
  are_alike = one.roles.get(farmer) == :farmer
    and other.roles.get(farmer) == :farmer
    and one.probes.get(probe) == other.probes.get(probe)
    and one.cases.get(id) == other.cases.get(id)
  if not are_alike { return proof_only(true) }

  first = outcome_without_basis(one, farmer, id)
  second = outcome_without_basis(other, farmer, id)
  proof_only(identical(first, second))
}

fn outcome_without_basis(state: State, farmer: Str, id: Str) -> Outcome {
  view = cases.case_for(state, farmer, id) catch refusal { return :refused(refusal) }
  :replied(http.json_of(200, CaseView { ..view, basis: none }))
}

// The two may differ in the names, owners, readings, certificates and offsets of the neighbors'
// probes that the case's chain passes through.
spec fn chain_looks_alike(one: State, other: State, farmer: Str, id: Str) -> Bool {
  approval = one.cases.row(id)?.approval() else return true
  every link in approval.proposal.chain {
    one.measurements.row(link.measurement) is some(first)
      and other.measurements.row(link.measurement) is some(second)
      and findings_look_alike(one, other, farmer, first.finding, second.finding)
  }
}

spec fn findings_look_alike(
  one: State,
  other: State,
  farmer: Str,
  first: Finding,
  second: Finding,
) -> Bool {
  match (first, second) {
    (:calibration(a), :calibration(b)) => a.probe == b.probe
      and (a.valid, a.uncertainty) == (b.valid, b.uncertainty)
      and (is_a_neighbors(one, other, farmer, a.probe)
        or (a == b and one.probes.row(a.probe) == other.probes.row(a.probe)))
    (:comparison(a), :comparison(b)) => (a.date, a.uncertainty) == (b.date, b.uncertainty)
      and sides_look_alike(one, other, farmer, a.first, b.first)
      and sides_look_alike(one, other, farmer, a.second, b.second)
    else => false
  }
}

spec fn sides_look_alike(one: State, other: State, farmer: Str, a: Side, b: Side) -> Bool {
  a.probe == b.probe
    and (is_a_neighbors(one, other, farmer, a.probe)
      or (a == b and one.probes.row(a.probe) == other.probes.row(a.probe)))
}

spec fn is_a_neighbors(one: State, other: State, farmer: Str, probe: Str) -> Bool {
  access.is_another_farmers(one, farmer, probe) and access.is_another_farmers(other, farmer, probe)
}
