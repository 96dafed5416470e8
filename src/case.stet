// A request to correct one probe for a span of dates, and what became of it. Taking a correction
// back is a case too.
import ./advice { ChangedDay }
import ./chains { Proposal }
import ./measures { Span }
import ./records { Explanation, Remark, Signature }

// `sequence` sorts approvals by when they were made, even if the clock has been set back.
pub data Approval {
  proposal: Proposal,
  changed_days: List<ChangedDay>,
  signed: Signature,
  sequence: Text,
}

// `revokes` is the id of the case whose approval this takes back.
pub data Revocation {
  revokes: Text,
  reason: Explanation,
  changed_days: List<ChangedDay>,
  signed: Signature,
}

// A revocation is decided from the start. It's closed once its changed days, if it has any, have
// been acknowledged.
pub type Status =
  | open
  | rejected(Remark)
  | awaiting_farmer(Approval)
  | closed(approval: Approval, acknowledged: Signature?)
  | revocation(revocation: Revocation, acknowledged: Signature?)

pub data Case {
  probe: Text,
  span: Span,
  opened: Signature,
  status: Status = :open,
  revoked_by: Text? = none,
}

pub fn Case.approval(self) -> read Approval? {
  // The rules on stored data use this to tell which cases they apply to.
  claim (result is none) == (@status is :open | :rejected(_) | :revocation(_, _))

  match @status {
    :open | :rejected(_) | :revocation(_, _) => none
    :awaiting_farmer(approval) | :closed(approval, _) => approval
  }
}

// Whether its approved chain has this measurement.
pub fn Case.rests_on(self, measurement: Str) -> Bool {
  @approval() is some(approval)
    and approval.proposal.chain.any(link => link.measurement == measurement)
}

pub fn Case.revocation(self) -> read Revocation? {
  :revocation(revocation, _) = @status else return none
  revocation
}

pub fn Case.approve(edit self, take approval: Approval) {
  @status = if approval.changed_days.is_empty() {
    :closed(approval, none)
  } else {
    :awaiting_farmer(approval)
  }
}

// The days that its farmer has to acknowledge, or none if it isn't waiting for them.
pub fn Case.awaited_days(self) -> [ChangedDay]? {
  match @status {
    :awaiting_farmer(approval) => approval.changed_days[..]
    :revocation(revocation, none) if not revocation.changed_days.is_empty() =>
      revocation.changed_days[..]
    else => none
  }
}

pub fn Case.acknowledge(edit self, take signed: Signature) {
  @status = match @status {
    :awaiting_farmer(approval) => :closed(approval, signed)
    :revocation(revocation, none) => :revocation(revocation, signed)
    else => panic("only a case that's waiting is acknowledged")
  }
}

pub fn Case.was_decided_by(self, user_id: Str) -> Bool {
  match @status {
    :open => false
    :rejected(remark) => remark.signed.by == user_id
    :awaiting_farmer(approval) | :closed(approval, _) => approval.signed.by == user_id
    :revocation(revocation, _) => revocation.signed.by == user_id
  }
}

// Whether a case may be like this when it's first saved.
pub fn Case.is_at_start(self) -> Bool {
  (@status is :open | :revocation(_, none)) and @revoked_by is none
}

// Whether this is `earlier`, one step on, with nothing that was already settled changed.
pub fn Case.follows(self, earlier: Case) -> Bool {
  is_next = if @revoked_by != earlier.revoked_by {
    earlier.revoked_by is none and earlier.approval() is not none and @status == earlier.status
  } else {
    match earlier.status {
      :open => @status is not :open | :revocation(_, _)
      :awaiting_farmer(approval) => @status is :closed(kept, _) and kept == approval
      :revocation(revocation, none) => @status is :revocation(kept, some(_))
        and kept == revocation
        and not kept.changed_days.is_empty()
      :rejected(_) | :closed(_, _) | :revocation(_, some(_)) => false
    }
  }

  is_next and @probe == earlier.probe and @span == earlier.span and @opened == earlier.opened
}
