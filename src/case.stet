// A request to correct one probe for a span of dates, and what became of it.
import ./advice { ChangedDay }
import ./chains { Proposal }
import ./measures { Span }
import ./records { Remark, Signature }

// `sequence` sorts approvals by when they were made, even if the clock has been set back.
pub data Approval {
  proposal: Proposal,
  changed_days: List<ChangedDay>,
  signed: Signature,
  sequence: Text,
}

pub type Status =
  | open
  | rejected(Remark)
  | awaiting_farmer(Approval)
  | closed(approval: Approval, acknowledged: Signature?)

pub data Case { probe: Text, span: Span, opened: Signature, status: Status = :open }

pub fn Case.approval(self) -> read Approval? {
  // The rules on stored data use this to tell which cases they apply to.
  claim (result is none) == (@status is :open | :rejected(_))

  match @status {
    :open | :rejected(_) => none
    :awaiting_farmer(approval) | :closed(approval, _) => approval
  }
}

pub fn Case.approve(edit self, take approval: Approval) {
  @status = if approval.changed_days.is_empty() {
    :closed(approval, none)
  } else {
    :awaiting_farmer(approval)
  }
}

pub fn Case.was_decided_by(self, user_id: Str) -> Bool {
  match @status {
    :open => false
    :rejected(remark) => remark.signed.by == user_id
    :awaiting_farmer(approval) | :closed(approval, _) => approval.signed.by == user_id
  }
}

// Whether this is `earlier`, one step on, with nothing that was already settled changed.
pub fn Case.follows(self, earlier: Case) -> Bool {
  is_next = match earlier.status {
    :open => @status is not :open
    :awaiting_farmer(approval) => @status is :closed(kept, _) and kept == approval
    :rejected(_) | :closed(_, _) => false
  }

  is_next and @probe == earlier.probe and @span == earlier.span and @opened == earlier.opened
}
