// A case as callers see it.
import json { Json }
import ./advice { ChangedDay }
import ./basis
import ./case { Case }
import ./links { Link }
import ./measures { Percent, Span }
import ./records { Explanation, Remark, Signature }
import ./review { Review }

pub type Stage = open | rejected | awaiting_farmer | closed

pub fn Stage.of(shown: Case) -> Stage {
  match shown.status {
    :open => :open
    :rejected(_) => :rejected
    :awaiting_farmer(_) => :awaiting_farmer
    :closed(_, _) => :closed
    :revocation(_, _) => if shown.awaited_days() is none { :closed } else { :awaiting_farmer }
  }
}

pub data ApprovalView {
  offset: Percent,
  uncertainty: Percent,
  changed_days: List<ChangedDay>,
  signed: Signature,
}

pub data RevocationView { reason: Explanation, changed_days: List<ChangedDay>, signed: Signature }

pub data CaseView {
  id: Text,
  probe: Text,
  span: Span,
  status: Stage,
  opened: Signature,
  rejected: Remark?,
  approval: ApprovalView?,
  revoked_by: Text?,
  revokes: Text?,
  revocation: RevocationView?,
  acknowledged: Signature?,
  // Where its approved offset came from. It's only filled in when one case is asked for.
  basis: List<basis.Entry>? = none,
  // These two name other farmers' probes, so they're only filled in for staff.
  chain: List<Link>? = none,
  review: Review? = none,
  // The dates that its offset still corrects. It's only filled in for a measurement's cases.
  applies: List<Span>? = none,
  // The dates on which a revocation took the offset out of use. Only the reply to revoking has it.
  cleared: List<Span>? = none,
}

pub CaseView is Json

pub fn CaseView.of(id: Str, shown: Case) -> CaseView {
  // The rules on stored approvals only help a farmer who is shown what was stored.
  claim if shown.approval() is some(saved) {
    result.approval is some(told)
      and told.offset == saved.proposal.offset
      and told.uncertainty == saved.proposal.uncertainty
      and told.changed_days == saved.changed_days
      and told.signed == saved.signed
  }

  claim result.revoked_by == shown.revoked_by
  claim if shown.status is :revocation(saved, acknowledged) {
    result.revocation is some(told)
      and told.changed_days == saved.changed_days
      and told.signed == saved.signed
      and result.revokes == saved.revokes
      and result.status
        == if saved.changed_days.size > 0 and acknowledged is none {
          :awaiting_farmer
        } else {
          :closed
        }
  }

  CaseView {
    id,
    probe: shown.probe,
    span: shown.span,
    status: Stage.of(shown),
    opened: shown.opened,
    rejected: if shown.status is :rejected(remark) { some(remark) } else { none },
    approval: shown.approval().map(approval => ApprovalView {
      offset: approval.proposal.offset,
      uncertainty: approval.proposal.uncertainty,
      changed_days: approval.changed_days,
      signed: approval.signed,
    }),
    revoked_by: shown.revoked_by,
    revokes: shown.revocation()?.revokes,
    revocation: shown.revocation().map(revocation => RevocationView {
      reason: revocation.reason,
      changed_days: revocation.changed_days,
      signed: revocation.signed,
    }),
    acknowledged: match shown.status {
      :closed(_, acknowledged) | :revocation(_, acknowledged) => acknowledged
      else => none
    },
  }
}
