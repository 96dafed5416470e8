// The rules on the table of cases: those on every case, then on approvals, then on revocations.
part of state

fn keep_case_rules(before: State, after: State, edit tx: Tx) {
  cases_move_forward = after.cases.all_changes(before.cases, (_, was, now) => match (was, now) {
    (_, none) => false
    (none, some(later)) => later.is_at_start() and after.probes.has(later.probe)
    (some(earlier), some(later)) => later.follows(earlier)
  })

  kept_cases_move_forward = tx.keeps_rule("a case only moves forward", cases_move_forward)
  proved require kept_cases_move_forward

  by_agronomist = before.is_agronomist(tx.user_id)
  rightly_decided =
    after.cases.all_old_rows(before.cases, was => by_agronomist or was.status is not :open)
  kept_rightly_decided = tx.keeps_rule("only an agronomist decides a case", rightly_decided)
  proved require kept_rightly_decided

  rightly_signed = after.cases.all_changes(before.cases, (_, was, now) => {
    was?.status is not some(:open) or (now is some(later) and later.was_decided_by(tx.user_id))
  })

  kept_rightly_signed = tx.keeps_rule("a decision names who made it", rightly_signed)
  proved require kept_rightly_signed

  rightly_closed = after.cases.all_changes(before.cases, (_, was, now) => {
    now is not some(later)
      or was?.status == later.status
      or before.has_needed_acknowledgment(later, tx.user_id)
  })

  kept_rightly_closed =
    tx.keeps_rule("changed advice is acknowledged by its farmer", rightly_closed)
  proved require kept_rightly_closed
}

fn State.has_needed_acknowledgment(self, saved: Case, user_id: Str) -> Bool {
  is_its_farmer = @probes.get(saved.probe)?.irrigation?.farmer == user_id
  match saved.status {
    :closed(approval, acknowledged) =>
      approval.changed_days.is_empty() or (acknowledged?.by == user_id and is_its_farmer)
    :revocation(_, some(acknowledged)) => acknowledged.by == user_id and is_its_farmer
    else => true
  }
}

fn keep_approval_rules(before: State, after: State, edit tx: Tx) {
  approvals_are_traced = after.cases.all_changes(before.cases, (_, was, now) => {
    was?.status is not some(:open) or (now is some(later) and before.bears_out(later))
  })

  kept_approvals_are_traced =
    tx.keeps_rule("an approval has an unbroken chain", approvals_are_traced)
  proved require kept_approvals_are_traced

  // Otherwise an earlier offset would go on applying, and the days listed wouldn't be the ones
  // that changed. It also refuses two approvals for one probe in one change.
  approvals_are_latest = after.cases.all_changes(before.cases, (_, was, now) => {
    was?.status is not some(:open) or (now is some(later) and after.has_no_later_approval(later))
  })

  // It's only checked, since a proof doesn't know that a new id sorts after the stored ones.
  tx.guard_rule("a new approval is its probe's latest", approvals_are_latest)

  if not tx.skips_proof {
    proved require every id: Text {
      if newly_approved(before, after, id) is some(approved) {
        relied_loops_agree(after.measurements, approved.probe, approved.span)
      }
    }

    proved require every id: Text {
      if newly_approved(before, after, id) is some(approved)
          and approved.approval() is some(approval) {
        are_changed_days(
          approval.changed_days, after.probes, after.readings, before.cases, approved.probe,
          approved.span, approval.proposal.offset,
        )
      }
    }
  }
}

// Checks an approval against the stored rows themselves, with no help from the index or the search.
fn State.bears_out(self, decided: Case) -> Bool {
  approval = decided.approval() else return true
  approval.proposal.is_traced(decided.probe, decided.span)
    and approval.proposal.chain.all(link => @has_standing(link))
}

fn State.has_no_later_approval(self, decided: Case) -> Bool {
  approval = decided.approval() else return true
  @cases
      .all_by(it => it.approved)
      .under(decided.probe)
      .from((decided.probe, approval.sequence))
      .count()
    == 1
}

spec fn newly_approved(before: State, after: State, id: Str) -> Case? {
  saved = try after.cases.row(id)
  was_approved = before.cases.row(id) is some(earlier) and earlier.approval() is not none
  if saved.approval() is none or was_approved { none } else { saved }
}

fn keep_revocation_rules(before: State, after: State, edit tx: Tx) {
  by_agronomist = before.is_agronomist(tx.user_id)
  rightly_revoked = after.cases.all_changes(before.cases, (_, was, now) => {
    was is not none
      or now is not some(added)
      or added.revocation() is none
      or (by_agronomist and added.was_decided_by(tx.user_id))
  })

  kept_rightly_revoked =
    tx.keeps_rule("only an agronomist revokes, in their own name", rightly_revoked)
  proved require kept_rightly_revoked

  // No offset is taken back without a case to tell the farmer, and no such case leaves it in use.
  revocations_are_paired = after.cases.all_changes(
    before.cases,
    (id, was, now) => match (was, now) {
      (_, none) => true
      (none, some(added)) => takes_effect(before.cases, after.cases, id, added)
      (some(earlier), some(later)) => later.revoked_by == earlier.revoked_by
        or has_new_revocation(before.cases, after.cases, id, later)
    },
  )

  kept_revocations_are_paired =
    tx.keeps_rule("a revocation and its approval name each other", revocations_are_paired)
  proved require kept_revocations_are_paired

  if not tx.skips_proof {
    proof revoking_zeroes_only_its_days(before.cases, after.cases)
    proved require every id: Text {
      if before.cases.row(id) is none
          and after.cases.row(id) is some(added)
          and added.revocation() is some(revocation) {
        before.cases.row(revocation.revokes) is some(revoked)
          and are_revoked_days(
            revocation.changed_days, after.probes, after.readings, before.cases, revoked,
          )
          and zeroes_only_its_days(before.cases, after.cases, revoked)
      }
    }
  }
}

// If this new case is a revocation, whether the same change revokes the case that it names.
fn takes_effect(before: Cases, after: Cases, id: Str, added: Case) -> Bool {
  revocation = added.revocation() else return true
  before.get(revocation.revokes) is some(standing)
    and standing.revoked_by is none
    and standing.probe == added.probe
    and standing.span == added.span
    and after.get(revocation.revokes)?.revoked_by == id
}

fn has_new_revocation(before: Cases, after: Cases, id: Str, revoked: Case) -> Bool {
  revoked.revoked_by is some(new_id)
    and not before.has(new_id)
    and after.get(new_id) is some(added)
    and added.revocation()?.revokes == id
}

// The days to which the revoked approval applied go to 0. Every other day, of any probe, keeps its
// offset, so no other offset comes into use.
spec fn zeroes_only_its_days(before: Cases, after: Cases, revoked: Case) -> Bool {
  every probe: Text {
    every date: Date {
      if probe == revoked.probe and applies_on(before, revoked, date) {
        is_current_offset(0, after, probe, date)
      } else {
        every offset: Percent {
          is_current_offset(offset, after, probe, date)
            == is_current_offset(offset, before, probe, date)
        }
      }
    }
  }
}

proof fn revoking_zeroes_only_its_days(before: Cases, after: Cases) {
  claim every id: Text {
    if before.row(id) is some(revoked) and differs_by_revoking(before, after, id) {
      zeroes_only_its_days(before, after, revoked)
    }
  }
}

// Whether this case has been revoked, and the approvals are otherwise the same.
spec fn differs_by_revoking(before: Cases, after: Cases, revoked_id: Str) -> Bool {
  after.row(revoked_id)?.revoked_by is not none
    and every id: Text {
      id == revoked_id or after.row(id)?.revoked_by == before.row(id)?.revoked_by
    }
    and every id: Text {
      every probe: Text {
        every date: Date {
          covering(after, id, probe, date) == covering(before, id, probe, date)
        }
      }
    }
}
