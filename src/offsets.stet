// Which offset a day has, given all of its probe's approvals.
part of state

// A day has the offset of the latest approval that covers it, or 0 if none does or that one has
// been revoked.
spec fn is_current_offset(offset: Percent, cases: Cases, probe: Str, date: Date) -> Bool {
  (offset == 0 and every id: Text { covering(cases, id, probe, date) is none }) or any id: Text {
    covering(cases, id, probe, date) is some(latest)
      and offset == (if cases.row(id)?.revoked_by is none { latest.proposal.offset } else { 0 })
      and every other_id: Text {
        if covering(cases, other_id, probe, date) is some(other) {
          other.sequence <= latest.sequence
        }
      }
  }
}

// This case's approval, if it's for that probe on that day. It may have been revoked.
spec fn covering(cases: Cases, id: Str, probe: Str, date: Date) -> Approval? {
  row = try cases.row(id)
  if row.probe != probe or not row.span.has(date) { return none }
  match row.status {
    :open | :rejected(_) | :revocation(_, _) => none
    :awaiting_farmer(approval) | :closed(approval, _) => approval
  }
}

// All that a day's offset needs of an approved case. Its chain and its changed days can be long,
// and a probe may have any number of cases, so they aren't copied.
data Correction { span: Span, offset: Percent }

// A revoked one counts as 0, so that what it replaced doesn't come back.
fn Correction.of(approved: Case) -> Correction {
  approval = approved.approval() else panic("only approved cases are in the index")
  Correction {
    span: approved.span,
    offset: if approved.revoked_by is none { approval.proposal.offset } else { 0 },
  }
}

fn offset_on(corrections: [Correction], date: Date) -> Percent {
  corrections.last_where(each => each.span.from <= date <= each.span.through)?.offset else 0
}

// The probe's approvals, oldest first.
fn State.corrections(self, probe: Str) -> List<Correction> {
  claim every date: Date {
    is_current_offset(offset_on(result, date), @cases, probe, date)
  }

  ids = @cases.all_by(it => it.approved).under(probe).keys()
  prove every id: Text {
    if @cases.row(id) is some(row) and row.probe == probe and row.approval() is not none {
      ids.has(id)
    }
  }

  prove every id in ids {
    @cases.row(id) is some(row) and row.probe == probe and row.approval() is not none
  }

  prove every j in 0..ids.size {
    every i in 0..j {
      if @cases.row(ids[i])?.approval() is some(earlier)
          and @cases.row(ids[j])?.approval() is some(later) {
        earlier.sequence <= later.sequence
      }
    }
  }

  found = ids.map(id => @cases.read(id, Correction.of) else panic("a case is never removed"))
  prove every at in 0..ids.size {
    @cases.row(ids[at]) is some(row) and found[at] == Correction.of(row)
  }

  prove every date: Date {
    is_current_offset(offset_on(found, date), @cases, probe, date)
  } by {
    last_one_is_latest(ids, found, @cases, probe, date)
  }

  found
}

proof fn last_one_is_latest(
  ids: [Text],
  corrections: [Correction],
  cases: Cases,
  probe: Str,
  date: Date,
) {
  require every id: Text {
    if cases.row(id) is some(row) and row.probe == probe and row.approval() is not none {
      ids.has(id)
    }
  }

  require corrections.size == ids.size
  require every at in 0..ids.size {
    cases.row(ids[at]) is some(row)
      and row.probe == probe
      and row.approval() is not none
      and corrections[at] == Correction.of(row)
  }

  require every j in 0..ids.size {
    every i in 0..j {
      if cases.row(ids[i])?.approval() is some(earlier)
          and cases.row(ids[j])?.approval() is some(later) {
        earlier.sequence <= later.sequence
      }
    }
  }

  claim is_current_offset(offset_on(corrections, date), cases, probe, date)
}
