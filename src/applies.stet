// Which dates one approval still corrects. Replies call them `applies`, or once revoked, `cleared`.
part of state

pub spec fn State.is_corrected_by(self, approved: Case, date: Date) -> Bool {
  approved.revoked_by is none and applies_on(@cases, approved, date)
}

// Whether this case's approval covers the day, and no later one does.
spec fn applies_on(cases: Cases, approved: Case, date: Date) -> Bool {
  approved.approval() is some(approval) and approved.span.has(date) and every id: Text {
    if covering(cases, id, approved.probe, date) is some(other) {
      other.sequence <= approval.sequence
    }
  }
}

// The dates that this case's offset still corrects, whether or not they have readings.
pub fn State.dates_corrected_by(self, found: Case) -> List<Span> {
  claim every date: Date {
    measures.any_has(result, date) == @is_corrected_by(found, date)
  }

  claim measures.are_apart(result)

  approval = found.approval() else return []
  if found.revoked_by is not none { return [] }

  var left: List<Span> = [found.span]
  (probe, sequence) = (found.probe, approval.sequence)
  for row in @cases.all_by(it => it.approved).under(probe).after((probe, sequence)) {
    invariant measures.are_apart(left)
    invariant every date: Date {
      if measures.any_has(left, date) { found.span.has(date) }
    }

    invariant every date: Date {
      if applies_on(@cases, found, date) { measures.any_has(left, date) }
    }

    invariant every id: Text {
      if is_approved_after(@cases, id, probe, sequence) and @cases.row(id) is some(later) {
        _rest.rows_left().has(id) or every date: Date {
          if later.span.has(date) { not measures.any_has(left, date) }
        }
      }
    }

    taken = row.read(later => later.span)
    prove is_approved_after(@cases, row.key(), probe, sequence)
    prove @cases.row(row.key())?.span == taken
    prove every date: Date {
      if taken.has(date) {
        covering(@cases, row.key(), probe, date) is some(other) and other.sequence > sequence
      }
    }

    left = measures.cut_out(left, taken)

    // Otherwise each of a probe's replaced approvals would go through all the later ones.
    if left.is_empty() { break }
  }

  left
}

spec fn is_approved_after(cases: Cases, id: Str, probe: Str, sequence: Str) -> Bool {
  cases.row(id) is some(row)
    and row.probe == probe
    and row.approval() is some(approval)
    and approval.sequence > sequence
}

// The dates that a case is said to correct do have its offset, and no offset is in use without a
// case that's said to correct that date.
pub proof fn corrected_dates_match_the_advice(
  state: State,
  probe: Str,
  date: Date,
  offset: Percent,
) {
  claim every id: Text {
    if state.cases.row(id) is some(row)
        and row.probe == probe
        and row.approval()?.proposal.offset == offset
        and state.is_corrected_by(row, date) {
      is_current_offset(offset, state.cases, probe, date)
    }
  }

  claim if offset != 0 and is_current_offset(offset, state.cases, probe, date) {
    any id: Text {
      state.cases.row(id) is some(row)
        and row.probe == probe
        and row.approval()?.proposal.offset == offset
        and state.is_corrected_by(row, date)
    }
  }
}
