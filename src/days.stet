// Each day's driest reading and current offset, which are what its advice comes from.
part of state

// The days in this span on which the probe has a reading, in order.
pub fn State.days(self, probe: Str, span: Span) -> List<Day> {
  claim are_days(result, @readings, @cases, probe, span)

  // A revoked offset corrects nothing.
  claim every day in result {
    day.offset == 0 or any id: Text {
      @cases.row(id) is some(row)
        and row.revoked_by is none
        and row.probe == probe
        and row.span.has(day.date)
        and row.approval()?.proposal.offset == day.offset
    }
  }

  corrections = @corrections(probe)
  @driest(probe, span).map((date, value) => {
    Day { date, driest: value, offset: offset_on(corrections, date) }
  })
}

// The days whose advice would change if this case were approved with this offset.
pub fn State.days_changed_by(self, found: Case, offset: Percent) -> List<ChangedDay> {
  claim are_changed_days(result, @probes, @readings, @cases, found.probe, found.span, offset)

  irrigation = @probe_of(found).irrigation else return []
  advice.changed_days(@days(found.probe, found.span), offset, irrigation.threshold)
}

// What a revocation does: the dates that lose their offset, and the days whose advice that changes.
pub data TakenBack { cleared: List<Span>, changed_days: List<ChangedDay> }

pub fn State.taken_back_by_revoking(self, found: Case) -> TakenBack {
  require found.approval() is not none, found.revoked_by is none
  claim are_revoked_days(result.changed_days, @probes, @readings, @cases, found)
  claim measures.are_apart(result.cleared) and every date: Date {
    measures.any_has(result.cleared, date) == @is_corrected_by(found, date)
  }

  cleared = @dates_corrected_by(found)
  irrigation = @probe_of(found).irrigation else return TakenBack { cleared, changed_days: [] }

  days = @days(found.probe, found.span)
  applied = days.filter(day => measures.includes(cleared, day.date))
  prove are_applied_days(applied, days, @cases, found)
  TakenBack { cleared, changed_days: advice.changed_days(applied, 0, irrigation.threshold) }
}

// The dates that this case's offset still corrects, whether or not they have readings.
pub fn State.dates_corrected_by(self, found: Case) -> List<Span> {
  claim every date: Date {
    measures.any_has(result, date) == @is_corrected_by(found, date)
  }

  claim measures.are_apart(result)

  approval = found.approval() else return []
  if found.revoked_by is not none { return [] }

  var left: List<Span> = [found.span]
  (probe, sequence) = (found.probe, approval.sequence)
  for row in @cases.all_by(it => it.approved).under(probe).after((probe, sequence)) {
    invariant measures.are_apart(left)
    invariant every date: Date {
      if measures.any_has(left, date) { found.span.has(date) }
    }

    invariant every date: Date {
      if applies_on(@cases, found, date) { measures.any_has(left, date) }
    }

    invariant every id: Text {
      if is_approved_after(@cases, id, probe, sequence) and @cases.row(id) is some(later) {
        _rest.rows_left().has(id) or every date: Date {
          if later.span.has(date) { not measures.any_has(left, date) }
        }
      }
    }

    taken = row.read(later => later.span)
    prove is_approved_after(@cases, row.key(), probe, sequence)
    prove @cases.row(row.key())?.span == taken
    prove every date: Date {
      if taken.has(date) {
        covering(@cases, row.key(), probe, date) is some(other) and other.sequence > sequence
      }
    }

    left = measures.cut_out(left, taken)

    // Otherwise each of a probe's replaced approvals would go through all the later ones.
    if left.is_empty() { break }
  }

  left
}

fn State.driest(self, probe: Str, span: Span) -> Map<Date, Moisture> {
  claim every key: ReadingKey {
    if has_reading(@readings, probe, span, key) { result.has(key.1) }
  }

  claim every date, value in result { span.has(date) and is_driest(value, @readings, probe, date) }
  claim every j in 0..result.size {
    every i in 0..j { result.entry_list()[i].key < result.entry_list()[j].key }
  }

  rows = @readings.all()
    .under(probe)
    .from(whole_day(probe, span.from))
    .through(whole_day(probe, span.through))
  prove every key: ReadingKey {
    rows.plan.rows.get(key)
      == if key.0 == probe and span.has(key.1) { @readings.row(key) } else { none }
  } by {
    keys_sort_by_date(key, span.from)
    keys_sort_by_date(key, span.through)
  }

  var driest = Map<Date, Moisture>()
  for row in rows {
    invariant every key: ReadingKey {
      if key.0 == probe and span.has(key.1) and @readings.row(key) is some(value) {
        _rest.rows_left().has(key) or (driest.get(key.1) is some(lowest) and lowest <= value)
      }
    }

    invariant every date, lowest in driest {
      span.has(date) and any key: ReadingKey {
        key.0 == probe and key.1 == date and @readings.row(key) == lowest
      }
    }

    invariant every key: ReadingKey {
      if _rest.rows_left().has(key) {
        every date, _ in driest { date <= key.1 }
      }
    }

    invariant every j in 0..driest.size {
      every i in 0..j { driest.entry_list()[i].key < driest.entry_list()[j].key }
    }

    edit lowest = driest.get_or_insert(row.key().1, row.value())
    lowest = min(lowest, row.value())
  }

  driest
}

// What the keys of one day's readings begin with.
fn whole_day(probe: Str, date: Date) -> store.Prefix<ReadingKey> { (probe, date) }

// All that a day's offset needs of an approved case. Its chain and its changed days can be long,
// and a probe may have any number of cases, so they aren't copied.
data Correction { span: Span, offset: Percent }

// A revoked one counts as 0, so that what it replaced doesn't come back.
fn Correction.of(approved: Case) -> Correction {
  approval = approved.approval() else panic("only approved cases are in the index")
  Correction {
    span: approved.span,
    offset: if approved.revoked_by is none { approval.proposal.offset } else { 0 },
  }
}

// The probe's approvals, oldest first.
fn State.corrections(self, probe: Str) -> List<Correction> {
  claim every date: Date {
    is_current_offset(offset_on(result, date), @cases, probe, date)
  }

  ids = @cases.all_by(it => it.approved).under(probe).keys()
  prove every id: Text {
    if @cases.row(id) is some(row) and row.probe == probe and row.approval() is not none {
      ids.has(id)
    }
  }

  prove every id in ids {
    @cases.row(id) is some(row) and row.probe == probe and row.approval() is not none
  }

  prove every j in 0..ids.size {
    every i in 0..j {
      if @cases.row(ids[i])?.approval() is some(earlier)
          and @cases.row(ids[j])?.approval() is some(later) {
        earlier.sequence <= later.sequence
      }
    }
  }

  found = ids.map(id => @cases.read(id, Correction.of) else panic("a case is never removed"))
  prove every at in 0..ids.size {
    @cases.row(ids[at]) is some(row) and found[at] == Correction.of(row)
  }

  prove every date: Date {
    is_current_offset(offset_on(found, date), @cases, probe, date)
  } by {
    last_one_is_latest(ids, found, @cases, probe, date)
  }

  found
}

fn offset_on(corrections: [Correction], date: Date) -> Percent {
  corrections.last_where(each => each.span.from <= date <= each.span.through)?.offset else 0
}

spec fn are_changed_days(
  listed: [ChangedDay],
  probes: store.Table<Text, Probe>,
  readings: Readings,
  cases: Cases,
  probe: Str,
  span: Span,
  offset: Percent,
) -> Bool {
  irrigation = probes.row(probe)?.irrigation else return listed.size == 0
  any days: List<Day> {
    are_days(days, readings, cases, probe, span)
      and advice.are_changes(listed, days, offset, irrigation.threshold)
  }
}

// The changes that an offset of 0 makes, on just the days to which this case's approval applies.
spec fn are_revoked_days(
  listed: [ChangedDay],
  probes: store.Table<Text, Probe>,
  readings: Readings,
  cases: Cases,
  revoked: Case,
) -> Bool {
  irrigation = probes.row(revoked.probe)?.irrigation else return listed.size == 0
  any days: List<Day> {
    are_days(days, readings, cases, revoked.probe, revoked.span) and any applied: List<Day> {
      are_applied_days(applied, days, cases, revoked)
        and advice.are_changes(listed, applied, 0, irrigation.threshold)
    }
  }
}

spec fn are_applied_days(applied: [Day], days: [Day], cases: Cases, approved: Case) -> Bool {
  advice.are_in_order(applied)
    and every day in applied { days.has(day) and applies_on(cases, approved, day.date) }
    and every day in days {
      if applies_on(cases, approved, day.date) { applied.has(day) }
    }
}

// Whether this case's approval covers the day, and no later one does.
spec fn applies_on(cases: Cases, approved: Case, date: Date) -> Bool {
  approved.approval() is some(approval) and approved.span.has(date) and every id: Text {
    if covering(cases, id, approved.probe, date) is some(other) {
      other.sequence <= approval.sequence
    }
  }
}

pub spec fn State.is_corrected_by(self, approved: Case, date: Date) -> Bool {
  approved.revoked_by is none and applies_on(@cases, approved, date)
}

// The days to which the revoked approval applied go to 0. Every other day, of any probe, keeps its
// offset, so no other offset comes into use.
spec fn zeroes_only_its_days(before: Cases, after: Cases, revoked: Case) -> Bool {
  every probe: Text {
    every date: Date {
      if probe == revoked.probe and applies_on(before, revoked, date) {
        is_current_offset(0, after, probe, date)
      } else {
        every offset: Percent {
          is_current_offset(offset, after, probe, date)
            == is_current_offset(offset, before, probe, date)
        }
      }
    }
  }
}

spec fn is_approved_after(cases: Cases, id: Str, probe: Str, sequence: Str) -> Bool {
  cases.row(id) is some(row)
    and row.probe == probe
    and row.approval() is some(approval)
    and approval.sequence > sequence
}

spec fn are_days(days: [Day], readings: Readings, cases: Cases, probe: Str, span: Span) -> Bool {
  advice.are_in_order(days)
    and every key: ReadingKey {
      if has_reading(readings, probe, span, key) {
        any day in days { day.date == key.1 }
      }
    }
    and every day in days {
      span.has(day.date)
        and is_driest(day.driest, readings, probe, day.date)
        and is_current_offset(day.offset, cases, probe, day.date)
    }
}

spec fn has_reading(readings: Readings, probe: Str, span: Span, key: ReadingKey) -> Bool {
  key.0 == probe and span.has(key.1) and readings.row(key) is not none
}

spec fn is_driest(value: Moisture, readings: Readings, probe: Str, date: Date) -> Bool {
  any key: ReadingKey {
    key.0 == probe and key.1 == date and readings.row(key) == value
  }
    and every key: ReadingKey {
      if key.0 == probe and key.1 == date and readings.row(key) is some(other) { value <= other }
    }
}

// A day has the offset of the latest approval that covers it, or 0 if none does or that one has
// been revoked.
spec fn is_current_offset(offset: Percent, cases: Cases, probe: Str, date: Date) -> Bool {
  (offset == 0 and every id: Text { covering(cases, id, probe, date) is none }) or any id: Text {
    covering(cases, id, probe, date) is some(latest)
      and offset == (if cases.row(id)?.revoked_by is none { latest.proposal.offset } else { 0 })
      and every other_id: Text {
        if covering(cases, other_id, probe, date) is some(other) {
          other.sequence <= latest.sequence
        }
      }
  }
}

// This case's approval, if it's for that probe on that day. It may have been revoked.
spec fn covering(cases: Cases, id: Str, probe: Str, date: Date) -> Approval? {
  row = try cases.row(id)
  if row.probe != probe or not row.span.has(date) { return none }
  match row.status {
    :open | :rejected(_) | :revocation(_, _) => none
    :awaiting_farmer(approval) | :closed(approval, _) => approval
  }
}

// If a day that was never corrected goes from "hold" to "irrigate", its farmer is told just that.
pub proof fn missed_watering_is_listed(
  state: State,
  listed: [ChangedDay],
  span: Span,
  offset: Percent,
  key: ReadingKey,
  threshold: Moisture,
) {
  require are_changed_days(listed, state.probes, state.readings, state.cases, key.0, span, offset)
  require state.probes.row(key.0)?.irrigation?.threshold == threshold, span.has(key.1)
  require every id: Text { covering(state.cases, id, key.0, key.1) is none }
  require state.readings.row(key) is some(value)
    and is_driest(value, state.readings, key.0, key.1)
    and value + offset < threshold <= value
  claim listed.has(ChangedDay { date: key.1, was: :hold, now: :irrigate })
}

// The dates that a case is said to correct do have its offset, and no offset is in use without a
// case that's said to correct that date.
pub proof fn corrected_dates_match_the_advice(
  state: State,
  probe: Str,
  date: Date,
  offset: Percent,
) {
  claim every id: Text {
    if state.cases.row(id) is some(row)
        and row.probe == probe
        and row.approval()?.proposal.offset == offset
        and state.is_corrected_by(row, date) {
      is_current_offset(offset, state.cases, probe, date)
    }
  }

  claim if offset != 0 and is_current_offset(offset, state.cases, probe, date) {
    any id: Text {
      state.cases.row(id) is some(row)
        and row.probe == probe
        and row.approval()?.proposal.offset == offset
        and state.is_corrected_by(row, date)
    }
  }
}

proof fn last_one_is_latest(
  ids: [Text],
  corrections: [Correction],
  cases: Cases,
  probe: Str,
  date: Date,
) {
  require every id: Text {
    if cases.row(id) is some(row) and row.probe == probe and row.approval() is not none {
      ids.has(id)
    }
  }

  require corrections.size == ids.size
  require every at in 0..ids.size {
    cases.row(ids[at]) is some(row)
      and row.probe == probe
      and row.approval() is not none
      and corrections[at] == Correction.of(row)
  }

  require every j in 0..ids.size {
    every i in 0..j {
      if cases.row(ids[i])?.approval() is some(earlier)
          and cases.row(ids[j])?.approval() is some(later) {
        earlier.sequence <= later.sequence
      }
    }
  }

  claim is_current_offset(offset_on(corrections, date), cases, probe, date)
}

// The store sorts a date by its day number.
proof fn keys_sort_by_date(key: ReadingKey, date: Date) {
  claim whole_day(key.0, date).covers(key) == (key.1 == date)
  claim whole_day(key.0, date).follows(key) == (key.1 < date)

  time.epoch_day_is_monotonic(key.1, date)
  time.epoch_day_is_monotonic(date, key.1)
}
