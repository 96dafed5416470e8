// The days whose advice an approval or a revocation changes, which the farmer has to acknowledge.
part of state

// The days whose advice would change if this case were approved with this offset.
pub fn State.days_changed_by(self, found: Case, offset: Percent) -> List<ChangedDay> {
  claim are_changed_days(result, @probes, @readings, @cases, found.probe, found.span, offset)

  irrigation = @probe_of(found).irrigation else return []
  advice.changed_days(@days(found.probe, found.span), offset, irrigation.threshold)
}

spec fn are_changed_days(
  listed: [ChangedDay],
  probes: store.Table<Text, Probe>,
  readings: Readings,
  cases: Cases,
  probe: Str,
  span: Span,
  offset: Percent,
) -> Bool {
  irrigation = probes.row(probe)?.irrigation else return listed.size == 0
  any days: List<Day> {
    are_days(days, readings, cases, probe, span)
      and advice.are_changes(listed, days, offset, irrigation.threshold)
  }
}

// If a day that was never corrected goes from "hold" to "irrigate", its farmer is told just that.
pub proof fn missed_watering_is_listed(
  state: State,
  listed: [ChangedDay],
  span: Span,
  offset: Percent,
  key: ReadingKey,
  threshold: Moisture,
) {
  require are_changed_days(listed, state.probes, state.readings, state.cases, key.0, span, offset)
  require state.probes.row(key.0)?.irrigation?.threshold == threshold, span.has(key.1)
  require every id: Text { covering(state.cases, id, key.0, key.1) is none }
  require state.readings.row(key) is some(value)
    and is_driest(value, state.readings, key.0, key.1)
    and value + offset < threshold <= value
  claim listed.has(ChangedDay { date: key.1, was: :hold, now: :irrigate })
}

// What a revocation does: the dates that lose their offset, and the days whose advice that changes.
pub data TakenBack { cleared: List<Span>, changed_days: List<ChangedDay> }

pub fn State.taken_back_by_revoking(self, found: Case) -> TakenBack {
  require found.approval() is not none, found.revoked_by is none
  claim are_revoked_days(result.changed_days, @probes, @readings, @cases, found)
  claim measures.are_apart(result.cleared) and every date: Date {
    measures.any_has(result.cleared, date) == @is_corrected_by(found, date)
  }

  cleared = @dates_corrected_by(found)
  irrigation = @probe_of(found).irrigation else return TakenBack { cleared, changed_days: [] }

  days = @days(found.probe, found.span)
  applied = days.filter(day => measures.includes(cleared, day.date))
  prove are_applied_days(applied, days, @cases, found)
  TakenBack { cleared, changed_days: advice.changed_days(applied, 0, irrigation.threshold) }
}

// The changes that an offset of 0 makes, on just the days to which this case's approval applies.
spec fn are_revoked_days(
  listed: [ChangedDay],
  probes: store.Table<Text, Probe>,
  readings: Readings,
  cases: Cases,
  revoked: Case,
) -> Bool {
  irrigation = probes.row(revoked.probe)?.irrigation else return listed.size == 0
  any days: List<Day> {
    are_days(days, readings, cases, revoked.probe, revoked.span) and any applied: List<Day> {
      are_applied_days(applied, days, cases, revoked)
        and advice.are_changes(listed, applied, 0, irrigation.threshold)
    }
  }
}

spec fn are_applied_days(applied: [Day], days: [Day], cases: Cases, approved: Case) -> Bool {
  advice.are_in_order(applied)
    and every day in applied { days.has(day) and applies_on(cases, approved, day.date) }
    and every day in days {
      if applies_on(cases, approved, day.date) { applied.has(day) }
    }
}
