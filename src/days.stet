// Each day's driest reading and current offset, which are what its advice comes from.
part of state

// The days in this span on which the probe has a reading, in order.
pub fn State.days(self, probe: Str, span: Span) -> List<Day> {
  claim are_days(result, @readings, @cases, probe, span)

  // A revoked offset corrects nothing.
  claim every day in result {
    day.offset == 0 or any id: Text {
      @cases.row(id) is some(row)
        and row.revoked_by is none
        and row.probe == probe
        and row.span.has(day.date)
        and row.approval()?.proposal.offset == day.offset
    }
  }

  corrections = @corrections(probe)
  @driest(probe, span).map((date, value) => {
    Day { date, driest: value, offset: offset_on(corrections, date) }
  })
}

spec fn are_days(days: [Day], readings: Readings, cases: Cases, probe: Str, span: Span) -> Bool {
  advice.are_in_order(days)
    and every key: ReadingKey {
      if has_reading(readings, probe, span, key) {
        any day in days { day.date == key.1 }
      }
    }
    and every day in days {
      span.has(day.date)
        and is_driest(day.driest, readings, probe, day.date)
        and is_current_offset(day.offset, cases, probe, day.date)
    }
}

fn State.driest(self, probe: Str, span: Span) -> Map<Date, Moisture> {
  claim every key: ReadingKey {
    if has_reading(@readings, probe, span, key) { result.has(key.1) }
  }

  claim every date, value in result { span.has(date) and is_driest(value, @readings, probe, date) }
  claim every j in 0..result.size {
    every i in 0..j { result.entry_list()[i].key < result.entry_list()[j].key }
  }

  rows = @readings.all()
    .under(probe)
    .from(whole_day(probe, span.from))
    .through(whole_day(probe, span.through))
  prove every key: ReadingKey {
    rows.plan.rows.get(key)
      == if key.0 == probe and span.has(key.1) { @readings.row(key) } else { none }
  } by {
    keys_sort_by_date(key, span.from)
    keys_sort_by_date(key, span.through)
  }

  var driest = Map<Date, Moisture>()
  for row in rows {
    invariant every key: ReadingKey {
      if key.0 == probe and span.has(key.1) and @readings.row(key) is some(value) {
        _rest.rows_left().has(key) or (driest.get(key.1) is some(lowest) and lowest <= value)
      }
    }

    invariant every date, lowest in driest {
      span.has(date) and any key: ReadingKey {
        key.0 == probe and key.1 == date and @readings.row(key) == lowest
      }
    }

    invariant every key: ReadingKey {
      if _rest.rows_left().has(key) {
        every date, _ in driest { date <= key.1 }
      }
    }

    invariant every j in 0..driest.size {
      every i in 0..j { driest.entry_list()[i].key < driest.entry_list()[j].key }
    }

    edit lowest = driest.get_or_insert(row.key().1, row.value())
    lowest = min(lowest, row.value())
  }

  driest
}

spec fn has_reading(readings: Readings, probe: Str, span: Span, key: ReadingKey) -> Bool {
  key.0 == probe and span.has(key.1) and readings.row(key) is not none
}

spec fn is_driest(value: Moisture, readings: Readings, probe: Str, date: Date) -> Bool {
  any key: ReadingKey {
    key.0 == probe and key.1 == date and readings.row(key) == value
  }
    and every key: ReadingKey {
      if key.0 == probe and key.1 == date and readings.row(key) is some(other) { value <= other }
    }
}

// What the keys of one day's readings begin with.
fn whole_day(probe: Str, date: Date) -> store.Prefix<ReadingKey> { (probe, date) }

// The store sorts a date by its day number.
proof fn keys_sort_by_date(key: ReadingKey, date: Date) {
  claim whole_day(key.0, date).covers(key) == (key.1 == date)
  claim whole_day(key.0, date).follows(key) == (key.1 < date)

  time.epoch_day_is_monotonic(key.1, date)
  time.epoch_day_is_monotonic(date, key.1)
}
