// The quantities that every other module works in.
import time { Date }

// Volumetric water content, in percent. An offset or a difference is in percentage points.
pub type Percent = Decimal(2)

pub type Moisture = Percent where 0 <= it <= 100

// What one measurement finds.
pub type Difference = Percent where -100 <= it <= 100

// The most that one measurement may be off by, either way. None is perfect, so it's never 0.
pub type Uncertainty = Percent where 0 < it <= 100

// A run of days, including both ends.
pub data Span { from: Date, through: Date } where from <= through

pub spec fn Span.has(self, date: Date) -> Bool { @from <= date <= @through }

pub fn Span.covers(self, other: Span) -> Bool {
  claim result == (@has(other.from) and @has(other.through))

  @from <= other.from and other.through <= @through
}

pub fn Span.overlaps(self, other: Span) -> Bool {
  claim result == (@has(other.from) or other.has(@from))

  @from <= other.through and other.from <= @through
}

// Takes the days of `cut` out of these spans.
pub fn cut_out(spans: [Span], cut: Span) -> List<Span> {
  claim every date: Date {
    any_has(result, date) == (any_has(spans, date) and not cut.has(date))
  }

  claim if are_apart(spans) { are_apart(result) }

  var left = List<Span>()
  for at, span in spans {
    invariant every date: Date {
      any_has(left, date) == (any_has(spans[..at], date) and not cut.has(date))
    }

    invariant if are_apart(spans) {
      are_apart(left) and every piece in left {
        every later in spans[at..] { piece.through.day_number() + 1 < later.from.day_number() }
      }
    }

    proof dates_sort_by_number()
    if span.from < cut.from {
      left.push(Span { ..span, through: min(span.through, shifted(cut.from, -1)) })
    }

    if cut.through < span.through {
      left.push(Span { ..span, from: max(span.from, shifted(cut.through, 1)) })
    }
  }

  left
}

fn shifted(date: Date, days: Int) -> Date {
  claim result.day_number() == date.day_number() + days

  date.plus_days(days) else panic("the span has a day on that side")
}

// Whether one of these spans has the date. There may be thousands, so it's a binary search.
pub fn includes(spans: [Span], date: Date) -> Bool {
  claim if are_apart(spans) { result == any_has(spans, date) }

  next = spans.get(spans.partition_point(span => span.through < date)) else return false
  next.from <= date
}

pub spec fn any_has(spans: [Span], date: Date) -> Bool {
  any span in spans { span.has(date) }
}

// Whether they're in order, with at least a day between any two.
pub spec fn are_apart(spans: [Span]) -> Bool {
  every j in 0..spans.size {
    every i in 0..j {
      spans[i].through.day_number() + 1 < spans[j].from.day_number()
    }
  }
}

proof fn dates_sort_by_number() {
  claim every one: Date {
    every other: Date { (one < other) == (one.day_number() < other.day_number()) }
  }
}
