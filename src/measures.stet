// The quantities that every other module works in.
import time { Date }

// Volumetric water content, in percent. An offset or a difference is in percentage points.
pub type Percent = Decimal(2)

pub type Moisture = Percent where 0 <= it <= 100

// What one measurement finds.
pub type Difference = Percent where -100 <= it <= 100

// The most that one measurement may be off by, either way. None is perfect, so it's never 0.
pub type Uncertainty = Percent where 0 < it <= 100

// A run of days, including both ends.
pub data Span { from: Date, through: Date } where from <= through

pub spec fn Span.has(self, date: Date) -> Bool { @from <= date <= @through }

pub fn Span.covers(self, other: Span) -> Bool {
  claim result == (@has(other.from) and @has(other.through))

  @from <= other.from and other.through <= @through
}

pub fn Span.overlaps(self, other: Span) -> Bool {
  claim result == (@has(other.from) or other.has(@from))

  @from <= other.through and other.from <= @through
}

// Takes the days of `cut` out of these spans.
pub fn cut_out(spans: [Span], cut: Span) -> List<Span> {
  var left = List<Span>()
  for span in spans {
    if span.from < cut.from {
      left.push(Span { ..span, through: min(span.through, shifted(cut.from, -1)) })
    }

    if cut.through < span.through {
      left.push(Span { ..span, from: max(span.from, shifted(cut.through, 1)) })
    }
  }

  left
}

fn shifted(date: Date, days: Int) -> Date {
  date.plus_days(days) else panic("the span has a day on that side")
}
