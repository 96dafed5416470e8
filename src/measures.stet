// The quantities that every other module works in.
import time { Date }

// Volumetric water content, in percent. An offset or a difference is in percentage points.
pub type Percent = Decimal(2)

pub type Moisture = Percent where 0 <= it <= 100

// What one measurement finds.
pub type Difference = Percent where -100 <= it <= 100

// The most that one measurement may be off by, either way. None is perfect, so it's never 0.
pub type Uncertainty = Percent where 0 < it <= 100

// A run of days, including both ends.
pub data Span { from: Date, through: Date } where from <= through

pub spec fn Span.has(self, date: Date) -> Bool { @from <= date <= @through }

pub fn Span.covers(self, other: Span) -> Bool {
  claim result == (@has(other.from) and @has(other.through))

  @from <= other.from and other.through <= @through
}

pub fn Span.overlaps(self, other: Span) -> Bool {
  claim result == (@has(other.from) or other.has(@from))

  @from <= other.through and other.from <= @through
}

// The days that are in none of `taken`, as spans that are in order and don't touch.
pub fn Span.minus(self, taken: [Span]) -> List<Span> {
  var left = List<Span>(), next: Int = @from.day_number()
  for cut in taken.filter(span => span.overlaps(self)).sorted_by(span => span.from.day_number()) {
    if next < cut.from.day_number() { left.push(numbered(next, cut.from.day_number() - 1)) }
    next = max(next, cut.through.day_number() + 1)
  }

  if next <= @through.day_number() { left.push(numbered(next, @through.day_number())) }
  left
}

fn numbered(first: time.DayNumber, last: time.DayNumber) -> Span {
  Span { from: Date.from_day_number(first), through: Date.from_day_number(last) }
}
