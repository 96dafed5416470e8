import ./samples { between }

type DayOfMonth = Int where 1 <= it <= 12
type Ends = [DayOfMonth; 2]

fn Span.minus(self, taken: [Span]) -> List<Span> {
  var left: List<Span> = [self]
  for cut in taken { left = cut_out(left, cut) }
  left
}

test "what's left of a span is the longest runs of days that weren't taken" (
  whole: Ends,
  cuts: List<Ends>,
) {
  (span, taken) = (between(whole), cuts.map(ends => between(ends)))
  is_taken = span.from.through(span.through)
    .map(date => { (date, taken.any(cut => cut.from <= date <= cut.through)) })

  runs = is_taken.chunks_by(day => day.1).filter(run => not run[0].1)
  left = span.minus(taken)
  expect left == runs.map(run => Span { from: run[0].0, through: run[run.size - 1].0 })
  for (date, was_taken) in is_taken { expect includes(left, date) != was_taken }
}

test "a span may reach either end of the calendar" {
  (first, last) = (Date { year: 0, month: 1, day: 1 }, Date { year: 9999, month: 12, day: 31 })
  all_time = Span { from: first, through: last }
  expect all_time.minus([]) == [all_time] and all_time.minus([all_time]) == []
  expect all_time.minus([Span { from: last, through: last }, Span { from: first, through: first }])
    == [Span { from: first.with_day(2), through: last.with_day(30) }]
}
