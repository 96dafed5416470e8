// An approval that needs over about a second is refused, so a review mustn't do needless work. In a
// test, CPU time is counted in calls and loop passes, so these don't depend on the machine.
import tasks
import time { Date }
import ./measures { Span }
import ./records { Calibration, Comparison, Finding, Measurement, Side, Signature }
import ./samples { day, days, span }
import ./state { State }

// The test fails if the work needs more than this.
fn with_cpu_limit(cpu: Duration, work: fn()) {
  tasks.isolated(limits: tasks.Limits { cpu: :total(cpu) }, work)
}

fn record(edit stored: State, finding: Finding) {
  recorded = Signature { by: "tom", at: Moment.epoch() }
  stored.measurements.insert("{stored.measurements.size()}", Measurement { finding, recorded })
}

fn calibration(valid: Span) -> Finding {
  :calibration(Calibration { probe: "a", certificate: "L-1", valid, offset: 0, uncertainty: 0.2 })
}

fn comparison(date: Date) -> Finding {
  (first, second) = (Side { probe: "a", reading: 20 }, Side { probe: "b", reading: 20 })
  :comparison(Comparison { date, first, second, uncertainty: 0.5 })
}

test "later comparisons don't slow the review of an earlier span" {
  var stored = State {}
  record(edit stored, calibration(days(1, 31)))
  for _ in 0..2_000 { record(edit stored, comparison(day(21))) }
  with_cpu_limit(100us, () => { expect stored.review("a", span) is :supported(_) })
}
