// An approval that needs over about a second is refused, so a review mustn't do needless work. In a
// test, CPU time is counted in calls and loop passes, so these don't depend on the machine.
import tasks
import time { Date }
import ./links { Link, laboratory }
import ./measures { Span }
import ./records { Calibration, Comparison, Finding, Measurement, Side, Signature }
import ./review
import ./samples { day, days, measured, span }
import ./state { State }

// The test fails if the work needs more than this.
fn with_cpu_limit(cpu: Duration, work: fn()) {
  tasks.isolated(limits: tasks.Limits { cpu: :total(cpu) }, work)
}

fn record(edit stored: State, finding: Finding) {
  recorded = Signature { by: "tom", at: Moment.epoch() }
  stored.measurements.insert("{stored.measurements.size()}", Measurement { finding, recorded })
}

fn calibration(valid: Span) -> Finding {
  :calibration(Calibration { probe: "a", certificate: "L-1", valid, offset: 0, uncertainty: 0.2 })
}

fn comparison(date: Date) -> Finding {
  (first, second) = (Side { probe: "a", reading: 20 }, Side { probe: "b", reading: 20 })
  :comparison(Comparison { date, first, second, uncertainty: 0.5 })
}

test "later comparisons don't slow the review of an earlier span" {
  var stored = State {}
  record(edit stored, calibration(days(1, 31)))
  for _ in 0..2_000 { record(edit stored, comparison(day(21))) }
  with_cpu_limit(100us, () => { expect stored.review("a", span) is :supported(_) })
}

type DayOfMonth = Int where 1 <= it <= 31
type Stray = compared(DayOfMonth) | expired(DayOfMonth)
type Strays = List<Stray> where 1 <= it.size <= 3

test "a review's work doesn't grow with comparisons outside its span, or with expired calibrations" (
  ends: [DayOfMonth; 2],
  strays: Strays,
) {
  reviewed = days(min(ends[0], ends[1]), max(ends[0], ends[1]))
  var stored = State {}
  record(edit stored, calibration(days(1, 31)))
  record(edit stored, comparison(day(ends[0])))
  for stray in strays {
    finding = match stray {
      :compared(number) => comparison(day(number))
      :expired(number) => calibration(days(1, number))
    }

    if finding.dates().overlaps(reviewed) { continue }
    for _ in 0..500 { record(edit stored, finding) }
  }

  with_cpu_limit(50us, () => { expect stored.review("b", reviewed) is :supported(_) })
}

// Rows of probes that each lead away from the reference, one comparison at a time.
fn rows_of_probes(row_count: Int, length: Int) -> List<Link> {
  var evidence: List<Link> = [measured(laboratory, "ref", 0, 0.2)]
  for row in 0..row_count {
    evidence.push(measured("ref", "{row}.0", 0, 0.5))
    for at in 1..length {
      evidence.push(measured("{row}.{at - 1}", "{row}.{at}", 0, 0.5))
    }
  }

  evidence
}

test "two long rows that are compared pair by pair don't slow the review of another probe" {
  var evidence = rows_of_probes(2, 1_000)
  for at in 0..1_000 { evidence.push(measured("0.{at}", "1.{at}", 0, 0.5)) }
  evidence.push(measured(laboratory, "other", 0, 0.2))
  with_cpu_limit(2us * evidence.size, () => {
    expect review.assess(evidence, "other", span) is :supported(_)
  })
}
