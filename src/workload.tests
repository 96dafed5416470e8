// An approval that needs over about a second is refused, so a review mustn't do needless work. In a
// test, CPU time is counted in calls and loop passes, so these don't depend on the machine.
import random
import tasks
import time { Date, TimeOfDay }
import ./advice { ChangedDay }
import ./case { Approval, Case }
import ./chains { Proposal }
import ./links { Link, laboratory }
import ./measures { Percent, Span }
import ./groups
import ./records {
  Calibration, Comparison, Finding, Irrigation, Measurement, Probe, Side, Signature,
}
import ./remedies
import ./review
import ./samples { between, day, days, measured, span }
import ./state { State }

// The test fails if the work needs more than this.
fn with_cpu_limit(cpu: Duration, work: fn()) {
  tasks.isolated(limits: tasks.Limits { cpu: :total(cpu) }, work)
}

fn record(edit stored: State, finding: Finding) {
  recorded = Signature { by: "tom", at: Moment.epoch() }
  stored.measurements.insert("{stored.measurements.size()}", Measurement { finding, recorded })
}

fn calibration(valid: Span) -> Finding {
  :calibration(Calibration { probe: "a", certificate: "L-1", valid, offset: 0, uncertainty: 0.2 })
}

fn comparison(date: Date) -> Finding {
  (first, second) = (Side { probe: "a", reading: 20 }, Side { probe: "b", reading: 20 })
  :comparison(Comparison { date, first, second, uncertainty: 0.5 })
}

test "later comparisons don't slow the review of an earlier span" {
  var stored = State {}
  record(edit stored, calibration(days(1, 31)))
  for _ in 0..2_000 { record(edit stored, comparison(day(21))) }
  with_cpu_limit(100us, () => { expect stored.review("a", span) is :supported(_) })
}

type DayOfMonth = Int where 1 <= it <= 31
type Stray = compared(DayOfMonth) | expired(DayOfMonth)
type Strays = List<Stray> where 1 <= it.size <= 3

test "a review's work doesn't grow with comparisons outside its span, or with expired calibrations" (
  ends: [DayOfMonth; 2],
  strays: Strays,
) {
  reviewed = between(ends)
  var stored = State {}
  record(edit stored, calibration(days(1, 31)))
  record(edit stored, comparison(day(ends[0])))
  for stray in strays {
    finding = match stray {
      :compared(number) => comparison(day(number))
      :expired(number) => calibration(days(1, number))
    }

    if finding.dates().overlaps(reviewed) { continue }
    for _ in 0..500 { record(edit stored, finding) }
  }

  with_cpu_limit(50us, () => { expect stored.review("b", reviewed) is :supported(_) })
}

// Rows of probes that each lead away from the reference, one comparison at a time.
fn rows_of_probes(row_count: Int, length: Int) -> List<Link> {
  var evidence: List<Link> = [measured(laboratory, "ref", 0, 0.2)]
  for row in 0..row_count {
    evidence.push(measured("ref", "{row}.0", 0, 0.5))
    for at in 1..length {
      evidence.push(measured("{row}.{at - 1}", "{row}.{at}", 0, 0.5))
    }
  }

  evidence
}

test "two long rows that are compared pair by pair don't slow the review of another probe" {
  var evidence = rows_of_probes(2, 1_000)
  for at in 0..1_000 { evidence.push(measured("0.{at}", "1.{at}", 0, 0.5)) }
  evidence.push(measured(laboratory, "other", 0, 0.2))
  with_cpu_limit(2us * evidence.size, () => {
    expect review.assess(evidence, "other", span) is :supported(_)
  })
}

const row_length = 1_000

type RowCount = Int where 1 <= it <= 3
type Place = Int where 0 <= it < row_length

// Compares each probe of the first row with the one that's `shift` places on, in any row.
data Sweep { other_row: RowCount, shift: Place }
type Sweeps = List<Sweep> where it.size <= 3

test "a review's work is in proportion to its evidence, however long the loops are" (
  row_count: RowCount,
  sweeps: Sweeps,
  mistake: Place?,
  newcomer: Place?,
  seed: u64,
) {
  var evidence = rows_of_probes(row_count, row_length)
  for sweep in sweeps {
    for at in 0..row_length {
      other = "{sweep.other_row % row_count}.{(at + sweep.shift) % row_length}"
      if other != "0.{at}" { evidence.push(measured("0.{at}", other, 0, 0.5)) }
    }
  }

  if mistake is some(at) { evidence.push(measured("ref", "0.{at}", 100, 0.5)) }
  var rng = random.new(seed)
  rng.shuffle(edit evidence)

  // The probe that comes last decides where a search begins.
  neighbor: Text = newcomer.map(at => "0.{at}") else "ref"
  evidence.push(measured(neighbor, "newcomer", 0, 0.5))

  with_cpu_limit(10us * evidence.size, () => {
    is_supported = review.assess(evidence, "0.{row_length - 1}", span) is :supported(_)
    expect is_supported == review.contradictions(evidence).is_empty()
  })
}

// In hundredths. A small slip shows on few loops, so it has many remedies, and a large one on all.
type SmallSlip = Int where 100 <= it <= 400
type LargeSlip = Int where -5_000 <= it <= 5_000
type Slip = small(SmallSlip) | large(LargeSlip)

test "an ordinary season's suspects take a small part of the time that they're allowed" (
  slips: [Slip; 3],
  is_noisy: Bool,
  seed: u64,
) {
  var rng = random.new(seed), evidence = List<Link>()
  for number in 0..500 {
    first = rng.below(200)
    second = (first + 1 + rng.below(199)) % 200
    miss: Int = match slips.get(number) {
      some(:small(slip)) => slip
      some(:large(slip)) => slip
      none => if is_noisy { rng.below(101) - 50 } else { 0 }
    }

    link = measured("{first}", "{second}", Percent.units(miss), 0.5)
    evidence.push(Link { ..link, measurement: "{number}" })
  }

  rng.shuffle(edit evidence)
  with_cpu_limit(100ms, () => {
    for group in groups.split(evidence) { expect remedies.diagnose(group).fewest is not none }
  })
}

test "an approval that has been replaced isn't compared with all the later ones" {
  var stored = State {}
  first = add_approved(edit stored, span, chain_size: 1)
  for _ in 1..2_000 { _ = add_approved(edit stored, span, chain_size: 1) }
  with_cpu_limit(50us, () => { expect stored.dates_corrected_by(first) == [] })
}

// An approval that has a long chain, and perhaps a long list of changed days too.
data Bulky { ends: [DayOfMonth; 2], lists_days: Bool, is_revoked: Bool }
type History = List<Bulky> where it.size <= 4

const bulk = 2_000

// The limits are less than it takes to copy or to go through just one of those.
test "a probe's advice, approvals and revocations take no more work for its other cases' size" (
  earlier: History,
  ends: [DayOfMonth; 2],
  later: History,
) {
  var stored = State {}
  irrigation = Irrigation { farmer: "fay", threshold: 20 }
  stored.probes.insert("a", Probe { name: "a", irrigation })
  for number in ends {
    stored.readings.put(("a", day(number), TimeOfDay.from_ms_since_midnight(0)), 19.5)
  }

  for other in earlier { add_bulky(edit stored, other) }
  own = add_approved(edit stored, between(ends), chain_size: 1)
  for other in later { add_bulky(edit stored, other) }

  tasks.isolated(limits: tasks.Limits { cpu: :total(50us), memory: 8 * bulk }, () => {
    expect stored.days("a", days(1, 31)).size == Set.of(ends).size
    expect stored.days_changed_by(own, 1).size <= 2
    expect stored.taken_back_by_revoking(own).changed_days.size <= 2
    expect stored.dates_corrected_by(own).size <= later.size + 1
  })
}

fn add_bulky(edit stored: State, other: Bulky) {
  day_count = if other.lists_days { bulk } else { 0 }
  revoked_by: Text? = if other.is_revoked { "its revocation" } else { none }
  _ = add_approved(edit stored, between(other.ends), bulk, day_count, revoked_by)
}

// Saves a case as the latest approval of probe "a".
fn add_approved(
  edit stored: State,
  dates: Span,
  chain_size: Size,
  day_count: Size = 0,
  revoked_by: Text? = none,
) -> Case {
  (id, signed) = (stored.cases.size().zero_pad(4), Signature { by: "ada", at: Moment.epoch() })
  chain = List.filled(chain_size, measured(laboratory, "a", 0, 0.2))
  var added = Case { probe: "a", span: dates, opened: signed, revoked_by }
  added.approve(Approval {
    proposal: Proposal { offset: 1, uncertainty: 0.2, chain },
    changed_days: List.filled(day_count, ChangedDay {
      date: dates.from,
      was: :irrigate,
      now: :hold,
    }),
    signed,
    sequence: id,
  })

  stored.cases.insert(id, added)
  added
}
