// These tests break each rule in `State.rules` on purpose. The routes never do, so nothing else
// would notice if a rule were weakened or removed.
import ./advice { ChangedDay }
import ./case { Approval, Revocation, Status }
import ./chains { Proposal }
import ./measures { Difference }
import ./records { Calibration, Comparison, Irrigation, Remark, Side }

fn staffed() -> State {
  var state = State {}
  state.roles.put("tom", :technician)
  state.roles.put("ada", :agronomist)
  state.roles.put("fay", :farmer)
  state
}

// Returns the name of the rule that stops `user_id` from making this edit, if any does.
fn broken_rule(before: State, user_id: Str, make_edit: fn(edit State)) -> Text? {
  var after = copy before, tx = saved_state.fake_tx(user_id, Moment.epoch())
  make_edit(edit after)
  saved_state.run_rules(before, after, edit tx)
  tx.broken_rule.map(broken => "{broken.text()}")
}

test "nobody promotes themselves" {
  expect broken_rule(staffed(), "tom", state => state.roles.put("tom", :agronomist))
    == "only the administrator changes roles"
}

test "a raw reading is never altered or removed" {
  key: ReadingKey =
    ("north", Date { year: 2027, month: 2, day: 1 }, TimeOfDay.from_ms_since_midnight(0))
  var before = staffed()
  expect broken_rule(before, "tom", state => state.readings.put(key, 20)) is none

  before.readings.put(key, 20)
  rule = "a raw reading is never altered"
  expect broken_rule(before, "tom", state => state.readings.put(key, 21)) == rule
  expect broken_rule(before, "tom", state => state.readings.remove(key)) == rule
}

test "a probe is never altered" {
  var before = staffed()
  before.probes.put("north", Probe { name: "north", irrigation: none })
  expect broken_rule(before, "tom", state => state.probes.remove("north"))
    == "a probe is never altered"
}

const year = Span {
  from: Date { year: 2027, month: 1, day: 1 },
  through: Date { year: 2027, month: 12, day: 31 },
}

fn signed(by: Str) -> Signature { Signature { by, at: Moment.epoch() } }

fn certified(offset: Difference, withdrawn_by: Str? = none) -> Measurement {
  calibration = Calibration {
    probe: "north",
    certificate: "L-1",
    valid: year,
    offset,
    uncertainty: 0.2,
  }

  Measurement {
    finding: :calibration(calibration),
    recorded: signed("tom"),
    withdrawn: withdrawn_by.map(by => Remark { reason: "typo", signed: signed(by) }),
  }
}

test "a measurement can only be withdrawn, once, by an agronomist" {
  rule = "a measurement can only be withdrawn, by an agronomist"
  var before = staffed()
  before.measurements.put("m", certified(1))
  expect broken_rule(before, "ada", state => state.measurements.put("m", certified(1, "ada")))
    is none
  expect broken_rule(before, "tom", state => state.measurements.put("m", certified(1, "tom")))
    == rule
  expect broken_rule(before, "ada", state => state.measurements.put("m", certified(2, "ada")))
    == rule
  expect broken_rule(before, "ada", state => state.measurements.remove("m")) == rule

  before.measurements.put("m", certified(1, "ada"))
  expect broken_rule(before, "ada", state => state.measurements.put("m", certified(1))) == rule
}

fn compared(first: Str, second: Str) -> Measurement {
  comparison = Comparison {
    date: year.from,
    first: Side { probe: first, reading: 20 },
    second: Side { probe: second, reading: 20 },
    uncertainty: 0.5,
  }

  Measurement { finding: :comparison(comparison), recorded: signed("tom") }
}

test "a measurement names registered probes, and the laboratory is never one" {
  rule = "a measurement names registered probes"
  var before = staffed()
  expect broken_rule(before, "tom", state => state.measurements.put("m", certified(1))) == rule

  spare = Probe { name: "spare", irrigation: none }
  for id in ["north", "south"] { before.probes.put(id, spare) }
  for good in [certified(1), compared("north", "south")] {
    expect broken_rule(before, "tom", state => state.measurements.put("m", good)) is none
  }

  for bad in [compared(links.laboratory, "north"), compared("north", links.laboratory)] {
    expect broken_rule(before, "tom", state => state.measurements.put("m", bad)) == rule
  }

  expect broken_rule(before, "tom", state => state.probes.put(links.laboratory, spare))
    == "no probe has the laboratory's id"
}

fn with_case(status: Status) -> State {
  var state = staffed()
  state.probes.put("north", Probe {
    name: "north",
    irrigation: Irrigation { farmer: "fay", threshold: 20 },
  })

  state.measurements.put("m", certified(1))
  set_status(edit state, status)
  state
}

fn set_status(edit state: State, status: Status) {
  state.cases.put("c", Case { probe: "north", span: year, opened: signed("tom"), status })
}

fn rule_against(before: State, user_id: Str, status: Status) -> Text? {
  broken_rule(before, user_id, state => set_status(edit state, status))
}

test "only an agronomist decides a case, and nobody undoes that" {
  rejected = Status.rejected(Remark { reason: "no", signed: signed("ada") })
  expect rule_against(with_case(:open), "ada", rejected) is none
  expect rule_against(with_case(:open), "tom", rejected) == "only an agronomist decides a case"

  rule = "a case only moves forward"
  expect rule_against(with_case(rejected), "ada", :open) == rule
  expect broken_rule(with_case(:open), "ada", state => state.cases.remove("c")) == rule
}

fn approval_of(link: Link) -> Approval {
  Approval {
    proposal: Proposal { offset: link.difference, uncertainty: link.uncertainty, chain: [link] },
    changed_days: [ChangedDay { date: year.from, was: :irrigate, now: :hold }],
    signed: signed("ada"),
    sequence: "1",
  }
}

const sound = approval_of(Link.of("m", certified(1).finding))

test "a decision can't be made in someone else's name" {
  forged = Approval { ..sound, changed_days: [], signed: signed("tom") }
  remark = Remark { reason: "no", signed: signed("tom") }
  for status in [Status.rejected(remark), :awaiting_farmer(forged), :closed(forged, none)] {
    expect rule_against(with_case(:open), "ada", status) == "a decision names who made it"
  }
}

test "only the farmer's own acknowledgment closes a case that changed advice" {
  rule = "changed advice is acknowledged by its farmer"
  waiting = with_case(:awaiting_farmer(sound))
  expect rule_against(waiting, "fay", :closed(sound, signed("fay"))) is none
  expect rule_against(waiting, "ada", :closed(sound, signed("ada"))) == rule
  expect rule_against(waiting, "ada", :closed(sound, signed("fay"))) == rule
  expect rule_against(with_case(:open), "ada", :closed(sound, none)) == rule

  emptied = Approval { ..sound, changed_days: [] }
  expect rule_against(waiting, "ada", :closed(emptied, none)) == "a case only moves forward"
}

test "an approval's chain is made of stored measurements that still stand" {
  rule = "an approval has an unbroken chain"
  var before = with_case(:open)
  expect rule_against(before, "ada", :awaiting_farmer(sound)) is none

  invented = approval_of(Link.of("missing", certified(1).finding))
  misquoted = approval_of(Link.of("m", certified(2).finding))
  miscounted = Approval { ..sound, proposal: Proposal { ..sound.proposal, offset: 2 } }
  for bad in [invented, misquoted, miscounted] {
    expect rule_against(before, "ada", :awaiting_farmer(bad)) == rule
  }

  before.measurements.put("m", certified(1, withdrawn_by: "ada"))
  expect rule_against(before, "ada", :awaiting_farmer(sound)) == rule
}

test "a new approval sorts after its probe's earlier ones" {
  var before = with_case(:open)
  earlier = Approval { ..sound, sequence: "5" }
  before.cases.put("earlier", Case {
    probe: "north",
    span: year,
    opened: signed("tom"),
    status: :awaiting_farmer(earlier),
  })

  expect rule_against(before, "ada", :awaiting_farmer(Approval { ..sound, sequence: "6" })) is none
  expect rule_against(before, "ada", :awaiting_farmer(Approval {
    ..sound,
    sequence: each("4", "5"),
  })) == "a new approval is its probe's latest"
}

test "a case can't start out approved, or change its probe, its span or its offset later" {
  rule = "a case only moves forward"
  var waiting = with_case(:awaiting_farmer(sound))
  closed = Case {
    probe: "north",
    span: year,
    opened: signed("tom"),
    status: :closed(sound, signed("fay")),
  }

  doubled = Approval { ..sound, proposal: Proposal { ..sound.proposal, offset: 2 } }
  waiting.probes.put("south", waiting.probe_of(closed))
  for bad in [
    Case { ..closed, probe: "south" },
    Case { ..closed, span: Span { from: year.from, through: year.from } },
    Case { ..closed, opened: signed("ada") },
    Case { ..closed, status: :closed(doubled, signed("fay")) },
  ] {
    expect broken_rule(waiting, "fay", state => state.cases.put("c", bad)) == rule
  }

  expect broken_rule(waiting, "fay", state => state.cases.put("new", closed)) == rule
  expect rule_against(with_case(closed.status), "fay", :closed(doubled, signed("fay"))) == rule
}

const taken_back = Revocation {
  revokes: "c",
  reason: "typo",
  changed_days: [ChangedDay { date: year.from, was: :hold, now: :irrigate }],
  signed: signed("ada"),
}

fn revocation_case(revocation: Revocation = taken_back, acknowledged: Signature? = none) -> Case {
  Case {
    probe: "north",
    span: year,
    opened: revocation.signed,
    status: :revocation(revocation, acknowledged),
  }
}

fn mark(edit state: State, revoked_by: Text?) {
  _ = state.cases.update("c", row => { row.revoked_by = revoked_by })
}

fn revoke(edit state: State, added: Case = revocation_case(), id: Str = "r") {
  state.cases.put(id, added)
  mark(edit state, id)
}

const settled = Status.closed(sound, signed("fay"))

fn with_revocation() -> State {
  var state = with_case(settled)
  revoke(edit state)
  state
}

test "only an agronomist revokes, in their own name" {
  rule = "only an agronomist revokes, in their own name"
  before = with_case(each(settled, :awaiting_farmer(sound)))
  expect broken_rule(before, "ada", state => revoke(edit state)) is none

  toms = revocation_case(Revocation { ..taken_back, signed: signed("tom") })
  expect broken_rule(before, each("tom", "ada"), state => revoke(edit state, toms)) == rule
}

test "a revocation and its approval name each other, and have the same probe and span" {
  rule = "a revocation and its approval name each other"
  var before = with_case(settled)
  before.probes.put("south", Probe { name: "south", irrigation: none })
  expect broken_rule(before, "ada", state => mark(edit state, "r")) == rule
  expect broken_rule(before, "ada", state => state.cases.put("r", revocation_case())) == rule
  for bad in [
    revocation_case(Revocation { ..taken_back, revokes: "another" }),
    Case { ..revocation_case(), probe: "south" },
    Case { ..revocation_case(), span: Span { from: year.from, through: year.from } },
    Case { ..revocation_case(), status: :open },
  ] {
    expect broken_rule(before, "ada", state => revoke(edit state, bad)) == rule
  }
}

test "only an approval is revoked, once and for good, and it stays as it was" {
  rule = "a case only moves forward"
  rejected = Status.rejected(Remark { reason: "no", signed: signed("ada") })
  for status in [Status.open, rejected, revocation_case().status] {
    expect broken_rule(with_case(status), "ada", state => revoke(edit state)) == rule
  }

  expect rule_against(with_case(:open), "ada", revocation_case().status) == rule
  expect broken_rule(with_revocation(), "ada", state => mark(edit state, none)) == rule
  expect broken_rule(with_revocation(), "ada", state => revoke(edit state, id: "again")) == rule
  expect broken_rule(with_case(settled), "ada", state => {
    set_status(edit state, :closed(Approval { ..sound, signed: signed("tom") }, signed("fay")))
    revoke(edit state)
  }) == rule
}

fn rule_against_saving(user_id: Str, revocation: Case) -> Text? {
  broken_rule(with_revocation(), user_id, state => state.cases.put("r", revocation))
}

test "only the farmer's own acknowledgment closes a revocation that changed advice" {
  rule = "changed advice is acknowledged by its farmer"
  by_fay = revocation_case(acknowledged: signed("fay"))
  expect rule_against_saving("fay", by_fay) is none
  expect rule_against_saving("ada", by_fay) == rule
  expect rule_against_saving(each("ada", "fay"), revocation_case(acknowledged: signed("ada")))
    == rule

  emptied = revocation_case(Revocation { ..taken_back, changed_days: [] })
  expect rule_against_saving("ada", emptied) == "a case only moves forward"
  expect broken_rule(with_case(settled), "ada", state => revoke(edit state, by_fay))
    == "a case only moves forward"
}
