import server/scenarios { TestClient, kill, start }
import ./cooperative {
  Cooperative, acknowledgment, appoint, body, june_to_august, with_cooperative,
}
import ./plot { with_plot, with_summer }

with scenarios

test "only an agronomist rejects a case, and only once" {
  with_cooperative(coop => {
    (path, why) = (coop.open_case(coop.field_probe("north")), `{"reason":"wrong dates"}`)
    expect coop.tom.post("{path}/reject", why).status() == 403
    expect coop.fay.client.post("{path}/reject", why).status() == 403
    expect coop.ada.post("{path}/reject", why).text_at("status") == "rejected"
    expect coop.ada.post("{path}/reject", why).text_at("error") == "already_decided"
    expect coop.fay.client.get(path).text_at("rejected.reason") == "wrong dates"
  })
}

test "a case needs a registered probe and a forward span, and a reason is at most 4,000 bytes" {
  with_cooperative(coop => {
    north = coop.field_probe("north")
    for (probe, from, through, code) in [
      ("nothing", "2026-06-01", "2026-08-31", "unknown_probe"),
      (north[..], "2026-08-31", "2026-06-01", "backward_span"),
    ] {
      span = body("'from':'{from}','through':'{through}'")
      refused = coop.tom.post("/cases", body("'probe':'{probe}','span':{span}"))
      expect refused.status() == 400 and refused.text_at("error") == code
    }

    path = coop.open_case(north)
    for (size, status) in [(4_001, 400), (4_000, 200)] {
      expect coop.ada.post("{path}/reject", body("'reason':'{"a".repeat(size)}'")).status()
        == status
    }
  })
}

test "an approval corrects just its span, and leaves the raw readings alone" {
  with_cooperative(coop => {
    (north, _) = coop.traced_probe("north")
    for day in ["04", "05", "15", "16"] {
      _ = coop.send_readings(north, [("2026-06-{day}", "06:00:00", "30")])
    }

    raw = coop.ada.get("/probes/{north}/readings?{june_to_august}").body

    path = coop.open_case(north, "2026-06-05", "2026-06-15")
    expect coop.tom.post("{path}/approve", `{"offset":-2}`).status() == 403
    expect coop.approve(path, "-2").text_at("status") == "closed"
    expect coop.approve(path, "-2").text_at("error") == "already_decided"

    advised = coop.fay.client.get("/probes/{north}/advice?{june_to_august}")
    expect [0, 1, 2, 3].map(i => advised.json_at("items.{i}.corrected"))
      == ["30.00", "28.00", "28.00", "30.00"]
    expect coop.ada.get("/probes/{north}/readings?{june_to_august}").body == raw
  })
}

test "an approval needs a chain for the whole span, and the offset that it gives" {
  with_cooperative(coop => {
    (north, _) = coop.traced_probe("north")
    expect coop.approve(coop.open_case(coop.field_probe("south")), "0").text_at("error")
      == "no_chain"
    expect coop.approve(coop.open_case(north, through: "2027-01-01"), "-2").text_at("error")
      == "no_chain"
    expect coop.approve(coop.open_case(north), "-2.01").text_at("error") == "different_offset"
  })
}

test "a certificate and a case may run on into the future" {
  with_cooperative(coop => {
    north = coop.field_probe("north")
    expect coop.calibrate(north, "-2", through: "2027-12-31").status() == 201
    expect coop.approve(coop.open_case(north, through: "2027-12-31"), "-2").status() == 200
    expect coop.approve(coop.open_case(north, through: "2028-01-01"), "-2").text_at("error")
      == "no_chain"
  })
}

test "an agronomist who names the uncertainty is refused if the evidence gives another" {
  with_summer((coop, plot, summer) => {
    _ = coop.compare((plot.reference, "22"), (plot.north, "24"), "2026-06-11", "40")
    path = coop.open_case(plot.north, through: "2026-06-30")
    expect coop.withdraw(summer.comparison).status() == 200

    for wrong in ["0.7", "40.19", "40.21", "0", "200"] {
      refused = coop.ada.post("{path}/approve", body("'offset':-2,'uncertainty':{wrong}"))
      expect refused.status() == 409 and refused.text_at("error") == "different_uncertainty"
    }

    expect coop.ada.get(path).text_at("status") == "open"
    expect coop.ada.post("{path}/approve", `{"offset":-3,"uncertainty":0.7}`).text_at("error")
      == "different_offset"
    expect coop.ada.post("{path}/approve", `{"offset":-2,"uncertainty":40.2}`)
        .json_at("approval.uncertainty")
      == "40.20"
  })
}

test "an approval's other refusals come before the one for its uncertainty" {
  with_summer((coop, plot, summer) => {
    _ = plot.compare("RN", "30", "2026-06-11")
    for (path, code) in [
      (summer.approved, "already_decided"),
      (coop.open_case(plot.north, "2026-05-01", "2026-05-31"), "no_chain"),
      (coop.open_case(plot.north, through: "2026-06-30"), "contradicted"),
    ] {
      expect coop.ada.post("{path}/approve", `{"offset":-2,"uncertainty":9}`).text_at("error")
        == code
    }
  })
}

test "a contradiction that arrives after a case opens blocks it until it's resolved" {
  with_cooperative(coop => {
    (north, reference) = coop.traced_probe("north")
    path = coop.open_case(north)
    expect coop.ada.get(path).text_at("review.verdict") == "supported"

    mistake = coop.compare((north, "25.01"), (reference, "22")).text_at("id")
    expect coop.approve(path, "-2").text_at("error") == "contradicted"
    expect coop.ada.get(path).json_at("review.contradiction").contains(mistake)

    _ = coop.withdraw(mistake)
    expect coop.approve(path, "-2").status() == 200
  })
}

// With an offset of -2, the 2nd and the 3rd fall below Fay's threshold of 20.
const near_threshold: [(Str, Str, Str)] = [
  ("2026-06-01", "06:00:00", "19"),
  ("2026-06-02", "06:00:00", "20"),
  ("2026-06-03", "06:00:00", "21.99"),
  ("2026-06-04", "06:00:00", "22"),
]

test "a case that changes past advice closes only when its farmer acknowledges those days" {
  with_cooperative(coop => {
    (north, _) = coop.traced_probe("north")
    _ = coop.send_readings(north, near_threshold)
    (path, both) = (coop.open_case(north), acknowledgment(["2026-06-03", "2026-06-02"]))
    (fay, gus) = (coop.fay.client, appoint(coop.admin, "gus", "farmer").client)
    expect fay.post("{path}/acknowledge", both).text_at("error") == "not_awaiting_farmer"

    expect coop.approve(path, "-2").text_at("status") == "awaiting_farmer"
    expect fay.get(path).int_at("approval.changed_days.size") == 2
    expect fay.get(path).json_at("approval.changed_days.0")
      == `{"date":"2026-06-02","was":"hold","now":"irrigate"}`

    expect coop.ada.post("{path}/acknowledge", both).status() == 403
    expect gus.post("{path}/acknowledge", both).status() == 404
    for wrong in [
      acknowledgment(["2026-06-02"]),
      acknowledgment(["2026-06-02", "2026-06-04"]),
      acknowledgment(["2026-06-02", "2026-06-03", "2026-06-04"]),
    ] {
      expect fay.post("{path}/acknowledge", wrong).text_at("error") == "different_days"
    }

    closed = fay.post("{path}/acknowledge", both)
    expect closed.text_at("status") == "closed" and closed.text_at("acknowledged.by") == coop.fay.id
    expect fay.post("{path}/acknowledge", both).text_at("error") == "not_awaiting_farmer"
  })
}

test "a case waits while its farmer has no role or another one, and she can close it on return" {
  with_plot((coop, plot) => {
    _ = plot.compare("RN")
    _ = coop.send_readings(plot.north, [("2026-06-02", "06:00", "21")])
    (path, role) = (coop.approved_case(plot.north, "-2"), "/people/{coop.fay.id}/role")
    (fay, days) = (coop.fay.client, acknowledgment(["2026-06-02"]))

    expect coop.admin.delete(role).status() == 204
    without_role = fay.post("{path}/acknowledge", days)
    expect without_role.status() == 403 and without_role.text_at("error") == "no_role"

    expect coop.admin.put(role, `{"role":"technician"}`).status() == 204
    as_technician = fay.post("{path}/acknowledge", days)
    expect as_technician.status() == 403 and as_technician.text_at("error") == "wrong_role"
    expect coop.ada.get(path).text_at("status") == "awaiting_farmer"
    expect coop.advice(plot.north).text_at("items.0.advice") == "irrigate"

    expect coop.admin.put(role, `{"role":"farmer"}`).status() == 204
    twice = acknowledgment(["2026-06-02", "2026-06-02"])
    expect fay.post("{path}/acknowledge", twice).text_at("status") == "closed"
  })
}

test "the later approval wins, and lists what it changes from the earlier one" {
  with_cooperative(coop => {
    (north, reference) = coop.traced_probe("north")
    _ = coop.send_readings(north, near_threshold)
    (approved_last, approved_first) = (coop.open_case(north), coop.open_case(north))
    expect coop.approve(approved_first, "-2").status() == 200

    _ = coop.withdraw(coop.ada.get(approved_first).text_at("chain.1.measurement"))
    expect coop.ada.get(approved_first).text_at("review.verdict") == "no_chain"
    _ = coop.compare((north, "23"), (reference, "22"))
    expect coop.approve(approved_last, "-1").json_at("approval.changed_days")
      == `[{"date":"2026-06-03","was":"irrigate","now":"hold"}]`
    expect coop.advice(north).json_at("items.2.corrected") == "20.99"
  })
}

// The ranges are small, so that spans often overlap, and values often land on Fay's threshold.
type DayOfMonth = Int where 1 <= it <= 4
type Value = Int where 18 <= it <= 22
type Offset = Int where -2 <= it <= 2
type Values = List<(DayOfMonth, Value)> where it.size <= 4

// Each picks one of the approvals that haven't been revoked yet.
type Picks = List<u8> where it.size <= 2

data Round {
  readings: Values,
  ends: [DayOfMonth; 2],
  offset: Offset,
  revokes: Picks,
  restarts: Bool,
}

type Rounds = List<Round> where it.size <= 5

// `source` is the path of the case that gave the day its offset.
data ModelDay { date: Text, values: List<Int> = [], offset: Int = 0, source: Text? = none }

fn ModelDay.advice(self) -> Text? {
  if @values.is_empty() { return none }
  if @values.any(value => value + @offset < 20) { "irrigate" } else { "hold" }
}

// Approves a case on a certificate of its own, and withdraws that to make way for the next one.
fn correct(coop: Cooperative, probe: Str, from: Str, through: Str, offset: Offset) -> Text {
  certificate = coop.calibrate(probe, "{offset}").text_at("id")
  path = coop.approved_case(probe, "{offset}", from, through)
  expect coop.withdraw(certificate).status() == 200
  path
}

// Checks what Fay is shown of a case that took the calendar from `before` to `after`.
fn expect_shown(fay: TestClient, path: Str, decision: Str, before: [ModelDay], after: [ModelDay]) {
  var changes = List<Text>()
  for at, day in after {
    if (before[at].advice(), day.advice()) is (some(was), some(now)) and was != now {
      changes.push(body("'date':'{day.date}','was':'{was}','now':'{now}'"))
    }
  }

  shown = fay.get(path)
  expect shown.json_at("{decision}.changed_days") == "[{changes.join(",")}]"
  expect shown.text_at("status") == if changes.is_empty() { "closed" } else { "awaiting_farmer" }

  advised = fay.get("/probes/{shown.text_at("probe")}/advice?{june_to_august}")
  read_days = after.filter(day => not day.values.is_empty())
  expect advised.int_at("items.size") == read_days.size
  for at, day in read_days {
    expect advised.text_at("items.{at}.advice") == day.advice()
    expect advised.json_at("items.{at}.offset") == "{day.offset}.00"
  }
}

// The days that have their offset from this case, as spans in JSON.
fn spans_from(path: Str, calendar: [ModelDay]) -> Text {
  runs = calendar.chunks_by(day => day.source == path).filter(run => run[0].source == path)
  spans = runs.map(run => body("'from':'{run[0].date}','through':'{run[run.size - 1].date}'"))
  "[{spans.join(",")}]"
}

// Checks that the certificate of each case in `approved` lists just the days that it corrects.
fn expect_resting(ada: TestClient, approved: [Text], calendar: [ModelDay]) {
  for path in approved {
    spans = spans_from(path, calendar)
    listed = ada.get("/measurements/{ada.get(path).text_at("chain.0.measurement")}/cases")
    expect listed.int_at("items.size") == if spans == "[]" { 0 } else { 1 }
    if spans != "[]" { expect listed.json_at("items.0.applies") == spans }
  }
}

test "the advice and the days that Fay is shown agree with a plain calendar" (rounds: Rounds) {
  with_cooperative(coop => {
    (north, fay) = (coop.field_probe("north"), coop.fay.client)
    var model = List.filled_by(4, at => ModelDay { date: "2026-06-0{at + 1}" })
    var approved = List<Text>(), standing = List<Text>()
    for round in rounds {
      for (number, value) in round.readings {
        edit day = model[number - 1]
        at = "06:{day.values.size.zero_pad(2)}:00"
        expect coop.send_readings(north, [(day.date, at, "{value}")]).status() == 200
        day.values.push(value)
      }

      (first, last) = (min(round.ends[0], round.ends[1]) - 1, max(round.ends[0], round.ends[1]) - 1)
      path = correct(coop, north, model[first].date, model[last].date, round.offset)
      approved.push(path)
      standing.push(path)
      if round.restarts {
        kill()
        start([])
      }

      before_approval = copy model
      for edit day in model[first..=last] {
        day.offset = round.offset
        day.source = path
      }

      expect_shown(fay, path, "approval", before_approval, model)

      for pick in round.revokes {
        if standing.is_empty() { break }
        revoked = standing.remove(Int(pick) % standing.size)
        reply = coop.revoke(revoked)
        expect reply.json_at("cleared") == spans_from(revoked, model)

        before_revocation = copy model
        for edit day in model {
          if day.source != revoked { continue }
          day.offset = 0
          day.source = none
        }

        expect_shown(fay, "/cases/{reply.text_at("id")}", "revocation", before_revocation, model)
      }

      expect_resting(coop.ada, approved, model)
    }
  })
}
