// Gives one probe more approved chains than would fit in a request's memory. Its advice can still
// be read, and its offset revoked and replaced.
import exec
import json { Json }
import time { Date }
import ./built { Case, Person, Reading, Recorded, Saved, add_probe, appoint, enter, start }

data Span is Json { from: Date, through: Date }

fn day(month: Int, number: Int) -> Date { Date.of(2026, month, number) else panic("no such day") }

const year = Span { from: day(1, 1), through: day(12, 31) }
const summer = Span { from: day(6, 1), through: day(8, 31) }

data People { technician: Person, agronomist: Person, farmer: Person }

fn People.calibrate(self, probe: Str, uncertainty: F64) {
  calibration = json.object()
    .put("probe", probe)
    .put("certificate", "L-1")
    .put("valid", year)
    .put("offset", 1)
    .put("uncertainty", uncertainty)
  _ = @technician.client.post_json<Saved>("/calibrations", calibration.finish())
}

// Returns the probe that's farthest from the reference.
fn People.add_chain(self, length: Int) -> Text {
  var last = add_probe(@technician, @farmer)
  @calibrate(last, 0.2)
  for _ in 1..length {
    next = add_probe(@technician, @farmer)
    comparison = json.object()
      .put("date", day(6, 10))
      .put("uncertainty", 0.5)
      .object("first", json.object().put("probe", last).put("reading", 22))
      .object("second", json.object().put("probe", next).put("reading", 22))
    _ = @technician.client.post_json<Saved>("/comparisons", comparison.finish())
    last = next
  }

  last
}

fn People.send_readings(self, probe: Str, readings: [Reading]) {
  batch = json.object().put("readings", readings).finish()
  _ = @technician.client.post_json<Recorded>("/probes/{probe}/readings", batch)
}

// Opens and approves this many cases for the summer, and returns the id of the last.
fn People.approve(self, probe: Str, count: Int) -> Text {
  opening = json.object().put("probe", probe).put("span", summer).finish()
  var id = ""
  for _ in 0..count {
    id = @technician.client.post_json<Saved>("/cases", opening).id
    _ = @agronomist.client.post_json<Case>("/cases/{id}/approve", `{"offset":1}`)
  }

  id
}

data Advised { date: Date, advice: Text }
data Advice is Json { items: List<Advised> }

fn People.check_advice(self, probe: Str, watered: [Date]) {
  path: Url = "/probes/{probe}/advice?from={year.from}&through={year.through}"
  days = @farmer.client.get_json<Advice>(path).items
  if days.size != 365 { panic("the advice isn't for the whole year") }
  if days.filter(it => it.advice == "irrigate").map(it => it.date) != watered {
    panic("the advice is wrong")
  }
}

data ChangedDay { date: Date, was: Text, now: Text }
data Revocation { changed_days: List<ChangedDay> }
data Revoked is Json { revocation: Revocation, cleared: List<Span> }

fn People.check_revoking(self, probe: Str, id: Str) {
  @check_advice(probe, [])
  revoked = @agronomist.client.post_json<Revoked>("/cases/{id}/revoke", `{"reason":"typo"}`)
  if revoked.revocation.changed_days
      != [ChangedDay { date: day(6, 2), was: "hold", now: "irrigate" }] {
    panic("the revocation lists the wrong days")
  }

  if revoked.cleared != [summer] { panic("the revocation cleared the wrong dates") }
  @check_advice(probe, [day(6, 2)])
}

fn main() {
  var server = start()
  admin = enter("login", "admin")
  people = People {
    technician: appoint(admin, "technician"),
    agronomist: appoint(admin, "agronomist"),
    farmer: appoint(admin, "farmer"),
  }

  probe = people.add_chain(4_990)
  people.send_readings(probe, [Reading { date: day(6, 2), time: "06:00", value: 19.5 }])
  last = people.approve(probe, 300)
  dates = year.from.through(year.through)
  people.send_readings(probe, dates.map(date => Reading { date, time: "07:00", value: 25 }))
  people.check_revoking(probe, last)
  _ = people.approve(probe, 1)

  // Each of these replaces the one before, on a chain of one link.
  people.calibrate(probe, 0.01)
  latest = people.approve(probe, 1_000)
  _ = exec.stop(server, :kill, 0s)
  server = start()
  people.check_revoking(probe, latest)
  if exec.stop(server, :term, 10s) is not :exited(0) { panic("the server didn't stop cleanly") }
}
