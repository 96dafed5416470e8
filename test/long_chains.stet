// Gives one probe more approved chains than would fit in a request's memory. Its advice can still
// be read, and its offset revoked and replaced.
import json { Json }
import time { Date }
import ./built { People, Reading, Span, appoint_people, restart, start, stop }

fn day(month: Int, number: Int) -> Date { Date.of(2026, month, number) else panic("no such day") }

const year = Span { from: day(1, 1), through: day(12, 31) }
const summer = Span { from: day(6, 1), through: day(8, 31) }

// Approves this many cases for the summer, and returns the id of the last.
fn approve_many(people: People, probe: Str, count: Int) -> Text {
  var id = ""
  for _ in 0..count { id = people.approve(probe, summer, 1).id }
  id
}

data Advised { date: Date, advice: Text }
data Advice is Json { items: List<Advised> }

fn check_advice(people: People, probe: Str, watered: [Date]) {
  path: Url = "/probes/{probe}/advice?from={year.from}&through={year.through}"
  days = people.farmer.client.get_json<Advice>(path).items
  if days.size != 365 { panic("the advice isn't for the whole year") }
  if days.filter(it => it.advice == "irrigate").map(it => it.date) != watered {
    panic("the advice is wrong")
  }
}

data ChangedDay { date: Date, was: Text, now: Text }
data Revocation { changed_days: List<ChangedDay> }
data Revoked is Json { revocation: Revocation, cleared: List<Span> }

fn check_revoking(people: People, probe: Str, id: Str) {
  check_advice(people, probe, [])
  revoked = people.agronomist.client.post_json<Revoked>("/cases/{id}/revoke", `{"reason":"typo"}`)
  if revoked.revocation.changed_days
      != [ChangedDay { date: day(6, 2), was: "hold", now: "irrigate" }] {
    panic("the revocation lists the wrong days")
  }

  if revoked.cleared != [summer] { panic("the revocation cleared the wrong dates") }
  check_advice(people, probe, [day(6, 2)])
}

fn main() {
  var server = start()
  people = appoint_people()

  reference = people.add_probe()
  people.calibrate(reference, year, 1, uncertainty: 0.2)
  probe = people.add_chain(reference, 4_990, day(6, 10), uncertainty: 0.5)
  people.send_readings(probe, [Reading { date: day(6, 2), time: "06:00", value: 19.5 }])
  last = approve_many(people, probe, 300)
  dates = year.from.through(year.through)
  people.send_readings(probe, dates.map(date => Reading { date, time: "07:00", value: 25 }))
  check_revoking(people, probe, last)
  _ = people.approve(probe, summer, 1)

  // Each of these replaces the one before, on a chain of one link.
  people.calibrate(probe, year, 1, uncertainty: 0.01)
  latest = approve_many(people, probe, 1_000)
  server = restart(server)
  check_revoking(people, probe, latest)
  stop(server)
}
