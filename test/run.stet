// Takes one large case through the built server: a chain of 1,000 probes, and ten years of days
// whose advice changes, and changes back when it's revoked. The farmer reads the whole chain as its
// basis. Then it asks for the suspects of an ordinary season, and of one that's too much work.
// Tests of behavior, races and failures go in src/.
import exec
import json { Json }
import random
import time { Date }
import web
import ./built { Case, Person, Reading, Recorded, Saved, add_probe, appoint, enter, start }

const probe_count = 1_000
const first_day = Date { year: 2010, month: 1, day: 1 }
const last_day = Date { year: 2019, month: 12, day: 31 }

fn span() -> json.Writer {
  json.object().put("from", first_day).put("through", last_day)
}

// Records that the second probe reads `gap` above the first, and returns the id.
fn compare(technician: Person, date: Date, first: Str, second: Str, gap: Int) -> Text {
  comparison = json.object()
    .put("date", date)
    .put("uncertainty", 0.01)
    .object("first", json.object().put("probe", first).put("reading", 25))
    .object("second", json.object().put("probe", second).put("reading", 25 + gap))
  technician.client.post_json<Saved>("/comparisons", comparison.finish()).id
}

// Every probe reads 2 too high. Returns the one that's farthest from the reference.
fn add_chain(technician: Person, farmer: Person) -> Text {
  var last = add_probe(technician, farmer)
  calibration = json.object()
    .put("probe", last)
    .put("certificate", "L-1")
    .object("valid", span())
    .put("offset", -2)
    .put("uncertainty", 0.01)
  _ = technician.client.post_json<Saved>("/calibrations", calibration.finish())

  for _ in 1..probe_count {
    next = add_probe(technician, farmer)
    _ = compare(technician, first_day, last, next, 0)
    last = next
  }

  last
}

data Entry { kind: Text }
data Explained is Json { basis: List<Entry> }

fn check_basis(farmer: Person, case_id: Str) {
  kinds = farmer.client.get_json<Explained>("/cases/{case_id}").basis.map(entry => entry.kind)
  expected =
    List<Text>.filled_by(probe_count, at => if at == 0 { "calibration" } else { "comparison" })
  if kinds != expected { panic("the basis isn't the whole chain") }
}

data Suspect { id: Text, certain: Bool }
data Group { fewest: Int?, suspects: List<Suspect> }
data Groups is Json { items: List<Group> }

fn suspects_on(date: Date) -> Url { "/suspects?from={date}&through={date}" }

// 500 comparisons of random pairs, of which the first three are mistyped.
fn check_ordinary_season(technician: Person, probes: [Text]) {
  date = Date { year: 2020, month: 6, day: 10 }
  var rng = random.new(1)
  ids = List.filled_by(500, number => {
    first = rng.below(probes.size)
    second = (first + 1 + rng.below(probes.size - 1)) % probes.size
    compare(technician, date, probes[first], probes[second], if number < 3 { 9 } else { 0 })
  })

  found = technician.client.get_json<Groups>(suspects_on(date))
  [group] = found.items else panic("the mistakes aren't in one group")
  are_named = ids[..3].all(id => group.suspects.any(suspect => suspect.id == id))
  if group.fewest != 3 or not are_named { panic("the three mistakes weren't found") }
}

// Three long rows lead from one probe to another, and each disagrees with the direct comparisons.
// Any one link from each row is a remedy, which makes 27 million.
fn check_too_much_work(technician: Person, farmer: Person) {
  date = Date { year: 2021, month: 6, day: 10 }
  (near, far) = (add_probe(technician, farmer), add_probe(technician, farmer))
  for _ in 0..2 { _ = compare(technician, date, near, far, 0) }
  for gap in [20, 40, 60] {
    var last = near
    for _ in 1..300 {
      next = add_probe(technician, farmer)
      _ = compare(technician, date, last, next, 0)
      last = next
    }

    _ = compare(technician, date, last, far, gap)
  }

  reply = technician.client.send(suspects_on(date), web.Request { timeout: 60s })
  :response(refusal) = reply else panic("the search got no reply")
  if refusal.status != 422 { panic("the search wasn't refused as too much work") }
}

fn main() {
  var server = start()
  admin = enter("login", "admin")
  technician = appoint(admin, "technician")
  agronomist = appoint(admin, "agronomist")
  farmer = appoint(admin, "farmer")

  probe = add_chain(technician, farmer)
  days = first_day.through(last_day)
  for dates in days.chunks(1_000) {
    batch =
      json.object().put("readings", dates.map(date => Reading { date, time: "06:00", value: 21 }))
    _ = technician.client.post_json<Recorded>("/probes/{probe}/readings", batch.finish())
  }

  opening = json.object().put("probe", probe).object("span", span()).finish()
  id = technician.client.post_json<Saved>("/cases", opening).id
  approved = agronomist.client.post_json<Case>("/cases/{id}/approve", `{"offset":-2}`)
  if approved.status != "awaiting_farmer" { panic("the case didn't wait for the farmer") }

  // The approval and its days are really on the disk.
  _ = exec.stop(server, :kill, 0s)
  server = start()
  check_basis(farmer, id)
  acknowledgment = json.object().put("days", days).finish()
  closed = farmer.client.post_json<Case>("/cases/{id}/acknowledge", acknowledgment)
  if closed.status != "closed" { panic("the case didn't close") }

  revoked =
    agronomist.client.post_json<Case>("/cases/{id}/revoke", `{"reason":"wrong certificate"}`)
  if revoked.status != "awaiting_farmer" { panic("the revocation didn't wait for the farmer") }

  _ = exec.stop(server, :kill, 0s)
  server = start()
  settled = farmer.client.post_json<Case>("/cases/{revoked.id}/acknowledge", acknowledgment)
  if settled.status != "closed" { panic("the revocation didn't close") }

  check_too_much_work(technician, farmer)
  check_ordinary_season(technician, List.filled_by(200, _ => add_probe(technician, farmer)))
  if exec.stop(server, :term, 10s) is not :exited(0) { panic("the server didn't stop cleanly") }
}
