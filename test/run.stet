// Takes one large case through the built server: a chain of 1,000 probes, and ten years of days
// whose advice changes, and changes back when it's revoked. The farmer reads the whole chain as its
// basis. Then it asks for the suspects of an ordinary season, and of one that's too much work.
// Tests of behavior, races and failures go in src/.
import json { Json }
import random
import time { Date }
import web
import ./built { Case, People, Reading, Span, appoint_people, restart, start, stop }

const probe_count = 1_000

const decade = Span {
  from: Date { year: 2010, month: 1, day: 1 },
  through: Date { year: 2019, month: 12, day: 31 },
}

data Entry { kind: Text }
data Explained is Json { basis: List<Entry> }

fn check_basis(people: People, case_id: Str) {
  kinds =
    people.farmer.client.get_json<Explained>("/cases/{case_id}").basis.map(entry => entry.kind)
  expected =
    List<Text>.filled_by(probe_count, at => if at == 0 { "calibration" } else { "comparison" })
  if kinds != expected { panic("the basis isn't the whole chain") }
}

data Suspect { id: Text, certain: Bool }
data Group { fewest: Int?, suspects: List<Suspect> }
data Groups is Json { items: List<Group> }

fn suspects_on(date: Date) -> Url { "/suspects?from={date}&through={date}" }

// 500 comparisons of random pairs, of which the first three are mistyped.
fn check_ordinary_season(people: People, probes: [Text]) {
  date = Date { year: 2020, month: 6, day: 10 }
  var rng = random.new(1)
  ids = List.filled_by(500, number => {
    first = rng.below(probes.size)
    second = (first + 1 + rng.below(probes.size - 1)) % probes.size
    people.compare(date, probes[first], probes[second], if number < 3 { 9 } else { 0 })
  })

  found = people.technician.client.get_json<Groups>(suspects_on(date))
  [group] = found.items else panic("the mistakes aren't in one group")
  are_named = ids[..3].all(id => group.suspects.any(suspect => suspect.id == id))
  if group.fewest != 3 or not are_named { panic("the three mistakes weren't found") }
}

// Three long rows lead from one probe to another, and each disagrees with the direct comparisons.
// Any one link from each row is a remedy, which makes 27 million.
fn check_too_much_work(people: People) {
  date = Date { year: 2021, month: 6, day: 10 }
  (near, far) = (people.add_probe(), people.add_probe())
  for _ in 0..2 { _ = people.compare(date, near, far, 0) }
  for gap in [20, 40, 60] {
    _ = people.compare(date, people.add_chain(near, 300, date), far, gap)
  }

  reply = people.technician.client.send(suspects_on(date), web.Request { timeout: 60s })
  :response(refusal) = reply else panic("the search got no reply")
  if refusal.status != 422 { panic("the search wasn't refused as too much work") }
}

fn main() {
  var server = start()
  people = appoint_people()

  // Every probe reads 2 too high.
  reference = people.add_probe()
  people.calibrate(reference, decade, -2, uncertainty: 0.01)
  probe = people.add_chain(reference, probe_count, decade.from)
  days = decade.from.through(decade.through)
  for dates in days.chunks(1_000) {
    people.send_readings(probe, dates.map(date => Reading { date, time: "06:00", value: 21 }))
  }

  Case { id, status } = people.approve(probe, decade, -2)
  if status != "awaiting_farmer" { panic("the case didn't wait for the farmer") }

  // The approval and its days are really on the disk.
  server = restart(server)
  check_basis(people, id)
  acknowledgment = json.object().put("days", days).finish()
  closed = people.farmer.client.post_json<Case>("/cases/{id}/acknowledge", acknowledgment)
  if closed.status != "closed" { panic("the case didn't close") }

  revoked =
    people.agronomist.client.post_json<Case>("/cases/{id}/revoke", `{"reason":"wrong certificate"}`)
  if revoked.status != "awaiting_farmer" { panic("the revocation didn't wait for the farmer") }

  server = restart(server)
  settled = people.farmer.client.post_json<Case>("/cases/{revoked.id}/acknowledge", acknowledgment)
  if settled.status != "closed" { panic("the revocation didn't close") }

  check_too_much_work(people)
  check_ordinary_season(people, List.filled_by(200, _ => people.add_probe()))
  stop(server)
}
