// Tests of the whole server: races, crashes, and every route as every kind of caller.
import tasks
import server/access_test { Customer }
import server/request_search
import server/scenarios { power_loss, start }
import ./cooperative {
  Cooperative, Person, acknowledgment, appoint, june_to_august, log_in, logged_in, with_cooperative,
}

with scenarios

// Returns a probe and its open case, whose approval would change the advice for June 2.
fn case_that_changes_advice(coop: Cooperative, name: Str, farmer: Person? = none) -> (Text, Text) {
  (probe, _) = coop.traced_probe(name, farmer)
  _ = coop.send_readings(probe, [("2026-06-02", "06:00:00", "21")])
  (probe, coop.open_case(probe))
}

test "of two decisions at once, only one counts" {
  with_cooperative(coop => {
    (_, path) = case_that_changes_advice(coop, "north")
    statuses = simulate(only: [], () => tasks.map_index(2, i => {
      if i == 0 {
        coop.approve(path, "-2").status()
      } else {
        coop.ada.post("{path}/reject", `{"reason":"no"}`).status()
      }
    }))

    expect statuses.sorted() == [200, 409]
    expect coop.ada.get(path).text_at("status")
      == if statuses[0] == 200 { "awaiting_farmer" } else { "rejected" }
  })
}

test "of two cases that are approved at once, just one changes the day's advice" {
  with_cooperative(coop => {
    (north, first) = case_that_changes_advice(coop, "north")
    paths = [first, coop.open_case(north)]
    stages = simulate(
      only: [],
      () => tasks.map_index(2, i => coop.approve(paths[i], "-2").text_at("status")),
    )
    expect stages.sorted() == ["awaiting_farmer", "closed"]
  })
}

test "an approval that races a contradiction stands only if it was saved first" {
  with_cooperative(coop => {
    (north, reference) = coop.traced_probe("north")
    path = coop.open_case(north)
    replies = simulate(only: [], () => tasks.map_index(2, i => {
      if i == 0 { return coop.approve(path, "-2") }
      expect coop.compare((north, "30"), (reference, "22")).status() == 201
      coop.tom.get(path)
    }))

    // Tom saw the case after his comparison was saved, and from then on it couldn't be approved.
    seen = replies[1].text_at("status")
    expect replies[0].status() == if seen == "open" { 409 } else { 200 }
    expect coop.ada.get(path).text_at("status") == seen
  })
}

test "a withdrawal that's only being tried lets no approval past, and shows in no other reply" {
  with_cooperative(coop => {
    (north, reference) = coop.traced_probe("north")
    mistake = coop.compare((north, "30"), (reference, "22")).text_at("id")
    path = coop.open_case(north)
    answers = simulate(only: [], () => tasks.map_index(4, i => match i {
      0 => coop.tom.get("/probes/{north}/proposal?{june_to_august}&without={mistake}")
        .text_at("verdict")
      1 => coop.tom.get("/suspects?{june_to_august}&without={mistake}").json_at("items")
      2 => coop.ada.get("/suspects?{june_to_august}").json_at("items.0.fewest")
      else => coop.approve(path, "-2").text_at("error")
    }))

    expect answers == ["supported", "[]", "1", "contradicted"]
  })
}

test "of two values sent at once for the same reading, the accepted one is kept" {
  with_cooperative(coop => {
    (north, values) = (coop.field_probe("north"), ["20.00", "21.00"])
    statuses = simulate(only: [], () => tasks.map_index(2, i => {
      coop.send_readings(north, [("2026-06-02", "06:00:00", values[i])]).status()
    }))

    expect statuses.sorted() == [200, 409]
    expect coop.ada.get("/probes/{north}/readings?{june_to_august}").json_at("items.0.value")
      == if statuses[0] == 200 { values[0] } else { values[1] }
  })
}

test "whatever fails, the advice changes only together with the case that tells the farmer" {
  with_cooperative(coop => {
    (north, path) = case_that_changes_advice(coop, "north")
    reply = simulate(() => coop.approve(path, "-2"))
    power_loss()
    start([])

    is_approved = coop.ada.get(path).text_at("status") == "awaiting_farmer"
    advised = coop.advice(north).text_at("items.0.advice")
    expect advised == if is_approved { "irrigate" } else { "hold" }
    if reply.end is :status(200) { expect is_approved }
  })
}

test "of two revocations at once, only one counts, and an acknowledgment beside them is kept" {
  with_cooperative(coop => {
    (_, path) = case_that_changes_advice(coop, "north")
    expect coop.approve(path, "-2").status() == 200
    statuses = simulate(only: [], () => tasks.map_index(3, i => {
      if i < 2 { return coop.revoke(path).status() }
      coop.fay.client.post("{path}/acknowledge", acknowledgment(["2026-06-02"])).status()
    }))

    expect statuses.sorted() == [200, 201, 409]
    listed = coop.ada.get("/cases")
    expect listed.int_at("items.size") == 2 and listed.text_at("items.0.status") == "closed"
    expect listed.text_at("items.0.revoked_by") == listed.text_at("items.1.id")
  })
}

test "a revocation that races a new approval leaves that in use, and both list their days" {
  with_cooperative(coop => {
    (north, first) = case_that_changes_advice(coop, "north")
    expect coop.approve(first, "-2").status() == 200
    second = coop.open_case(north)
    replies = simulate(only: [], () => tasks.map_index(2, i => {
      if i == 0 { coop.revoke(first) } else { coop.approve(second, "-2") }
    }))

    // Either the advice changed and then changed back, or it never changed.
    stages = replies.map(reply => reply.text_at("status"))
    expect stages[0] == stages[1]
    expect replies[0].int_at("cleared.size") == if stages[0] == "closed" { 0 } else { 1 }
    expect coop.advice(north).json_at("items.0.offset") == "-2.00"
  })
}

test "whatever fails, an offset is taken back only together with the case that tells the farmer" {
  with_cooperative(coop => {
    (north, path) = case_that_changes_advice(coop, "north")
    expect coop.approve(path, "-2").status() == 200
    reply = simulate(() => coop.revoke(path))
    power_loss()
    start([])

    is_revoked = coop.ada.get(path).contains("revoked_by")
    expect coop.ada.get("/cases?status=awaiting_farmer").int_at("items.size")
      == if is_revoked { 2 } else { 1 }
    advised = coop.advice(north).text_at("items.0.advice")
    expect advised == if is_revoked { "hold" } else { "irrigate" }
    if reply.end is :status(201) { expect is_revoked }
  })
}

fn with_staff(scene: fn()) { with_cooperative(_ => scene()) }

// A customer is a farmer, and the staff serve them all.
fn set_up_farmer(name: Str) -> Customer {
  admin = logged_in("admin")
  coop = Cooperative { admin, tom: logged_in("tom"), ada: logged_in("ada"), fay: log_in("fay") }
  farmer = appoint(admin, name, "farmer")

  (probe, path) = case_that_changes_advice(coop, name, farmer)
  _ = coop.approve(path, "-2")
  _ = farmer.client.post("{path}/acknowledge", acknowledgment(["2026-06-02"]))
  _ = coop.revoke(path)
  _ = coop.approve(coop.open_case(probe), "-2")
  _ = coop.open_case(probe)
  for part in ["readings", "advice"] {
    _ = farmer.client.get("/probes/{probe}/{part}?{june_to_august}")
  }

  spare = logged_in(name)
  Customer {
    people: [farmer.client],
    staff: [coop.ada, coop.tom, admin],
    staff_only: [
      "/people/*",
      "POST /probes",
      "POST /probes/:id/readings",
      "/probes/:id/measurements",
      "/probes/:id/proposal",
      "/calibrations",
      "/comparisons",
      "/measurements/*",
      "/contradictions",
      "/suspects",
      "POST /cases",
      "/cases/:id/approve",
      "/cases/:id/reject",
      "/cases/:id/revoke",
    ],
    leavers: [(spare, spare.new_request("POST", "/logout", ""))],
  }
}

test "each route keeps farmers apart" {
  set_time_limit(5m)
  access_test.run(with_staff, set_up_farmer)
}

test "no sequence of requests breaks a rule" (seed: request_search.Seed) {
  set_time_limit(5m)
  request_search.run(with_staff, seed, set_up_farmer)
}
