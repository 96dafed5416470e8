// Nothing that Fay is sent may depend on Gus's data. server/two_worlds can't finish here, since it
// tries every triple of the scene's words as a probe's `id`, `from` and `through`.
import server/scenarios { Reply, TestClient, fill_in_path, served_routes }
import ./cooperative {
  Cooperative, Person, acknowledgment, appoint, body, june_to_august, with_cooperative,
}

with scenarios

data Field { probe: Text, case_id: Text }

// Gives the farmer a probe, and an open case whose approval would change June 2.
fn add_field(coop: Cooperative, name: Str, farmer: Person) -> Field {
  (probe, _) = coop.traced_probe(name, farmer)
  readings = [("2026-06-02", "06:00:00", "21"), ("2026-06-03", "06:00:00", "30")]
  expect coop.send_readings(probe, readings).status() == 200
  Field { probe, case_id: coop.open_case(probe).trim_prefix("/cases/") }
}

fn transcribed(route: Str, reply: Reply) -> Text {
  headers = reply.header_text.lines().filter(line => not line.lower_ascii().starts_with("date:"))
  "{route}: {reply.status()} {headers} {reply.body}"
}

// Every write that might give the field away, by working or by how it's refused.
fn prying_bodies(hidden: Field, own: Field) -> List<Text> {
  span = body("'from':'2026-06-01','through':'2026-08-31'")
  sides = [hidden, own].map(field => body("'probe':'{field.probe}','reading':20"))
  readings = [21, 22].map(value => body("'date':'2026-06-02','time':'06:00:00','value':{value}"))
  [
    acknowledgment(["2026-06-02"]),
    acknowledgment(["2026-06-03"]),
    body("'offset':-2"),
    body("'reason':'prying'"),
    body("'readings':[{readings[0]}]"),
    body("'readings':[{readings[1]}]"),
    body("'probe':'{hidden.probe}','span':{span}"),
    body("'probe':'{hidden.probe}','certificate':'L','valid':{span},'offset':0,'uncertainty':1"),
    body("'date':'2026-06-10','first':{sides[0]},'second':{sides[1]},'uncertainty':1"),
  ]
}

// What the client is sent by every route, including any that's added later.
fn transcript(client: TestClient, own: Field, hidden: Field) -> List<Text> {
  queries = [
    june_to_august,
    "{june_to_august}&limit=1",
    "{june_to_august}&limit=2",
    "probe={hidden.probe}",
    "status=open&limit=1",
    "status=awaiting_farmer&limit=1",
    "status=closed",
    "status=rejected",
  ]

  var replies = List<Text>()
  for (method, route) in served_routes() {
    if method == "GET" {
      for path in fill_in_path(route, [own.probe, own.case_id, hidden.probe, hidden.case_id]) {
        for query in queries {
          replies.push(transcribed(route, client.get("{path}?{query}")))
        }
      }
    } else if route is not "/join" | "/login" | "/logout" {
      for path in fill_in_path(route, [hidden.probe, hidden.case_id]) {
        for sent in prying_bodies(hidden, own) {
          replies.push(transcribed(route, client.call(method, path, sent)))
        }
      }
    }
  }

  replies
}

fn expect_same(before: [Text], after: [Text]) {
  expect after.size == before.size
  for at, reply in before { expect after[at] == reply }
}

test "nothing that happens to Gus's probe changes a reply to Fay" {
  with_cooperative(coop => {
    (fay, gus) = (coop.fay.client, appoint(coop.admin, "gus", "farmer"))
    (north, _) = (add_field(coop, "north", coop.fay), add_field(coop, "south", coop.fay))
    expect coop.approve("/cases/{north.case_id}", "-2").status() == 200
    before = transcript(fay, north, Field { probe: "0".repeat(32), case_id: "f".repeat(32) })
    expect before.any(reply => reply.contains("irrigate"))

    orchard = add_field(coop, "orchard", gus)
    expect_same(before, transcript(fay, north, orchard))

    path = "/cases/{orchard.case_id}"
    expect coop.approve(path, "-2").text_at("status") == "awaiting_farmer"
    expect_same(before, transcript(fay, north, orchard))

    expect gus.client.post("{path}/acknowledge", acknowledgment(["2026-06-02"])).status() == 200
    expect coop.ada.post("{coop.open_case(orchard.probe)}/reject", `{"reason":"no"}`).status()
      == 200
    expect_same(before, transcript(fay, north, orchard))

    revocation = Field { ..orchard, case_id: coop.revoke(path).text_at("id") }
    for hidden in [orchard, revocation] { expect_same(before, transcript(fay, north, hidden)) }

    // Only staff may learn that his probe contradicts her case.
    _ = coop.compare((north.probe, "24"), (orchard.probe, "40"))
    expect coop.ada.get("/cases/{north.case_id}").text_at("review.verdict") == "contradicted"
    expect_same(before, transcript(fay, north, orchard))
  })
}

// Reads a list an item at a time, and returns each item's id with the cursor that came with it.
fn page_through(client: TestClient, list: Str) -> List<(Text, Text?)> {
  var pages = List<(Text, Text?)>(), cursor = ""
  loop {
    page = client.get("{list}?limit=1&cursor={cursor}")
    id = page.text_at("items.0.id")
    if page.json_at("next") == "null" { return pages + [(id, none)] }
    cursor = page.text_at("next")
    pages.push((id, cursor))
  }
}

test "Fay's pages show nothing of the rows before, between and after hers" {
  with_cooperative(coop => {
    (fay, gus) = (coop.fay, appoint(coop.admin, "gus", "farmer"))
    fields = [gus, fay, gus, fay, gus].map(farmer => add_field(coop, "field", farmer))
    for list in ["/probes", "/cases"] {
      ids = fields.map(field => if list == "/probes" { field.probe } else { field.case_id })

      // Staff skip no row, so a cursor that matches theirs comes from her own item alone.
      first = page_through(coop.ada, list).filter(page => page.0 == ids[1])
      expect page_through(fay.client, list) == first + [(ids[3], none)]
    }
  })
}

test "a technician who becomes a farmer can't have an earlier reply repeated" {
  with_cooperative(coop => {
    gus = appoint(coop.admin, "gus", "technician")
    span = body("'from':'2026-06-01','through':'2026-08-31'")
    north = coop.field_probe("north")
    opening = gus.client.with_header("idempotency-key", "the-first-case-of-gus")
      .new_request("POST", "/cases", body("'probe':'{north}','span':{span}"))
    expect opening.send().contains(north)

    expect coop.admin.put("/people/{gus.id}/role", `{"role":"farmer"}`).status() == 204
    expect not opening.send().contains(north)
  })
}
