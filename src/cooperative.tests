// Helpers for tests that run the real server on a simulated network, disk and clock. That clock
// starts on 2027-03-01, and the tests look back on the summer of 2026.
import server/scenarios { Reply, TestClient, anonymous, as_user }
import ./main

pub fn with_server(scene: fn()) {
  scenarios.run(
    main.main,
    settings: ["ADMIN_NAME=admin", "ADMIN_PASSWORD=admin long secret"],
    scene,
  )
}

pub data Person { id: Text, client: TestClient }

pub fn join(name: Str) -> Person { enter("/join", name) }

pub fn log_in(name: Str) -> Person { enter("/login", name) }

pub fn logged_in(name: Str) -> TestClient { log_in(name).client }

fn enter(route: Str, name: Str) -> Person {
  reply = anonymous().post(route, "name={name}&password={name}+long+secret", :form)
  Person { id: reply.text_at("id"), client: as_user(name).with_login(reply) }
}

pub fn appoint(admin: TestClient, name: Str, role: Str) -> Person {
  person = join(name)
  expect admin.put("/people/{person.id}/role", body("'role':'{role}'")).status() == 204
  person
}

// Tom is a technician, Ada is an agronomist and Fay is a farmer. A helper that takes a `farmer` or
// a `sender` uses Fay or Tom unless it's given someone else.
pub data Cooperative { admin: TestClient, tom: TestClient, ada: TestClient, fay: Person }

pub fn with_cooperative(scene: fn(Cooperative)) {
  with_server(() => {
    admin = logged_in("admin")
    scene(Cooperative {
      admin,
      tom: appoint(admin, "tom", "technician").client,
      ada: appoint(admin, "ada", "agronomist").client,
      fay: appoint(admin, "fay", "farmer"),
    })
  })
}

// Registers a probe in the farmer's field, which needs water below 20%.
pub fn Cooperative.field_probe(self, name: Str, farmer: Person? = none) -> Text {
  irrigation = body("'farmer':'{(farmer else @fay).id}','threshold':20")
  @tom.post("/probes", body("'name':'{name}','irrigation':{irrigation}")).text_at("id")
}

pub fn Cooperative.spare_probe(self, name: Str) -> Text {
  @tom.post("/probes", body("'name':'{name}'")).text_at("id")
}

// Takes the date, the time and the value of each reading.
pub fn Cooperative.send_readings(
  self,
  probe: Str,
  readings: [(Str, Str, Str)],
  sender: TestClient? = none,
) -> Reply {
  items = readings.map(((date, at, value)) => body("'date':'{date}','time':'{at}','value':{value}"))
  (sender else @tom).post("/probes/{probe}/readings", body("'readings':[{items.join(",")}]"))
}

// A probe's advice for June through August, as an agronomist gets it.
pub fn Cooperative.advice(self, probe: Str) -> Reply {
  @ada.get("/probes/{probe}/advice?{june_to_august}")
}

// Makes a JSON object from its members, which are written with single quotes.
pub fn body(members: Str) -> Text { "\{{members.replace("'", "\"")}}" }

// The span that a case has unless it's given another, as a query.
pub const june_to_august = "from=2026-06-01&through=2026-08-31"

pub fn Cooperative.calibrate(
  self,
  probe: Str,
  offset: Str,
  from: Str = "2026-01-01",
  through: Str = "2026-12-31",
  certificate: Str = "L-204",
  uncertainty: Str = "0.2",
  sender: TestClient? = none,
) -> Reply {
  valid = body("'from':'{from}','through':'{through}'")
  finding = "'offset':{offset},'uncertainty':{uncertainty}"
  (sender else @tom).post(
    "/calibrations",
    body("'probe':'{probe}','certificate':'{certificate}','valid':{valid},{finding}"),
  )
}

// Takes each probe with its reading.
pub fn Cooperative.compare(
  self,
  first: (Str, Str),
  second: (Str, Str),
  date: Str = "2026-06-10",
  uncertainty: Str = "0.5",
  sender: TestClient? = none,
) -> Reply {
  sides = "'first':{side(first)},'second':{side(second)}"
  (sender else @tom).post(
    "/comparisons",
    body("'date':'{date}',{sides},'uncertainty':{uncertainty}"),
  )
}

fn side(pair: (Str, Str)) -> Text { body("'probe':'{pair.0}','reading':{pair.1}") }

pub fn Cooperative.withdraw(self, measurement: Str) -> Reply {
  @ada.post("/measurements/{measurement}/withdraw", `{"reason":"air gap"}`)
}

// Returns the case's path.
pub fn Cooperative.open_case(
  self,
  probe: Str,
  from: Str = "2026-06-01",
  through: Str = "2026-08-31",
) -> Text {
  span = body("'from':'{from}','through':'{through}'")
  "/cases/" + @tom.post("/cases", body("'probe':'{probe}','span':{span}")).text_at("id")
}

// Registers a reference with a certificate for the year, and returns the ids of both.
pub fn Cooperative.certified_reference(self, offset: Str = "0") -> (Text, Text) {
  reference = @spare_probe("reference")
  certified = @calibrate(reference, offset)
  expect certified.status() == 201
  (reference, certified.text_at("id"))
}

// Returns one of the farmer's probes, which reads 2 too high, and the reference that showed that.
pub fn Cooperative.traced_probe(self, name: Str, farmer: Person? = none) -> (Text, Text) {
  probe = @field_probe(name, farmer)
  (reference, _) = @certified_reference()
  expect @compare((probe, "24"), (reference, "22")).status() == 201
  (probe, reference)
}

pub fn Cooperative.approve(self, case_path: Str, offset: Str) -> Reply {
  @ada.post("{case_path}/approve", body("'offset':{offset}"))
}

// Opens and approves a case, and returns its path.
pub fn Cooperative.approved_case(
  self,
  probe: Str,
  offset: Str,
  from: Str = "2026-06-01",
  through: Str = "2026-08-31",
) -> Text {
  path = @open_case(probe, from, through)
  expect @approve(path, offset).status() == 200
  path
}

pub fn Cooperative.revoke(self, case_path: Str) -> Reply {
  @ada.post("{case_path}/revoke", `{"reason":"wrong certificate"}`)
}

// A proposal's verdict, with its offset and uncertainty if it's supported.
pub fn verdict(proposal: Reply) -> Text {
  word = proposal.text_at("verdict")
  if word != "supported" { return word }
  "{word} {proposal.json_at("offset")} {proposal.json_at("uncertainty")}"
}

// Spans of 2026, as JSON.
pub fn dates(spans: [(Str, Str)]) -> Text {
  items = spans.map(((from, through)) => body("'from':'2026-{from}','through':'2026-{through}'"))
  "[{items.join(",")}]"
}

pub fn acknowledgment(days: [Str]) -> Text {
  body("'days':[{days.map(day => "'{day}'").join(",")}]")
}
