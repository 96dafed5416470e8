// Helpers for the scripts that run the built server.
import exec
import json { Json }
import settings
import time { Date }
import web

const password = "a long password"

// Starts the server, and waits until it says that it's ready.
pub fn start() -> exec.Child {
  program = settings.program("PROGRAM") else panic("PROGRAM isn't set")
  options = exec.Start {
    output: :pipe,
    settings: [
      exec.EnvVar { name: "ADMIN_NAME", value: "admin" },
      exec.EnvVar { name: "ADMIN_PASSWORD", value: password },
    ],
    overrides: exec.any_environment(),
  }

  :started(server) = exec.start(program, options) else panic("the server didn't start")
  if Exec.stream(server, :output)?.next() is none { panic("the server didn't start") }
  server
}

// Kills the server and starts it again, which leaves just what was really on the disk.
pub fn restart(server: exec.Child) -> exec.Child {
  _ = exec.stop(server, :kill, 0s)
  start()
}

pub fn stop(server: exec.Child) {
  if exec.stop(server, :term, 10s) is not :exited(0) { panic("the server didn't stop cleanly") }
}

data Session is Json { id: Text, token: Text }
pub data Person { id: Text, client: web.Client }

fn enter(route: Str, name: Str) -> Person {
  url = settings.url("URL") else panic("URL isn't set")
  var client = web.Client { site: web.site(url) }
  login = json.object().put("name", name).put("password", password)
  session = client.post_json<Session>("/{route}", login.finish())
  client.auth = web.bearer_from_secret(copy session.token, url)
  Person { id: session.id, client }
}

fn appoint(admin: Person, role: Str) -> Person {
  person = enter("join", role)
  request = web.Request { method: "PUT", body: :json(json.object().put("role", role).finish()) }
  _ = admin.client.request("/people/{person.id}/role", request)
  person
}

pub data People { technician: Person, agronomist: Person, farmer: Person }

pub fn appoint_people() -> People {
  admin = enter("login", "admin")
  People {
    technician: appoint(admin, "technician"),
    agronomist: appoint(admin, "agronomist"),
    farmer: appoint(admin, "farmer"),
  }
}

pub data Span { from: Date, through: Date }
pub Span is Json

pub data Reading { date: Date, time: Text, value: F64 }
pub Reading is Json

pub data Case { id: Text, status: Text }
pub Case is Json

data Saved is Json { id: Text }
data Recorded is Json { added: Int }

// Has the technician save something, and returns its id.
fn People.save(self, path: Url, take body: json.Writer) -> Text {
  @technician.client.post_json<Saved>(path, body.finish()).id
}

pub fn People.add_probe(self) -> Text {
  irrigation = json.object().put("farmer", @farmer.id).put("threshold", 20)
  @save("/probes", json.object().put("name", "probe").object("irrigation", irrigation))
}

pub fn People.calibrate(self, probe: Str, valid: Span, offset: Int, uncertainty: F64) {
  calibration = json.object()
    .put("probe", probe)
    .put("certificate", "L-1")
    .put("valid", valid)
    .put("offset", offset)
    .put("uncertainty", uncertainty)
  _ = @save("/calibrations", calibration)
}

// Records that the second probe reads `gap` above the first, and returns the id.
pub fn People.compare(
  self,
  date: Date,
  first: Str,
  second: Str,
  gap: Int,
  uncertainty: F64 = 0.01,
) -> Text {
  comparison = json.object()
    .put("date", date)
    .put("uncertainty", uncertainty)
    .object("first", json.object().put("probe", first).put("reading", 25))
    .object("second", json.object().put("probe", second).put("reading", 25 + gap))
  @save("/comparisons", comparison)
}

// Leads a chain of `length` probes away from `first`, counting that one, and returns the last. They
// all read alike.
pub fn People.add_chain(
  self,
  first: Str,
  length: Int,
  date: Date,
  uncertainty: F64 = 0.01,
) -> Text {
  var last: Text = first
  for _ in 1..length {
    next = @add_probe()
    _ = @compare(date, last, next, 0, uncertainty)
    last = next
  }

  last
}

pub fn People.send_readings(self, probe: Str, readings: [Reading]) {
  batch = json.object().put("readings", readings).finish()
  _ = @technician.client.post_json<Recorded>("/probes/{probe}/readings", batch)
}

// Opens and approves a case.
pub fn People.approve(self, probe: Str, span: Span, offset: Int) -> Case {
  id = @save("/cases", json.object().put("probe", probe).put("span", span))
  reviewed = json.object().put("offset", offset).finish()
  @agronomist.client.post_json<Case>("/cases/{id}/approve", reviewed)
}
