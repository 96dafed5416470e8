// Helpers for the scripts that run the built server.
import exec
import json { Json }
import settings
import time { Date }
import web

const password = "a long password"

// Starts the server, and waits until it says that it's ready.
pub fn start() -> exec.Child {
  program = settings.program("PROGRAM") else panic("PROGRAM isn't set")
  options = exec.Start {
    output: :pipe,
    settings: [
      exec.EnvVar { name: "ADMIN_NAME", value: "admin" },
      exec.EnvVar { name: "ADMIN_PASSWORD", value: password },
    ],
    overrides: exec.any_environment(),
  }

  :started(server) = exec.start(program, options) else panic("the server didn't start")
  if Exec.stream(server, :output)?.next() is none { panic("the server didn't start") }
  server
}

pub data Saved is Json { id: Text }
data Session is Json { id: Text, token: Text }
pub data Case is Json { id: Text, status: Text }
pub data Recorded is Json { added: Int }
pub data Reading is Json { date: Date, time: Text, value: F64 }
pub data Person { id: Text, client: web.Client }

pub fn enter(route: Str, name: Str) -> Person {
  url = settings.url("URL") else panic("URL isn't set")
  var client = web.Client { site: web.site(url) }
  login = json.object().put("name", name).put("password", password)
  session = client.post_json<Session>("/{route}", login.finish())
  client.auth = web.bearer_from_secret(copy session.token, url)
  Person { id: session.id, client }
}

pub fn appoint(admin: Person, role: Str) -> Person {
  person = enter("join", role)
  request = web.Request { method: "PUT", body: :json(json.object().put("role", role).finish()) }
  _ = admin.client.request("/people/{person.id}/role", request)
  person
}

pub fn add_probe(technician: Person, farmer: Person) -> Text {
  irrigation = json.object().put("farmer", farmer.id).put("threshold", 20)
  probe = json.object().put("name", "probe").object("irrigation", irrigation)
  technician.client.post_json<Saved>("/probes", probe.finish()).id
}
