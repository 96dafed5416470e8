// Replacing the administrator, through the real server.
import settings
import server/members
import server/saved_state
import server/scenarios { TestClient, anonymous, move_clock, run_command, send_sigterm, start }
import ./cooperative { appoint, join, logged_in }
import ./main as server
import ./state { admin_rank, database }

with scenarios

// The server, or with ONLY_ADD, what earlier releases did to the data as they started.
fn main() -> u8 {
  if not settings.has("ONLY_ADD") { return server.main() }
  with saved_state.Store = database.open() {
    members.add_admin_from_env("ADMIN_NAME", "ADMIN_PASSWORD", database, admin_rank)
    database.close()
  }

  0
}

fn named(name: Str, password: Str = "long secret") -> List<Text> {
  ["ADMIN_NAME={name}", "ADMIN_PASSWORD={name} {password}"]
}

// The scene is given the first administrator's client.
fn with_admin(scene: fn(TestClient)) {
  scenarios.run(main, settings: ["ADMIN_NAME=admin", "ADMIN_PASSWORD=admin long secret"], () => {
    scene(logged_in("admin"))
  })
}

// Adds an administrator and leaves the others as they are. The server is then stopped.
fn add_beside_the_others(name: Str) {
  send_sigterm()
  variables = "ONLY_ADD=1 ADMIN_NAME={name} ADMIN_PASSWORD='{name} long secret'"
  expect run_command(variables).exit_code == 0
}

const agronomist = `{"role":"agronomist"}`

test "a former administrator keeps their role until it's taken away, and can't take it back" {
  with_admin(old_session => {
    own = "/people/{old_session.get("/people").text_at("items.0.id")}/role"
    other = "/people/{appoint(old_session, "fay", "farmer").id}/role"
    expect old_session.put(own, agronomist).status() == 204

    if each(false, true) { add_beside_the_others("boss") }
    start(named("boss"))
    sessions = [old_session, logged_in("admin")]
    for admin in sessions {
      expect admin.get("/people").status() == 403
      for path in [own, other] {
        expect admin.put(path, agronomist).status() == 403 and admin.delete(path).status() == 403
      }

      expect admin.get("/probes").status() == 200
    }

    expect logged_in("boss").delete(own).status() == 204
    for admin in sessions {
      expect admin.put(own, agronomist).status() == 403
      expect admin.get("/probes").status() == 403
    }
  })
}

// What GET /people gives each of them, once they've logged in with their first password.
fn listings(people: [Str]) -> List<Int> {
  people.map(name => logged_in(name).get("/people").status())
}

test "starting with a member's name or with none changes nothing, not even a password" {
  with_admin(admin => {
    _ = appoint(admin, "fay", "farmer")
    start(named("boss"))
    for given in [named("admin"), named("boss", "other secret"), named("fay"), named("")] {
      start(given)
      expect listings(["boss", "admin", "fay"]) == [200, 403, 403]
    }

    expect anonymous().post("/login", "name=boss&password=boss+other+secret", :form).status() == 401

    start(named("chief"))
    expect listings(["chief", "boss", "admin", "fay"]) == [200, 403, 403, 403]
  })
}

test "a new administrator takes over even if the clock has been set back" {
  with_admin(_ => {
    move_clock(-1h)
    for given in [named("boss"), named("admin")] {
      start(given)
      expect listings(["boss", "admin"]) == [200, 403]
    }
  })
}

// Only the first is a member to begin with.
const names: List<Text> = ["admin", "ann", "bo", "cy"]
type Who = Int where 0 <= it < 4

type Step =
  | starts_as(Who)
  | starts_unnamed
  | earlier_release_adds(Who)
  | joins(Who)
  | sets_clock_back

type Steps = List<Step> where it.size <= 6

test "whatever the starts and joins, only the administrator who was added last is in control" (
  steps: Steps,
) {
  with_admin(first => {
    var sessions = Map.of_pairs([(names[0], first)]), last_added = copy names[0]
    var is_clock_behind_them = false
    role = "/people/{join("spare").id}/role"
    for step in steps {
      match step {
        :starts_as(who) => start(named(names[who]))
        :starts_unnamed => start(named(""))
        :earlier_release_adds(who) => {
          add_beside_the_others(names[who])
          start(named(""))
        }
        :joins(who) => if not sessions.has(names[who]) {
          sessions[names[who]] = join(names[who]).client
        }
        :sets_clock_back => {
          move_clock(-1h)
          is_clock_behind_them = true
        }
      }

      if step is :starts_as(who) | :earlier_release_adds(who) and not sessions.has(names[who]) {
        sessions[names[who]] = logged_in(names[who])

        // An earlier release saved nothing but the clock's time to show who came last.
        if step is :starts_as(_) or not is_clock_behind_them {
          last_added = names[who]
          is_clock_behind_them = false
        }
      }

      for name, client in sessions {
        replies = [client.get("/people"), client.put(role, agronomist), client.delete(role)]
        expect replies.map(reply => reply.status())
          == if name == last_added { [200, 204, 204] } else { [403, 403, 403] }
      }
    }
  })
}

test "whatever fails as an administrator is replaced, the server never serves two" {
  with_admin(admin => {
    simulate(() => start(named("boss")))
    is_replaced = admin.get("/people").status() == 403
    login = anonymous().post("/login", "name=boss&password=boss+long+secret", :form)
    expect login.status() == if is_replaced { 200 } else { 401 }
    if is_replaced { expect logged_in("boss").get("/people").status() == 200 }
  })
}
