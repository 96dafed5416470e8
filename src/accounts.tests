import server/scenarios { anonymous, as_user }
import ./cooperative { appoint, body, logged_in, with_server }

with scenarios

test "only the administrator hands out roles, and only to members" {
  with_server(() => {
    admin = logged_in("admin")
    ada = appoint(admin, "ada", "agronomist")
    (path, body) = ("/people/{ada.id}/role", `{"role":"technician"}`)
    expect anonymous().put(path, body).status() == 401
    expect ada.client.put(path, body).status() == 403
    expect ada.client.delete(path).status() == 403
    expect admin.put(path, `{"role":"king"}`).status() == 400
    expect admin.put("/people/nobody/role", body).status() == 404
    expect admin.delete(path).status() == 204
  })
}

test "the administrator sees who has which role" {
  with_server(() => {
    admin = logged_in("admin")
    fay = appoint(admin, "fay", "farmer")
    second = admin.get("/people?cursor={admin.get("/people?limit=1").text_at("next")}")
    expect second.text_at("items.0.id") == fay.id and second.text_at("items.0.role") == "farmer"
    expect fay.client.get("/people").status() == 403
  })
}

test "the id that someone is shown tells them from a stranger whose name looks the same" {
  with_server(() => {
    // The second begins with a Cyrillic letter.
    logins = ["ann", "\u{430}nn"].map(name => body("'name':'{name}','password':'a long secret'"))
    ids = logins.map(login => anonymous().post("/join", login).text_at("id"))
    sessions = logins.map(login => anonymous().post("/login", login))
    expect ids[0] != ids[1] and sessions.map(reply => reply.text_at("id")) == ids

    expect logged_in("admin").put("/people/{ids[0]}/role", `{"role":"farmer"}`).status() == 204
    expect sessions.map(reply => as_user("ann").with_login(reply).get("/probes").status())
      == [200, 403]
  })
}
