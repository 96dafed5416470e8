import server/scenarios { anonymous }
import ./cooperative { appoint, logged_in, with_server }

with scenarios

test "only the administrator hands out roles, and only to members" {
  with_server(() => {
    admin = logged_in("admin")
    ada = appoint(admin, "ada", "agronomist")
    (path, body) = ("/people/{ada.id}/role", `{"role":"technician"}`)
    expect anonymous().put(path, body).status() == 401
    expect ada.client.put(path, body).status() == 403
    expect ada.client.delete(path).status() == 403
    expect admin.put(path, `{"role":"king"}`).status() == 400
    expect admin.put("/people/nobody/role", body).status() == 404
    expect admin.delete(path).status() == 204
  })
}

test "the administrator sees who has which role" {
  with_server(() => {
    admin = logged_in("admin")
    fay = appoint(admin, "fay", "farmer")
    second = admin.get("/people?cursor={admin.get("/people?limit=1").text_at("next")}")
    expect second.text_at("items.0.id") == fay.id and second.text_at("items.0.role") == "farmer"
    expect fay.client.get("/people").status() == 403
  })
}
