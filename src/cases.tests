import server/scenarios
import ./cooperative { appoint, with_cooperative }

with scenarios

test "only an agronomist rejects a case, and only once" {
  with_cooperative(coop => {
    (path, why) = (coop.open_case(coop.field_probe("north")), `{"reason":"wrong dates"}`)
    expect coop.tom.post("{path}/reject", why).status() == 403
    expect coop.fay.client.post("{path}/reject", why).status() == 403
    expect coop.ada.post("{path}/reject", why).text_at("status") == "rejected"
    expect coop.ada.post("{path}/reject", why).text_at("error") == "already_decided"
    expect coop.fay.client.get(path).text_at("rejected.reason") == "wrong dates"
  })
}

test "cases are listed by probe and by status, and a farmer sees only their own" {
  with_cooperative(coop => {
    north = coop.field_probe("north")
    (hers, other) = (coop.open_case(north), coop.open_case(coop.spare_probe("spare")))
    _ = coop.ada.post("{hers}/reject", `{"reason":"wrong dates"}`)
    expect coop.ada.get("/cases").int_at("items.size") == 2
    expect coop.ada.get("/cases?status=open").int_at("items.size") == 1
    expect coop.ada.get("/cases?status=open&probe={north}").int_at("items.size") == 0
    expect coop.fay.client.get("/cases").int_at("items.size") == 1
    expect coop.fay.client.get(other).status() == 404
  })
}
