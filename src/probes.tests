import server/scenarios
import ./cooperative { appoint, body, join, with_cooperative }

with scenarios

test "a farmer sees only their own probes, and staff see them all" {
  with_cooperative(coop => {
    gus = appoint(coop.admin, "gus", "farmer").client
    (north, spare) = (coop.field_probe("north"), coop.spare_probe("spare"))
    expect coop.ada.get("/probes").int_at("items.size") == 2
    expect coop.fay.client.get("/probes").int_at("items.size") == 1
    expect coop.fay.client.get("/probes/{north}").json_at("irrigation.threshold") == "20.00"
    expect coop.fay.client.get("/probes/{spare}").status() == 404
    expect gus.get("/probes").int_at("items.size") == 0
    expect gus.get("/probes/{north}").status() == 404
  })
}

test "someone with no role sees nothing" {
  with_cooperative(coop => {
    north = coop.field_probe("north")
    expect join("stranger").client.get("/probes").text_at("error") == "no_role"
    expect coop.admin.delete("/people/{coop.fay.id}/role").status() == 204
    expect coop.fay.client.get("/probes/{north}").text_at("error") == "no_role"
  })
}

test "a probe is registered by a technician, for a real farmer" {
  with_cooperative(coop => {
    expect coop.ada.post("/probes", `{"name":"north"}`).status() == 403
    expect coop.tom.post("/probes", `{"name":" "}`).status() == 400
    stray = `{"name":"north","irrigation":{"farmer":"nobody","threshold":20}}`
    expect coop.tom.post("/probes", stray).text_at("error") == "unknown_farmer"
  })
}

test "a page has 1 to 1,000 items, and a name is at most 200 bytes" {
  with_cooperative(coop => {
    for (limit, status) in [(1_000, 200), (0, 400), (1_001, 400)] {
      expect coop.tom.get("/probes?limit={limit}").status() == status
    }

    for (size, status) in [(200, 201), (201, 400)] {
      expect coop.tom.post("/probes", body("'name':'{"a".repeat(size)}'")).status() == status
    }
  })
}
