import server/scenarios
import ./cooperative { with_cooperative }

with scenarios

test "cases are listed by probe and by status, and a farmer sees only their own" {
  with_cooperative(coop => {
    north = coop.field_probe("north")
    (hers, other) = (coop.open_case(north), coop.open_case(coop.spare_probe("spare")))
    _ = coop.ada.post("{hers}/reject", `{"reason":"wrong dates"}`)
    expect coop.ada.get("/cases").int_at("items.size") == 2
    expect coop.ada.get("/cases?status=open").int_at("items.size") == 1
    expect coop.ada.get("/cases?status=open&probe={north}").int_at("items.size") == 0
    expect coop.fay.client.get("/cases").int_at("items.size") == 1
    expect coop.fay.client.get(other).status() == 404
  })
}

test "a farmer isn't shown the chain, which passes through other people's probes" {
  with_cooperative(coop => {
    (north, reference) = coop.traced_probe("north")
    path = coop.open_case(north)
    _ = coop.approve(path, "-2")
    expect coop.tom.get(path).text_at("chain.0.to") == reference
    expect coop.fay.client.get(path).json_at("approval.offset") == "-2.00"
    expect coop.fay.client.get(path).json_at("approval.uncertainty") == "0.70"
    expect not coop.fay.client.get(path).contains(reference)
  })
}
