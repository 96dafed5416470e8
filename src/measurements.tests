import server/scenarios
import ./cooperative { with_cooperative }

with scenarios

test "a measurement is listed under each of its probes, for staff only" {
  with_cooperative(coop => {
    (north, reference) = (coop.field_probe("north"), coop.spare_probe("reference"))
    expect coop.calibrate(reference, "-0.3").json_at("finding.offset") == "-0.30"
    id = coop.compare((north, "24"), (reference, "22")).text_at("id")

    expect coop.ada.get("/probes/{reference}/measurements").int_at("items.size") == 2
    expect coop.ada.get("/probes/{north}/measurements").text_at("items.0.id") == id
    expect coop.ada.get("/measurements/{id}").text_at("finding.kind") == "comparison"
    expect coop.fay.client.get("/measurements/{id}").status() == 403
  })
}

test "impossible measurements are refused" {
  with_cooperative(coop => {
    (north, south) = (coop.field_probe("north"), coop.field_probe("south"))
    expect coop.compare((north, "24"), (north, "22")).text_at("error") == "same_probe"
    expect coop.compare((north, "24"), ("nothing", "22")).text_at("error") == "unknown_probe"
    expect coop.compare((north, "24"), ("laboratory", "22")).text_at("error") == "unknown_probe"
    expect coop.compare(("laboratory", "22"), (north, "24")).text_at("error") == "unknown_probe"
    expect coop.compare((north, "24"), (south, "22"), "2027-03-02").text_at("error")
      == "future_date"
    expect coop.compare((north, "24"), (south, "101")).status() == 400
    expect coop.calibrate("nothing", "0").text_at("error") == "unknown_probe"
    expect coop.calibrate(north, "0", through: "2025-12-31").text_at("error") == "backward_span"
    expect coop.calibrate(north, "-100.01").status() == 400

    early = coop.calibrate(north, "0", "2099-01-01", "2099-12-31")
    expect early.status() == 400 and early.text_at("error") == "future_date"
  })
}

test "only an agronomist withdraws a measurement, and it stays on record" {
  with_cooperative(coop => {
    id = coop.calibrate(coop.spare_probe("reference"), "0").text_at("id")
    expect coop.tom.post("/measurements/{id}/withdraw", `{"reason":"typo"}`).status() == 403
    expect coop.withdraw(id).status() == 200
    expect coop.withdraw(id).text_at("error") == "already_withdrawn"
    expect coop.tom.get("/measurements/{id}").text_at("withdrawn.reason") == "air gap"
  })
}

test "only a technician records evidence or readings" {
  with_cooperative(coop => {
    (north, south) = (coop.field_probe("north"), coop.field_probe("south"))
    for client in [coop.ada, coop.fay.client, coop.admin] {
      expect coop.calibrate(north, "0", sender: client).status() == 403
      expect coop.compare((north, "24"), (south, "22"), sender: client).status() == 403
      expect coop.send_readings(north, [("2026-06-01", "06:00:00", "20")], client).status() == 403
    }
  })
}
