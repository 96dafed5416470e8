import server/scenarios
import ./cooperative { june_to_august, verdict, with_cooperative }
import ./plot { Plot, with_plot }

with scenarios

test "a probe is traced to the laboratory once its chain is complete" {
  with_cooperative(coop => {
    (north, south) = (coop.field_probe("north"), coop.field_probe("south"))
    reference = coop.spare_probe("reference")
    path = "/probes/{south}/proposal?{june_to_august}"
    _ = coop.compare((reference, "22"), (north, "24"))
    _ = coop.compare((south, "31"), (north, "30"))
    expect coop.ada.get(path).text_at("verdict") == "no_chain"

    // The reference reads 0.3 low, north reads 2 above it, and south reads 1 above north.
    _ = coop.calibrate(reference, "0.3")
    reply = coop.ada.get(path)
    expect reply.text_at("verdict") == "supported" and reply.int_at("chain.size") == 3
    expect reply.json_at("offset") == "-2.70" and reply.json_at("uncertainty") == "1.20"
    expect coop.fay.client.get(path).status() == 403
  })
}

test "a contradiction shows in the spans that hold all of it, until a comparison is withdrawn" {
  with_cooperative(coop => {
    (north, south) = (coop.field_probe("north"), coop.field_probe("south"))
    early = coop.compare((north, "22"), (south, "22"), "2026-06-01").text_at("id")
    late = coop.compare((north, "22"), (south, "25"), "2026-08-31").text_at("id")
    found = coop.ada.get("/contradictions?{june_to_august}")
    expect found.json_at("items.0.disagreement") == "3.00"
    expect found.contains(early) and found.contains(late)

    for part in ["from=2026-06-02&through=2026-08-31", "from=2026-06-01&through=2026-08-30"] {
      expect coop.ada.get("/contradictions?{part}").int_at("items.size") == 0
    }

    _ = coop.withdraw(late)
    expect coop.ada.get("/contradictions?{june_to_august}").int_at("items.size") == 0
  })
}

test "a chain quotes each measurement as it was recorded, whichever way it's followed" {
  with_cooperative(coop => {
    (north, reference) = (coop.field_probe("north"), coop.spare_probe("reference"))
    _ = coop.calibrate(reference, "0.3", through: "2026-09-30")
    sides: List<(Str, Str)> = [(reference, "22"), (north, "24")]
    first = each(0, 1)
    _ = coop.compare(sides[first], sides[1 - first])

    reply = coop.ada.get("/probes/{north}/proposal?{june_to_august}")
    fields = ["difference", "uncertainty", "dates"]
    expect fields.map(field => reply.json_at("chain.0.{field}"))
      == ["0.30", "0.20", `{"from":"2026-01-01","through":"2026-09-30"}`]
    expect fields.map(field => reply.json_at("chain.1.{field}"))
      == ["-2.00", "0.50", `{"from":"2026-06-10","through":"2026-06-10"}`]
  })
}

test "a calibration counts in loops if it shares even one day with the span" {
  with_cooperative(coop => {
    reference = coop.spare_probe("reference")
    path = "/probes/{reference}/proposal?{june_to_august}"
    _ = coop.calibrate(reference, "0")
    _ = coop.calibrate(reference, "3", through: "2026-05-31")
    expect coop.ada.get(path).text_at("verdict") == "supported"

    _ = coop.calibrate(reference, "3", through: "2026-06-01")
    expect coop.ada.get(path).text_at("verdict") == "contradicted"
  })
}

// The verdicts on north for June, for June through August, and for July through August.
fn verdicts(plot: Plot) -> List<Text> {
  [("06-01", "06-30"), ("06-01", "08-31"), ("07-01", "08-31")].map(((from, through)) => {
    query = "from=2026-{from}&through=2026-{through}"
    verdict(plot.coop.ada.get("/probes/{plot.north}/proposal?{query}"))
  })
}

test "an early recalibration blocks the later dates until the first certificate is cut short" {
  with_plot((coop, plot) => {
    for date in ["2026-06-10", "2026-07-10"] { _ = plot.compare("RN", date: date) }
    expect coop.calibrate(plot.reference, "1", from: "2026-07-01").status() == 201
    expect verdicts(plot) == ["supported -2.00 0.70", "contradicted", "contradicted"]

    expect coop.withdraw(plot.certificate).status() == 200
    expect coop.calibrate(plot.reference, "0", through: "2026-06-30").status() == 201
    expect verdicts(plot) == ["supported -2.00 0.70", "no_chain", "supported -1.00 0.70"]
  })
}
