// A scene that several tests begin from. In the summer of 2026, Fay's probe reads 2 too high. Its
// case for June through August was approved at -2.00, give or take 0.70, and she has acknowledged
// it.
import ./cooperative { Cooperative, acknowledgment, with_cooperative }

// `approved` is the case's path, and the rest are ids.
pub data Summer {
  north: Text,
  reference: Text,
  certificate: Text,
  comparison: Text,
  approved: Text,
}

pub fn with_summer(scene: fn(Cooperative, Summer)) {
  with_cooperative(coop => {
    (north, reference) = (coop.field_probe("north"), coop.spare_probe("reference"))
    certificate = coop.calibrate(reference, "0").text_at("id")
    comparison = coop.compare((reference, "22"), (north, "24")).text_at("id")
    _ = coop.send_readings(north, [
      ("2026-06-02", "06:00", "21"),
      ("2026-06-12", "06:00", "22"),
      ("2026-06-20", "06:00", "19"),
      ("2026-07-05", "06:00", "21.50"),
    ])

    approved = coop.open_case(north)
    expect coop.approve(approved, "-2").json_at("approval.uncertainty") == "0.70"
    days = acknowledgment(["2026-06-02", "2026-07-05"])
    expect coop.fay.client.post("{approved}/acknowledge", days).text_at("status") == "closed"
    scene(coop, Summer { north, reference, certificate, comparison, approved })
  })
}
