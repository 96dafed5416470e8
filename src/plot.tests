// The scenes that most tests begin from. A reference is certified for 2026, and Fay has three
// probes. In the same soil the reference reads 22, north 24, south 23 and east 21.
import ./cooperative { Cooperative, acknowledgment, june_to_august, with_cooperative }

// The ids of the reference's certificate, and of the probes.
pub data Plot {
  coop: Cooperative,
  certificate: Text,
  reference: Text,
  north: Text,
  south: Text,
  east: Text,
}

pub fn with_plot(reference_offset: Str = "0", scene: fn(Cooperative, Plot)) {
  with_cooperative(coop => {
    (reference, certificate) = coop.certified_reference(reference_offset)
    scene(coop, Plot {
      coop,
      certificate,
      reference,
      north: coop.field_probe("north"),
      south: coop.field_probe("south"),
      east: coop.field_probe("east"),
    })
  })
}

// Compares two probes by their initials, as in "RN", and returns the id. `typed` replaces the
// second one's reading.
pub fn Plot.compare(self, pair: Str, typed: Text? = none, date: Str = "2026-06-10") -> Text {
  (first, second) = (@true_side(pair[..1]), @true_side(pair[1..]))
  @coop.compare((first.0, first.1), (second.0, typed else second.1), date).text_at("id")
}

fn Plot.true_side(self, initial: Str) -> (Text, Text) {
  match initial {
    "R" => (@reference, "22")
    "N" => (@north, "24")
    "S" => (@south, "23")
    "E" => (@east, "21")
    else => panic("no probe has that initial")
  }
}

// The path of a probe's proposal for June through August.
pub fn proposal_path(probe: Str) -> Text { "/probes/{probe}/proposal?{june_to_august}" }

// The id of north's comparison with the reference, and the path of the case that it led to.
pub data Summer { comparison: Text, approved: Text }

// The plot later on. North has readings, its case for June through August was approved at -2.00,
// give or take 0.70, and Fay has acknowledged it.
pub fn with_summer(scene: fn(Cooperative, Plot, Summer)) {
  with_plot((coop, plot) => {
    comparison = plot.compare("RN")
    _ = coop.send_readings(plot.north, [
      ("2026-06-02", "06:00", "21"),
      ("2026-06-12", "06:00", "22"),
      ("2026-06-20", "06:00", "19"),
      ("2026-07-05", "06:00", "21.50"),
    ])

    approved = coop.open_case(plot.north)
    expect coop.approve(approved, "-2").json_at("approval.uncertainty") == "0.70"
    days = acknowledgment(["2026-06-02", "2026-07-05"])
    expect coop.fay.client.post("{approved}/acknowledge", days).text_at("status") == "closed"
    scene(coop, plot, Summer { comparison, approved })
  })
}
