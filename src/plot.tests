// A scene that several tests begin from. A reference is certified for 2026, and Fay has three
// probes. In the same soil the reference reads 22, north 24, south 23 and east 21.
import ./cooperative { Cooperative, body, june_to_august, with_cooperative }

// `probes` has each probe's id, by its initial.
pub data Plot { coop: Cooperative, probes: Map<Text, Text>, certificate: Text }

pub fn with_plot(scene: fn(Cooperative, Plot)) {
  with_cooperative(coop => {
    reference = coop.spare_probe("reference")
    var probes = Map<Text, Text>()
    probes["R"] = reference
    for initial in ["N", "S", "E"] { probes[initial] = coop.field_probe(initial) }
    certificate = coop.calibrate(reference, "0").text_at("id")
    scene(coop, Plot { coop, probes, certificate })
  })
}

table true_reading(initial: Str) -> Str {
  "R"  => "22"
  "N"  => "24"
  "S"  => "23"
  else => "21"
}

// Compares two probes, as in "RN", and returns the id. `typed` replaces the second one's reading.
pub fn Plot.compare(self, pair: Str, typed: Text? = none, date: Str = "2026-06-10") -> Text {
  (first, second) = (pair[..1], pair[1..])
  reply = @coop.compare(
    (@probes[first], true_reading(first)),
    (@probes[second], typed else true_reading(second)),
    date,
  )

  reply.text_at("id")
}

// The path of a probe's proposal for June through August.
pub fn Plot.proposal(self, initial: Str) -> Text {
  "/probes/{@probes[initial]}/proposal?{june_to_august}"
}

// Opens a case for north, and returns its path.
pub fn Plot.open_case(self, from: Str = "2026-06-01", through: Str = "2026-08-31") -> Text {
  @coop.open_case(@probes["N"], from, through)
}

// Spans of 2026, as JSON.
pub fn dates(spans: [(Str, Str)]) -> Text {
  items = spans.map(((from, through)) => body("'from':'2026-{from}','through':'2026-{through}'"))
  "[{items.join(",")}]"
}

// Approves a case for north, and returns its path.
pub fn approved(plot: Plot, offset: Str, from: Str = "06-01", through: Str = "08-31") -> Text {
  path = plot.open_case("2026-{from}", "2026-{through}")
  expect plot.coop.approve(path, offset).status() == 200
  path
}
