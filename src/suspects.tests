// Naming the suspects, through the real server.
import server/scenarios
import ./cooperative { Cooperative, join, june_to_august }
import ./plot { Plot, proposal_path, with_plot }

with scenarios

// An item's `fewest`, and each suspect's id with whether it's certain.
type Item = (Text, List<(Text, Bool)>)

// This also checks the reply against those of /contradictions and /measurements/:id.
fn items(coop: Cooperative, query: Str = june_to_august) -> List<Item> {
  (reply, shown) = (coop.tom.get("/suspects?{query}"), coop.ada.get("/contradictions?{query}"))
  expect reply.int_at("items.size") == shown.int_at("items.size")
  List.filled_by(reply.int_at("items.size"), at => {
    expect reply.json_at("items.{at}.contradiction") == shown.json_at("items.{at}")
    suspects = List.filled_by(reply.int_at("items.{at}.suspects.size"), place => {
      field = "items.{at}.suspects.{place}"
      (id, certain) = (reply.text_at("{field}.id"), reply.json_at("{field}.certain"))
      alone = coop.ada.get("/measurements/{id}").body
      expect reply.json_at(field) == "{alone.trim_suffix("}")},\"certain\":{certain}}"
      (id, certain == "true")
    })

    (reply.json_at("items.{at}.fewest"), suspects)
  })
}

fn compare_all(plot: Plot) {
  for pair in ["RN", "RS", "RE", "NS", "NE", "SE"] { _ = plot.compare(pair) }
}

test "comparisons that agree have no suspects" {
  with_plot((coop, plot) => {
    compare_all(plot)
    expect items(coop) == []
  })
}

test "one mistyped comparison of six is certain, and withdrawing it unblocks the proposal" {
  with_plot((coop, plot) => {
    for pair in ["RN", "RS", "RE"] { _ = plot.compare(pair) }
    ns = plot.compare("NS", "32")
    for pair in ["NE", "SE"] { _ = plot.compare(pair) }
    expect items(coop) == [("1", [(ns, true)])]

    expect coop.withdraw(ns).status() == 200
    expect items(coop) == []
    proposal = coop.ada.get(proposal_path(plot.north))
    expect proposal.text_at("verdict") == "supported"
    expect proposal.json_at("offset") == "-2.00" and proposal.json_at("uncertainty") == "0.70"
  })
}

test "a single loop is a tie, which fresh comparisons break" {
  with_plot((coop, plot) => {
    (rn, rs, ns) = (plot.compare("RN"), plot.compare("RS"), plot.compare("NS", "32"))
    expect items(coop) == [("1", [(rn, false), (rs, false), (ns, false)])]
    _ = plot.compare("RN")
    expect items(coop) == [("1", [(rs, false), (ns, false)])]
    _ = plot.compare("RS")
    expect items(coop) == [("1", [(ns, true)])]
  })
}

test "two mistakes are both certain, and each can be tried out" {
  with_plot((coop, plot) => {
    for pair in ["RN", "RS"] { _ = plot.compare(pair) }
    (re, ns) = (plot.compare("RE", "26"), plot.compare("NS", "32"))
    for pair in ["NE", "SE"] { _ = plot.compare(pair) }
    expect items(coop) == [("2", [(re, true), (ns, true)])]
    expect items(coop, "{june_to_august}&without={re}") == [("1", [(ns, true)])]
    expect items(coop, "{june_to_august}&without={re},{ns}") == []
  })
}

test "no suspects are named if it would take more than three" {
  with_plot((coop, plot) => {
    ids = ["24", "26", "28", "30", "32"].map(typed => plot.compare("RN", typed))
    expect items(coop) == [("null", [])]
    expect coop.withdraw(ids[4]).status() == 200
    expect items(coop) == [("3", ids[..4].map(id => (id, false)))]
  })
}

test "two comparisons are suspects only if they differ by more than their uncertainties" {
  with_plot((coop, plot) => {
    typed = each("25", "25.01")
    (first, second) = (plot.compare("RN"), plot.compare("RN", typed))
    expect items(coop)
      == if typed == "25" { [] } else { [("1", [(first, false), (second, false)])] }
  })
}

test "each group has its own suspects, and a certificate can be one" {
  with_plot((coop, plot) => {
    compare_all(plot)
    (east, west) = (plot.east, coop.field_probe("west"))
    _ = coop.calibrate(east, "1")
    wrong = coop.calibrate(plot.south, "4").text_at("id")
    wests = ["20", "25"].map(typed => coop.compare((east, "21"), (west, typed)))

    expect items(coop)
      == [("1", [(wrong, true)]), ("1", wests.map(it => (it.text_at("id"), false)))]
    expect items(coop, "from=2026-07-01&through=2026-07-31") == []
  })
}

test "suspects are in the order recorded, whatever their dates" {
  with_plot((coop, plot) => {
    south = coop.calibrate(plot.south, "4", through: "2026-06-30").text_at("id")
    (rn, ns) = (plot.compare("RN", date: "2026-08-10"), plot.compare("NS"))
    expect items(coop) == [("1", [plot.certificate, south, rn, ns].map(id => (id, false)))]
  })
}

test "suspects are refused just as contradictions are" {
  with_plot((coop, _) => {
    for (client, query, status) in [
      (coop.fay.client, june_to_august, 403),
      (coop.admin, june_to_august, 403),
      (join("newcomer").client, june_to_august, 403),
      (coop.ada, "from=2026-06-02&through=2026-06-01", 400),
      (coop.ada, "from=2026-06-01", 400),
    ] {
      refused = client.get("/suspects?{query}")
      expect refused.status() == status
        and refused.body == client.get("/contradictions?{query}").body
    }
  })
}
