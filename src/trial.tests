// Trying a withdrawal with `without`, through the real server.
import server/scenarios
import ./cooperative { join, june_to_august, verdict }
import ./plot { Plot, proposal_path, with_plot }

with scenarios

// Every route that takes `without`.
fn trial_paths(plot: Plot) -> List<Text> {
  ["/contradictions?{june_to_august}", "/suspects?{june_to_august}"]
    + [plot.reference, plot.north, plot.south, plot.east].map(probe => proposal_path(probe))
}

test "trying a withdrawal changes the proposal, but not the evidence, the case or its approval" {
  with_plot((coop, plot) => {
    (rn, rs, ns) = (plot.compare("RN"), plot.compare("RS"), plot.compare("NS", "32"))
    (path, proposal) = (coop.open_case(plot.north), proposal_path(plot.north))
    before = coop.ada.get(proposal)
    expect before.text_at("verdict") == "contradicted"

    expect verdict(coop.ada.get("{proposal}&without={ns}")) == "supported -2.00 0.70"
    expect verdict(coop.tom.get("{proposal}&without={rn}")) == "supported 7.00 1.20"
    expect coop.ada.get("{proposal}&without={plot.certificate}").text_at("verdict") == "no_chain"
    expect coop.ada.get("{proposal}&without=nothing").text_at("error") == "unknown_measurement"

    expect coop.approve(path, "-2").text_at("error") == "contradicted"
    expect coop.ada.post("{path}/approve?without={ns}", `{"offset":-2}`).text_at("error")
      == "contradicted"
    expect coop.ada.get("{path}?without={ns}").text_at("review.verdict") == "contradicted"
    expect coop.ada.get(proposal).body == before.body
    for id in [plot.certificate, rn, rs, ns] {
      expect not coop.ada.get("/measurements/{id}").contains("withdrawn")
    }
  })
}

test "`without` takes 1 to 20 ids, which may be repeated, withdrawn or outside the span" {
  with_plot((coop, plot) => {
    (_, _, ns) = (plot.compare("RN"), plot.compare("RS"), plot.compare("NS", "32"))
    (early, withdrawn) = (plot.compare("RN", date: "2026-05-31"), plot.compare("RN"))
    expect coop.withdraw(withdrawn).status() == 200
    twenty = List.filled(20, ns).join(",")

    for path in trial_paths(plot) {
      expect coop.ada.get("{path}&without={early},{withdrawn}").body == coop.ada.get(path).body
      once = coop.ada.get("{path}&without={ns}")
      expect once.status() == 200 and coop.ada.get("{path}&without={twenty}").body == once.body

      for (listed, code) in [
        ("", "bad_request"),
        ("{twenty},{ns}", "bad_request"),
        ("{ns}&without={early}", "bad_request"),
        ("{ns},nothing", "unknown_measurement"),
        ("{ns},", "unknown_measurement"),
        ("{plot.north}", "unknown_measurement"),
        ("f".repeat(10_000), "unknown_measurement"),
      ] {
        refused = coop.ada.get("{path}&without={listed}")
        expect refused.status() == 400 and refused.text_at("error") == code
      }
    }
  })
}

test "anyone but staff gets the same refusal, whatever `without` names" {
  with_plot((coop, plot) => {
    too_many = List.filled(21, plot.certificate).join(",")
    for client in [coop.fay.client, coop.admin, join("newcomer").client] {
      usual = client.get("/contradictions?{june_to_august}")
      for path in trial_paths(plot) {
        for listed in [plot.certificate, "nothing", "", too_many] {
          refused = client.get("{path}&without={listed}")
          expect refused.status() == 403 and refused.body == usual.body
        }
      }
    }
  })
}

// The ranges are small, so that chains often tie, and loops often disagree. May is outside the
// span.
type Pair = rn | rs | re | ns | ne | se
type Typed = Int where 20 <= it <= 25
type Month = Int where 5 <= it <= 7
type Comparisons = List<(Pair, Typed?, Month)> where it.size <= 8
type Picks = List<u8> where 1 <= it.size <= 3

test "trying a withdrawal gets the very reply that really withdrawing does" (
  comparisons: Comparisons,
  picks: Picks,
) {
  with_plot((coop, plot) => {
    var ids: List<Text> = [plot.certificate]
    for (pair, typed, month) in comparisons {
      ids.push(
        plot.compare(pair.name.upper_ascii(), typed.map(value => "{value}"), "2026-0{month}-10")
      )
    }

    tried = picks.map(pick => ids[Int(pick) % ids.size])
    foreseen = trial_paths(plot).map(path => coop.ada.get("{path}&without={tried.join(",")}").body)
    for id in Set.of(tried) { expect coop.withdraw(id).status() == 200 }
    expect trial_paths(plot).map(path => coop.ada.get(path).body) == foreseen
  })
}
