// Finding the offsets that rest on a measurement, through the real server.
import server/scenarios { kill, start }
import ./cooperative { Cooperative, acknowledgment, dates, join, june_to_august }
import ./plot { with_plot }

with scenarios

// Each case's path, with its `applies`.
fn resting_on(coop: Cooperative, measurement: Str) -> List<(Text, Text)> {
  reply = coop.tom.get("/measurements/{measurement}/cases")
  List.filled_by(reply.int_at("items.size"), at => {
    ("/cases/" + reply.text_at("items.{at}.id"), reply.json_at("items.{at}.applies"))
  })
}

test "a case is listed with the dates that no later approval has taken, until it's revoked" {
  with_plot((coop, plot) => {
    rn = plot.compare("RN")
    a = (coop.approved_case(plot.north, "-2"), dates([("06-01", "06-30"), ("08-01", "08-31")]))
    _ = plot.compare("RN", "25", "2026-07-10")
    b = (
      coop.approved_case(plot.north, "-3", "2026-07-01", "2026-07-31"),
      dates([("07-01", "07-31")]),
    )
    expect resting_on(coop, rn) == [a] and resting_on(coop, plot.certificate) == [a, b]

    expect coop.withdraw(plot.certificate).status() == 200
    expect resting_on(coop, rn) == [a] and resting_on(coop, plot.certificate) == [a, b]

    expect coop.revoke(b.0).status() == 201
    expect resting_on(coop, plot.certificate) == [a]
    kill()
    start([])
    expect resting_on(coop, plot.certificate) == [a]

    expect coop.revoke(a.0).status() == 201
    expect resting_on(coop, plot.certificate) == []
  })
}

test "a case that was wholly replaced isn't listed, even once its replacement is revoked" {
  with_plot((coop, plot) => {
    rn = plot.compare("RN")
    (_, second) = (coop.approved_case(plot.north, "-2"), coop.approved_case(plot.north, "-2"))
    expect resting_on(coop, rn) == [(second, dates([("06-01", "08-31")]))]
    expect coop.revoke(second).status() == 201
    expect resting_on(coop, rn) == []
  })
}

test "only an approved chain counts, and another probe's approval replaces nothing" {
  with_plot((coop, plot) => {
    (rn, ns, unused) = (plot.compare("RN"), plot.compare("NS"), plot.compare("RE"))
    (_, rejected) = (coop.open_case(plot.north), coop.open_case(plot.north))
    expect coop.ada.post("{rejected}/reject", `{"reason":"no"}`).status() == 200
    south = coop.open_case(plot.south)
    north = coop.approved_case(plot.north, "-2")
    expect coop.approve(south, "-1").status() == 200

    // A shorter chain comes too late for south's approval.
    shortcut = plot.compare("RS")
    whole = dates([("06-01", "08-31")])
    expect resting_on(coop, rn) == [(south, whole), (north, whole)]
    expect resting_on(coop, ns) == [(south, whole)]
    expect resting_on(coop, unused) == [] and resting_on(coop, shortcut) == []
  })
}

test "cases are paged and shown as in /cases, before and after the farmer acknowledges" {
  with_plot((coop, plot) => {
    _ = coop.send_readings(plot.north, [("2026-06-02", "06:00", "21")])
    _ = plot.compare("RN")
    (a, _) = (
      coop.approved_case(plot.north, "-2"),
      coop.approved_case(plot.north, "-2", "2026-06-10", "2026-06-10"),
    )
    _ = coop.open_case(plot.north)
    if each(false, true) {
      expect coop.fay.client.post("{a}/acknowledge", acknowledgment(["2026-06-02"])).status() == 200
    }

    var cursor = ""
    for spans in [dates([("06-01", "06-09"), ("06-11", "08-31")]), dates([("06-10", "06-10")])] {
      usual = coop.ada.get("/cases?limit=1&cursor={cursor}")
      page = coop.ada.get("/measurements/{plot.certificate}/cases?limit=1&cursor={cursor}")
      expect page.json_at("items")
        == "[{usual.json_at("items.0").trim_suffix("}")},\"applies\":{spans}}]"
      expect page.json_at("next") == if cursor == "" { usual.json_at("next") } else { "null" }
      cursor = usual.text_at("next")
    }
  })
}

test "a made-up measurement gets 404, and anyone but staff gets 403 whatever they name" {
  with_plot((coop, plot) => {
    expect coop.ada.get("/measurements/nothing/cases").status() == 404
    rn = plot.compare("RN")
    _ = coop.approved_case(plot.north, "-2")
    for client in [coop.fay.client, coop.admin, join("newcomer").client] {
      usual = client.get("/contradictions?{june_to_august}")
      for id in [rn, "nothing"] {
        refused = client.get("/measurements/{id}/cases")
        expect refused.status() == 403 and refused.body == usual.body
      }
    }
  })
}
