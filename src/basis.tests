import tasks
import server/scenarios { kill, start }
import ./cooperative { Cooperative, acknowledgment, appoint, body, with_cooperative }
import ./plot { with_plot }

with scenarios

const year = `"valid":{"from":"2026-01-01","through":"2026-12-31"}`

fn certified(name: Str, certificate: Str, offset: Str, uncertainty: Str) -> Text {
  whose = "'name':'{name}','certificate':'{certificate}'"
  body("'kind':'calibration',{whose},{year},'offset':{offset},'uncertainty':{uncertainty}")
}

fn compared(date: Str, uncertainty: Str, from: Str, to: Str) -> Text {
  body("'kind':'comparison','date':'{date}','uncertainty':{uncertainty},'from':{from},'to':{to}")
}

fn side(name: Str, reading: Str) -> Text { body("'name':'{name}','reading':{reading}") }

const l_204 = certified("reference", "L-204", "0.30", "0.20")
const june_10 = compared("2026-06-10", "0.50", side("reference", "22.00"), side("north", "24.00"))

fn expect_basis(coop: Cooperative, path: Str, entries: [Text]) {
  for client in [coop.fay.client, coop.tom, coop.ada] {
    expect client.get(path).json_at("basis") == "[{entries.join(",")}]"
  }
}

fn expect_no_basis(coop: Cooperative, path: Str) {
  for client in [coop.fay.client, coop.tom, coop.ada] {
    reply = client.get(path)
    expect reply.status() == 200 and not reply.contains("basis")
  }
}

test "a basis leads from the certificate to the probe, before and after it's acknowledged" {
  with_plot(reference_offset: "0.3", (coop, plot) => {
    _ = plot.compare("RN")
    _ = coop.send_readings(plot.north, [("2026-06-02", "06:00", "21")])
    path = coop.approved_case(plot.north, "-1.7")
    expect_basis(coop, path, [l_204, june_10])
    shown = coop.fay.client.get(path)
    expect not shown.contains(`"chain"`) and not shown.contains(`"review"`)

    closed = coop.fay.client.post("{path}/acknowledge", acknowledgment(["2026-06-02"]))
    expect closed.text_at("status") == "closed" and not closed.contains("basis")
    expect_basis(coop, path, [l_204, june_10])
  })
}

test "a comparison is shown from the laboratory's side, whichever way round it was typed" {
  with_plot(reference_offset: "0.3", (coop, plot) => {
    _ = plot.compare("RN")
    _ = coop.compare((plot.south, "23.5"), (plot.north, "25"), "2026-06-12", "0.4")
    path = coop.approved_case(plot.south, "-0.2")
    expect coop.fay.client.get(path).json_at("approval.uncertainty") == "1.10"
    june_12 = compared("2026-06-12", "0.40", side("north", "25.00"), side("south", "23.50"))
    expect_basis(coop, path, [l_204, june_10, june_12])
  })
}

test "a probe's own certificate is its whole basis" {
  with_plot(reference_offset: "0.3", (coop, plot) => {
    _ = coop.calibrate(plot.north, "-1.5", certificate: "L-300", uncertainty: "0.25")
    path = coop.approved_case(plot.north, "-1.5")
    expect_basis(coop, path, [certified("north", "L-300", "-1.50", "0.25")])
  })
}

test "a basis outlasts a withdrawal, better evidence, a replacement, a revocation and a restart" {
  with_plot(reference_offset: "0.3", (coop, plot) => {
    comparison = plot.compare("RN")
    first = coop.approved_case(plot.north, "-1.7")
    expect coop.withdraw(comparison).status() == 200
    _ = coop.compare((plot.reference, "22"), (plot.north, "25"), "2026-07-01", "0.3")
    second = coop.approved_case(plot.north, "-2.7")
    revocation = "/cases/" + coop.revoke(first).text_at("id")

    july_1 = compared("2026-07-01", "0.30", side("reference", "22.00"), side("north", "25.00"))
    for restarts in [false, true] {
      if restarts {
        kill()
        start([])
      }

      expect_basis(coop, first, [l_204, june_10])
      expect_basis(coop, second, [l_204, july_1])
      expect_no_basis(coop, revocation)
    }
  })
}

test "only an approved case has a basis, and only when it's asked for by itself" {
  with_plot(reference_offset: "0.3", (coop, plot) => {
    comparison = plot.compare("RN")
    paths = List.filled_by(3, _ => coop.open_case(plot.north))
    expect coop.ada.post("{paths[1]}/reject", `{"reason":"no"}`).status() == 200
    approved = coop.approve(paths[2], "-1.7")
    expect approved.status() == 200 and not approved.contains("basis")

    for path in [paths[0], paths[1], "/cases"] { expect_no_basis(coop, path) }
    expect_basis(coop, paths[2], [l_204, june_10])
    resting = coop.ada.get("/measurements/{comparison}/cases")
    expect resting.int_at("items.size") == 1 and not resting.contains("basis")

    expect coop.fay.client.get("/measurements/{comparison}").status() == 403
    expect coop.fay.client.get("/probes/{plot.reference}").status() == 404
  })
}

test "Gus's probe is left out of Fay's basis, even after he leaves, but not of his or the staff's" {
  with_plot(reference_offset: "0.3", (coop, plot) => {
    gus = appoint(coop.admin, "gus", "farmer")
    orchard = coop.field_probe("orchard", gus)
    _ = coop.compare((plot.reference, "22"), (orchard, "27"))
    _ = coop.compare((plot.north, "24"), (orchard, "28"), "2026-06-12")
    (his, hers) = (coop.approved_case(orchard, "-4.7"), coop.approved_case(plot.north, "-0.7"))

    (reference, north) = (side("reference", "22.00"), side("north", "24.00"))
    into = compared("2026-06-10", "0.50", reference, side("orchard", "27.00"))
    out_of = compared("2026-06-12", "0.50", side("orchard", "28.00"), north)
    expect gus.client.get(his).json_at("basis") == "[{l_204},{into}]"
    for staff in [coop.tom, coop.ada] {
      expect staff.get(hers).json_at("basis") == "[{l_204},{into},{out_of}]"
    }

    shown = coop.fay.client.get(hers)
    expect shown.int_at("basis.size") == 3 and shown.json_at("basis.0") == l_204
    expect shown.json_at("basis.1") == compared("2026-06-10", "0.50", reference, `{}`)
    expect shown.json_at("basis.2") == compared("2026-06-12", "0.50", `{}`, north)
    expect not shown.contains("orchard") and not shown.contains(orchard)

    expect coop.admin.delete("/people/{gus.id}/role").status() == 204
    expect coop.fay.client.get(hers).body == shown.body
  })
}

test "Fay isn't shown the certificate of Gus's probe, or the offset that would give his reading" {
  with_plot(reference_offset: "0.3", (coop, plot) => {
    orchard = coop.field_probe("orchard", appoint(coop.admin, "gus", "farmer"))
    _ = coop.calibrate(orchard, "-1", certificate: "L-777")
    _ = coop.compare((orchard, "27"), (plot.north, "24"))
    path = coop.approved_case(plot.north, "2")
    expect coop.tom.get(path).json_at("basis.0") == certified("orchard", "L-777", "-1.00", "0.20")

    certificate = body("'kind':'calibration',{year},'uncertainty':0.20")
    comparison = compared("2026-06-10", "0.50", `{}`, side("north", "24.00"))
    expect coop.fay.client.get(path).json_at("basis") == "[{certificate},{comparison}]"
  })
}

// This does without the plot, since a longer scene is tried in fewer orders.
test "a basis that's read during a withdrawal, a revocation and an acknowledgment is the same" {
  with_cooperative(coop => {
    (reference, _) = coop.certified_reference("0.3")
    north = coop.field_probe("north")
    comparison = coop.compare((reference, "22"), (north, "24")).text_at("id")
    _ = coop.send_readings(north, [("2026-06-02", "06:00", "21")])
    (path, days) = (coop.approved_case(north, "-1.7"), acknowledgment(["2026-06-02"]))
    _ = simulate(only: [], () => tasks.map_index(4, i => match i {
      0 => expect coop.withdraw(comparison).status() == 200
      1 => expect coop.revoke(path).status() == 201
      2 => expect coop.fay.client.post("{path}/acknowledge", days).status() == 200
      else => expect_basis(coop, path, [l_204, june_10])
    }))
  })
}
