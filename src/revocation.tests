// Taking back an approval, through the real server.
import server/scenarios { kill, start }
import ./cooperative { Cooperative, acknowledgment, appoint, body, dates, june_to_august }
import ./plot { Plot, with_plot, with_summer }

with scenarios

// Fay's offset and advice for June 2, June 12, June 20 and July 5.
fn advised(coop: Cooperative, plot: Plot) -> List<Text> {
  reply = coop.fay.client.get("/probes/{plot.north}/advice?{june_to_august}")
  List.filled_by(reply.int_at("items.size"), at => {
    reply.json_at("items.{at}.offset") + " " + reply.text_at("items.{at}.advice")
  })
}

const uncorrected: List<Text> = ["0.00 hold", "0.00 hold", "0.00 irrigate", "0.00 hold"]
const corrected: List<Text> = ["-2.00 irrigate", "-2.00 hold", "-2.00 irrigate", "-2.00 irrigate"]

const june_2 = "2026-06-02"
const july_5 = "2026-07-05"

fn changes(days: [Str], was: Str = "irrigate", now: Str = "hold") -> Text {
  "[{days.map(date => body("'date':'{date}','was':'{was}','now':'{now}'")).join(",")}]"
}

fn path_of(created: scenarios.Reply) -> Text { "/cases/" + created.text_at("id") }

// The new case as any other reply shows it, given one that cleared the whole summer.
fn without_cleared(revoked: scenarios.Reply) -> Text {
  revoked.body.replace(",\"cleared\":{dates([("06-01", "08-31")])}", "")
}

test "revoking needs no chain, removes the offset at once, and waits for the farmer" {
  with_summer((coop, plot, summer) => {
    expect coop.withdraw(plot.certificate).status() == 200
    expect advised(coop, plot) == corrected
    before = coop.ada.get(summer.approved)

    revoked = coop.revoke(summer.approved)
    expect revoked.status() == 201 and revoked.text_at("status") == "awaiting_farmer"
    expect revoked.text_at("revokes") == before.text_at("id")
    expect revoked.text_at("revocation.reason") == "wrong certificate"
    expect revoked.text_at("revocation.signed.by") == before.text_at("approval.signed.by")
    expect revoked.json_at("revocation.changed_days") == changes([june_2, july_5])
    for same in ["probe", "span"] { expect revoked.json_at(same) == before.json_at(same) }

    (path, fay) = (path_of(revoked), coop.fay.client)
    expect fay.post("{path}/acknowledge", acknowledgment([june_2])).text_at("error")
      == "different_days"
    if each(false, true) {
      kill()
      start([])
    }

    expect advised(coop, plot) == uncorrected
    expect fay.get(path).body == without_cleared(revoked)
    for absent in [`"approval"`, `"chain"`] { expect not coop.ada.get(path).body.contains(absent) }

    after = coop.ada.get(summer.approved)
    expect after.text_at("revoked_by") == revoked.text_at("id")
    for kept in ["status", "approval", "chain", "acknowledged"] {
      expect after.json_at(kept) == before.json_at(kept)
    }

    both = acknowledgment([july_5, june_2])
    closed = fay.post("{path}/acknowledge", both)
    expect closed.text_at("status") == "closed" and closed.text_at("acknowledged.by") == coop.fay.id
    expect fay.post("{path}/acknowledge", both).text_at("error") == "not_awaiting_farmer"
    kill()
    start([])
    expect fay.get(path).body == closed.body
  })
}

test "no loop blocks a revocation" {
  with_summer((coop, plot, summer) => {
    _ = plot.compare("RN", "30", "2026-06-11")
    expect coop.ada.get(summer.approved).text_at("review.verdict") == "contradicted"
    expect coop.revoke(summer.approved).status() == 201
  })
}

// Returns the case's path.
fn approve_july(coop: Cooperative, plot: Plot) -> Text {
  _ = plot.compare("RN", "25", "2026-07-10")
  july = coop.open_case(plot.north, "2026-07-01", "2026-07-31")
  expect coop.approve(july, "-3").json_at("approval.changed_days") == "[]"
  july
}

test "days that a later approval covers keep their offset" {
  with_summer((coop, plot, summer) => {
    _ = approve_july(coop, plot)
    expect coop.revoke(summer.approved).json_at("revocation.changed_days") == changes([june_2])
    expect advised(coop, plot) == uncorrected[..3] + ["-3.00 irrigate"]
  })
}

test "the approval that a revoked one replaced doesn't come back" {
  with_summer((coop, plot, summer) => {
    july = approve_july(coop, plot)
    expect coop.revoke(july).json_at("revocation.changed_days") == changes([july_5])
    expect advised(coop, plot) == corrected[..3] + ["0.00 hold"]
    expect coop.revoke(summer.approved).json_at("revocation.changed_days") == changes([june_2])
    expect advised(coop, plot) == uncorrected
  })
}

test "a new approval covers revoked days again, and the old one can't be revoked twice" {
  with_summer((coop, plot, summer) => {
    expect coop.revoke(summer.approved).status() == 201
    again = coop.approve(coop.open_case(plot.north), "-2")
    expect again.json_at("approval.changed_days") == changes([june_2, july_5], "hold", "irrigate")

    refused = coop.revoke(summer.approved)
    expect refused.status() == 409 and refused.text_at("error") == "already_revoked"
    expect advised(coop, plot) == corrected
  })
}

test "revoking an approval that has been wholly replaced changes nothing, and is closed" {
  with_summer((coop, plot, summer) => {
    _ = coop.approved_case(plot.north, "-2")
    revoked = coop.revoke(summer.approved)
    expect revoked.json_at("revocation.changed_days") == "[]"
      and revoked.text_at("status") == "closed"
    expect coop.fay.client.post("{path_of(revoked)}/acknowledge", acknowledgment([]))
        .text_at("error")
      == "not_awaiting_farmer"
    expect advised(coop, plot) == corrected
  })
}

test "only an agronomist revokes, only an approval, and a revocation can't be decided" {
  with_summer((coop, plot, summer) => {
    why = `{"reason":"no"}`
    for client in [coop.tom, coop.fay.client, coop.admin] {
      refused = client.post("{summer.approved}/revoke", why)
      expect refused.status() == 403
        and refused.body == client.post("{summer.approved}/reject", why).body
    }

    for sent in ["\{}", `{"reason":" "}`] {
      expect coop.ada.post("{summer.approved}/revoke", sent).status() == 400
    }

    (open, rejected) = (coop.open_case(plot.north), coop.open_case(plot.north))
    expect coop.ada.post("{rejected}/reject", why).status() == 200
    revocation = path_of(coop.revoke(summer.approved))
    for path in [open, rejected, revocation] {
      refused = coop.revoke(path)
      expect refused.status() == 409 and refused.text_at("error") == "not_approved"
    }

    expect coop.revoke("/cases/nothing").status() == 404
    expect coop.approve(revocation, "-2").text_at("error") == "already_decided"
    expect coop.ada.post("{revocation}/reject", why).text_at("error") == "already_decided"
  })
}

test "a revocation is listed and filtered like any case, and kept from other farmers" {
  with_summer((coop, plot, summer) => {
    (revoked, fay) = (coop.revoke(summer.approved), coop.fay.client)
    expect fay.get("/cases?status=awaiting_farmer&probe={plot.north}").json_at("items")
      == "[{without_cleared(revoked)}]"
    closed = fay.get("/cases?status=closed")
    expect closed.int_at("items.size") == 1
      and closed.text_at("items.0.revoked_by") == revoked.text_at("id")

    gus = appoint(coop.admin, "gus", "farmer").client
    hidden = gus.get(path_of(revoked))
    expect hidden.status() == 404 and hidden.body == gus.get("/cases/nothing").body
    expect gus.post("{path_of(revoked)}/acknowledge", acknowledgment([june_2, july_5])).status()
      == 404
    expect gus.get("/cases").int_at("items.size") == 0
  })
}

test "a revoked case that was waiting can still be acknowledged, and stays revoked" {
  with_summer((coop, plot, summer) => {
    expect coop.revoke(summer.approved).status() == 201
    waiting = coop.open_case(plot.north, through: "2026-06-30")
    expect coop.approve(waiting, "-2").text_at("status") == "awaiting_farmer"
    (revoked, fay) = (coop.revoke(waiting), coop.fay.client)
    expect fay.get(waiting).text_at("status") == "awaiting_farmer"

    closed = fay.post("{waiting}/acknowledge", acknowledgment([june_2]))
    expect closed.text_at("status") == "closed"
      and closed.text_at("revoked_by") == revoked.text_at("id")
    expect fay.get(path_of(revoked)).text_at("status") == "awaiting_farmer"
    expect advised(coop, plot) == uncorrected
  })
}

test "the reply to revoking says whether it took the offset out of use, and no other reply does" {
  with_plot((coop, plot) => {
    (north, fay) = (plot.north, coop.fay.client)
    _ = plot.compare("RN")
    _ = coop.send_readings(north, [(june_2, "06:00", "21")])
    (a, b) = (coop.approved_case(plot.north, "-2"), coop.approved_case(plot.north, "-2"))

    first = coop.revoke(a)
    expect first.status() == 201 and first.text_at("status") == "closed"
    expect first.json_at("revocation.changed_days") == "[]" and first.json_at("cleared") == "[]"
    expect fay.get("/probes/{north}/advice?{june_to_august}").text_at("items.0.advice")
      == "irrigate"

    second = coop.revoke(b)
    expect second.text_at("status") == "awaiting_farmer"
    expect second.json_at("revocation.changed_days") == changes([june_2])
    expect second.json_at("cleared") == `[{"from":"2026-06-01","through":"2026-08-31"}]`

    closed = fay.post("{path_of(second)}/acknowledge", acknowledgment([june_2]))
    expect closed.status() == 200 and not closed.contains("cleared")
    for path in ["/cases", a, b, path_of(first), path_of(second)] {
      for shown in [coop.ada.get(path), fay.get(path)] {
        expect shown.status() == 200 and not shown.contains("cleared")
      }
    }
  })
}

test "a revocation clears the dates that no later approval took, even with no readings" {
  with_plot((coop, plot) => {
    for date in ["2026-06-10", "2026-07-10"] { _ = plot.compare("RN", date: date) }
    (a, b) = (
      coop.approved_case(plot.north, "-2"),
      coop.approved_case(plot.north, "-2", "2026-07-01", "2026-07-31"),
    )
    if each(false, true) {
      expect coop.revoke(b).json_at("cleared") == dates([("07-01", "07-31")])
    }

    revoked = coop.revoke(a)
    expect revoked.text_at("status") == "closed"
      and revoked.json_at("revocation.changed_days") == "[]"
    expect revoked.json_at("cleared") == dates([("06-01", "06-30"), ("08-01", "08-31")])
  })
}

test "a late reading is corrected and reopens no case, but a revocation lists its day" {
  with_plot((coop, plot) => {
    _ = plot.compare("RN")
    path = coop.approved_case(plot.north, "-2")
    expect coop.send_readings(plot.north, [(june_2, "06:00", "21")]).status() == 200
    day = coop.advice(plot.north)
    expect day.json_at("items.0.corrected") == "19.00"
    expect day.text_at("items.0.advice") == "irrigate"

    shown = coop.fay.client.get(path)
    expect shown.text_at("status") == "closed" and shown.json_at("approval.changed_days") == "[]"

    revoked = coop.revoke(path)
    expect revoked.text_at("status") == "awaiting_farmer"
    expect revoked.json_at("revocation.changed_days") == changes([june_2], "irrigate", "hold")
  })
}

test "a probe that gives no advice is corrected and put back, with no days to acknowledge" {
  with_plot((coop, plot) => {
    spare = coop.spare_probe("spare")
    _ = coop.compare((plot.reference, "22"), (spare, "24"))
    _ = coop.send_readings(spare, [(june_2, "06:00", "21")])
    approved = coop.approve(coop.open_case(spare), "-2")
    expect approved.text_at("status") == "closed"
    expect approved.json_at("approval.changed_days") == "[]"
    expect coop.advice(spare).json_at("items")
      == `[{"date":"2026-06-02","driest":21.00,"offset":-2.00,"corrected":19.00}]`

    revoked = coop.revoke(path_of(approved))
    expect revoked.text_at("status") == "closed"
    expect revoked.json_at("revocation.changed_days") == "[]"
    expect revoked.json_at("cleared") == dates([("06-01", "08-31")])
    expect coop.advice(spare).json_at("items.0.corrected") == "21.00"
  })
}
