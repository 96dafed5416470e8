// Sending a measurement again, as after a timeout, through the real server.
import tasks
import server/scenarios { Reply, TestClient, kill, move_clock, power_loss, start }
import ./cooperative { Cooperative, appoint, logged_in, june_to_august }
import ./plot { Plot, with_plot }

with scenarios

type Kind = comparison | calibration

fn with_key(client: TestClient) -> TestClient {
  client.with_header("idempotency-key", "north-june-10")
}

// Records a measurement of north, with this as its reading or its offset.
fn send(sender: TestClient, plot: Plot, kind: Kind, value: Str) -> Reply {
  match kind {
    :comparison => plot.coop.compare((plot.reference, "22"), (plot.north, value), sender: sender)
    :calibration => plot.coop.calibrate(plot.north, value, sender: sender)
  }
}

fn count(plot: Plot) -> Int {
  plot.coop.ada.get("/probes/{plot.north}/measurements").int_at("items.size")
}

// Each suspect's id, with whether it's certain. One withdrawal has to be enough.
fn suspects(coop: Cooperative) -> List<(Text, Bool)> {
  reply = coop.ada.get("/suspects?{june_to_august}")
  expect reply.int_at("items.size") == 1 and reply.int_at("items.0.fewest") == 1
  List.filled_by(reply.int_at("items.0.suspects.size"), at => {
    field = "items.0.suspects.{at}"
    (reply.text_at("{field}.id"), reply.json_at("{field}.certain") == "true")
  })
}

test "a mistake that's sent again under its key counts once, and stays tied with the right one" {
  with_plot((coop, plot) => {
    (kind, keyed) = (each(Kind.all), with_key(coop.tom))
    right = send(coop.tom, plot, kind, "23").text_at("id")
    var replies: List<Reply> = [send(keyed, plot, kind, "32"), send(keyed, plot, kind, "32")]
    kill()
    start([])
    replies.push(send(keyed, plot, kind, "32"))

    wrong = replies[0].text_at("id")
    for reply in replies {
      expect reply.status() == 201 and reply.text_at("id") == wrong
    }

    expect suspects(coop) == [(right, false), (wrong, false)]

    refused = send(keyed, plot, kind, "33")
    expect refused.status() == 409 and refused.text_at("error") == "key_reused"
    expect count(plot) == 2
  })
}

test "a mistake that's sent again with no key counts twice, and outvotes the right one" {
  with_plot((coop, plot) => {
    kind = each(Kind.all)
    ids = ["23", "32", "32"].map(value => send(coop.tom, plot, kind, value).text_at("id"))
    expect count(plot) == 3 and suspects(coop) == [(ids[0], true)]
  })
}

test "a key lasts a day from its first use, through a new login" {
  with_plot((coop, plot) => {
    kind = each(Kind.all)
    first = send(with_key(coop.tom), plot, kind, "23").text_at("id")
    move_clock(24h - 1m)
    again = with_key(logged_in("tom"))
    expect send(again, plot, kind, "23").text_at("id") == first
    move_clock(2m)
    expect send(again, plot, kind, "23").text_at("id") != first and count(plot) == 2
  })
}

test "a key is its sender's own, and a repeat after a change of role saves nothing" {
  with_plot((coop, plot) => {
    (kind, tim) = (each(Kind.all), appoint(coop.admin, "tim", "technician"))
    his = with_key(tim.client)
    for sender in [with_key(coop.tom), his] {
      expect send(sender, plot, kind, "23").status() == 201
    }

    expect coop.admin.put("/people/{tim.id}/role", `{"role":"agronomist"}`).status() == 204
    expect send(his, plot, kind, "23").text_at("error") == "already_done" and count(plot) == 2
  })
}

test "a repeat that races the first try counts once" {
  with_plot((coop, plot) => {
    (kind, keyed) = (each(Kind.all), with_key(coop.tom))
    ids = simulate(
      only: [],
      () => tasks.map_index(2, _ => send(keyed, plot, kind, "32").text_at("id")),
    )
    expect ids[0] == ids[1] and count(plot) == 1
  })
}

test "whatever became of the first try, sending it again under its key leaves one" {
  with_plot((coop, plot) => {
    (kind, keyed) = (each(Kind.all), with_key(coop.tom))
    _ = simulate(() => send(keyed, plot, kind, "32"))
    power_loss()
    start([])
    expect send(keyed, plot, kind, "32").status() == 201 and count(plot) == 1
  })
}
