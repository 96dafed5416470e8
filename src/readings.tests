import server/scenarios { wait }
import ./cooperative { appoint, june_to_august, with_cooperative }
import ./plot { with_plot }

with scenarios

test "a reading can be sent again but not altered, and a batch is saved whole or not at all" {
  with_cooperative(coop => {
    north = coop.field_probe("north")
    first = ("2026-06-01", "06:00:00", "21.5")
    expect coop.send_readings(north, [first]).int_at("added") == 1
    expect coop.send_readings(north, [first]).int_at("added") == 0

    altered = [("2026-06-02", "06:00:00", "20"), ("2026-06-01", "06:00:00", "21.51")]
    expect coop.send_readings(north, altered).text_at("error") == "reading_exists"
    expect coop.fay.client.get("/probes/{north}/readings?{june_to_august}").json_at("items")
      == `[{"date":"2026-06-01","time":"06:00:00","value":21.50}]`
  })
}

test "a refused batch names its first reading that differs from a stored or an earlier one" {
  with_cooperative(coop => {
    north = coop.field_probe("north")
    expect coop.send_readings(north, [("2026-06-02", "06:00", "21")]).status() == 200
    altered = ("2026-06-02", "06:00", "25")
    clocks_go_back: List<(Str, Str, Str)> = [
      ("2026-10-25", "00:30", "21.01"),
      ("2026-10-25", "01:30", "21"),
      ("2026-10-25", "01:30", "20.98"),
    ]

    for (batch, named) in [
      (clocks_go_back + [altered], "2026-10-25 at 01:30:00 was 21.00, and is now sent as 20.98"),
      ([altered] + clocks_go_back, "2026-06-02 at 06:00:00 was 21.00, and is now sent as 25.00"),
    ] {
      refused = coop.send_readings(north, batch)
      expect refused.status() == 409 and refused.text_at("error") == "reading_exists"
      expect refused.text_at("message") == "a raw reading can't be altered: {named}"
    }

    expect coop.tom.get("/probes/{north}/readings?from=2026-01-01&through=2026-12-31")
        .json_at("items")
      == `[{"date":"2026-06-02","time":"06:00:00","value":21.00}]`
  })
}

test "impossible readings are refused" {
  with_cooperative(coop => {
    north = coop.field_probe("north")
    for value in ["-0.01", "100.01", "20.005"] {
      expect coop.send_readings(north, [("2026-06-01", "06:00:00", value)]).status() == 400
    }

    tomorrow = [("2027-03-02", "06:00:00", "20")]
    expect coop.send_readings(north, tomorrow).text_at("error") == "future_date"
    expect coop.send_readings("nothing", []).status() == 404
  })
}

test "a date is accepted once it has begun at UTC+14" {
  with_cooperative(coop => {
    (north, tomorrow) = (coop.field_probe("north"), [("2027-03-02", "00:00:00", "20")])
    wait(55m)  // The scene began just after 09:00 UTC.
    expect coop.send_readings(north, tomorrow).text_at("error") == "future_date"
    wait(5m)
    expect coop.send_readings(north, tomorrow).status() == 200
  })
}

test "readings are listed in pages, for just the dates asked for, and not to another farmer" {
  with_cooperative(coop => {
    north = coop.field_probe("north")
    for date in ["2026-09-01", "2026-08-31", "2026-06-01", "2026-05-31"] {
      expect coop.send_readings(north, [(date, "23:59:59", "20")]).status() == 200
    }

    path = "/probes/{north}/readings?{june_to_august}&limit=1"
    first = coop.ada.get(path)
    second = coop.ada.get("{path}&cursor={first.text_at("next")}")
    expect first.text_at("items.0.date") == "2026-06-01"
    expect second.text_at("items.0.date") == "2026-08-31" and second.json_at("next") == "null"
    expect appoint(coop.admin, "gus", "farmer").client.get(path).status() == 404

    backward = coop.ada.get("/probes/{north}/readings?from=2026-06-02&through=2026-06-01")
    expect backward.text_at("error") == "backward_span"
  })
}

test "a day's advice comes from its driest reading" {
  with_cooperative(coop => {
    (north, south) = (coop.field_probe("north"), coop.field_probe("south"))
    _ = coop.send_readings(south, [("2026-08-31", "06:00:00", "1")])
    _ = coop.send_readings(north, [
      ("2026-05-31", "06:00:00", "1"),
      ("2026-06-01", "06:00:00", "22"),
      ("2026-06-01", "12:00:00", "19.99"),
      ("2026-06-01", "18:00:00", "23"),
      ("2026-08-31", "06:00:00", "20"),
      ("2026-09-01", "06:00:00", "1"),
    ])

    reply = coop.fay.client.get("/probes/{north}/advice?{june_to_august}")
    expect reply.int_at("items.size") == 2
    expect reply.json_at("items.0.driest") == "19.99"
    expect reply.text_at("items.0.advice") == "irrigate"
    expect reply.text_at("items.1.advice") == "hold"
  })
}

test "a corrected value can be below 0 or above 100" {
  with_plot((coop, plot) => {
    for pair in ["RN", "RE"] { _ = plot.compare(pair) }
    for (probe, raw, offset, corrected, advised) in [
      (plot.north, "0", "-2", "-2.00", "irrigate"),
      (plot.east, "100", "1", "101.00", "hold"),
    ] {
      _ = coop.send_readings(probe, [("2026-06-02", "06:00", raw)])
      expect coop.approve(coop.open_case(probe), offset).text_at("status") == "closed"
      day = coop.advice(probe)
      expect day.json_at("items.0.corrected") == corrected
      expect day.text_at("items.0.advice") == advised
    }
  })
}
