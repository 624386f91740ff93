// Which of a recent day's complaints and bad addresses wait, and which count at once.
import server/scenarios { TestClient, day, kill, move_clock, start }
import ./scenes {
  analyst, blamed, bounce_times, changed, complain, complain_times, correct, deliver, past_scores,
  race_and_retry, reporter, retract, risk_and_score, send, sender, today, waiting, with_server,
  yesterday,
}

with scenarios

test "a first mailing's ordinary complaints and bad addresses settle with its deliveries" {
  set_time_limit(2m)
  with_server(() => {
    (mta, reader) = (reporter(), analyst())
    send(mta, "new.example", yesterday, 100_000, 50, bad: 1000)
    expect risk_and_score(reader, "new.example") == (2000, 60)
    expect reader.get("/senders/new.example").json_at("evidence.0")
      == `{"sent_on":"2027-02-28","weight":0.951695,"settled":false,"delivered":100000,`
        + `"bad_addresses":1000,"complaints":50,"waiting":{"complaints":50,"bad_addresses":1000}}`
    expect sender("new.example").get("/totals").int_at("items.0.bad_addresses") == 1000
    expect reader.get("/senders").int_at("items.0.score") == 60

    move_clock(day * 2)
    expect risk_and_score(reader, "new.example") == (2000, 60)
    move_clock(day)
    expect risk_and_score(reader, "new.example") == (1000, 75)
    expect waiting(reader, "new.example") == (0, 0)

    history = reader.get("/senders/new.example/history")
    expect history.int_at("days.0.change") == 15
    expect history.json_at("days.0.causes")
      == `{"fading":0,"settling":15,"reports":0,"parent":0,"relatives":0}`
    expect history.int_at("days.3.change") == 0
    expect history.json_at("days.3.reports")
      == `[{"sent_on":"2027-02-28","delivered":100000,"bad_addresses":1000,"complaints":50,`
        + `"retractions":0,"corrected":0}]`
  })
}

test "a monthly letter keeps its score" {
  set_time_limit(2m)
  with_server(() => {
    mta = reporter()
    for date in [yesterday, "2027-01-29", "2026-12-30", "2026-11-30", "2026-10-31", "2026-10-01"] {
      expect changed(deliver(mta, "{date}.example", "monthly.example", date, 100_000))
      complain_times(mta, "{date}.example", 80)
    }

    expect risk_and_score(analyst(), "monthly.example") == (800, 78)
  })
}

test "complaints beyond the allowance count at once" {
  with_server(() => {
    reader = analyst()
    send(reporter(), "spam.example", yesterday, 100_000, 300)
    expect waiting(reader, "spam.example") == (100, 0)
    expect risk_and_score(reader, "spam.example") == (192_339, 1)
  })
}

test "each allowance goes by whole thousands or fifties, after retractions" {
  with_server(() => {
    (mta, reader) = (reporter(), analyst())
    send(mta, "edge.example", today, 2999, 2, bad: 59)
    expect risk_and_score(reader, "edge.example") == (2000, 60)
    complain_times(mta, "edge.example", 1, first: 2)
    expect risk_and_score(reader, "edge.example") == (3000, 50)
    bounce_times(mta, "edge.example", 1, first: 59)
    expect risk_and_score(reader, "edge.example") == (3050, 49)
    expect changed(retract(mta, "edge.example", "0@mail.example"))
    expect risk_and_score(reader, "edge.example") == (2050, 59)

    send(mta, "small.example", today, 999, 1)
    expect waiting(reader, "small.example") == (0, 0)
    expect risk_and_score(reader, "small.example").0 == 3000
  })
}

test "a correction shrinks the allowance, and a further batch doesn't undo that" {
  with_server(() => {
    (mta, reader) = (reporter(), analyst())
    send(mta, "fix.example", today, 10_000, 10)
    expect risk_and_score(reader, "fix.example") == (2000, 60)
    expect changed(correct(mta, "fix.example", "fix.example", 4000))
    expect waiting(reader, "fix.example") == (4, 0)
    expect risk_and_score(reader, "fix.example") == (8000, 27)

    expect changed(deliver(mta, "more", "fix.example", today, 6000))
    expect risk_and_score(reader, "fix.example") == (8000, 27)
  })
}

test "relatives answer only for what's beyond each one's own allowance" {
  with_server(() => {
    (mta, reader) = (reporter(), analyst())
    send(mta, "a.shop.example", today, 100_000, 80)
    send(mta, "b.shop.example", today, 1000, 5)
    expect reader.get("/senders/new.shop.example").int_at("relatives.risk") == 4000
    expect risk_and_score(reader, "new.shop.example") == (4000, 42)
    expect blamed(reader, "new.shop.example") == "b.shop.example"

    move_clock(day * 4)
    expect blamed(reader, "new.shop.example") == "a.shop.example b.shop.example"
    expect past_scores(reader, "new.shop.example", 6) == [60, 46, 45, 44, 42, 60]
  })
}

test "a day's batches share one allowance" {
  (first, second) = each((30, 30), (60, 0))
  with_server(() => {
    (mta, reader) = (reporter(), analyst())
    for batch in ["a.example", "b.example"] {
      expect changed(deliver(mta, batch, "twice.example", today, 30_000))
    }

    complain_times(mta, "a.example", first)
    complain_times(mta, "b.example", second, crowd: "b")
    expect waiting(reader, "twice.example") == (60, 0)
    expect risk_and_score(reader, "twice.example") == (2000, 60)
  })
}

test "a flood doesn't make what already counts wait, for its sender, a relative or a history" {
  with_server(() => {
    (mta, reader, spammer) = (reporter(), analyst(), "a.shop.example")
    send(mta, spammer, today, 1000, 8, bad: 40)
    move_clock(day)
    before = (risk_and_score(reader, spammer), risk_and_score(reader, "b.shop.example"))
    expect before == ((9613, 23), (7613, 28))

    expect changed(deliver(mta, "flood", spammer, today, 10_000_000))
    kill()
    start([])
    expect waiting(reader, spammer) == (1, 20)

    // Later reactions get the larger allowance, and retracting those frees no earlier one.
    complain_times(mta, spammer, 5, first: 8)
    bounce_times(mta, spammer, 5, first: 40)
    expect changed(retract(mta, spammer, "8@mail.example"))
    expect waiting(reader, spammer) == (5, 25)
    expect (risk_and_score(reader, spammer), risk_and_score(reader, "b.shop.example")) == before
    expect reader.get("/senders/{spammer}/history").int_at("days.0.causes.reports") == 0

    move_clock(day)
    for n in 0..7 { expect changed(retract(mta, spammer, "{n}@mail.example")) }
    expect waiting(reader, spammer) == (5, 25)
    expect past_scores(reader, spammer, 3) == [50, 23, 23]
    expect past_scores(reader, "b.shop.example", 3) == [60, 28, 27]

    move_clock(day * 2)
    expect waiting(reader, spammer) == (0, 0) and risk_and_score(reader, spammer) == (0, 100)
  })
}

// A flood and its repeat race with a retraction and its repeat, and a complaint with its own
// retraction.
fn send_report(mta: TestClient, i: Int) -> scenarios.Reply {
  match i {
    0 | 1 => deliver(mta, "flood", "shop.example", today, 1_000_000)
    2 | 3 => retract(mta, "shop.example", "0@mail.example")
    4 => complain(mta, "shop.example", "ann@mail.example")
    else => retract(mta, "shop.example", "ann@mail.example")
  }
}

test "whatever fails, retractions that race with a flood cancel just their own complaints" {
  set_time_limit(5m)
  with_server(() => {
    (mta, reader) = (reporter(), analyst())
    send(mta, "shop.example", today, 1000, 4)
    race_and_retry(6, i => send_report(mta, i))

    expect reader.get("/senders/shop.example").int_at("evidence.0.complaints") == 3
    expect waiting(reader, "shop.example") == (1, 0)
  })
}
