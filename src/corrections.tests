// What lowering a batch's count does, and what it can't undo.
import server/scenarios { TestClient, kill, start }
import ./scenes {
  analyst, changed, complain, correct, deliver, race_and_retry, refusal, reporter, risk_and_score,
  send, sender, two_weeks_ago, with_server,
}

with scenarios

test "a correction lowers the standing, the evidence and the totals, and leaves a trace" {
  with_server(() => {
    (mta, reader) = (reporter(), analyst())
    send(mta, "a.example", two_weeks_ago, 2_000_000, 20)
    expect risk_and_score(reader, "a.example") == (10, 99)
    expect correct(mta, "a.example", "a.example", 2000).body
      == `{"sender":"a.example","sent_on":"2027-02-15","changed":true}`
    expect risk_and_score(reader, "a.example") == (10_000, 23)
    expect risk_and_score(reader, "news.a.example") == (10_000, 23)

    standing = reader.get("/senders/a.example")
    expect standing.int_at("evidence.0.delivered") == 2000
    expect standing.int_at("evidence.0.complaints") == 20
    expect sender("a.example").get("/totals").int_at("items.0.delivered") == 2000

    trail = reader.get("/senders/a.example/reports/2027-03-01")
    expect trail.int_at("items.size") == 22 and trail.text_at("items.21.kind") == "correction"
    expect trail.int_at("items.21.count") == 1_998_000

    history = reader.get("/senders/a.example/history")
    expect history.int_at("days.0.reports.size") == 1
    expect history.int_at("days.0.reports.0.delivered") == 2_000_000
    expect history.int_at("days.0.reports.0.corrected") == 1_998_000
  })
}

test "nothing restores a corrected count" {
  with_server(() => {
    (mta, reader) = (reporter(), analyst())
    send(mta, "a.example", two_weeks_ago, 2_000_000, 20)
    _ = correct(mta, "a.example", "a.example", 2000)

    for count in [2000, 5000, 2_000_000] {
      expect not changed(correct(mta, "a.example", "a.example", count))
    }

    expect not changed(deliver(mta, "a.example", "a.example", two_weeks_ago, 2_000_000))
    expect refusal(deliver(mta, "a.example", "a.example", two_weeks_ago, 2000))
      == "409 batch_differs"
    for count in [2_000_001, 10_000_000_001] {
      expect refusal(correct(mta, "a.example", "a.example", count)) == "422 above_reported"
    }

    expect correct(mta, "a.example", "a.example", -1).status() == 400
    expect mta.post("/corrections", `{"batch":"a.example","delivered":0}`).status() == 400
    expect mta.post("/corrections", `{"batch":"a.example","sender":"a.example"}`).status() == 400
    expect refusal(correct(mta, "none", "a.example", 0)) == "409 unknown_batch"
    for client in [reader, sender("a.example")] {
      expect correct(client, "a.example", "a.example", 0).status() == 403
    }

    expect risk_and_score(reader, "a.example") == (10_000, 23)
    kill()
    start([])
    expect not changed(correct(mta, "a.example", "a.example", 5000))
    expect risk_and_score(reader, "a.example") == (10_000, 23)
    expect reader.get("/senders/a.example/reports/2027-03-01").int_at("items.size") == 22
  })
}

test "a batch that's corrected to 0 keeps its complaints, and takes more" {
  with_server(() => {
    (mta, reader) = (reporter(), analyst())
    send(mta, "a.example", two_weeks_ago, 2_000_000, 20)
    for count in [2000, 0] {
      expect changed(correct(mta, "a.example", "a.example", count))
    }

    expect risk_and_score(reader, "a.example") == (12_000, 20)
    expect changed(complain(mta, "a.example", "20@mail.example"))
    expect risk_and_score(reader, "a.example") == (12_500, 19)
  })
}

test "a correction of another sender's batch is refused, whatever its count" {
  (other, count) = (each("spam.example", "news.bank.example"), each(0, 2000, 2001))
  with_server(() => {
    mta = reporter()
    _ = deliver(mta, "1001", "bank.example", two_weeks_ago, 2000)
    expect refusal(correct(mta, "1001", other, count)) == "409 wrong_sender"
    expect risk_and_score(analyst(), "bank.example") == (0, 100)
    expect changed(correct(mta, "1001", "BANK.example.", 0))
  })
}

// Three corrections race with each other, with a complaint, and with the batch's repeat.
fn send_report(mta: TestClient, i: Int) -> scenarios.Reply {
  match i {
    0 | 1 => correct(mta, "b1", "shop.example", 30)
    2 => correct(mta, "b1", "shop.example", 70)
    3 => complain(mta, "b1", "ann@mail.example")
    else => deliver(mta, "b1", "shop.example", two_weeks_ago, 100)
  }
}

test "whatever fails, corrections that are sent at once and then retried leave the lowest count" {
  set_time_limit(5m)
  with_server(() => {
    (mta, reader, shop) = (reporter(), analyst(), sender("shop.example"))
    _ = deliver(mta, "b1", "shop.example", two_weeks_ago, 100)
    race_and_retry(5, i => send_report(mta, i))

    standing = reader.get("/senders/shop.example")
    expect standing.int_at("evidence.0.delivered") == 30
    expect standing.int_at("evidence.0.complaints") == 1
    expect shop.get("/totals").int_at("items.0.delivered") == 30
    expect reader.get("/senders/shop.example/history").int_at("days.0.reports.0.corrected") == 70
  })
}
