import server/scenarios { TestClient, checkpoint, count_writes_containing, kill, start }
import ./scenes {
  analyst, bounce, changed, complain, deliver, deliver_at, race_and_retry, refusal, reporter,
  retract, risk_and_score, with_server,
}

with scenarios

test "a batch counts once, even after a crash, and can't be reported with other details" {
  with_server(() => {
    mta = reporter()
    expect changed(deliver(mta, "b1", "shop.example", "2027-02-20", 500))
    kill()
    start([])
    expect not changed(deliver(mta, "b1", "SHOP.example.", "2027-02-20", 500))
    expect deliver(mta, "b1", "shop.example", "2027-02-20", 501).status() == 409
    expect deliver(mta, "b1", "shop.example", "2027-02-21", 500).status() == 409
    expect deliver(mta, "b1", "other.example", "2027-02-20", 500).status() == 409
  })
}

test "the day of sending is in UTC" {
  with_server(() => {
    reply = deliver_at(reporter(), "b1", "shop.example", "2027-02-20T23:30:00-05:00", 1)
    expect reply.text_at("sent_on") == "2027-02-21"
  })
}

test "a batch is the same in any time zone, and differs by a second" {
  with_server(() => {
    mta = reporter()
    first = deliver_at(mta, "b1", "shop.example", "2026-12-20T23:30:00-05:00", 1)
    expect changed(first) and first.text_at("sent_on") == "2026-12-21"
    expect not changed(deliver_at(mta, "b1", "shop.example", "2026-12-21T04:30:00Z", 1))
    expect refusal(deliver_at(mta, "b1", "shop.example", "2026-12-21T04:30:01Z", 1))
      == "409 batch_differs"
  })
}

test "deliveries that can't be true are refused" {
  with_server(() => {
    mta = reporter()
    expect deliver(mta, "b1", "shop.example", "2027-02-20", -1).status() == 400
    expect deliver(mta, "b1", "com", "2027-02-20", 1).status() == 400
    expect deliver(mta, "b1", "a.com", "9999-12-31", 1).text_at("error") == "in_the_future"
    expect deliver(mta, "b1", "a.com", "0000-01-01", 1).text_at("error") == "before_1970"
    expect deliver_at(mta, "b1", "a.com", "2027-03-01T09:06:00Z", 1).status() == 422
    expect changed(deliver_at(mta, "b1", "a.com", "2027-03-01T09:04:00Z", 10_000_000_000))
    expect deliver(mta, "b2", "a.com", "2027-03-01", 1).text_at("error") == "too_many"
  })
}

test "a mailbox counts once for each sender and day of sending, and a retraction cancels just that" {
  with_server(() => {
    mta = reporter()
    for batch in ["first", "second"] { _ = deliver(mta, batch, "shop.example", "2027-02-20", 9) }
    _ = deliver(mta, "next day", "shop.example", "2027-02-21", 9)
    _ = deliver(mta, "other sender", "news.example", "2027-02-20", 9)

    expect complain(mta, "first", "ann@mail.example").text_at("sent_on") == "2027-02-20"
    expect not changed(complain(mta, "second", "Ann+shop@mail.example"))
    expect changed(complain(mta, "first", "bo@mail.example"))
    expect changed(complain(mta, "next day", "ann@mail.example"))
    expect changed(complain(mta, "other sender", "ann@mail.example"))

    expect changed(retract(mta, "second", "ann@mail.example"))
    expect not changed(retract(mta, "first", "ann@mail.example"))

    // The other three complaints were still there to cancel.
    expect changed(retract(mta, "first", "bo@mail.example"))
    expect changed(retract(mta, "next day", "ann@mail.example"))
    expect changed(retract(mta, "other sender", "ann@mail.example"))
  })
}

test "a retraction that overtakes its complaint still cancels it" {
  with_server(() => {
    mta = reporter()
    _ = deliver(mta, "b1", "shop.example", "2027-02-20", 9)
    expect not changed(retract(mta, "b1", "ann@mail.example", "2027-02-22T10:00:00Z"))
    expect not changed(complain(mta, "b1", "ann@mail.example", "2027-02-21T10:00:00Z"))
    expect changed(complain(mta, "b1", "ann@mail.example", "2027-02-23T10:00:00Z"))
  })
}

test "reactions that can't be tied to mail are refused" {
  with_server(() => {
    (mta, ann) = (reporter(), "ann@mail.example")
    expect bounce(mta, "b1", ann).text_at("error") == "unknown_batch"
    _ = deliver(mta, "b1", "shop.example", "2027-02-20", 9)
    expect changed(bounce(mta, "b1", ann)) and not changed(bounce(mta, "b1", ann))
    expect complain(mta, "b1", "ann").text_at("field") == "mailbox"
    expect complain(mta, "b1", "mailto: @mail.example").text_at("field") == "mailbox"
    expect complain(mta, "b1", ann, "2027-02-20T07:54:00Z").text_at("error") == "before_sending"
    expect retract(mta, "b1", ann, "2027-03-02T00:00:00Z").text_at("error") == "in_the_future"
  })
}

test "a report that names a sender is refused if the batch is another's" {
  other = each("spam.example", "news.bank.example")
  with_server(() => {
    (mta, reader, ann) = (reporter(), analyst(), "ann@mail.example")
    _ = deliver(mta, "1001", "bank.example", "2027-02-15", 2000)
    expect refusal(deliver(mta, "1001", other, "2027-02-15", 2000)) == "409 batch_differs"
    expect refusal(complain(mta, "1001", ann, sender: other)) == "409 wrong_sender"
    expect refusal(retract(mta, "1001", ann, sender: other)) == "409 wrong_sender"
    expect refusal(bounce(mta, "1001", ann, sender: other)) == "409 wrong_sender"
    expect risk_and_score(reader, "bank.example") == (0, 100)

    // The refused retraction would have cancelled this, had it been kept.
    expect changed(complain(mta, "1001", ann, sender: "BANK.example."))
    expect risk_and_score(reader, "bank.example") == (500, 85)
  })
}

test "a sender has to be a domain, and is checked after the batch and before the times" {
  with_server(() => {
    (mta, ann) = (reporter(), "ann@mail.example")
    expect refusal(complain(mta, "b1", ann, sender: "spam.example")) == "409 unknown_batch"
    _ = deliver(mta, "b1", "shop.example", "2027-02-20", 9)
    for at in ["2027-02-01T00:00:00Z", "2027-04-01T00:00:00Z"] {
      expect refusal(complain(mta, "b1", ann, at, "spam.example")) == "409 wrong_sender"
      expect complain(mta, "b1", ann, at, "shop.example").status() == 422
    }

    for name in ["", "example"] { expect bounce(mta, "b1", ann, name).status() == 400 }
  })
}

test "reports at the very limits are accepted, and a complaint is never too late" {
  with_server(() => {
    (mta, longest_id) = (reporter(), "b".repeat(200))
    expect changed(deliver_at(mta, longest_id, "a.com", "1970-01-01T00:00:00Z", 0))
    expect deliver_at(mta, "b2", "a.com", "1969-12-31T23:59:59Z", 0).status() == 422
    expect changed(complain(mta, longest_id, "ann@mail.example", "1969-12-31T23:55:00Z"))
    expect changed(retract(mta, longest_id, "ann@mail.example", "2027-03-01T09:05:00Z"))
    expect changed(complain(mta, longest_id, "bo@mail.example", "2027-03-01T09:05:00Z"))
    expect changed(bounce(mta, longest_id, "nobody@mail.example"))
  })
}

test "a recipient's address is never saved or logged" {
  with_server(() => {
    (mta, since) = (reporter().with_header("idempotency-key", "k"), checkpoint())
    _ = deliver(reporter(), "spring-sale", "shop.example", "2027-02-20", 9)
    expect complain(mta, "no-such-batch", "annabel@mail.example").status() == 409
    expect changed(complain(mta, "spring-sale", "annabel@mail.example"))
    expect count_writes_containing("spring-sale") > 0
    expect count_writes_containing("annabel") == 0 and since.places_reached("annabel").is_empty()
  })
}

// Ann complains twice, and Bo's complaint races with his retraction.
fn send_report(mta: TestClient, i: Int) -> scenarios.Reply {
  match i {
    0 | 1 => complain(mta, "b1", "ann@mail.example")
    2 => complain(mta, "b1", "bo@mail.example")
    3 => retract(mta, "b1", "bo@mail.example")
    else => deliver(mta, "b2", "shop.example", "2027-02-15", 5)
  }
}

test "whatever fails, reports that are sent at once and then retried count once" {
  set_time_limit(5m)
  with_server(() => {
    (mta, reader) = (reporter(), analyst())
    _ = deliver(mta, "b1", "shop.example", "2027-02-15", 10)
    race_and_retry(6, i => send_report(mta, i))

    standing = reader.get("/senders/shop.example")
    expect standing.int_at("evidence.0.complaints") == 1
    expect standing.int_at("evidence.0.delivered") == 15
  })
}
