import server/scenarios { checkpoint, count_writes_containing, kill, start }
import ./scenes {
  analyst, bounce, changed, complain, deliver, deliver_at, refusal, reporter, retract,
  risk_and_score, score, sender, with_server,
}

with scenarios

test "a batch counts once, even after a crash, and can't be reported with other details" {
  with_server(() => {
    mta = reporter()
    expect changed(deliver(mta, "b1", "shop.example", "2027-02-20", 500))
    kill()
    start([])
    expect not changed(deliver(mta, "b1", "SHOP.example.", "2027-02-20", 500))
    expect deliver(mta, "b1", "shop.example", "2027-02-20", 501).status() == 409
    expect deliver(mta, "b1", "shop.example", "2027-02-21", 500).status() == 409
    expect deliver(mta, "b1", "other.example", "2027-02-20", 500).status() == 409
  })
}

test "the day of sending is in UTC" {
  with_server(() => {
    reply = deliver_at(reporter(), "b1", "shop.example", "2027-02-20T23:30:00-05:00", 1)
    expect reply.text_at("sent_on") == "2027-02-21"
  })
}

test "a batch is the same in any time zone, and differs by a second" {
  with_server(() => {
    mta = reporter()
    first = deliver_at(mta, "b1", "shop.example", "2026-12-20T23:30:00-05:00", 1)
    expect changed(first) and first.text_at("sent_on") == "2026-12-21"
    expect not changed(deliver_at(mta, "b1", "shop.example", "2026-12-21T04:30:00Z", 1))
    expect refusal(deliver_at(mta, "b1", "shop.example", "2026-12-21T04:30:01Z", 1))
      == "409 batch_differs"
  })
}

test "deliveries that can't be true are refused" {
  with_server(() => {
    mta = reporter()
    expect deliver(mta, "b1", "shop.example", "2027-02-20", -1).status() == 400
    expect deliver(mta, "b1", "com", "2027-02-20", 1).status() == 400
    expect deliver(mta, "b1", "a.com", "9999-12-31", 1).text_at("error") == "in_the_future"
    expect deliver(mta, "b1", "a.com", "0000-01-01", 1).text_at("error") == "before_1970"
    expect deliver_at(mta, "b1", "a.com", "2027-03-01T09:06:00Z", 1).status() == 422
    expect changed(deliver_at(mta, "b1", "a.com", "2027-03-01T09:04:00Z", 10_000_000_000))
    expect deliver(mta, "b2", "a.com", "2027-03-01", 1).text_at("error") == "too_many"
  })
}

test "a mailbox counts once for each sender and day of sending, and a retraction cancels just that" {
  with_server(() => {
    mta = reporter()
    for batch in ["first", "second"] { _ = deliver(mta, batch, "shop.example", "2027-02-20", 9) }
    _ = deliver(mta, "next day", "shop.example", "2027-02-21", 9)
    _ = deliver(mta, "other sender", "news.example", "2027-02-20", 9)

    expect complain(mta, "first", "ann@mail.example").text_at("sent_on") == "2027-02-20"
    expect not changed(complain(mta, "second", "Ann+shop@mail.example"))
    expect changed(complain(mta, "first", "bo@mail.example"))
    expect changed(complain(mta, "next day", "ann@mail.example"))
    expect changed(complain(mta, "other sender", "ann@mail.example"))

    expect changed(retract(mta, "second", "ann@mail.example"))
    expect not changed(retract(mta, "first", "ann@mail.example"))

    // The other three complaints were still there to cancel.
    expect changed(retract(mta, "first", "bo@mail.example"))
    expect changed(retract(mta, "next day", "ann@mail.example"))
    expect changed(retract(mta, "other sender", "ann@mail.example"))
  })
}

test "a mailbox is the same in quotes, and however its accents are encoded" {
  (one, other) = each(
    ("ann@mail.example", `"ann"@mail.example`),
    ("jos\u{e9}@mail.example", "jose\u{301}@mail.example"),
  )

  with_server(() => {
    mta = reporter()
    _ = deliver(mta, "b1", "shop.example", "2027-02-20", 9)
    expect changed(complain(mta, "b1", one))
    expect not changed(complain(mta, "b1", other))
    expect changed(retract(mta, "b1", other))
  })
}

test "a mailbox is the same after mailto: or rfc822;" {
  with_server(() => {
    (mta, reader) = (reporter(), analyst())
    _ = deliver(mta, "m", "m.example", "2027-02-15", 2000)
    expect changed(complain(mta, "m", "rfc822; ann@mail.example"))
    expect not changed(complain(mta, "m", "MAILTO:Ann+x@mail.example"))
    expect changed(retract(mta, "m", "ann@mail.example", "2027-03-01T08:45:00Z"))
    expect reader.get("/senders/m.example").int_at("evidence.0.complaints") == 0

    expect changed(complain(mta, "m", "mailto@mail.example"))
    expect changed(complain(mta, "m", "rfc822@mail.example"))
    expect reader.get("/senders/m.example").int_at("evidence.0.complaints") == 2
  })
}

test "a phone number complains once, whatever its tag" {
  with_server(() => {
    (mta, reader) = (reporter(), analyst())
    _ = deliver(mta, "k", "k.example", "2027-02-24", 1000)
    for tag in ["", "+shop", "+news"] {
      expect changed(complain(mta, "k", "+15551234567{tag}@mail.example")) == tag.is_empty()
      expect score(reader, "k.example") == 71
    }

    expect changed(complain(mta, "k", "+15557654321@mail.example"))
    expect score(reader, "k.example") == 60
  })
}

test "a phone number's tag is ignored in a retraction and in a bad address" {
  with_server(() => {
    mta = reporter()
    _ = deliver(mta, "r", "r.example", "2027-02-24", 1000)
    expect changed(complain(mta, "r", "+15551234567+shop@mail.example"))
    expect changed(retract(mta, "r", "+15551234567@mail.example"))
    expect score(analyst(), "r.example") == 87

    expect changed(bounce(mta, "r", "+15551234567+shop@mail.example"))
    expect not changed(bounce(mta, "r", "+15551234567@mail.example"))
  })
}

test "a retraction that overtakes its complaint still cancels it" {
  with_server(() => {
    mta = reporter()
    _ = deliver(mta, "b1", "shop.example", "2027-02-20", 9)
    expect not changed(retract(mta, "b1", "ann@mail.example", "2027-02-22T10:00:00Z"))
    expect not changed(complain(mta, "b1", "ann@mail.example", "2027-02-21T10:00:00Z"))
    expect changed(complain(mta, "b1", "ann@mail.example", "2027-02-23T10:00:00Z"))
  })
}

test "reactions that can't be tied to mail are refused" {
  with_server(() => {
    (mta, ann) = (reporter(), "ann@mail.example")
    expect bounce(mta, "b1", ann).text_at("error") == "unknown_batch"
    _ = deliver(mta, "b1", "shop.example", "2027-02-20", 9)
    expect changed(bounce(mta, "b1", ann)) and not changed(bounce(mta, "b1", ann))
    expect complain(mta, "b1", "ann").text_at("field") == "mailbox"
    expect complain(mta, "b1", "mailto: @mail.example").text_at("field") == "mailbox"
    expect complain(mta, "b1", ann, "2027-02-20T07:54:00Z").text_at("error") == "before_sending"
    expect retract(mta, "b1", ann, "2027-03-02T00:00:00Z").text_at("error") == "in_the_future"
  })
}

test "a bad address counts once, even if its domain is mistyped" {
  with_server(() => {
    (mta, reader) = (reporter(), analyst())
    _ = deliver(mta, "t", "typo.example", "2027-02-24", 1000)
    for (typo, points) in [("gmail,com", 86), ("gmail..com", 85), ("gmail", 84)] {
      expect changed(bounce(mta, "t", "ann@{typo}"))
      expect score(reader, "typo.example") == points
    }

    for again in ["ANN@Gmail,com", "ann+shop@gmail."] {
      expect not changed(bounce(mta, "t", again))
    }

    expect sender("typo.example").get("/totals").int_at("items.0.bad_addresses") == 3
  })
}

test "a bad address needs something on each side of its @, and a complaint needs a domain" {
  with_server(() => {
    mta = reporter()
    _ = deliver(mta, "t", "typo.example", "2027-02-24", 1000)
    for address in [
      "ann",
      "ann@",
      "ann@.",
      "ann@\u{a0}. ",
      "@gmail,com",
      "mailto:@gmail,com",
      "Ann <ann@mail.example>",
    ] {
      reply = bounce(mta, "t", address)
      expect reply.status() == 400 and reply.text_at("field") == "mailbox"
    }

    expect complain(mta, "t", "ann@gmail,com").status() == 400
    expect retract(mta, "t", "ann@gmail,com").status() == 400
  })
}

test "an angle bracket is refused only after a bad address's last @" {
  with_server(() => {
    mta = reporter()
    _ = deliver(mta, "t", "typo.example", "2027-02-24", 1000)
    expect changed(bounce(mta, "t", "ann@mail.example"))
    expect changed(bounce(mta, "t", "<ann@mail.example"))
    expect bounce(mta, "t", "ann@mail.example>").status() == 400
  })
}

// What may follow a bad address's @. `shouted` is the same, but for the case of ASCII letters.
table Piece | text: Str  | shouted: Str {
  letter    | "g"        | "G"
  domain    | "g.com"    | "G.Com"
  dot       | "."        | "."
  comma     | ","        | ","
  space     | " "        | " "
  plus      | "+"        | "+"
  quote     | `"`        | `"`
  literal   | "[::1]"    | "[::1]"
  small_u   | "ü"        | "ü"
  capital_u | "Ü"        | "Ü"
  split_u   | "u\u{308}" | "U\u{308}"
  opening   | "<"        | "<"
  closing   | ">"        | ">"
}

test "a bad address counts once for each thing that can follow its @" (
  endings: [([Piece; 2], Bool); 30],
) {
  with_server(() => {
    mta = reporter()
    _ = deliver(mta, "t", "typo.example", "2027-02-24", 1000)
    var seen = Set<Text>()
    for (pieces, is_short) in endings {
      own = pieces.first_items(if is_short { 1 } else { 2 })
      if own[0] is :space { continue }  // That would be one of the spaces around it.

      // If it ends in a dot or a space, it takes the final dot to show that.
      plain = own.map(it => it.text).join("")
      dot = if own[own.size - 1] is :dot | :space { "." } else { "" }
      first = bounce(mta, "t", "ann@{plain}{dot}")
      again = bounce(mta, "t", "mailto:Ann+x@ {own.map(it => it.shouted).join("")}.\u{a0}")
      if own.any(it => it is :opening | :closing) {
        expect first.status() == 400 and again.status() == 400
      } else {
        expect changed(first) == not seen.has(plain) and not changed(again)
        seen.add(plain)
      }
    }

    expect sender("typo.example").get("/totals").int_at("items.0.bad_addresses") == seen.size
  })
}

test "a report that names a sender is refused if the batch is another's" {
  other = each("spam.example", "news.bank.example")
  with_server(() => {
    (mta, reader, ann) = (reporter(), analyst(), "ann@mail.example")
    _ = deliver(mta, "1001", "bank.example", "2027-02-15", 2000)
    expect refusal(deliver(mta, "1001", other, "2027-02-15", 2000)) == "409 batch_differs"
    expect refusal(complain(mta, "1001", ann, sender: other)) == "409 wrong_sender"
    expect refusal(retract(mta, "1001", ann, sender: other)) == "409 wrong_sender"
    expect refusal(bounce(mta, "1001", ann, sender: other)) == "409 wrong_sender"
    expect risk_and_score(reader, "bank.example") == (0, 100)

    // The refused retraction would have cancelled this, had it been kept.
    expect changed(complain(mta, "1001", ann, sender: "BANK.example."))
    expect risk_and_score(reader, "bank.example") == (500, 85)
  })
}

test "a sender has to be a domain, and is checked after the batch and before the times" {
  with_server(() => {
    (mta, ann) = (reporter(), "ann@mail.example")
    expect refusal(complain(mta, "b1", ann, sender: "spam.example")) == "409 unknown_batch"
    _ = deliver(mta, "b1", "shop.example", "2027-02-20", 9)
    for at in ["2027-02-01T00:00:00Z", "2027-04-01T00:00:00Z"] {
      expect refusal(complain(mta, "b1", ann, at, "spam.example")) == "409 wrong_sender"
      expect complain(mta, "b1", ann, at, "shop.example").status() == 422
    }

    for name in ["", "example"] { expect bounce(mta, "b1", ann, name).status() == 400 }
  })
}

test "reports at the very limits are accepted, and a complaint is never too late" {
  with_server(() => {
    (mta, longest_id) = (reporter(), "b".repeat(200))
    expect changed(deliver_at(mta, longest_id, "a.com", "1970-01-01T00:00:00Z", 0))
    expect deliver_at(mta, "b2", "a.com", "1969-12-31T23:59:59Z", 0).status() == 422
    expect changed(complain(mta, longest_id, "ann@mail.example", "1969-12-31T23:55:00Z"))
    expect changed(retract(mta, longest_id, "ann@mail.example", "2027-03-01T09:05:00Z"))
    expect changed(complain(mta, longest_id, "bo@mail.example", "2027-03-01T09:05:00Z"))
    expect changed(bounce(mta, longest_id, "nobody@mail.example"))
  })
}

test "a recipient's address is never saved or logged" {
  with_server(() => {
    (mta, since) = (reporter().with_header("idempotency-key", "k"), checkpoint())
    _ = deliver(reporter(), "spring-sale", "shop.example", "2027-02-20", 9)
    expect complain(mta, "no-such-batch", "annabel@mail.example").status() == 409
    expect changed(complain(mta, "spring-sale", "annabel@mail.example"))
    expect count_writes_containing("spring-sale") > 0
    expect count_writes_containing("annabel") == 0 and since.places_reached("annabel").is_empty()
  })
}
