// Which addresses the routes accept, and which of them they count as one mailbox.
import server/scenarios
import ./scenes {
  analyst, bounce, changed, complain, deliver, reporter, retract, score, sender, with_server,
}

with scenarios

test "a mailbox is the same in quotes, and however its accents are encoded" {
  (one, other) = each(
    ("ann@mail.example", `"ann"@mail.example`),
    ("jos\u{e9}@mail.example", "jose\u{301}@mail.example"),
  )

  with_server(() => {
    mta = reporter()
    _ = deliver(mta, "b1", "shop.example", "2027-02-20", 9)
    expect changed(complain(mta, "b1", one))
    expect not changed(complain(mta, "b1", other))
    expect changed(retract(mta, "b1", other))
  })
}

test "a mailbox is the same after mailto: or rfc822;" {
  with_server(() => {
    (mta, reader) = (reporter(), analyst())
    _ = deliver(mta, "m", "m.example", "2027-02-15", 2000)
    expect changed(complain(mta, "m", "rfc822; ann@mail.example"))
    expect not changed(complain(mta, "m", "MAILTO:Ann+x@mail.example"))
    expect changed(retract(mta, "m", "ann@mail.example", "2027-03-01T08:45:00Z"))
    expect reader.get("/senders/m.example").int_at("evidence.0.complaints") == 0

    expect changed(complain(mta, "m", "mailto@mail.example"))
    expect changed(complain(mta, "m", "rfc822@mail.example"))
    expect reader.get("/senders/m.example").int_at("evidence.0.complaints") == 2
  })
}

test "a phone number complains once, whatever its tag" {
  with_server(() => {
    (mta, reader) = (reporter(), analyst())
    _ = deliver(mta, "k", "k.example", "2027-02-24", 1000)
    for tag in ["", "+shop", "+news"] {
      expect changed(complain(mta, "k", "+15551234567{tag}@mail.example")) == tag.is_empty()
      expect score(reader, "k.example") == 71
    }

    expect changed(complain(mta, "k", "+15557654321@mail.example"))
    expect score(reader, "k.example") == 60
  })
}

test "a phone number's tag is ignored in a retraction and in a bad address" {
  with_server(() => {
    mta = reporter()
    _ = deliver(mta, "r", "r.example", "2027-02-24", 1000)
    expect changed(complain(mta, "r", "+15551234567+shop@mail.example"))
    expect changed(retract(mta, "r", "+15551234567@mail.example"))
    expect score(analyst(), "r.example") == 87

    expect changed(bounce(mta, "r", "+15551234567+shop@mail.example"))
    expect not changed(bounce(mta, "r", "+15551234567@mail.example"))
  })
}

test "a bad address counts once, even if its domain is mistyped" {
  with_server(() => {
    (mta, reader) = (reporter(), analyst())
    _ = deliver(mta, "t", "typo.example", "2027-02-24", 1000)
    for (typo, points) in [("gmail,com", 86), ("gmail..com", 85), ("gmail", 84)] {
      expect changed(bounce(mta, "t", "ann@{typo}"))
      expect score(reader, "typo.example") == points
    }

    for again in ["ANN@Gmail,com", "ann+shop@gmail."] {
      expect not changed(bounce(mta, "t", again))
    }

    expect sender("typo.example").get("/totals").int_at("items.0.bad_addresses") == 3
  })
}

test "a bad address needs something on each side of its @, and a complaint needs a domain" {
  with_server(() => {
    mta = reporter()
    _ = deliver(mta, "t", "typo.example", "2027-02-24", 1000)
    for address in [
      "ann",
      "ann@",
      "ann@.",
      "ann@\u{a0}. ",
      "@gmail,com",
      "mailto:@gmail,com",
      "Ann <ann@mail.example>",
    ] {
      reply = bounce(mta, "t", address)
      expect reply.status() == 400 and reply.text_at("field") == "mailbox"
    }

    expect complain(mta, "t", "ann@gmail,com").status() == 400
    expect retract(mta, "t", "ann@gmail,com").status() == 400
  })
}

test "an angle bracket is refused only after a bad address's last @" {
  with_server(() => {
    mta = reporter()
    _ = deliver(mta, "t", "typo.example", "2027-02-24", 1000)
    expect changed(bounce(mta, "t", "ann@mail.example"))
    expect changed(bounce(mta, "t", "<ann@mail.example"))
    expect bounce(mta, "t", "ann@mail.example>").status() == 400
  })
}

// What may follow a bad address's @. `shouted` is the same, but for the case of ASCII letters.
table Piece | text: Str  | shouted: Str {
  letter    | "g"        | "G"
  domain    | "g.com"    | "G.Com"
  dot       | "."        | "."
  comma     | ","        | ","
  space     | " "        | " "
  plus      | "+"        | "+"
  quote     | `"`        | `"`
  literal   | "[::1]"    | "[::1]"
  small_u   | "ü"        | "ü"
  capital_u | "Ü"        | "Ü"
  split_u   | "u\u{308}" | "U\u{308}"
  opening   | "<"        | "<"
  closing   | ">"        | ">"
}

test "a bad address counts once for each thing that can follow its @" (
  endings: [([Piece; 2], Bool); 30],
) {
  with_server(() => {
    mta = reporter()
    _ = deliver(mta, "t", "typo.example", "2027-02-24", 1000)
    var seen = Set<Text>()
    for (pieces, is_short) in endings {
      own = pieces.first_items(if is_short { 1 } else { 2 })
      if own[0] is :space { continue }  // That would be one of the spaces around it.

      // If it ends in a dot or a space, it takes the final dot to show that.
      plain = own.map(it => it.text).join("")
      dot = if own[own.size - 1] is :dot | :space { "." } else { "" }
      first = bounce(mta, "t", "ann@{plain}{dot}")
      again = bounce(mta, "t", "mailto:Ann+x@ {own.map(it => it.shouted).join("")}.\u{a0}")
      if own.any(it => it is :opening | :closing) {
        expect first.status() == 400 and again.status() == 400
      } else {
        expect changed(first) == not seen.has(plain) and not changed(again)
        seen.add(plain)
      }
    }

    expect sender("typo.example").get("/totals").int_at("items.0.bad_addresses") == seen.size
  })
}
