// How senders answer for their relatives, and who is shown as to blame.
import server/scenarios { TestClient, kill, start }
import ./scenes {
  admin, analyst, blamed, bounce_times, changed, correct, deliver, relatives, reporter, retract,
  risk_and_score, score, send, sender, share, today, two_weeks_ago, unshare, with_server, yesterday,
}

with scenarios

fn risk_of(reader: TestClient, domain: Str, part: Str) -> Int {
  reader.get("/senders/{domain}").int_at("{part}.risk")
}

fn send_spam(mta: TestClient) {
  for name in ["s1", "s2"] { send(mta, "{name}.spam.example", two_weeks_ago, 2000, 20) }
}

test "a spammer's fresh subdomains answer for its others, and look-alikes don't" {
  with_server(() => {
    (mta, reader) = (reporter(), analyst())
    send_spam(mta)
    for name in ["s1.", "s2.", "s3.", "x.y.", ""] {
      expect risk_and_score(reader, "{name}spam.example") == (10_000, 23)
      expect relatives(reader, "{name}spam.example") == "spam.example 10000"
    }

    for alike in ["notspam.example", "spam.example.org"] {
      expect score(reader, alike) == 60 and risk_of(reader, alike, "relatives") == 0
      expect blamed(reader, alike) == ""
    }

    expect reader.get("/senders").json_at("items")
      == `[{"sender":"s1.spam.example","score":23,"grade":"poor","risk":10000},`
        + `{"sender":"s2.spam.example","score":23,"grade":"poor","risk":10000}]`
  })
}

test "a family follows retractions and corrections, and recent mail doesn't help it" {
  with_server(() => {
    (mta, reader) = (reporter(), analyst())
    send_spam(mta)
    send(mta, "s4.spam.example", yesterday, 1_000_000)
    expect risk_and_score(reader, "s3.spam.example").0 == 10_000
    expect changed(retract(mta, "s1.spam.example", "0@mail.example"))
    expect risk_and_score(reader, "s3.spam.example").0 == 9750
    expect risk_and_score(reader, "s1.spam.example") == (9500, 24)
    expect changed(correct(mta, "s2.spam.example", "s2.spam.example", 0))
    expect risk_and_score(reader, "s3.spam.example") == (19_500, 13)
    expect risk_and_score(reader, "s1.spam.example") == (9500, 24)
    expect sender("s1.spam.example").get("/totals").int_at("items.0.delivered") == 2000
  })
}

test "relatives with thin records are pooled, and a sender's own mail is left out" {
  with_server(() => {
    (mta, reader) = (reporter(), analyst())
    for n in 1..=4 { send(mta, "t{n}.thin.example", two_weeks_ago, 400, 4) }
    expect risk_and_score(reader, "t5.thin.example") == (8000, 27)
    expect risk_of(reader, "t1.thin.example", "relatives") == 6000
    expect risk_of(reader, "t1.thin.example", "inherited") == 6000
    expect risk_and_score(reader, "t1.thin.example") == (6800, 30)

    // Its own complaints don't come back to it through its parent.
    send(mta, "only.lone.example", two_weeks_ago, 400, 20)
    expect risk_of(reader, "only.lone.example", "relatives") == 0
    expect risk_of(reader, "only.lone.example", "inherited") == 2000
    expect risk_and_score(reader, "only.lone.example") == (11_600, 20)
    expect risk_and_score(reader, "lone.example").0 == 10_000
  })
}

test "a bad relative counts until a sender earns its record, and a clean one never helps" {
  with_server(() => {
    (mta, reader) = (reporter(), analyst())
    send(mta, "bank.example", two_weeks_ago, 18_000)
    send(mta, "promo.bank.example", two_weeks_ago, 2000, 100)
    expect score(reader, "bank.example") == 100 and score(reader, "promo.bank.example") == 5
    expect risk_of(reader, "new.bank.example", "inherited") == 0
    expect risk_of(reader, "new.bank.example", "relatives") == 5000
    expect score(reader, "new.bank.example") == 37
    send(mta, "new.bank.example", two_weeks_ago, 1000)
    expect risk_and_score(reader, "new.bank.example") == (2500, 54)
    expect changed(deliver(mta, "second", "new.bank.example", two_weeks_ago, 1000))
    expect score(reader, "new.bank.example") == 100

    send(mta, "mail.good.example", two_weeks_ago, 2_000_000)
    expect score(reader, "good.example") == 60 and score(reader, "new.good.example") == 60
  })
}

test "a mark parts the strangers under a host, even after a restart, until it's removed" {
  with_server(() => {
    (mta, reader) = (reporter(), analyst())
    send(mta, "host.example", two_weeks_ago, 18_000)
    send(mta, "a.host.example", two_weeks_ago, 2000, 100)
    expect score(reader, "b.host.example") == 37
    expect changed(share("HOST.example.")) and not changed(share("host.example"))
    for is_restarted in [false, true] {
      if is_restarted {
        kill()
        start([])
      }

      expect score(reader, "b.host.example") == 60
      expect reader.get("/senders/b.host.example").json_at("inherited")
        == `{"risk":2000,"percent":100}`
      expect relatives(reader, "b.host.example") == "b.host.example 0"
      expect score(reader, "x.a.host.example") == 5
      expect relatives(reader, "x.a.host.example") == "a.host.example 50000"
      expect score(reader, "host.example") == 100
      expect relatives(reader, "host.example") == "host.example 0"
      expect admin().get("/shared-domains").json_at("items")
        == `[{"domain":"host.example","since":"2027-03-01"}]`
    }

    expect unshare("host.example").status() == 204 and score(reader, "b.host.example") == 37
  })
}

test "relatives are blamed by their weighted harm, and then by name" {
  with_server(() => {
    (mta, reader) = (reporter(), analyst())
    for (name, complaints) in [("", 0), ("c.", 1), ("b.", 0), ("x.e.", 2)] {
      send(mta, "{name}rank.example", two_weeks_ago, 2000, complaints)
    }

    bounce_times(mta, "b.rank.example", 20)
    send(mta, "d.rank.example", "2027-02-01", 2000, 3)

    expect reader.get("/senders/rank.example/relatives").body
      == `{"items":[{"sender":"x.e.rank.example","score":75,"grade":"good","risk":1000},`
        + `{"sender":"d.rank.example","score":75,"grade":"good","risk":1000},`
        + `{"sender":"b.rank.example","score":85,"grade":"good","risk":500},`
        + `{"sender":"c.rank.example","score":85,"grade":"good","risk":500}]}`
    expect risk_of(reader, "rank.example", "relatives") == 785
    expect blamed(reader, "x.e.rank.example") == "d.rank.example b.rank.example c.rank.example"
  })
}

test "only the worst twenty relatives are shown, and never the sender itself" {
  with_server(() => {
    (mta, reader) = (reporter(), analyst())
    names = List.filled_by(22, n => "s{n.zero_pad(2)}.spam.example")
    for n, name in names {
      send(mta, name, two_weeks_ago, 2000, if n == 21 { 2 } else { 1 })
    }

    expect blamed(reader, "spam.example") == (names[21..] + names[..19]).join(" ")
    expect blamed(reader, names[21]) == names[..20].join(" ")
  })
}

test "a shared domain stays in its own family, and strangers under it don't join that" {
  with_server(() => {
    (mta, reader) = (reporter(), analyst())
    send(mta, "blogs.host.example", two_weeks_ago, 2000, 10)
    send(mta, "x.ann.blogs.host.example", two_weeks_ago, 2000, 30)
    _ = share("blogs.host.example")
    expect relatives(reader, "mail.host.example") == "host.example 5000"
    expect relatives(reader, "blogs.host.example") == "host.example 0"
    expect relatives(reader, "y.ann.blogs.host.example") == "ann.blogs.host.example 15000"
  })
}

test "relatives may add up to more than one sender can send, and their risk stops at a million" {
  with_server(() => {
    (mta, reader) = (reporter(), analyst())
    for n in 0..3 { send(mta, "s{n}.big.example", two_weeks_ago, 10_000_000_000) }
    expect relatives(reader, "new.big.example") == "big.example 0"
    expect reader.get("/senders/new.big.example/history").int_at("days.0.score") == 60

    for n in 0..2 { send(mta, "s{n}.spam.example", today, 0, 501) }
    expect relatives(reader, "new.spam.example") == "spam.example 1000000"
  })
}
