import server/scenarios { day, move_clock }
import ./scenes {
  analyst, bounce, changed, complain, complain_times, correct, deliver, reporter, retract, score,
  share, with_server,
}

with scenarios

test "a standing shows late reactions under the day of sending" {
  with_server(() => {
    (mta, reader) = (reporter(), analyst())
    _ = deliver(mta, "b1", "shop.example", "2027-02-15", 4000)
    complain_times(mta, "b1", 3)
    _ = retract(mta, "b1", "0@mail.example")
    _ = bounce(mta, "b1", "nobody@mail.example")

    // That's 2.05 complaints in 4,000.
    standing = reader.get("/senders/Shop.Example")
    expect standing.int_at("risk") == 512 and standing.int_at("score") == 85
    expect standing.text_at("grade") == "good" and standing.int_at("evidence.size") == 1
    expect standing.json_at("evidence.0")
      == `{"sent_on":"2027-02-15","weight":0.500000,`
        + `"settled":true,"delivered":4000,"bad_addresses":1,"complaints":2,`
        + `"waiting":{"complaints":0,"bad_addresses":0}}`
  })
}

test "a flood of new mail helps only once it has had three whole days to draw complaints" {
  with_server(() => {
    (mta, reader) = (reporter(), analyst())
    _ = deliver(mta, "spam", "shop.example", "2027-03-01", 100)
    complain_times(mta, "spam", 7)
    expect score(reader, "shop.example") == 25
    _ = deliver(mta, "flood", "shop.example", "2027-03-01", 10_000_000)
    expect score(reader, "shop.example") == 25

    move_clock(day * 3 + 14h + 58m)
    expect score(reader, "shop.example") == 27  // The complaints have faded a little.
    move_clock(2m)
    expect score(reader, "shop.example") == 100
  })
}

test "a sender that stops sending fades back to a stranger" {
  with_server(() => {
    (mta, reader) = (reporter(), analyst())
    _ = deliver(mta, "b1", "shop.example", "2027-02-15", 2000)
    complain_times(mta, "b1", 24)
    expect score(reader, "shop.example") == 20
    move_clock(day * 14)
    expect score(reader, "shop.example") == 30
    move_clock(day * 251)
    expect reader.get("/senders/shop.example").int_at("evidence.size") == 1
    move_clock(day)
    expect reader.get("/senders/shop.example").int_at("evidence.size") == 0
    expect score(reader, "shop.example") == 60
  })
}

test "a subdomain starts from its parent's record, until it earns its own" {
  with_server(() => {
    (mta, reader) = (reporter(), analyst())
    _ = deliver(mta, "parent", "shop.example", "2027-02-15", 2000)
    complain_times(mta, "parent", 24)
    expect score(reader, "news.shop.example") == 20 and score(reader, "a.news.shop.example") == 20
    expect score(reader, "workshop.example") == 60

    _ = deliver(mta, "too recent", "news.shop.example", "2027-02-26", 1_000_000)
    expect score(reader, "news.shop.example") == 20

    _ = deliver(mta, "half", "news.shop.example", "2027-02-15", 1000)
    standing = reader.get("/senders/news.shop.example")
    expect standing.int_at("score") == 33
    expect standing.json_at("inherited") == `{"parent":"shop.example","risk":12000,"percent":50}`

    _ = deliver(mta, "other half", "news.shop.example", "2027-02-15", 1000)
    expect score(reader, "news.shop.example") == 100
    expect reader.get("/senders/a.news.shop.example").int_at("inherited.risk") == 0
    expect score(reader, "a.news.shop.example") == 33  // It answers for shop.example too.
    expect score(reader, "shop.example") == 20 and score(reader, "ads.shop.example") == 20
  })
}

test "a sender borrows until the very delivery that earns its record" {
  with_server(() => {
    (mta, reader) = (reporter(), analyst())
    for batch, (delivered, expected) in [(1998, (1, 2, 99)), (1, (1, 1, 99)), (1, (0, 0, 100))] {
      expect changed(deliver(mta, "{batch}", "near.example", "2027-02-15", delivered))
      standing = reader.get("/senders/near.example")
      borrowed = standing.int_at("inherited.percent")
      expect (borrowed, standing.int_at("risk"), standing.int_at("score")) == expected
    }
  })
}

test "what isn't a domain has no standing" {
  with_server(() => { expect analyst().get("/senders/com").status() == 404 })
}

test "a shared domain is nobody's parent, and keeps its own" {
  with_server(() => {
    (mta, reader) = (reporter(), analyst())
    _ = deliver(mta, "top", "host.example", "2027-02-15", 2000)
    complain_times(mta, "top", 24)
    _ = share("blogs.host.example")
    expect score(reader, "blogs.host.example") == 20 and score(reader, "mail.host.example") == 20
    expect score(reader, "x.ann.blogs.host.example") == 60
    expect reader.get("/senders/ann.blogs.host.example").json_at("inherited")
      == `{"risk":2000,"percent":100}`
  })
}

test "each report that changed a count is listed under the day that it was heard" {
  with_server(() => {
    (mta, reader) = (reporter(), analyst())
    _ = deliver(mta, "b1", "shop.example", "2027-02-15", 10)
    for _ in 0..2 { _ = complain(mta, "b1", "ann@mail.example") }
    move_clock(day)
    _ = retract(mta, "b1", "ann@mail.example")

    first = reader.get("/senders/shop.example/reports/2027-03-01")
    expect first.int_at("items.size") == 2 and first.int_at("items.0.count") == 10
    expect first.text_at("items.1.kind") == "complaint" and first.text_at("items.1.batch") == "b1"
    expect first.text_at("items.1.reported_by") == "reporter" and not first.contains("ann")

    second = reader.get("/senders/shop.example/reports/2027-03-02")
    expect second.text_at("items.0.kind") == "retraction"
    expect second.text_at("items.0.sent_on") == "2027-02-15"
  })
}

test "a day's reports come in pages, oldest first" {
  with_server(() => {
    (mta, reader, ann) = (reporter(), analyst(), "ann@mail.example")
    _ = deliver(mta, "b1", "trail.example", "2027-02-24", 1000)
    for _ in 0..2 { _ = complain(mta, "b1", ann) }
    _ = bounce(mta, "b1", ann)
    _ = retract(mta, "b1", ann)
    _ = correct(mta, "b1", "trail.example", 400)

    var pages = List<Text>(), cursor = ""
    loop {
      page = reader.get("/senders/trail.example/reports/2027-03-01?limit=2&cursor={cursor}")
      reports = List.filled_by(page.int_at("items.size"), i => {
        "{page.text_at("items.{i}.kind")} {page.int_at("items.{i}.count")}"
      })

      pages.push(reports.join(", "))
      if page.json_at("next") == "null" { break }
      cursor = page.text_at("next")
    }

    expect pages
      == ["deliveries 1000, complaint 1", "bad_address 1, retraction 1", "correction 600"]
  })
}
