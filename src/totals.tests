import time
import server/scenarios { day, kill, move_clock, start }
import ./scenes {
  bounce, complain, deliver, deliver_at, reporter, retract, sender, with_server,
  with_unblurred_server,
}

with scenarios

test "a sender sees its own weeks, and not its parent's or its subdomain's" {
  with_server(() => {
    mta = reporter()
    _ = deliver(mta, "monday", "news.shop.example", "2027-02-22", 100)
    _ = deliver(mta, "sunday", "news.shop.example", "2027-02-28", 20)
    _ = deliver(mta, "next week", "news.shop.example", "2027-03-01", 3)
    _ = deliver(mta, "parent", "shop.example", "2027-02-22", 4000)
    _ = deliver(mta, "child", "a.news.shop.example", "2027-02-22", 50_000)
    _ = bounce(mta, "sunday", "nobody@mail.example")

    totals = sender("news.shop.example").get("/totals")
    expect totals.int_at("items.size") == 2 and totals.int_at("items.0.delivered") == 3
    expect totals.json_at("items.1")
      == `{"week_of":"2027-02-22","delivered":120,"bad_addresses":1,"approximate_complaints":null}`
  })
}

test "weeks come newest first, in pages" {
  with_server(() => {
    (mta, shop) = (reporter(), sender("shop.example"))
    mondays = ["2027-03-01", "2027-02-22", "2026-12-28", "1970-01-05"]
    for monday in mondays.reversed() { _ = deliver(mta, monday, "shop.example", monday, 1) }

    limit = each(1, 2, 3, 4, 5)
    var seen = List<Text>(), cursor = each("", "not a cursor")
    loop {
      page = shop.get("/totals?limit={limit}&cursor={cursor.percent_encode()}")
      expect page.int_at("items.size") == min(limit, 4 - seen.size)
      for i in 0..page.int_at("items.size") { seen.push(page.text_at("items.{i}.week_of")) }
      expect (page.json_at("next") == "null") == (seen.size == 4)
      if seen.size == 4 { break }
      cursor = page.text_at("next")
    }

    expect seen.join(" ") == mondays.join(" ")
  })
}

test "a week's complaints are hidden until it has closed, and then the figure never moves" {
  with_server(() => {
    (mta, shop) = (reporter(), sender("shop.example"))
    _ = deliver(mta, "b1", "shop.example", "2027-03-01", 5000)
    before = shop.get("/totals").body
    for n in 0..150 { _ = complain(mta, "b1", "{n}@mail.example") }
    move_clock(day * 14)
    expect shop.get("/totals").body == before

    // The blur is past 80 less than once in a billion weeks.
    move_clock(day)
    shown = shop.get("/totals")
    expect 70 <= shown.int_at("items.0.approximate_complaints") <= 230

    for n in 0..20 { _ = retract(mta, "b1", "{n}@mail.example") }
    kill()
    start([])
    expect shop.get("/totals").body == shown.body
    for n in 150..200 { _ = complain(mta, "b1", "{n}@mail.example") }
    expect shop.get("/totals").body == shown.body
  })
}

test "one mailbox adds seven to a week at most, however often it complains" {
  (others, figure) = each((12, 0), (13, 20))
  with_unblurred_server(() => {
    mta = reporter()
    for n in 22..=28 {
      for batch in ["{n} morning", "{n} evening"] {
        _ = deliver(mta, batch, "shop.example", "2027-02-{n}", 100)
        _ = complain(mta, batch, "ann@mail.example", "2027-03-01T08:00:00Z")
        _ = retract(mta, batch, "ann@mail.example", "2027-03-01T08:01:00Z")
        _ = complain(mta, batch, "Ann+{n}@mail.example", "2027-03-01T08:02:00Z")
      }
    }

    for n in 0..others { _ = complain(mta, "22 morning", "{n}@mail.example") }
    move_clock(day * 9)
    expect sender("shop.example").get("/totals").int_at("items.0.approximate_complaints") == figure
  })
}

// A count of 20 shows as 0 three times in seven, so this fails by chance once in a billion runs.
test "weeks with the same complaints don't all show the same figure" {
  with_server(() => {
    mta = reporter()
    for week in 0..40 {
      sent_at = time.format(Moment.epoch() + day * 7 * week)
      _ = deliver_at(mta, "{week}", "shop.example", sent_at, 100)
      for n in 0..20 { _ = complain(mta, "{week}", "{n}@mail.example") }
    }

    move_clock(day * 9)
    totals = sender("shop.example").get("/totals")
    figures = List.filled_by(40, i => totals.int_at("items.{i}.approximate_complaints"))
    expect figures.has(0) and figures.any(it => it >= 20)
  })
}
