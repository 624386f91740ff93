import server/scenarios { day, kill, move_clock, start }
import ./scenes { bounce, changed, complain_times, deliver, reporter, retract, sender, with_server }

with scenarios

test "a sender sees its own weeks, and not its parent's or its subdomain's" {
  with_server(() => {
    mta = reporter()
    _ = deliver(mta, "monday", "news.shop.example", "2027-02-22", 100)
    _ = deliver(mta, "sunday", "news.shop.example", "2027-02-28", 20)
    _ = deliver(mta, "next week", "news.shop.example", "2027-03-01", 3)
    _ = deliver(mta, "parent", "shop.example", "2027-02-22", 4000)
    _ = deliver(mta, "child", "a.news.shop.example", "2027-02-22", 50_000)
    _ = bounce(mta, "sunday", "nobody@mail.example")

    totals = sender("news.shop.example").get("/totals")
    expect totals.int_at("items.size") == 2 and totals.int_at("items.0.delivered") == 3
    expect totals.json_at("items.1") == `{"week_of":"2027-02-22","delivered":120,"bad_addresses":1}`
  })
}

test "weeks come newest first, in pages" {
  with_server(() => {
    (mta, shop) = (reporter(), sender("shop.example"))
    mondays = ["2027-03-01", "2027-02-22", "2026-12-28", "1970-01-05"]
    for monday in mondays.reversed() { _ = deliver(mta, monday, "shop.example", monday, 1) }

    limit = each(1, 2, 3, 4, 5)
    var seen = List<Text>(), cursor = each("", "not a cursor")
    loop {
      page = shop.get("/totals?limit={limit}&cursor={cursor.percent_encode()}")
      expect page.int_at("items.size") == min(limit, 4 - seen.size)
      for i in 0..page.int_at("items.size") { seen.push(page.text_at("items.{i}.week_of")) }
      expect (page.json_at("next") == "null") == (seen.size == 4)
      if seen.size == 4 { break }
      cursor = page.text_at("next")
    }

    expect seen.join(" ") == mondays.join(" ")
  })
}

test "complaints and retractions never show, however many there are and however long ago" {
  with_server(() => {
    (mta, shop) = (reporter(), sender("shop.example"))
    _ = deliver(mta, "b1", "shop.example", "2027-03-01", 5000)
    before = shop.get("/totals").body
    complain_times(mta, "b1", 150)
    for days in [0, 14, 1, 300] {
      move_clock(day * days)
      expect shop.get("/totals").body == before
    }

    for n in 0..20 { expect changed(retract(mta, "b1", "{n}@mail.example")) }
    kill()
    start([])
    expect shop.get("/totals").body == before
  })
}
