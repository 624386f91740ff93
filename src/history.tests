import server/scenarios { day, move_clock }
import ./scenes {
  analyst, changed, complain, complain_times, correct, deliver, reporter, retract, with_server,
}

with scenarios

test "each change is put down to its cause, and a late complaint doesn't rewrite the past" {
  with_server(() => {
    (mta, reader) = (reporter(), analyst())
    _ = deliver(mta, "b1", "shop.example", "2027-02-26", 10_000)
    move_clock(day * 2)
    complain_times(mta, "b1", 30)

    history = reader.get("/senders/shop.example/history?days=3")
    expect history.int_at("days.size") == 3
    expect history.int_at("days.2.score") == 60 and history.int_at("days.2.change") == 0

    expect history.text_at("days.1.date") == "2027-03-02" and history.int_at("days.1.score") == 100
    expect history.json_at("days.1.causes")
      == `{"fading":0,"settling":40,"reports":0,"parent":0,"relatives":0}`
    expect history.json_at("days.1.settled") == `{"sent_on":"2027-02-26","delivered":10000}`

    expect history.int_at("days.0.score") == 50 and history.int_at("days.0.causes.reports") == -50
    expect history.json_at("days.0.reports")
      == `[{"sent_on":"2027-02-26","delivered":0,"bad_addresses":0,"complaints":30,`
        + `"retractions":0,"corrected":0}]`

    earlier = reader.get("/senders/shop.example/history?days=1&until=2027-03-02")
    expect earlier.json_at("days.0") == history.json_at("days.1")

    child = reader.get("/senders/news.shop.example/history")
    expect child.int_at("days.size") == 30
    expect child.json_at("days.0.causes")
      == `{"fading":0,"settling":0,"reports":0,"parent":-50,"relatives":0}`
  })
}

test "a quiet sender's score moves by fading alone" {
  with_server(() => {
    (mta, reader) = (reporter(), analyst())
    _ = deliver(mta, "b1", "shop.example", "2027-02-15", 2000)
    move_clock(day)
    expect reader.get("/senders/shop.example/history").json_at("days.0.causes")
      == `{"fading":-4,"settling":0,"reports":0,"parent":0,"relatives":0}`
  })
}

test "a retraction stays with its complaint when the clock is set back over midnight" {
  with_server(() => {
    (mta, reader) = (reporter(), analyst())
    _ = deliver(mta, "b1", "shop.example", "2027-02-15", 2000)
    move_clock(day)
    _ = complain(mta, "b1", "ann@mail.example")
    move_clock(-day)
    _ = retract(mta, "b1", "ann@mail.example")
    expect reader.get("/senders/shop.example/history").int_at("days.0.score") == 100
  })
}

test "a correction stays with its batch when the clock is set back over midnight" {
  with_server(() => {
    (mta, reader) = (reporter(), analyst())
    move_clock(day)
    _ = deliver(mta, "b1", "shop.example", "2027-02-15", 2_000_000)
    move_clock(-day)
    expect changed(correct(mta, "b1", "shop.example", 2000))
    expect reader.get("/senders/shop.example/history").int_at("days.0.score") == 60
    move_clock(day)
    expect reader.get("/senders/shop.example/history").int_at("days.0.reports.0.corrected")
      == 1_998_000
  })
}

test "so does a batch with the correction that made room for it" {
  with_server(() => {
    (mta, reader, most) = (reporter(), analyst(), 10_000_000_000)
    _ = deliver(mta, "b1", "shop.example", "2027-02-15", most)
    move_clock(day)
    _ = correct(mta, "b1", "shop.example", 0)
    move_clock(-day)
    expect changed(deliver(mta, "b2", "shop.example", "2027-02-15", most))
    expect reader.get("/senders/shop.example/history").int_at("days.0.reports.0.delivered") == most
  })
}

test "a history can't reach into the future, or before 1970" {
  with_server(() => {
    query = each("until=2027-03-02", "until=0000-01-01", "days=0", "days=367")
    expect analyst().get("/senders/shop.example/history?{query}").status() == 400
  })
}

test "the longest history may end on the first day of 1970" {
  with_server(() => {
    history = analyst().get("/senders/shop.example/history?days=366&until=1970-01-01")
    expect history.int_at("days.size") == 366 and history.text_at("days.365.date") == "1969-01-01"
    for back in 0..366 { expect history.int_at("days.{back}.score") == 60 }
  })
}
