import server/scenarios { day, move_clock }
import ./scenes {
  analyst, changed, complain, complain_times, correct, deliver, past_scores, reporter, retract,
  send, share, today, two_weeks_ago, unshare, with_server,
}

with scenarios

test "each change is put down to its cause, and a late complaint doesn't rewrite the past" {
  with_server(() => {
    (mta, reader) = (reporter(), analyst())
    _ = deliver(mta, "b1", "shop.example", "2027-02-26", 10_000)
    move_clock(day * 2)
    complain_times(mta, "b1", 30)

    history = reader.get("/senders/shop.example/history?days=3")
    expect history.int_at("days.size") == 3
    expect history.int_at("days.2.score") == 60 and history.int_at("days.2.change") == 0

    expect history.text_at("days.1.date") == "2027-03-02" and history.int_at("days.1.score") == 100
    expect history.json_at("days.1.causes")
      == `{"fading":0,"settling":40,"reports":0,"parent":0,"relatives":0}`
    expect history.json_at("days.1.settled") == `{"sent_on":"2027-02-26","delivered":10000}`

    expect history.int_at("days.0.score") == 50 and history.int_at("days.0.causes.reports") == -50
    expect history.json_at("days.0.reports")
      == `[{"sent_on":"2027-02-26","delivered":0,"bad_addresses":0,"complaints":30,`
        + `"retractions":0,"corrected":0}]`

    earlier = reader.get("/senders/shop.example/history?days=1&until=2027-03-02")
    expect earlier.json_at("days.0") == history.json_at("days.1")

    child = reader.get("/senders/news.shop.example/history")
    expect child.int_at("days.size") == 30
    expect child.json_at("days.0.causes")
      == `{"fading":0,"settling":0,"reports":0,"parent":-50,"relatives":0}`
  })
}

test "a quiet sender's score moves by fading alone" {
  with_server(() => {
    (mta, reader) = (reporter(), analyst())
    _ = deliver(mta, "b1", "shop.example", "2027-02-15", 2000)
    move_clock(day)
    expect reader.get("/senders/shop.example/history").json_at("days.0.causes")
      == `{"fading":-4,"settling":0,"reports":0,"parent":0,"relatives":0}`
  })
}

test "a history shows a correction on the day that it was heard" {
  with_server(() => {
    (mta, reader) = (reporter(), analyst())
    send(mta, "h.example", two_weeks_ago, 2_000_000, 20)
    first_day = reader.get("/senders/h.example/history").json_at("days.0")
    move_clock(day)
    _ = correct(mta, "h.example", "h.example", 2000)

    history = reader.get("/senders/h.example/history")
    expect history.int_at("days.1.score") == 99 and history.json_at("days.1") == first_day
    expect history.int_at("days.0.score") == 23
    expect history.json_at("days.0.causes")
      == `{"fading":0,"settling":0,"reports":-76,"parent":0,"relatives":0}`
  })
}

test "a history has the marks as they stood when each day ended" {
  with_server(() => {
    (mta, reader) = (reporter(), analyst())
    send(mta, "host.example", two_weeks_ago, 18_000)
    send(mta, "a.host.example", two_weeks_ago, 2000, 100)
    move_clock(day)
    _ = share("host.example")
    move_clock(day)
    _ = unshare("host.example")
    _ = share("host.example")
    _ = unshare("host.example")

    history = reader.get("/senders/b.host.example/history")
    own = `{"fading":0,"settling":0,"reports":0`
    for back in [0, 2] {
      expect history.int_at("days.{back}.score") == 37
        and history.int_at("days.{back}.change") == -23
      expect history.json_at("days.{back}.causes") == own + `,"parent":40,"relatives":-63}`
    }

    expect history.int_at("days.1.score") == 60 and history.int_at("days.1.change") == 23
    expect history.json_at("days.1.causes") == own + `,"parent":-40,"relatives":63}`
    expect reader.get("/senders/b.host.example/history?days=1&until=2027-03-02").json_at("days.0")
      == history.json_at("days.1")
  })
}

test "a relative counts in a history from the day it was heard, and while no mark cuts it off" {
  with_server(() => {
    (mta, reader) = (reporter(), analyst())
    send(mta, "ann.blogs.host.example", two_weeks_ago, 4000, 20)
    move_clock(day)
    _ = share("blogs.host.example")
    move_clock(day)
    complain_times(mta, "ann.blogs.host.example", 20, first: 20)
    move_clock(day)
    _ = unshare("blogs.host.example")
    move_clock(day)
    _ = correct(mta, "ann.blogs.host.example", "ann.blogs.host.example", 0)
    _ = retract(mta, "ann.blogs.host.example", "0@mail.example")

    history = reader.get("/senders/mail.host.example/history")
    expect List.filled_by(6, back => history.int_at("days.{back}.score"))
      == [15, 23, 60, 60, 37, 60]
    expect history.int_at("days.0.causes.relatives") == -8
  })
}

test "a retraction stays with its complaint when the clock is set back over midnight" {
  with_server(() => {
    (mta, reader) = (reporter(), analyst())
    _ = deliver(mta, "b1", "shop.example", "2027-02-15", 2000)
    move_clock(day)
    _ = complain(mta, "b1", "ann@mail.example")
    move_clock(-day)
    _ = retract(mta, "b1", "ann@mail.example")
    expect reader.get("/senders/shop.example/history").int_at("days.0.score") == 100
  })
}

test "a correction stays with its batch when the clock is set back over midnight" {
  with_server(() => {
    (mta, reader) = (reporter(), analyst())
    move_clock(day)
    _ = deliver(mta, "b1", "shop.example", "2027-02-15", 2_000_000)
    move_clock(-day)
    expect changed(correct(mta, "b1", "shop.example", 2000))
    expect reader.get("/senders/shop.example/history").int_at("days.0.score") == 60
    move_clock(day)
    expect reader.get("/senders/shop.example/history").int_at("days.0.reports.0.corrected")
      == 1_998_000
  })
}

test "so does a batch with the correction that made room for it" {
  with_server(() => {
    (mta, reader, most) = (reporter(), analyst(), 10_000_000_000)
    _ = deliver(mta, "b1", "shop.example", "2027-02-15", most)
    move_clock(day)
    _ = correct(mta, "b1", "shop.example", 0)
    move_clock(-day)
    expect changed(deliver(mta, "b2", "shop.example", "2027-02-15", most))
    expect reader.get("/senders/shop.example/history").int_at("days.0.reports.0.delivered") == most
  })
}

test "a history holds just what it has heard when the clock is set back over midnight" {
  with_server(() => {
    (mta, reader) = (reporter(), analyst())
    send(mta, "a.example", today, 100, 2)
    send(mta, "b.example", today, 100)
    move_clock(day)
    _ = deliver(mta, "more a", "a.example", today, 5000)
    complain_times(mta, "b.example", 2)

    // A retraction is filed before the batch that held it, and a batch before what it holds.
    move_clock(-day)
    expect changed(retract(mta, "a.example", "0@mail.example"))
    _ = deliver(mta, "more b", "b.example", today, 5000)
    move_clock(day)
    expect past_scores(reader, "a.example", 2) == [50, 50]
    expect past_scores(reader, "b.example", 2) == [43, 60]
  })
}

test "a history can't reach into the future, or before 1970" {
  with_server(() => {
    query = each("until=2027-03-02", "until=0000-01-01", "days=0", "days=367")
    expect analyst().get("/senders/shop.example/history?{query}").status() == 400
  })
}

test "the longest history may end on the first day of 1970" {
  with_server(() => {
    history = analyst().get("/senders/shop.example/history?days=366&until=1970-01-01")
    expect history.int_at("days.size") == 366 and history.text_at("days.365.date") == "1969-01-01"
    for back in 0..366 { expect history.int_at("days.{back}.score") == 60 }
  })
}
