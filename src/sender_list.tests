import sim
import tasks
import server/scenarios {
  Reply, TestClient, becomes_true, day, kill, move_clock, set_disk_fault, start,
}
import ./scenes {
  analyst, bounce, changed, complain, complain_times, correct, deliver, deliver_at, reporter,
  retract, risk_and_score, share, unshare, with_server,
}

with scenarios

// Each sender on a page with its score, such as "a.example 60, b.example 62".
fn scores_on(page: Reply) -> Text {
  items = List.filled_by(page.int_at("items.size"), i => {
    "{page.text_at("items.{i}.sender")} {page.int_at("items.{i}.score")}"
  })

  items.join(", ")
}

test "senders are listed by name, in pages" {
  with_server(() => {
    (mta, reader) = (reporter(), analyst())
    for sender in ["b.com", "a.com", "c.com"] {
      _ = deliver(mta, sender, sender, "2027-02-15", 9000)
    }

    first = reader.get("/senders?limit=2")
    expect first.json_at("items.0") == `{"sender":"a.com","score":100,"grade":"good","risk":0}`
    rest = reader.get("/senders?cursor={first.text_at("next")}")
    expect rest.int_at("items.size") == 1 and rest.text_at("items.0.sender") == "c.com"
  })
}

test "a page has from 1 to 200 senders" {
  (limit, status) = each((0, 400), (200, 200), (201, 400))
  with_server(() => {
    expect analyst().get("/senders?limit={limit}").status() == status
  })
}

test "a later page has the senders and the scores of its own moment" {
  with_server(() => {
    (mta, reader) = (reporter(), analyst())
    for name in ["b", "d", "f"] {
      _ = deliver(mta, name, "{name}.page.example", "2027-02-15", 200)
    }

    first = reader.get("/senders?limit=2")
    expect scores_on(first) == "b.page.example 62, d.page.example 62"

    for name in ["a", "e"] {
      _ = deliver(mta, name, "{name}.page.example", "2027-02-15", 200)
    }

    complain_times(mta, "a", 10)
    rest = reader.get("/senders?cursor={first.text_at("next")}")
    expect scores_on(rest) == "e.page.example 40, f.page.example 40"
    expect rest.int_at("items.0.risk") == 4500 and rest.int_at("items.1.risk") == 4500
    expect rest.json_at("next") == "null"
  })
}

test "mail that's dated tomorrow counts alike in the list, a standing and a history" {
  with_server(() => {
    (mta, reader) = (reporter(), analyst())
    move_clock(14h + 58m)
    _ = deliver(mta, "b", "b.late.example", "2027-03-01", 100)
    early = deliver_at(mta, "a", "a.late.example", "2027-03-02T00:02:00Z", 100)
    expect early.text_at("sent_on") == "2027-03-02"
    expect scores_on(reader.get("/senders")) == "a.late.example 60, b.late.example 60"

    for n in 0..3 {
      expect changed(complain(mta, "a", "{n}@mail.example", "2027-03-01T23:58:00Z"))
    }

    expect scores_on(reader.get("/senders")) == "a.late.example 37, b.late.example 50"
    for (name, risk, points) in [("a.late.example", 5000, 37), ("b.late.example", 3000, 50)] {
      expect risk_and_score(reader, name) == (risk, points)
      history = reader.get("/senders/{name}/history")
      expect history.text_at("days.0.date") == "2027-03-01"
      expect history.int_at("days.0.score") == points
    }
  })
}

// The rest checks that the list gives each sender the same score as its standing, whatever came
// before.

// Marks can split the first five into several families. The last two are IP addresses.
const senders: List<Text> = [
  "a.example", "b.a.example", "c.b.a.example", "d.c.b.a.example", "e.a.example", "f.g.example",
  "h.g.example", "1.2.3.4", "2.2.3.4",
]

// A scene starts on 2027-03-01, so the first is about to be forgotten and the last two are recent.
const sending_dates: List<Text> = ["2026-05-26", "2027-02-15", "2027-02-26", "2027-03-01"]

// Each sender has a batch from each date. Returns the id, sender and date of one.
fn some_batch() -> (Text, Text, Text) {
  (sender, date) = (sim.one_of(senders), sim.one_of(sending_dates))
  ("{sender} {date}", sender, date)
}

fn send_first_batches(mta: TestClient) {
  for sender in senders {
    for date in sending_dates {
      expect changed(deliver(mta, "{sender} {date}", sender, date, 60))
    }
  }
}

fn expect_list_to_match_standings(reader: TestClient, limit: Int) {
  var cursor = ""
  for names in senders.sorted().chunks(limit) {
    page = reader.get("/senders?limit={limit}&cursor={cursor}")
    for i, name in names {
      standing = reader.get("/senders/{name}")
      for field in ["sender", "score", "grade", "risk"] {
        expect page.json_at("items.{i}.{field}") == standing.json_at(field)
      }
    }

    if page.json_at("next") != "null" { cursor = page.text_at("next") }
  }
}

// `outcry` is several complaints about one batch, and `relent` their retractions.
type Step = send | bounce | outcry | relent | mend | flip_mark | next_day | clock_back | restart

test "the list matches the standings after any report or mark, on any day and after a restart" (
  steps: [Step; 16],
) {
  set_time_limit(5m)
  with_server(() => {
    (mta, reader) = (reporter(), analyst())
    send_first_batches(mta)
    expect_list_to_match_standings(reader, 50)
    var today = 0, complained_about = some_batch().0
    for i, step in steps {
      (batch, sender, date) = some_batch()
      match step {
        :send => expect changed(deliver(mta, "{i}", sender, date, sim.one_of([40, 2000])))
        :bounce => for n in 0..2 { expect changed(bounce(mta, batch, "{i}.{n}@mail.example")) }
        :outcry => {
          for n in 0..3 {
            expect complain(mta, batch, "{n}@mail.example").status() == 200
          }

          complained_about = batch
        }
        :relent => expect retract(mta, complained_about, "0@mail.example").status() == 200
        :mend => expect correct(mta, batch, sender, Sim.below(60)).status() == 200
        :flip_mark => {
          domain = sim.one_of(senders[..3])
          if not changed(share(domain)) { expect unshare(domain).status() == 204 }
        }
        :next_day | :clock_back => {
          days = if step is :clock_back and today > 0 { -1 } else { 1 }
          move_clock(day * days)
          today += days
        }
        :restart => {
          kill()
          start([])
        }
      }

      expect_list_to_match_standings(reader, sim.one_of([2, 50]))
    }
  })
}

test "whatever fails or races with a page, the list matches the standings afterward" {
  set_time_limit(5m)
  with_server(() => {
    (mta, reader) = (reporter(), analyst())
    send_first_batches(mta)
    expect_list_to_match_standings(reader, 50)
    _ = simulate(() => {
      tasks.map_index(6, i => match i {
        0 | 3 => complain(mta, "b.a.example 2027-02-15", "{i}@mail.example")
        2 => share("b.a.example")
        else => reader.get("/senders")
      })
    })

    expect_list_to_match_standings(reader, 50)
  })
}

test "a report or a mark that the disk had no room for never shows in the list" {
  with_server(() => {
    (mta, reader, batch) = (reporter(), analyst(), "b.a.example 2027-02-15")
    send_first_batches(mta)
    before = reader.get("/senders").body

    set_disk_fault(:full)
    expect complain(mta, batch, "ann@mail.example").status() == 507
    expect share("a.example").status() == 507
    expect reader.get("/senders").body == before

    set_disk_fault(:ok)
    expect becomes_true(1m, () => complain(mta, batch, "bo@mail.example").status() == 200)
    expect_list_to_match_standings(reader, 50)
    expect changed(share("b.a.example"))
    expect_list_to_match_standings(reader, 50)
  })
}
