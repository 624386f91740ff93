// Runs the built server with 50,000 senders. One family has 5,000, with 30 days' mail each, and the
// rest are strangers under co.uk. Each of an analyst's requests has to take under two seconds.
//
// It would take the gate about a minute, so run it by hand. After `stet build`:
//
//     DATA=$(mktemp -d) PORT=8091 URL=http://127.0.0.1:8091 PROGRAM=tmp/main \
//       stet run slow/large_family.stet
import tasks
import web
import ../test/built {
  History, Scored, Senders, client_for, deliver, react, share, start, stop, timed,
}

const relatives = 5000
const strangers = 45_000
const days = 30

fn in_time<E>(what: Str, is_right: fn() -> Bool fails E) {
  began = Clock.monotonic()
  timed(what, () => if not is_right() { panic("the reply is wrong") })
  if Clock.monotonic() - began >= 2s { panic("that took too long") }
}

fn read_about(analyst: web.Client, sender: Str, score: Int, blamed: Int) {
  in_time("{sender}'s standing", () => analyst.get_json<Scored>("/senders/{sender}").score == score)
  in_time("its year's history", () => {
    analyst.get_json<History>("/senders/{sender}/history?days=366").days[0].score == score
  })

  in_time("its relatives", () => {
    analyst.get_json<Senders>("/senders/{sender}/relatives").items.size == blamed
  })
}

fn main() {
  server = start()
  (reporter, analyst, now) = (client_for("reporter"), client_for("analyst"), Clock.now())
  _ = tasks.map_index(relatives * days, max_tasks: 128, i => {
    deliver(reporter, "{i}", "s{i % relatives}.big.example", now - 24h * (4 + i / relatives), 10)
  })

  _ = tasks.map_index(strangers, max_tasks: 128, i => {
    deliver(reporter, "shop {i}", "shop{i}.co.uk", now - 24h * 14, 200)
  })

  // Each relative draws a complaint about its mail of 14 days ago. That's a risk of about 3,800.
  _ = tasks.map_index(relatives, max_tasks: 128, i => {
    react(reporter, "complaints", "{relatives * 10 + i}", 0, now)
  })

  share("co.uk")
  read_about(analyst, "new.big.example", score: 44, blamed: 20)
  read_about(analyst, "new.co.uk", score: 60, blamed: 0)
  in_time("a page", () => analyst.get_json<Senders>("/senders?limit=200").items.size == 200)
  stop(server)
}
