// Runs the built server on its largest input: a domain about as deep as its length allows, with
// mail from each of its ancestors on every day that still has weight, and a page of senders below
// it. Another sender has sent in every week since 1970.
import exec
import json { Json }
import tasks
import web
import ./built {
  History, Key, Scored, Senders, admin, client, client_for, correct, deliver, react, start, stop,
  timed,
}

const depth = 123
const days = 280

data Waiting { complaints: Int }
data Day is Json { delivered: Int, complaints: Int, waiting: Waiting }
data Evidence is Json { evidence: List<Day> }
data Week is Json { delivered: Int }
data Totals is Json { items: List<Week>, next: Text? }

fn ancestor(level: Int) -> Text { "a.".repeat(level + 1) + "co" }

// Each page of totals is cut from all of the sender's weeks.
fn read_every_week(reporter: web.Client, now: Moment) {
  weeks = (now - Moment.epoch()).seconds() / (7 * 86_400)
  _ = tasks.map_index(weeks, max_tasks: 32, i => {
    deliver(reporter, "week {i}", "old.example", Moment.epoch() + 24h * 7 * i, 1)
  })

  key = `{"name":"Old","role":"sender","domain":"old.example"}`
  sender = client(admin().post_json<Key>("/keys", key).token)
  timed("{weeks} weeks of totals, 200 at a time", () => {
    var delivered = 0, cursor = ""
    loop {
      page = sender.get_json<Totals>("/totals?limit=200&cursor={cursor}")
      delivered += page.items.sum(week => week.delivered)
      cursor = page.next else break
    }

    if delivered != weeks { panic("a week is missing or repeated") }
  })
}

// The largest count is corrected 1,000 times at once, in no order, and the lowest is 1.
fn correct_in_a_race(reporter: web.Client, batch: Str, sender: Str) {
  _ = tasks.map_index(1000, max_tasks: 32, i => {
    correct(reporter, batch, sender, (i * 387 + 500) % 1000 * 10_000_000 + 1)
  })
}

// Each of 1,000 batches allows one complaint and draws two, so each holds one. Then the allowance
// grows to its largest, and the complaints are retracted, half at a time.
fn hold_and_retract(reporter: web.Client, analyst: web.Client, now: Moment) {
  for i in 0..1000 {
    deliver(reporter, "drip {i}", "drip.example", now, 1000)
    _ = tasks.map_index(2, n => react(reporter, "complaints", "drip {i}", 2 * i + n, now))
  }

  deliver(reporter, "flood", "drip.example", now, 9_999_000_000)
  for (left, waiting) in [(2000, 1000), (1000, 1000), (0, 0)] {
    _ = tasks.map_index(2000 - left, max_tasks: 32, i => {
      react(reporter, "retractions", "flood", i % 1000 * 2 + i / 1000, now)
    })

    day = analyst.get_json<Evidence>("/senders/drip.example").evidence[0]
    if day.complaints != left or day.waiting.complaints != waiting { panic("the holds are wrong") }
  }
}

// `is_right` is given the last leaf's score.
fn check_page(analyst: web.Client, is_right: fn(Int) -> Bool) {
  timed("a page of senders", () => {
    page = analyst.get_json<Senders>("/senders?limit=200")
    if page.items.size != 200 or not is_right(page.items[199].score) { panic("the page is wrong") }
  })
}

fn main() {
  var server = start()
  (reporter, analyst, now) = (client_for("reporter"), client_for("analyst"), Clock.now())

  // No domain earns its own record, so every ancestor matters.
  timed("{depth * days} batches", () => {
    _ = tasks.map_index(depth * days, max_tasks: 32, i => {
      deliver(reporter, "{i}", ancestor(i / days), now - 24h * (i % days), 1)
    })
  })

  _ = tasks.map_index(200, max_tasks: 32, i => {
    deliver(reporter, "leaf {i}", "{i.zero_pad(3)}.{ancestor(depth - 1)}", now, 10_000_000_000)
  })

  check_page(analyst, score => score >= 90)

  // Each mailbox complains four times at once.
  receipts =
    tasks.map_index(4000, max_tasks: 32, i => react(reporter, "complaints", "leaf 0", i / 4, now))

  if receipts.count(it => it.changed) != 1000 { panic("a mailbox didn't count exactly once") }

  // They're within the allowance, until that's corrected away.
  check_page(analyst, score => score >= 90)
  leaf = "000.{ancestor(depth - 1)}"
  correct(reporter, "leaf 0", leaf, 0)

  corrected = "001.{ancestor(depth - 1)}"
  timed("1000 corrections", () => correct_in_a_race(reporter, "leaf 1", corrected))

  // All of that is really on the disk.
  _ = exec.stop(server, :kill, 0s)
  server = start()
  timed("a standing", () => {
    if analyst.get_json<Scored>("/senders/{leaf}").score != 0 { panic("the complaints are lost") }
  })

  if analyst.get_json<Evidence>("/senders/{corrected}").evidence[0].delivered != 1 {
    panic("the lowest count didn't win")
  }

  timed("a year's history", () => {
    history = analyst.get_json<History>("/senders/{leaf}/history?days=366")
    if history.days.size != 366 or history.days[0].score != 0 { panic("the history is wrong") }
  })

  check_page(analyst, score => score == 0)  // It now answers for its sibling's complaints.

  timed("its relatives", () => {
    blamed = analyst.get_json<Senders>("/senders/{corrected}/relatives")
    if blamed.items.size != 1 { panic("the relatives are wrong") }
  })

  read_every_week(reporter, now)
  timed("1000 holds", () => hold_and_retract(reporter, analyst, now))
  stop(server)
}
