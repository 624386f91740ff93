// Runs the built server on its largest input: a domain about as deep as its length allows, with
// mail from each of its ancestors on every day that still has weight, and a page of senders below
// it. Another sender has sent in every week since 1970.
import exec
import json { Json }
import settings
import tasks
import time
import web

const admin_token: Literal = "an-admin-token-for-this-script"
const depth = 123
const days = 280

data Key is Json { token: Text }
data Receipt is Json { changed: Bool }
data Standing is Json { score: Int }
data Day is Json { delivered: Int }
data Evidence is Json { evidence: List<Day> }
data History is Json { days: List<Standing> }
data Senders is Json { items: List<Standing> }
data Week is Json { delivered: Int }
data Totals is Json { items: List<Week>, next: Text? }

// Starts the server, and waits until it says that it's ready.
fn start() -> exec.Child {
  program = settings.program("PROGRAM") else panic("PROGRAM isn't set")
  options = exec.Start {
    output: :pipe,
    settings: [exec.EnvVar { name: "ADMIN_TOKENS", value: "root:{admin_token}" }],
    overrides: exec.any_environment(),
  }

  :started(server) = exec.start(program, options) else panic("the server didn't start")
  if Exec.stream(server, :output)?.next() is none { panic("the server didn't start") }
  server
}

fn client(token: Str) -> web.Client {
  url = settings.url("URL") else panic("URL isn't set")
  web.Client { site: web.site(url), auth: web.bearer_from_secret(token, url) }
}

fn client_for(role: Str) -> web.Client {
  key = json.object().put("name", role).put("role", role).finish()
  client(client(admin_token).post_json<Key>("/keys", key).token)
}

fn deliver(reporter: web.Client, batch: Str, sender: Str, sent_at: Moment, delivered: Int) {
  report = json.object().put("batch", batch).put("sender", sender).put("delivered", delivered)
  _ = reporter.post_json<Receipt>(
    "/deliveries",
    report.put("sent_at", time.format(sent_at)).finish(),
  )
}

fn ancestor(level: Int) -> Text { "a.".repeat(level + 1) + "co" }

fn timed<E>(what: Str, f: fn() fails E) {
  began = Clock.monotonic()
  f()
  Console.print("{what}: {Clock.monotonic() - began}")
}

// Each page of totals is cut from all of the sender's weeks.
fn read_every_week(reporter: web.Client, now: Moment) {
  weeks = (now - Moment.epoch()).seconds() / (7 * 86_400)
  _ = tasks.map_index(weeks, max_tasks: 32, i => {
    deliver(reporter, "week {i}", "old.example", Moment.epoch() + 24h * 7 * i, 1)
  })

  key = `{"name":"Old","role":"sender","domain":"old.example"}`
  sender = client(client(admin_token).post_json<Key>("/keys", key).token)
  timed("{weeks} weeks of totals, 200 at a time", () => {
    var delivered = 0, cursor = ""
    loop {
      page = sender.get_json<Totals>("/totals?limit=200&cursor={cursor}")
      delivered += page.items.sum(week => week.delivered)
      cursor = page.next else break
    }

    if delivered != weeks { panic("a week is missing or repeated") }
  })
}

// The largest count is corrected 1,000 times at once, in no order, and the lowest is 1.
fn correct_in_a_race(reporter: web.Client, batch: Str, sender: Str) {
  _ = tasks.map_index(1000, max_tasks: 32, i => {
    report = json.object().put("batch", batch).put("sender", sender)
    delivered = (i * 387 + 500) % 1000 * 10_000_000 + 1
    reporter.post_json<Receipt>("/corrections", report.put("delivered", delivered).finish())
  })
}

fn main() {
  var server = start()
  (reporter, analyst, now) = (client_for("reporter"), client_for("analyst"), Clock.now())

  // No domain earns its own record, so every ancestor matters.
  timed("{depth * days} batches", () => {
    _ = tasks.map_index(depth * days, max_tasks: 32, i => {
      deliver(reporter, "{i}", ancestor(i / days), now - 24h * (i % days), 1)
    })
  })

  _ = tasks.map_index(200, max_tasks: 32, i => {
    deliver(reporter, "leaf {i}", "{i.zero_pad(3)}.{ancestor(depth - 1)}", now, 10_000_000_000)
  })

  // Each mailbox complains four times at once.
  receipts = tasks.map_index(4000, max_tasks: 32, i => {
    report = json.object().put("batch", "leaf 0").put("mailbox", "{i / 4}@mail.example")
    reporter.post_json<Receipt>("/complaints", report.put("at", time.format(now)).finish())
  })

  if receipts.count(it => it.changed) != 1000 { panic("a mailbox didn't count exactly once") }

  corrected = "001.{ancestor(depth - 1)}"
  timed("1000 corrections", () => correct_in_a_race(reporter, "leaf 1", corrected))

  // All of that is really on the disk.
  _ = exec.stop(server, :kill, 0s)
  server = start()
  leaf = "000.{ancestor(depth - 1)}"
  timed("a standing", () => {
    if analyst.get_json<Standing>("/senders/{leaf}").score != 0 { panic("the complaints are lost") }
  })

  if analyst.get_json<Evidence>("/senders/{corrected}").evidence[0].delivered != 1 {
    panic("the lowest count didn't win")
  }

  timed("a year's history", () => {
    history = analyst.get_json<History>("/senders/{leaf}/history?days=366")
    if history.days.size != 366 or history.days[0].score != 0 { panic("the history is wrong") }
  })

  timed("a page of senders", () => {
    page = analyst.get_json<Senders>("/senders?limit=200")
    if page.items.size != 200 or page.items[199].score < 90 { panic("the page is wrong") }
  })

  read_every_week(reporter, now)
  if exec.stop(server, :term, 10s) is not :exited(0) { panic("the server didn't stop cleanly") }
}
