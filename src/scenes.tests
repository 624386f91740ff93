// Helpers for the tests that run the real server on a simulated network, disk and clock. Each scene
// starts on Monday 2027-03-01, just after 09:00 UTC.
import json
import tasks
import server/scenarios { Reply, TestClient, as_user }
import ./main

pub const today = "2027-03-01"
pub const yesterday = "2027-02-28"
pub const five_days_ago = "2027-02-24"
pub const two_weeks_ago = "2027-02-15"  // Its mail weighs a half.

const admin_token = "an-admin-token-for-tests"

pub fn with_server(scene: fn()) {
  scenarios.run(main.main, settings: ["ADMIN_TOKENS=root:{admin_token}"], scene)
}

// `save` fills the store each time, just before the server starts.
pub fn with_saved_data<E>(save: concurrent fn() fails E, scene: fn()) {
  scenarios.run(
    () => {
      save() catch _ { panic("the rows weren't saved") }
      main.main()
    },
    settings: ["ADMIN_TOKENS=root:{admin_token}"],
    scene,
  )
}

pub fn admin() -> TestClient {
  as_user("admin").with_header("authorization", "Bearer {admin_token}")
}

pub fn issue_key(role: Str) -> Reply {
  admin().post("/keys", json.object().put("name", role).put("role", role).finish())
}

pub fn holder_of(key: Reply) -> TestClient {
  as_user(key.text_at("name")).with_header("authorization", "Bearer {key.text_at("token")}")
}

pub fn analyst() -> TestClient { holder_of(issue_key("analyst")) }
pub fn reporter() -> TestClient { holder_of(issue_key("reporter")) }

pub fn issue_sender_key(domain: Str) -> Reply {
  key = json.object().put("name", domain).put("role", "sender").put("domain", domain)
  admin().post("/keys", key.finish())
}

pub fn sender(domain: Str) -> TestClient { holder_of(issue_sender_key(domain)) }

pub fn share(domain: Str) -> Reply {
  admin().post("/shared-domains", json.object().put("domain", domain).finish())
}

pub fn unshare(domain: Str) -> Reply { admin().delete("/shared-domains/{domain}") }

// Reports a batch that was sent at 08:00 UTC on `date`.
pub fn deliver(by: TestClient, batch: Str, sender: Str, date: Str, delivered: Int) -> Reply {
  deliver_at(by, batch, sender, "{date}T08:00:00Z", delivered)
}

pub fn deliver_at(by: TestClient, batch: Str, sender: Str, sent_at: Str, delivered: Int) -> Reply {
  report = json.object().put("batch", batch).put("sender", sender).put("sent_at", sent_at)
  by.post("/deliveries", report.put("delivered", delivered).finish())
}

pub fn correct(by: TestClient, batch: Str, sender: Str, delivered: Int) -> Reply {
  report = json.object().put("batch", batch).put("sender", sender).put("delivered", delivered)
  by.post("/corrections", report.finish())
}

pub fn bounce(by: TestClient, batch: Str, mailbox: Str, sender: Str? = none) -> Reply {
  by.post("/bad-addresses", reaction(batch, mailbox, none, sender))
}

// The recipient acts at this time on the scene's first day, unless the test says otherwise.
const early = "2027-03-01T08:30:00Z"

pub fn complain(
  by: TestClient,
  batch: Str,
  mailbox: Str,
  at: Str = early,
  sender: Str? = none,
) -> Reply {
  by.post("/complaints", reaction(batch, mailbox, at, sender))
}

pub fn retract(
  by: TestClient,
  batch: Str,
  mailbox: Str,
  at: Str = early,
  sender: Str? = none,
) -> Reply {
  by.post("/retractions", reaction(batch, mailbox, at, sender))
}

fn reaction(batch: Str, mailbox: Str, at: Str?, sender: Str?) -> Text {
  var report = json.object().put("batch", batch).put("mailbox", mailbox)
  if at is some(time) { report = report.put("at", time) }
  if sender is some(name) { report = report.put("sender", name) }
  report.finish()
}

// Each is from another mailbox, and has to count. Those are numbered from `first` on, after the
// name of their `crowd`, as in 0@mail.example or ann0@mail.example.
pub fn complain_times(by: TestClient, batch: Str, times: Int, first: Int = 0, crowd: Str = "") {
  for n in first..first + times {
    expect changed(complain(by, batch, "{crowd}{n}@mail.example"))
  }
}

pub fn bounce_times(by: TestClient, batch: Str, times: Int, first: Int = 0) {
  for n in first..first + times { expect changed(bounce(by, batch, "gone{n}@mail.example")) }
}

// Reports a batch whose id is its sender's name, and then its complaints and bad addresses.
pub fn send(
  by: TestClient,
  domain: Str,
  date: Str,
  delivered: Int,
  complaints: Int = 0,
  bad: Int = 0,
) {
  expect changed(deliver(by, domain, domain, date, delivered))
  complain_times(by, domain, complaints)
  bounce_times(by, domain, bad)
}

// Sends `count` reports at once while anything may fail, and then those that weren't accepted. One
// that was isn't sent again, so it has to have been kept.
pub fn race_and_retry(count: Int, send_report: concurrent fn(Int) -> Reply) {
  replies = simulate(() => tasks.map_index(count, i => send_report(i)))
  for i, reply in replies {
    if reply.end is not :status(200) { expect send_report(i).status() == 200 }
  }
}

// Whether a report changed a count. It has to have been accepted.
pub fn changed(reply: Reply) -> Bool {
  expect reply.status() == 200
  reply.json_at("changed") == "true"
}

// A refusal's status and code, such as "409 unknown_batch".
pub fn refusal(reply: Reply) -> Text { "{reply.status()} {reply.text_at("error")}" }

// The names of the relatives that are to blame, in order and with spaces between.
pub fn blamed(reader: TestClient, sender: Str) -> Text {
  reply = reader.get("/senders/{sender}/relatives")
  List.filled_by(reply.int_at("items.size"), i => reply.text_at("items.{i}.sender")).join(" ")
}

pub fn risk_and_score(reader: TestClient, sender: Str) -> (Int, Int) {
  standing = reader.get("/senders/{sender}")
  (standing.int_at("risk"), standing.int_at("score"))
}

pub fn score(reader: TestClient, sender: Str) -> Int { risk_and_score(reader, sender).1 }

// The scores of a history's last days, newest first.
pub fn past_scores(reader: TestClient, sender: Str, days: Int) -> List<Int> {
  history = reader.get("/senders/{sender}/history?days={days}")
  List.filled_by(days, back => history.int_at("days.{back}.score"))
}

// The complaints and bad addresses that are waiting, of the sender's latest day.
pub fn waiting(reader: TestClient, sender: Str) -> (Int, Int) {
  standing = reader.get("/senders/{sender}")
  (
    standing.int_at("evidence.0.waiting.complaints"),
    standing.int_at("evidence.0.waiting.bad_addresses"),
  )
}

// The sender's family and its relatives' risk, such as "spam.example 10000".
pub fn relatives(reader: TestClient, domain: Str) -> Text {
  standing = reader.get("/senders/{domain}")
  "{standing.text_at("relatives.family")} {standing.int_at("relatives.risk")}"
}
