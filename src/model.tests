// Compares the whole server with a slow, plain model, which keeps every report and calls none of
// the server's code. Days are counted from the scene's first.
import sim
import time
import server/scenarios { TestClient, day, move_clock }
import ./scenes { analyst, bounce, complain, deliver, reporter, retract, sender, with_server }

// Each is the parent of the next.
const domains: List<Text> = ["a.example", "b.a.example", "c.b.a.example"]

data Mail { domain: Int, sent: Int, heard: Int, delivered: Int }

type Act = bounced | complained | retracted
data Reaction { act: Act, domain: Int, sent: Int, heard: Int, mailbox: Int, minute: Int }

data Model { mail: List<Mail> = [], reactions: List<Reaction> = [] }

fn weight(age: Int) -> Int {
  first = (1e6 * F64(0.5).pow(F64(age % 14) / 14.0)).round().to_int() else panic("it's small")
  if age >= 280 { 0 } else { first / 2.pow(age / 14) }
}

// A day's harm, in bad addresses, as it was known at the end of `today`.
fn Model.harm(self, domain: Int, sent: Int, today: Int) -> Int {
  var harm = 0
  for mailbox in 0..3 {
    acts = @reactions.filter(it => {
      it.domain == domain and it.sent == sent and it.mailbox == mailbox and it.heard <= today
    })

    stands = acts.any(complaint => {
      complaint.act == :complained
        and not acts.any(it => it.act == :retracted and it.minute >= complaint.minute)
    })

    if stands { harm += 20 }
    if acts.any(it => it.act == :bounced) { harm += 1 }
  }

  harm
}

fn Model.score(self, of_domain: Int, today: Int) -> Int {
  var risk = 2000
  for domain in 0..=of_domain {
    mail = @mail.filter(it => it.domain == domain and it.heard <= today)
    volume =
      mail.filter(it => today - it.sent > 3).sum(it => it.delivered * weight(today - it.sent))
    sending_days = Set.of(mail.map(it => it.sent)).keys()
    harm = sending_days.sum(sent => @harm(domain, sent, today) * weight(today - sent))
    lacking = max(1_000_000_000 - volume, 0)
    risk = min((harm * 50_000 + lacking * risk) / (volume + lacking), 1_000_000)
  }

  300_000 / (3000 + risk)
}

fn date(n: Int) -> Text {
  "{time.Date.of(2027, 3, 1)?.plus_days(n) else panic("that's a date")}"
}

fn scores(reader: TestClient) -> List<Int> {
  domains.map(domain => reader.get("/senders/{domain}").int_at("score"))
}

fn send_mail(edit model: Model, mta: TestClient, reader: TestClient, today: Int) {
  age = sim.one_of([0, 1, 3, 4, 5, 20, 278])
  delivered = sim.one_of([0, 40, 700, 3000, 900_000])
  mail = Mail { domain: Sim.below(3), sent: today - age, heard: today, delivered }
  before = scores(reader)
  reply = deliver(mta, "{model.mail.size}", domains[mail.domain], date(mail.sent), delivered)
  expect reply.status() == 200
  if age <= 3 { expect scores(reader) == before }
  model.mail.push(mail)
}

// The recipients' times are in any order, and often tie.
fn react(edit model: Model, mta: TestClient, today: Int) {
  batch = Sim.below(model.mail.size)
  Mail { domain, sent, .. } = model.mail[batch]
  (act, mailbox, minute) = (sim.one_of(Act.all), Sim.below(3), Sim.below(3))
  (address, at) = ("{mailbox}@mail.example", "{date(sent)}T08:0{minute}:00Z")
  reply = match act {
    :bounced => bounce(mta, "{batch}", address)
    :complained => complain(mta, "{batch}", address, at)
    :retracted => retract(mta, "{batch}", address, at)
  }

  expect reply.status() == 200
  model.reactions.push(Reaction { act, domain, sent, heard: today, mailbox, minute })
}

fn check_history(model: Model, reader: TestClient, domain: Int, until: Int) {
  history = reader.get("/senders/{domains[domain]}/history?days=8&until={date(until)}")
  for back in 0..8 {
    score = model.score(domain, until - back)
    change = score - model.score(domain, until - back - 1)
    causes = ["fading", "settling", "reports", "parent"]
    expect history.int_at("days.{back}.score") == score
    expect history.int_at("days.{back}.change") == change
    expect causes.sum(cause => history.int_at("days.{back}.causes.{cause}")) == change
  }
}

fn check_list(model: Model, reader: TestClient, today: Int) {
  listed = reader.get("/senders")
  have_sent = Set.of(model.mail.map(it => it.domain)).keys().sorted()
  expect listed.int_at("items.size") == have_sent.size
  for i, domain in have_sent {
    expect listed.int_at("items.{i}.score") == model.score(domain, today)
  }
}

fn check_totals(model: Model, domain: Int) {
  totals = sender(domains[domain]).get("/totals")
  for i in 0..totals.int_at("items.size") {
    in_week = model.mail.filter(it => {
      it.domain == domain and date(it.sent.floor_div(7) * 7) == totals.text_at("items.{i}.week_of")
    })

    expect totals.int_at("items.{i}.delivered") == in_week.sum(it => it.delivered)
  }
}

type Step = send | react | react_often | next_day | next_week

test "standings, their histories and senders' totals agree with a plain model" (steps: [Step; 24])
    with scenarios {
  set_time_limit(5m)
  with_server(() => {
    (mta, reader) = (reporter(), analyst())
    var model = Model {}, today = 0
    send_mail(edit model, mta, reader, today)
    for step in steps {
      match step {
        :send => send_mail(edit model, mta, reader, today)
        :react => react(edit model, mta, today)
        :react_often => for _ in 0..5 { react(edit model, mta, today) }
        :next_day | :next_week => {
          days = if step == :next_day { 1 } else { 7 }
          move_clock(day * days)
          today += days
        }
      }

      expect scores(reader) == List.filled_by(3, domain => model.score(domain, today))
    }

    check_list(model, reader, today)
    for domain in 0..3 {
      check_history(model, reader, domain, today)
      check_history(model, reader, domain, Sim.below(today + 1))
      check_totals(model, domain)
    }
  })
}
