// Compares the whole server with a slow, plain model, which keeps every report and calls none of
// the server's code. Days are counted from the scene's first, which is a Monday.
import json
import sim
import time
import server/scenarios { TestClient, day, move_clock }
import ./scenes {
  analyst, bounce, changed, complain, correct, deliver, refusal, reporter, retract, sender, share,
  unshare, with_server,
}

// A chain of three, a sibling, one whose parent never sends, and two whose names only begin or end
// like a relative's.
const senders: List<Text> = [
  "a.example", "b.a.example", "c.b.a.example", "d.a.example", "e.silent.a.example", "a.example.net",
  "ba.example",
]

table above(domain: Str) -> Str? {
  "b.a.example" or "d.a.example" or "silent.a.example" => "a.example"
  "c.b.a.example"      => "b.a.example"
  "e.silent.a.example" => "silent.a.example"
  "a.example.net"      => "example.net"
  else                 => none
}

data Mail { domain: Text, sent: Int }

type Act = bounced | complained | retracted
data Reaction { act: Act, mail: Mail, mailbox: Int, minute: Int }

// A report that changed a count. Only a reaction has a `mailbox`.
data Trace { kind: Text, count: Int, batch: Int, mail: Mail, heard: Int, mailbox: Int? = none }

// An admin's request to mark a domain, or to remove its mark.
data Marking { domain: Text, is_shared: Bool, day: Int }

data Model {
  batches: List<Mail> = [],
  reactions: List<Reaction> = [],
  traces: List<Trace> = [],
  markings: List<Marking> = [],
}

fn Model.is_shared(self, domain: Str, today: Int) -> Bool {
  @markings.last_where(it => it.domain == domain and it.day <= today)?.is_shared else false
}

fn Model.parent_of(self, domain: Str, today: Int) -> Text? {
  parent = try above(domain)
  if @is_shared(parent, today) { none } else { parent }
}

fn has_complaint(acts: [Reaction]) -> Bool {
  acts.any(complaint => {
    complaint.act == :complained
      and not acts.any(it => it.act == :retracted and it.minute >= complaint.minute)
  })
}

// The kind of trace that this reaction leaves, if it changes anything.
fn Model.effect_of(self, new: Reaction) -> Text? {
  earlier = @reactions.filter(it => it.mail == new.mail and it.mailbox == new.mailbox)
  if new.act == :bounced and not earlier.any(it => it.act == :bounced) { return "bad_address" }
  match (has_complaint(earlier), has_complaint(earlier + [new])) {
    (false, true) => "complaint"
    (true, false) => "retraction"
    else => none
  }
}

fn total(traces: [Trace], kind: Str) -> Int {
  traces.filter(it => it.kind == kind).sum(it => it.count)
}

fn delivered(traces: [Trace]) -> Int { total(traces, "deliveries") - total(traces, "correction") }
fn complaints(traces: [Trace]) -> Int { total(traces, "complaint") - total(traces, "retraction") }

fn sending_days(traces: [Trace]) -> List<Int> {
  Set.of(traces.map(it => it.mail.sent)).keys().sorted()
}

// How many of one sender's complaints or bad addresses about one day's mail wait with it. Leaving
// out those that were retracted, each takes a free place in the allowance as it was when it was
// heard. A correction may take places away.
fn waiting(traces: [Trace], kind: Str) -> Int {
  per = if kind == "complaint" { 1000 } else { 50 }
  var taken = 0
  for i, it in traces {
    is_retracted = it.kind == "complaint"
      and traces[i..].any(later => later.kind == "retraction" and later.mailbox == it.mailbox)
    if it.kind == kind and not is_retracted { taken += 1 }
    taken = min(taken, delivered(traces[..i + 1]) / per)
  }

  taken
}

fn weight(age: Int) -> Int {
  first = (1e6 * F64(0.5).pow(F64(age % 14) / 14.0)).round().to_int() else panic("it's small")
  if age >= 280 { 0 } else { first / 2.pow(age / 14) }
}

// The days as of which evidence has faded, mail has settled, and reports have been heard.
data AsOf { faded: Int, settled: Int, heard: Int }

fn end_of(today: Int) -> AsOf { AsOf { faded: today, settled: today, heard: today } }

// The weighted deliveries and bad addresses of all the senders that `is_counted`, in millionths.
fn Model.weigh(self, as_of: AsOf, is_counted: fn(Text) -> Bool) -> (Int, Int) {
  var volume = 0, harm = 0
  known = @traces.filter(it => is_counted(it.mail.domain) and it.heard <= as_of.heard)
  for it in known {
    faded = it.count * weight(as_of.faded - it.mail.sent)
    match it.kind {
      "deliveries" => if as_of.settled - it.mail.sent > 3 { volume += faded }
      "correction" => if as_of.settled - it.mail.sent > 3 { volume -= faded }
      "complaint" => harm += 20 * faded
      "retraction" => harm -= 20 * faded
      else => harm += faded
    }
  }

  for mail, traces in known
      .filter(it => as_of.settled - it.mail.sent <= 3)
      .group_by(it => copy it.mail) {
    left_out = 20 * waiting(traces, "complaint") + waiting(traces, "bad_address")
    harm -= left_out * weight(as_of.faded - mail.sent)
  }

  (volume, harm)
}

fn Model.blended_risk(self, domain: Str, as_of: AsOf, borrowed: Int) -> Int {
  (volume, harm) = @weigh(as_of, it => it == domain)
  lacking = max(1_000_000_000 - volume, 0)
  min((harm * 50_000 + lacking * borrowed) / (volume + lacking), 1_000_000)
}

fn Model.family(self, domain: Str, today: Int) -> Text {
  @family(@parent_of(domain, today) else return domain, today)
}

fn Model.are_relatives(self, a: Str, b: Str, today: Int) -> Bool {
  a != b and @family(a, today) == @family(b, today)
}

fn Model.relatives_risk(self, domain: Str, today: Int) -> Int {
  (volume, harm) = @weigh(end_of(today), it => @are_relatives(it, domain, today))
  min(harm * 50_000 / max(volume, 1_000_000_000), 1_000_000)
}

// The parent's risk, in a world where this sender has sent nothing.
fn Model.inherited_risk(self, domain: Str, today: Int) -> Int {
  parent = @parent_of(domain, today) else return 2000
  Model { traces: @traces.filter(it => it.mail.domain != domain), markings: @markings }.risk(
    parent, today,
  )
}

fn Model.risk(self, domain: Str, today: Int) -> Int {
  borrowed = max(@relatives_risk(domain, today), @inherited_risk(domain, today))
  @blended_risk(domain, end_of(today), borrowed)
}

fn Model.score(self, domain: Str, today: Int) -> Int { 300_000 / (3000 + @risk(domain, today)) }

// These are as if every relatives' risk were 0.

fn Model.parents_risk(self, domain: Str, today: Int) -> Int {
  parent = @parent_of(domain, today) else return 2000
  @blended_risk(parent, end_of(today), @parents_risk(parent, today))
}

fn Model.score_with(self, domain: Str, as_of: AsOf, parents_as_of: Int) -> Int {
  300_000 / (3000 + @blended_risk(domain, as_of, @parents_risk(domain, parents_as_of)))
}

fn Model.lone_score(self, domain: Str, today: Int) -> Int {
  @score_with(domain, end_of(today), today)
}

fn date(n: Int) -> Text {
  "{time.Date.of(2027, 3, 1)?.plus_days(n) else panic("that's a date")}"
}

fn scores(reader: TestClient) -> List<Int> {
  senders.map(domain => reader.get("/senders/{domain}").int_at("score"))
}

fn some_mail(domain: Str, today: Int) -> Mail {
  Mail { domain, sent: today - sim.one_of([0, 1, 3, 4, 5, 20, 278]) }
}

fn send_mail(edit model: Model, mta: TestClient, reader: TestClient, mail: Mail, today: Int) {
  count = sim.one_of([0, 40, 700, 3000, 900_000])
  (batch, before) = (model.batches.size, scores(reader))
  expect changed(deliver(mta, "{batch}", mail.domain, date(mail.sent), count))
  if today - mail.sent <= 3 { expect scores(reader) == before }
  model.batches.push(mail)
  model.traces.push(Trace { kind: "deliveries", count, batch, mail, heard: today })
}

// Usually the right sender, but a reporter may have another's batch in mind.
fn some_sender(mail: Mail) -> Text {
  if Sim.below(4) == 0 { senders[Sim.below(senders.size)] } else { mail.domain }
}

// The recipients' times are in any order, and often tie.
fn react(edit model: Model, mta: TestClient, batch: Int, act: Act, mailbox: Int, today: Int) {
  mail = model.batches[batch]
  named = if Sim.below(2) == 0 { some(some_sender(mail)) } else { none }
  reaction = Reaction { act, mail, mailbox, minute: Sim.below(3) }
  (address, at) = ("{mailbox}@mail.example", "{date(mail.sent)}T08:0{reaction.minute}:00Z")
  reply = match act {
    :bounced => bounce(mta, "{batch}", address, named)
    :complained => complain(mta, "{batch}", address, at, named)
    :retracted => retract(mta, "{batch}", address, at, named)
  }

  if named is some(name) and name != mail.domain {
    expect refusal(reply) == "409 wrong_sender"
    return
  }

  effect = model.effect_of(reaction)
  expect changed(reply) == (effect is not none)
  expect reply.text_at("sender") == mail.domain and reply.text_at("sent_on") == date(mail.sent)
  model.reactions.push(reaction)
  if effect is some(kind) {
    model.traces.push(Trace { kind, count: 1, batch, mail, heard: today, mailbox })
  }
}

// Sends a correction, and then the batch again as it was first reported.
fn mend_count(edit model: Model, mta: TestClient, reader: TestClient, batch: Int, today: Int) {
  (mail, own) = (model.batches[batch], model.traces.filter(it => it.batch == batch))
  (first, lowest) = (total(own, "deliveries"), delivered(own))
  count = sim.one_of([0, lowest / 100, lowest / 2, lowest, (lowest + first) / 2, first, first + 1])
  (named, before) = (some_sender(mail), scores(reader))
  reply = correct(mta, "{batch}", named, count)
  expect not changed(deliver(mta, "{batch}", mail.domain, date(mail.sent), first))
  for i, score in scores(reader) { expect score <= before[i] }

  if named != mail.domain {
    expect refusal(reply) == "409 wrong_sender"
  } else if count > first {
    expect refusal(reply) == "422 above_reported"
  } else {
    expect changed(reply) == (count < lowest)
    expect reply.text_at("sender") == mail.domain and reply.text_at("sent_on") == date(mail.sent)
    if count < lowest {
      model.traces.push(Trace {
        kind: "correction",
        count: lowest - count,
        batch,
        mail,
        heard: today,
      })
    }
  }
}

fn flip_mark(edit model: Model, today: Int) {
  domain = sim.one_of(["a.example", "b.a.example", "silent.a.example", "example.net"])
  is_shared = not model.is_shared(domain, today)
  if is_shared { expect changed(share(domain)) } else { expect unshare(domain).status() == 204 }
  model.markings.push(Marking { domain, is_shared, day: today })
}

fn check_standing(model: Model, reader: TestClient, domain: Str, today: Int) {
  standing = reader.get("/senders/{domain}")
  expect standing.int_at("risk") == model.risk(domain, today)
  expect standing.text_at("relatives.family") == model.family(domain, today)
  expect standing.int_at("relatives.risk") == model.relatives_risk(domain, today)
  expect standing.int_at("inherited.risk") == model.inherited_risk(domain, today)
  if model.parent_of(domain, today) is some(parent) {
    expect standing.text_at("inherited.parent") == parent
  } else {
    expect not standing.json_at("inherited").contains("parent")
  }

  own = model.traces.filter(it => it.mail.domain == domain and today - it.mail.sent < 280)
  days = sending_days(own).reversed()
  expect standing.int_at("evidence.size") == days.size
  for i, sent in days {
    traces = own.filter(it => it.mail.sent == sent)
    expect standing.text_at("evidence.{i}.sent_on") == date(sent)
    expect standing.json_at("evidence.{i}.settled") == "{today - sent > 3}"
    expect standing.int_at("evidence.{i}.delivered") == delivered(traces)
    expect standing.int_at("evidence.{i}.bad_addresses") == total(traces, "bad_address")
    expect standing.int_at("evidence.{i}.complaints") == complaints(traces)

    unsettled = traces.filter(_ => today - sent <= 3)
    expect standing.int_at("evidence.{i}.waiting.complaints") == waiting(unsettled, "complaint")
    expect standing.int_at("evidence.{i}.waiting.bad_addresses")
      == waiting(unsettled, "bad_address")
  }
}

fn check_blame(model: Model, reader: TestClient, domain: Str, today: Int) {
  relatives = senders.filter(it => model.are_relatives(it, domain, today))
  by_harm = relatives.map(name => (-model.weigh(end_of(today), it => it == name).1, copy name))
  expected = by_harm.filter(it => it.0 != 0).sorted()
  blamed = reader.get("/senders/{domain}/relatives")
  expect blamed.int_at("items.size") == expected.size
  for i, (_, name) in expected {
    expect blamed.text_at("items.{i}.sender") == name
    expect blamed.int_at("items.{i}.risk") == model.risk(name, today)
  }
}

fn Model.cost_of_relatives(self, domain: Str, today: Int) -> Int {
  cost = @lone_score(domain, today) - @score(domain, today)
  expect cost >= 0
  cost
}

// Each cause is what the score gains when one more thing is brought up to date.
fn Model.causes(self, domain: Str, today: Int) -> Text {
  was = today - 1
  faded = @score_with(domain, AsOf { faded: today, settled: was, heard: was }, was)
  settled = @score_with(domain, AsOf { faded: today, settled: today, heard: was }, was)
  reported = @score_with(domain, end_of(today), was)
  json.object()
    .put("fading", faded - @lone_score(domain, was))
    .put("settling", settled - faded)
    .put("reports", reported - settled)
    .put("parent", @lone_score(domain, today) - reported)
    .put("relatives", @cost_of_relatives(domain, was) - @cost_of_relatives(domain, today))
    .finish()
}

fn sums_by_day_of_sending(heard: [Trace]) -> Text {
  rows = sending_days(heard).map(sent => {
    traces = heard.filter(it => it.mail.sent == sent)
    json.object()
      .put("sent_on", date(sent))
      .put("delivered", total(traces, "deliveries"))
      .put("bad_addresses", total(traces, "bad_address"))
      .put("complaints", total(traces, "complaint"))
      .put("retractions", total(traces, "retraction"))
      .put("corrected", total(traces, "correction"))
      .finish()
  })

  "[{rows.join(",")}]"
}

fn check_history(model: Model, reader: TestClient, domain: Str, until: Int) {
  history = reader.get("/senders/{domain}/history?days=8&until={date(until)}")
  own = model.traces.filter(it => it.mail.domain == domain)
  expect history.int_at("days.size") == 8
  for back in 0..8 {
    today = until - back
    score = model.score(domain, today)
    expect history.text_at("days.{back}.date") == date(today)
    expect history.int_at("days.{back}.score") == score
    expect history.int_at("days.{back}.change") == score - model.score(domain, today - 1)
    expect history.json_at("days.{back}.causes") == model.causes(domain, today)

    settling = own.filter(it => it.mail.sent == today - 4 and it.heard < today)
    expect history.text_at("days.{back}.settled.sent_on") == date(today - 4)
    expect history.int_at("days.{back}.settled.delivered") == delivered(settling)
    expect history.json_at("days.{back}.reports")
      == sums_by_day_of_sending(own.filter(it => it.heard == today))
  }
}

fn check_trail(model: Model, reader: TestClient, domain: Str, heard: Int) {
  traces = model.traces.filter(it => it.mail.domain == domain and it.heard == heard)
  trail = reader.get("/senders/{domain}/reports/{date(heard)}?limit=200")
  expect trail.int_at("items.size") == min(traces.size, 200)
  for i, it in traces.first_items(200) {
    expect trail.text_at("items.{i}.kind") == it.kind
    expect trail.int_at("items.{i}.count") == it.count
    expect trail.text_at("items.{i}.batch") == "{it.batch}"
    expect trail.text_at("items.{i}.sent_on") == date(it.mail.sent)
  }
}

fn check_list(model: Model, reader: TestClient, today: Int) {
  listed = reader.get("/senders")
  have_sent = Set.of(model.batches.map(it => copy it.domain)).keys().sorted()
  expect listed.int_at("items.size") == have_sent.size
  for i, domain in have_sent {
    expect listed.text_at("items.{i}.sender") == domain
    expect listed.int_at("items.{i}.score") == model.score(domain, today)
  }
}

fn check_totals(model: Model, client: TestClient, domain: Str) {
  own = model.traces.filter(it => it.mail.domain == domain)
  mondays = Set.of(own.map(it => it.mail.sent.floor_div(7) * 7)).keys().sorted().reversed()
  totals = client.get("/totals")
  expect totals.int_at("items.size") == mondays.size
  for i, monday in mondays {
    week = own.filter(it => monday <= it.mail.sent < monday + 7)
    expect totals.json_at("items.{i}")
      == json.object()
        .put("week_of", date(monday))
        .put("delivered", delivered(week))
        .put("bad_addresses", total(week, "bad_address"))
        .finish()
  }
}

// `send_more` is a further batch of the same sender and day. `outcry` is 19 to 21 complaints at
// once.
type Step =
  | send
  | send_more
  | react
  | react_often
  | outcry
  | mend
  | flip_mark
  | next_day
  | next_week

test "standings, their histories and senders' totals agree with a plain model" (steps: [Step; 24])
    with scenarios {
  set_time_limit(5m)
  with_server(() => {
    (mta, reader, clients) = (reporter(), analyst(), senders.map(domain => sender(domain)))
    var model = Model {}, today = 0
    for domain in senders[..4] {
      send_mail(edit model, mta, reader, some_mail(domain, today), today)
    }

    for step in steps {
      batch = Sim.below(model.batches.size)
      match step {
        :send => {
          mail = some_mail(senders[Sim.below(senders.size)], today)
          send_mail(edit model, mta, reader, mail, today)
        }
        :send_more => send_mail(edit model, mta, reader, model.batches[batch], today)
        :react => react(edit model, mta, batch, sim.one_of(Act.all), Sim.below(3), today)
        :react_often => for _ in 0..5 {
          react(edit model, mta, batch, sim.one_of(Act.all), Sim.below(3), today)
        }
        :outcry => for mailbox in 0..19 + Sim.below(3) {
          react(edit model, mta, batch, :complained, mailbox, today)
        }
        :mend => for _ in 0..2 { mend_count(edit model, mta, reader, batch, today) }
        :flip_mark => flip_mark(edit model, today)
        :next_day | :next_week => {
          days = if step == :next_day { 1 } else { 7 }
          move_clock(day * days)
          today += days
          for i, domain in senders { check_totals(model, clients[i], domain) }
        }
      }

      expect scores(reader) == senders.map(domain => model.score(domain, today))
    }

    check_list(model, reader, today)
    for i, domain in senders {
      check_standing(model, reader, domain, today)
      check_blame(model, reader, domain, today)
      check_history(model, reader, domain, today)
      check_history(model, reader, domain, Sim.below(today + 1))
      check_totals(model, clients[i], domain)
      for heard in Set.of(model.traces.map(it => it.heard)) {
        check_trail(model, reader, domain, heard)
      }
    }
  })
}
