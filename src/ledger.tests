// These break each rule on purpose. The routes never do, so nothing else would notice if one were
// weakened.
import sha256
import ./tallies { Harms, Tally }

fn sale() -> Batch {
  sender = Domain.read("shop.example") else panic("that's a domain")
  Batch { sender, sent_at: Moment.epoch(), delivered: 9 }
}

fn digest(name: Str) -> Digest {
  Mailbox.read("{name}@mail.example")?.digest() else panic("that's an address")
}

// The store makes these ids, and never repeats one. A text here would be fuzzed as outside input.
fn stamp(n: Int) -> Stamp { Stamp { id: "{n}", now: Moment.epoch(), by: "mta" } }

// Whether the rules allow this edit of a ledger that has a batch, and Ann's complaint about it.
fn is_allowed(make_edit: fn(edit Ledger) fails Refusal) -> Bool {
  holds(make_edit, (before, after) => {
    after.counts_each_batch_once(before)
      and after.counts_each_mailbox_once(before)
      and after.explains_each_count(before)
  })
}

// The same for the rule about the trail alone, where the others would refuse the edit anyway.
fn is_explained(make_edit: fn(edit Ledger) fails Refusal) -> Bool {
  holds(make_edit, (before, after) => after.explains_each_count(before))
}

fn holds(make_edit: fn(edit Ledger) fails Refusal, rule: fn(Ledger, Ledger) -> Bool) -> Bool {
  var before = Ledger()
  _ = before.add_batch("sale", sale(), stamp(1))
  _ = before.add_reaction("sale", none, digest("ann"), :complaint(Moment.epoch()), stamp(2))
  var after = copy before
  make_edit(edit after)
  rule(before, after)
}

test "a count moves only with the report behind it" {
  now = Moment.epoch()
  expect is_allowed(it => {
    _ = it.add_reaction("sale", none, digest("ann"), :retraction(now), stamp(3))
  })

  wrong = each(
    Tally { delivered: 10, complaints: 1 },
    Tally { delivered: 9, complaints: 0 },
    Tally { delivered: 9, complaints: 2 },
    Tally { delivered: 9, complaints: 1, bad_addresses: 1 },
  )

  expect not is_allowed(it => it.days.put(sale().day(), wrong))
}

test "a mailbox is found under the digest that the first release saved it by" {
  (written, saved) = each(
    ("Ann+shop@mail.example", "ann@mail.example"),
    ("Jos\u{e9}@mail.example", "jos\u{e9}@mail.example"),
    ("Jose\u{301}@mail.example", "jose\u{301}@mail.example"),
    (`"Ann"@mail.example`, `"ann"@mail.example`),
  )

  mailbox = Mailbox.read(written) else panic("that's an address")
  retraction = Reaction.retraction(Moment.epoch())
  var ledger = Ledger()
  _ = ledger.add_batch("sale", sale(), stamp(1))
  expect ledger.digest_of(mailbox, sale(), retraction) == mailbox.digest()

  _ = ledger.add_reaction("sale", none, sha256.sha256(saved), :complaint(Moment.epoch()), stamp(2))
  expect ledger.digest_of(mailbox, sale(), retraction) == sha256.sha256(saved)
  next_day = Batch { ..sale(), sent_at: Moment.epoch() + 24h }
  expect ledger.digest_of(mailbox, next_day, retraction) == mailbox.digest()
}

test "a batch's details are never edited, and a mailbox's row is never removed or misfiled" {
  later = Batch { ..sale(), sent_at: Moment.epoch() + 1m }
  expect not is_allowed(it => it.batches.put("sale", later))
  expect not is_allowed(it => it.mailboxes.remove(sale().key_of(digest("ann"))))

  misfiled = ("other.example", sale().sent_on(), digest("bo"))
  row = MailboxRow { day: sale().day(), reactions: Reactions {}, heard_on: sale().sent_on() }
  expect not is_allowed(it => it.mailboxes.put(misfiled, row))
}

test "a batch's count falls only with its day's, and never rises again" {
  var before = Ledger()
  _ = before.add_batch("sale", sale(), stamp(1))
  _ = before.add_correction("sale", sale().sender, 5, stamp(2))
  (delivered, corrected, of_day, is_right) =
    each((9, 6, 3, true), (9, 6, 5, false), (9, 0, 9, false), (7, 4, 3, false))

  var after = copy before
  after.batches.put("sale", Batch { ..sale(), delivered, corrected })
  after.days.put(sale().day(), Tally { delivered: of_day })
  expect after.counts_each_batch_once(before) == is_right
}

test "a batch is never removed, or corrected before it's reported" {
  expect not is_allowed(it => it.batches.remove("sale"))
  expect not is_allowed(it => it.batches.put("new", Batch { ..sale(), corrected: 9 }))
}

test "a correction lowers its day and its week, and moves no other count" {
  tally = each(
    Tally { delivered: 5, complaints: 1 },
    Tally { delivered: 13, complaints: 1 },
    Tally { delivered: 5 },
  )
  week = each(Week { delivered: 5 }, Week { delivered: 9 }, Week { delivered: 13 })
  expect (tally == Tally { delivered: 5, complaints: 1 } and week.delivered == 5)
    == is_explained(it => {
      _ = it.add_correction("sale", sale().sender, 5, stamp(3))
      it.days.put(sale().day(), tally)
      it.weeks.put(("shop.example", sale().sent_on().monday()), week)
    })
}

test "an event is never lost or left out" {
  expect not is_allowed(it => it.events.remove(("shop.example", sale().sent_on(), "2")))
  expect not is_allowed(it => {
    _ = it.add_reaction("sale", none, digest("bo"), :bad_address, stamp(3))
    it.events.remove(("shop.example", sale().sent_on(), "3"))
  })
}

fn hear_from_bo(edit ledger: Ledger) {
  _ = ledger.add_reaction("sale", none, digest("bo"), :complaint(Moment.epoch()), stamp(3))
}

test "an event can't be filed under another sender, day of sending, day heard or batch" {
  (day, next) = (sale().sent_on(), time.date(Moment.epoch() + 24h))
  (sender, heard_on, sent_on, batch) = each(
    ("shop.example", day, day, "sale"),
    ("other.example", day, day, "sale"),
    ("shop.example", next, day, "sale"),
    ("shop.example", day, next, "sale"),
    ("shop.example", day, day, "no such batch"),
  )

  is_right = sender == "shop.example" and heard_on == day and sent_on == day and batch == "sale"
  expect is_right == is_allowed(it => {
    hear_from_bo(edit it)
    event = it.events.get(("shop.example", day, "3")) else panic("Bo's complaint has a trace")
    it.events.remove(("shop.example", day, "3"))
    it.events.insert((sender, heard_on, "3"), Event { ..event, sent_on, batch })
  })
}

test "one complaint can't leave two events, or rewrite an earlier one" {
  id = each("4", "2")
  expect not is_allowed(it => {
    hear_from_bo(edit it)
    event = it.events.get(("shop.example", sale().sent_on(), "3")) else panic("it has a trace")
    it.events.put(("shop.example", sale().sent_on(), id), Event { ..event, reported_by: "mx2" })
  })
}

test "a day moves by just what the event says, and never without one" {
  right = Tally { delivered: 9, complaints: 2 }
  tally = each(
    right,
    Tally { ..right, delivered: 10 },
    Tally { ..right, bad_addresses: 1 },
    Tally { ..right, complaints: 1 },
    Tally { ..right, complaints: 3 },
  )

  expect (tally == right) == is_explained(it => {
    hear_from_bo(edit it)
    it.days.put(sale().day(), tally)
  })

  expect not is_explained(it => it.days.put(sale().day(), right))
  expect not is_explained(it => {
    hear_from_bo(edit it)
    it.days.put(("other.example", sale().sent_on()), Tally { complaints: 1 })
  })
}

test "the sums behind a history move by just what the event says, and never without one" {
  key = ("shop.example", sale().sent_on(), sale().sent_on())
  right = Reported { delivered: 9, complaints: 2 }
  sums = each(
    right,
    Reported { ..right, delivered: 10 },
    Reported { ..right, bad_addresses: 1 },
    Reported { ..right, complaints: 1 },
    Reported { ..right, complaints: 3 },
    Reported { ..right, retractions: 1 },
    Reported { ..right, corrected: 1 },
  )

  expect (sums == right) == is_allowed(it => {
    hear_from_bo(edit it)
    it.reported.put(key, sums)
  })

  expect not is_allowed(it => it.reported.remove(key))
  expect not is_allowed(it => {
    hear_from_bo(edit it)
    it.reported.put(("other.example", key.1, key.2), each(right, Reported { complaints: 1 }))
  })
}

test "a week moves by just what the event says, and never without one" {
  key = ("shop.example", sale().sent_on().monday())
  right = Week { delivered: 9, bad_addresses: 1 }
  week = each(
    right,
    Week { ..right, delivered: 10 },
    Week { ..right, bad_addresses: 0 },
    Week { ..right, bad_addresses: 2 },
  )

  expect (week == right) == is_allowed(it => {
    _ = it.add_reaction("sale", none, digest("bo"), :bad_address, stamp(3))
    it.weeks.put(key, week)
  })

  expect not is_allowed(it => it.weeks.put(key, right))
  expect not is_allowed(it => it.weeks.remove(key))
  expect not is_allowed(it => {
    _ = it.add_reaction("sale", none, digest("bo"), :bad_address, stamp(3))
    it.weeks.put(("other.example", key.1), each(Week {}, Week { bad_addresses: 1 }))
  })
}

test "a complaint or a retraction can't move any week" {
  at = Moment.epoch()
  (name, reaction) = each(("bo", Reaction.complaint(at)), ("ann", Reaction.retraction(at)))
  key = (each("shop.example", "other.example"), sale().sent_on().monday())
  expect not is_allowed(it => {
    expect it.add_reaction("sale", none, digest(name), reaction, stamp(3))
    it.weeks.put(
      key,
      each(Week {}, Week { delivered: 10 }, Week { delivered: 9, bad_addresses: 1 }),
    )
  })
}

test "a report can't be filed under a day that's over" {
  before = Ledger()
  var after = copy before
  _ = after.add_batch("sale", sale(), stamp(1))
  expect after.keeps_the_past(before, time.date(Moment.epoch()))
  expect not after.keeps_the_past(before, time.date(Moment.epoch() + 24h))
}

test "the senders under a domain are found at any depth, and no look-alike is" {
  var ledger = Ledger()
  under: List<Text> = ["-.a.example", "a.example", "b.a.example", "d.c.a.example"]
  alike: List<Text> = ["ba.example", "b-a.example", "a.example.net", "a.examples", "a.b.example"]
  for i, name in under + alike {
    sender = Domain.read(name) else panic("that's a domain")
    _ = ledger.add_batch("{i}", Batch { ..sale(), sender }, stamp(i))
  }

  found = ledger.senders_under(Domain.read("a.example") else panic("that's a domain"))
  expect found.map(it => copy it.name).sorted() == under
}

type Mailboxes = Int where 0 <= it < 6
type Thousands = Int where 0 <= it < 3

// `halve` corrects the first batch.
type Report = send(Thousands) | halve | complain(Mailboxes) | retract(Mailboxes)

// Each report is a second later than the one before, so a mailbox may complain again.
fn tally_after(reports: [Report]) -> Tally {
  var ledger = Ledger()
  _ = ledger.add_batch("sale", Batch { ..sale(), delivered: 2000 }, stamp(1000))
  for i, report in reports {
    at = Moment.epoch() + 1s * i
    heard = Stamp { ..stamp(1001 + i), now: at }
    _ = match report {
      :send(n) => ledger.add_batch("{i}", Batch { ..sale(), delivered: n * 1000 }, heard)
      :halve => {
        ledger.add_correction("sale", sale().sender, ledger.batch("sale", none).count() / 2, heard)
      }
      :complain(n) => ledger.add_reaction("sale", none, digest("{n}"), :complaint(at), heard)
      :retract(n) => ledger.add_reaction("sale", none, digest("{n}"), :retraction(at), heard)
    }
  }

  ledger.days.get(sale().day()) else panic("a batch's day has a tally")
}

test "a further batch's allowance is only for later complaints" {
  first: List<Report> = [:complain(0), :complain(1), :complain(2), :send(2)]
  expect tally_after(first).waiting() == Harms { complaints: 2 }
  expect tally_after(first + [:complain(3), :complain(4)]).waiting() == Harms { complaints: 4 }
}

test "a retraction leaves its day as if that complaint had never been made" (
  reports: [Report; 30],
) {
  var standing = List<Report>()
  for i, report in reports {
    is_retracted = report is :complain(n) and reports[i..].has(:retract(n))
    if report is not :retract(_) and not is_retracted { standing.push(report) }
  }

  expect tally_after(reports) == tally_after(standing)
}
