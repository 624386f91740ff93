// These break each rule on purpose. The routes never do, so nothing else would notice if one were
// weakened.
import ./names { Mailbox }

fn sale() -> Batch {
  sender = Domain.read("shop.example") else panic("that's a domain")
  Batch { sender, sent_at: Moment.epoch(), delivered: 9 }
}

fn digest(name: Str) -> Digest {
  Mailbox.read("{name}@mail.example")?.digest() else panic("that's an address")
}

fn stamp(id: Str) -> Stamp { Stamp { id, now: Moment.epoch(), by: "mta" } }

// Whether the rules allow this edit of a ledger that has a batch, and Ann's complaint about it.
fn is_allowed(make_edit: fn(edit Ledger) fails Refusal) -> Bool {
  var before = Ledger()
  _ = before.add_batch("sale", sale(), stamp("1"))
  _ = before.add_reaction("sale", digest("ann"), :complaint(Moment.epoch()), stamp("2"))
  var after = copy before
  make_edit(edit after)
  after.counts_each_batch_once(before)
    and after.counts_each_mailbox_once(before)
    and after.explains_each_count(before)
}

test "a count moves only with the report behind it" {
  now = Moment.epoch()
  expect is_allowed(it => {
    _ = it.add_reaction("sale", digest("ann"), :retraction(now), stamp("3"))
  })

  wrong = each(
    Tally { delivered: 10, complaints: 1 },
    Tally { delivered: 9, complaints: 0 },
    Tally { delivered: 9, complaints: 2 },
    Tally { delivered: 9, complaints: 1, bad_addresses: 1 },
  )

  expect not is_allowed(it => it.days.put(sale().day(), wrong))
}

test "a batch is never edited, and a mailbox's row is never removed or filed under another day" {
  later = Batch { ..sale(), sent_at: Moment.epoch() + 1m }
  expect not is_allowed(it => it.batches.put("sale", later))
  expect not is_allowed(it => it.mailboxes.remove(sale().key_of(digest("ann"))))

  misfiled = ("other.example", sale().sent_on(), digest("bo"))
  row = MailboxRow { day: sale().day(), reactions: Reactions {}, heard_on: sale().sent_on() }
  expect not is_allowed(it => it.mailboxes.put(misfiled, row))
}

test "an event is never lost or left out" {
  expect not is_allowed(it => it.events.remove(("shop.example", sale().sent_on(), "2")))
  expect not is_allowed(it => {
    _ = it.add_reaction("sale", digest("bo"), :bad_address, stamp("3"))
    it.events.remove(("shop.example", sale().sent_on(), "3"))
  })
}

test "a week that has been shown can't be removed, to be blurred afresh" {
  var before = Ledger()
  _ = before.add_batch("sale", sale(), stamp("1"))
  var after = copy before
  after.weeks.remove(("shop.example", sale().sent_on().monday()))
  expect after.keeps_shown_figures(before, sale().sent_on())
  expect not after.keeps_shown_figures(before, time.date(Moment.epoch() + 24h * 30))
}
