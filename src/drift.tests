import ./events { Stamp }
import ./ledger { Batch }
import ./pools { Amounts, Pooled }

fn domain(name: Str) -> Domain { Domain.read(name) else panic("that's a domain") }

// Mail that was sent at the epoch weighs a half on this day.
fn today() -> Date { time.date(Moment.epoch() + 24h * 14) }

fn stamp(id: Str) -> Stamp { Stamp { id, now: Moment.epoch() + 24h * 14, by: "mta" } }

// Reports a batch of 10, whose id is its sender's name.
fn Drift.hear_from(edit self, edit ledger: Ledger, marks: Marks, sender: Str) {
  before = copy ledger
  batch = Batch { sender: domain(sender), sent_at: Moment.epoch(), delivered: 10 }
  _ = ledger.add_batch(sender, batch, stamp(sender))
  @follow(before, ledger, marks, marks)
}

test "a family drifts with its own senders' mail, from the last change to a mark" {
  var drift = Drift(), ledger = Ledger(), marks = Marks()
  for sender in ["a.example", "b.a.example", "ba.example"] {
    drift.hear_from(edit ledger, marks, sender)
  }

  expect drift.current_era() == 0
  expect drift.of("a.example", today()) == Amounts { volume: 10_000_000 }

  old_marks = copy marks
  _ = marks.set(domain("a.example"), is_shared: true, today())
  drift.follow(ledger, ledger, old_marks, marks)
  before = copy ledger
  _ = ledger.add_correction("b.a.example", domain("b.a.example"), 4, stamp("correction"))
  drift.follow(before, ledger, marks, marks)
  expect drift.current_era() == 1 and drift.of("a.example", today()) == Amounts {}
  expect drift.of("b.a.example", today()) == Amounts { volume: -3_000_000 }
}

test "an era ends once it's full" {
  var drift = Drift(), ledger = Ledger()
  for n in 1..most_rows { drift.days.put(("s{n}.example", today()), Pooled {}) }
  drift.hear_from(edit ledger, Marks(), "a.example")
  expect drift.current_era() == 0 and drift.days.size() == most_rows
  drift.hear_from(edit ledger, Marks(), "b.example")
  expect drift.current_era() == 1 and drift.days.size() == 0
}

test "a change to several days at once begins an era" {
  var drift = Drift(), ledger = Ledger()
  before = copy ledger
  for sender in ["a.example", "b.a.example"] {
    batch = Batch { sender: domain(sender), sent_at: Moment.epoch(), delivered: 10 }
    _ = ledger.add_batch(sender, batch, stamp(sender))
  }

  drift.follow(before, ledger, Marks(), Marks())
  expect drift.current_era() == 1 and drift.of("a.example", today()) == Amounts {}
}
