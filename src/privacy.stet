// Proves what a sender's reply doesn't depend on, from the code that takes a report to the code
// that answers the sender. Nothing calls this module.
import time { Date }
import ./events { Stamp }
import ./ledger { Batch, BatchId, Ledger }
import ./names { Digest, Domain }
import ./paging { Paging }
import ./reactions { Reaction }
import ./totals { WeekView, are_own_weeks, is_newest_first }

// A sender's request for any page of its totals, on any day.
pub data Ask { sender: Domain, paging: Paging, today: Date }

// A reaction, with all that could say whose it is.
pub data Report { id: BatchId, mailbox: Digest, reaction: Reaction, stamp: Stamp }

pub fn anothers_batch_changes_no_reply(
  ledger: Ledger,
  id: BatchId,
  batch: Batch,
  stamp: Stamp,
  ask: Ask,
) -> ProofOnly<Bool> fails nothing {
  claim result

  if batch.sender == ask.sender { return proof_only(true) }
  var after = copy ledger

  // allow(lost-edit): it only asks what the report would do.
  _ = after.add_batch(id, batch, stamp) catch _ { false }
  is_same_reply(ledger, after, ask)
}

pub fn a_reaction_to_anothers_mail_changes_no_reply(
  ledger: Ledger,
  report: Report,
  ask: Ask,
) -> ProofOnly<Bool> fails nothing {
  claim result

  if ledger.batches.get(report.id)?.sender == ask.sender { return proof_only(true) }
  is_same_reply(ledger, hear(ledger, report).0, ask)
}

// A sender chooses whom it mails and when, so anything that shows whether or how many complained
// can be made to show who did.
pub fn no_complaint_or_retraction_changes_a_reply(
  ledger: Ledger,
  report: Report,
  ask: Ask,
) -> ProofOnly<Bool> fails nothing {
  claim result

  if report.reaction is :bad_address { return proof_only(true) }
  is_same_reply(ledger, hear(ledger, report).0, ask)
}

// So a sender can't match a complaint to when a recipient read its mail.
pub fn no_complaint_or_retraction_is_seen_to_arrive(
  ledger: Ledger,
  report: Report,
  ask: Ask,
) -> ProofOnly<Bool> fails nothing {
  claim result

  if report.reaction is :bad_address or ask.today != time.date(report.stamp.now) {
    return proof_only(true)
  }

  // A batch opens its week, and no week is ever removed.
  if week_named(ledger, report) is some(week) and not ledger.weeks.has(week) {
    return proof_only(true)
  }

  is_same_reply(ledger, hear(ledger, report).0, ask)
}

// Two worlds have the same weeks. On one day, each counts a complaint about the same week's mail,
// from any mailbox and about any batch, or else each counts a retraction. Their weeks are then
// still the same, so this holds of any number of reports, and so are the sender's replies on any
// day.
pub fn no_reply_says_who_complained(
  a: Ledger,
  b: Ledger,
  in_a: Report,
  in_b: Report,
  ask: Ask,
) -> ProofOnly<Bool> fails nothing {
  claim result

  is_same_kind = (in_a.reaction, in_b.reaction) is (:complaint(_), :complaint(_))
    | (:retraction(_), :retraction(_))
  week = week_named(a, in_a) else return proof_only(true)
  if not is_same_kind or week_named(b, in_b) != week or not a.weeks.has(week) {
    return proof_only(true)
  }

  (after_a, counts_in_a) = hear(a, in_a)
  (after_b, counts_in_b) = hear(b, in_b)
  is_same = is_same_reply(after_a, after_b, ask)
  spec is_comparable = has_same_weeks(a, b)
    and counts_in_a
    and counts_in_b
    and time.date(in_a.stamp.now) == time.date(in_b.stamp.now)
    and not is_clock_set_back(a, in_a)
    and not is_clock_set_back(b, in_b)
  proof_only(not is_comparable or has_same_weeks(after_a, after_b) and is_same)
}

// A week's count is its mailboxes' shares, of up to seven each, as they stood when it closed.
pub fn a_reaction_moves_only_its_mailboxs_share(
  ledger: Ledger,
  report: Report,
  other: Digest,
) -> ProofOnly<Bool> fails nothing {
  claim result

  key = week_named(ledger, report) else return proof_only(true)
  was = ledger.weeks.get(key) else return proof_only(true)
  after = hear(ledger, report).0
  now = after.weeks.get(key) else return proof_only(false)
  batch = ledger.batches.get(report.id) else return proof_only(false)
  spec sent_on = time.date(batch.sent_at)
  spec weekday = time.days_between(key.1, sent_on)
  proof time.epoch_day_round_trip(sent_on)
  prove 0 <= weekday < 7 and key.1.plus_days(weekday) == sent_on

  proof sum_differs_at(
    range_list(0, 7),
    weekday,
    n => share_of_day(after, report.mailbox, key, n),
    n => share_of_day(ledger, report.mailbox, key, n),
  )

  spec gained = share(after, report.mailbox, key) - share(ledger, report.mailbox, key)
  spec counted = if was.is_open(time.date(report.stamp.now)) { gained } else { 0 }
  proof_only(
    (is_clock_set_back(ledger, report) or now.count() - was.count() == counted)
      and (other == report.mailbox or share(after, other, key) == share(ledger, other, key)),
  )
}

spec fn share(ledger: Ledger, mailbox: Digest, week: (Text, Date)) -> Int {
  claim 0 <= result <= 7

  range_list(0, 7).sum(n => share_of_day(ledger, mailbox, week, n))
}

// `n` counts from Monday.
spec fn share_of_day(ledger: Ledger, mailbox: Digest, week: (Text, Date), n: Int) -> Int {
  if week.1.plus_days(n) is some(day) { ledger.complaints_from(mailbox, week.0, day) } else { 0 }
}

// Returns the ledger that the report would leave, and whether it changed a count.
fn hear(ledger: Ledger, report: Report) -> (Ledger, Bool) fails nothing {
  Report { id, mailbox, reaction, stamp } = report
  var after = copy ledger
  changed = after.add_reaction(id, mailbox, reaction, stamp) catch _ { false }
  (after, changed)
}

// The sender and the Monday of the mail that a report is about.
fn week_named(ledger: Ledger, report: Report) -> (Text, Date)? {
  batch = try ledger.batches.get(report.id)
  (batch.sender.name, time.date(batch.sent_at).monday())
}

spec fn is_clock_set_back(ledger: Ledger, report: Report) -> Bool {
  ledger.batches.row(report.id) is some(batch)
    and ledger.last_heard(batch, report.mailbox) is some(heard_on)
    and heard_on > time.date(report.stamp.now)
}

spec fn has_same_weeks(a: Ledger, b: Ledger) -> Bool {
  every week: (Text, Date) { a.weeks.row(week) == b.weeks.row(week) }
}

// Whether the sender gets the same reply from both ledgers. It can't be refused by either.
fn is_same_reply(a: Ledger, b: Ledger, ask: Ask) -> ProofOnly<Bool> fails nothing {
  claim if has_alike_weeks(a, b, ask) { result }

  Ask { sender, paging, today } = ask
  prove every ours: List<WeekView> {
    every theirs: List<WeekView> {
      if are_views_of_alike_weeks(ours, theirs, a, b, ask) { identical(ours, theirs) }
    }
  } by {
    if are_views_of_alike_weeks(ours, theirs, a, b, ask) { same_weeks_make_same_list(ours, theirs) }
  }

  (from_a, from_b) =
    (totals.reply(a, sender, paging, today), totals.reply(b, sender, paging, today))
  proof_only(identical(from_a, from_b))
}

// The rest is what that proof needs.

spec fn has_alike_weeks(a: Ledger, b: Ledger, ask: Ask) -> Bool {
  every monday: Date {
    match (a.weeks.row((ask.sender.name, monday)), b.weeks.row((ask.sender.name, monday))) {
      (some(ours), some(theirs)) => ours.delivered == theirs.delivered
        and ours.bad_addresses == theirs.bad_addresses
        and ours.figure(ask.today) == theirs.figure(ask.today)
      (none, none) => true
      else => false
    }
  }
}

spec fn are_views_of_alike_weeks(
  ours: [WeekView],
  theirs: [WeekView],
  a: Ledger,
  b: Ledger,
  ask: Ask,
) -> Bool {
  has_alike_weeks(a, b, ask)
    and are_own_weeks(ours, a, ask.sender, ask.today)
    and are_own_weeks(theirs, b, ask.sender, ask.today)
}

proof fn same_weeks_make_same_list(a: [WeekView], b: [WeekView]) {
  require is_newest_first(a), is_newest_first(b)
  require every it in a { b.has(it) }, every it in b { a.has(it) }

  claim a == b

  if a.size > 0 { same_weeks_make_same_list(a[1..], b[1..]) }
}
