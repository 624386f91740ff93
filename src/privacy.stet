// Proves what a sender's reply doesn't depend on, from the code that takes a report to the code
// that answers the sender. Nothing calls this module.
import time { Date }
import ./domains { Domain }
import ./events { Stamp }
import ./ledger { Batch, BatchId, Delivered, Ledger }
import ./mailboxes { Mailbox }
import ./paging { Paging }
import ./reactions { Reaction }
import ./totals { WeekView, are_own_weeks, is_newest_first }

// A sender's request for any page of its totals.
pub data Ask { sender: Domain, paging: Paging }

// A reaction, with all that could say whose it is.
pub data Report { id: BatchId, sender: Domain?, mailbox: Mailbox, reaction: Reaction, stamp: Stamp }

pub data Correction { id: BatchId, sender: Domain, delivered: Delivered, stamp: Stamp }

pub fn anothers_batch_changes_no_reply(
  ledger: Ledger,
  id: BatchId,
  batch: Batch,
  stamp: Stamp,
  ask: Ask,
) -> ProofOnly<Bool> fails nothing {
  claim result

  if batch.sender == ask.sender { return proof_only(true) }
  is_same_reply(ledger, hear_batch(ledger, id, batch, stamp), ask)
}

pub fn anothers_correction_changes_no_reply(
  ledger: Ledger,
  correction: Correction,
  ask: Ask,
) -> ProofOnly<Bool> fails nothing {
  claim result

  if correction.sender == ask.sender { return proof_only(true) }
  is_same_reply(ledger, hear_correction(ledger, correction), ask)
}

pub fn a_reaction_to_anothers_mail_changes_no_reply(
  ledger: Ledger,
  report: Report,
  ask: Ask,
) -> ProofOnly<Bool> fails nothing {
  claim result

  if ledger.batches.get(report.id)?.sender == ask.sender { return proof_only(true) }
  is_same_reply(ledger, hear(ledger, report), ask)
}

// A sender chooses whom it mails and when, so anything that shows whether or how many complained
// can be made to show who did.
pub fn no_complaint_or_retraction_changes_a_reply(
  ledger: Ledger,
  report: Report,
  ask: Ask,
) -> ProofOnly<Bool> fails nothing {
  claim result

  if report.reaction is :bad_address { return proof_only(true) }
  is_same_reply(ledger, hear(ledger, report), ask)
}

// Nor does one show later, through what another report does. Take two worlds with the same mail.
// Either may hear complaints and retractions of its own, and both hear every other report. By the
// next three claims they always have the same mail, and by the fourth, the same replies.
pub fn reactions_keep_the_same_mail(a: Ledger, b: Ledger, report: Report) -> ProofOnly<Bool>
    fails nothing {
  claim result

  after_a = hear(a, report)
  after_b = if report.reaction is :bad_address { hear(b, report) } else { copy b }
  proof_only(not a.has_same_mail(b) or after_a.has_same_mail(after_b))
}

pub fn batches_keep_the_same_mail(
  a: Ledger,
  b: Ledger,
  id: BatchId,
  batch: Batch,
  stamp: Stamp,
) -> ProofOnly<Bool> fails nothing {
  claim result

  (after_a, after_b) = (hear_batch(a, id, batch, stamp), hear_batch(b, id, batch, stamp))
  proof_only(not a.has_same_mail(b) or after_a.has_same_mail(after_b))
}

pub fn corrections_keep_the_same_mail(
  a: Ledger,
  b: Ledger,
  correction: Correction,
) -> ProofOnly<Bool> fails nothing {
  claim result

  (after_a, after_b) = (hear_correction(a, correction), hear_correction(b, correction))
  proof_only(not a.has_same_mail(b) or after_a.has_same_mail(after_b))
}

pub fn the_same_mail_gets_the_same_reply(a: Ledger, b: Ledger, ask: Ask) -> ProofOnly<Bool>
    fails nothing {
  claim result

  is_same = is_same_reply(a, b, ask)
  proof_only(not a.has_same_mail(b) or is_same)
}

// These return the ledger that a report would leave.

fn hear_batch(ledger: Ledger, id: BatchId, batch: Batch, stamp: Stamp) -> Ledger fails nothing {
  var after = copy ledger

  // allow(lost-edit): it only asks what the report would do.
  _ = after.add_batch(id, batch, stamp) catch _ { false }
  after
}

fn hear_correction(ledger: Ledger, correction: Correction) -> Ledger fails nothing {
  Correction { id, sender, delivered, stamp } = correction
  var after = copy ledger

  // allow(lost-edit): it only asks what the report would do.
  _ = after.add_correction(id, sender, delivered, stamp) catch _ { false }
  after
}

fn hear(ledger: Ledger, report: Report) -> Ledger fails nothing {
  Report { id, sender, mailbox, reaction, stamp } = report
  var after = copy ledger
  batch = ledger.batches.get(id) else return after
  digest = ledger.digest_of(mailbox, batch, reaction) else return after

  // allow(lost-edit): it only asks what the report would do.
  _ = after.add_reaction(id, sender, digest, reaction, stamp) catch _ { false }
  after
}

// Whether the sender gets the same reply from both ledgers. It can't be refused by either.
fn is_same_reply(a: Ledger, b: Ledger, ask: Ask) -> ProofOnly<Bool> fails nothing {
  claim if has_alike_weeks(a, b, ask) { result }

  Ask { sender, paging } = ask
  prove every ours: List<WeekView> {
    every theirs: List<WeekView> {
      if are_views_of_alike_weeks(ours, theirs, a, b, ask) { identical(ours, theirs) }
    }
  } by {
    if are_views_of_alike_weeks(ours, theirs, a, b, ask) { same_weeks_make_same_list(ours, theirs) }
  }

  (from_a, from_b) = (totals.reply(a, sender, paging), totals.reply(b, sender, paging))
  proof_only(identical(from_a, from_b))
}

// The rest is what that proof needs.

spec fn has_alike_weeks(a: Ledger, b: Ledger, ask: Ask) -> Bool {
  every monday: Date {
    a.weeks.row((ask.sender.name, monday)) == b.weeks.row((ask.sender.name, monday))
  }
}

spec fn are_views_of_alike_weeks(
  ours: [WeekView],
  theirs: [WeekView],
  a: Ledger,
  b: Ledger,
  ask: Ask,
) -> Bool {
  has_alike_weeks(a, b, ask)
    and are_own_weeks(ours, a, ask.sender)
    and are_own_weeks(theirs, b, ask.sender)
}

proof fn same_weeks_make_same_list(a: [WeekView], b: [WeekView]) {
  require is_newest_first(a), is_newest_first(b)
  require every it in a { b.has(it) }, every it in b { a.has(it) }

  claim a == b

  if a.size > 0 { same_weeks_make_same_list(a[1..], b[1..]) }
}
