// Proves what a report can and can't do to a standing, from the code that takes it to the code that
// answers an analyst. Nothing calls this module.
import time { Date }
import ./events { Stamp }
import ./ledger { Batch, BatchId, Delivered, Ledger }
import ./marks { Marks }
import ./names { Digest, Domain }
import ./reactions { Reaction }
import ./scoring { Score, defined_harm, defined_volume }
import ./standings { days_under, record_of, risk_of }

fn score(ledger: Ledger, marks: Marks, domain: Domain, today: Date) -> Score {
  claim result == 300_000 / (3000 + risk_of(ledger, marks, domain.name, today))

  standings.standing(ledger, marks, domain, today).summary.value.score
}

// Whether `sender` is `name`, or a domain above it.
spec fn is_at_or_above(sender: Str, name: Str) -> Bool {
  spec dot = name.size - sender.size - 1
  name == sender or dot >= 0 and name.bytes[dot] == '.' and name.bytes[dot + 1..] == sender.bytes
}

// A batch changes nobody's score until three whole days have passed since it was sent. Even then,
// it only changes those of its sender and the domains under that.
pub fn only_settled_mail_from_above_counts(
  ledger: Ledger,
  marks: Marks,
  id: BatchId,
  batch: Batch,
  stamp: Stamp,
  domain: Domain,
  today: Date,
) -> ProofOnly<Bool> fails nothing {
  claim result

  var after = copy ledger

  // allow(lost-edit): it only asks what the report would do.
  _ = after.add_batch(id, batch, stamp) catch _ { false }
  (was, now) = (score(ledger, marks, domain, today), score(after, marks, domain, today))
  spec is_recent = time.days_between(time.date(batch.sent_at), today) <= 3
  spec cannot_count = is_recent or not is_at_or_above(batch.sender.name, domain.name)
  proof if cannot_count {
    no_better_days_risk_no_less(after, ledger, marks, domain.name, today)
    no_better_days_risk_no_less(ledger, after, marks, domain.name, today)
  }

  proof_only(not cannot_count or now == was)
}

// Only a retraction can raise a score, and it never lowers one. No reaction reaches a parent, a
// sibling or a stranger, either of its batch's sender or of a `sender` that it names.
pub fn a_reaction_moves_scores_one_way(
  ledger: Ledger,
  marks: Marks,
  id: BatchId,
  sender: Domain?,
  mailbox: Digest,
  reaction: Reaction,
  stamp: Stamp,
  domain: Domain,
  today: Date,
) -> ProofOnly<Bool> fails nothing {
  claim result

  batch = ledger.batches.get(id) else return proof_only(true)

  var after = copy ledger

  // allow(lost-edit): it only asks what the report would do.
  _ = after.add_reaction(id, sender, mailbox, reaction, stamp) catch _ { false }
  (was, now) = (score(ledger, marks, domain, today), score(after, marks, domain, today))
  spec is_reached = is_at_or_above(batch.sender.name, domain.name)
    and is_at_or_above((sender else batch.sender).name, domain.name)
  spec may_rise = is_reached and reaction is :retraction(_)
  spec may_fall = is_reached and reaction is not :retraction(_)
  proof if not may_rise {
    no_better_days_risk_no_less(after, ledger, marks, domain.name, today)
  }

  proof if not may_fall {
    no_better_days_risk_no_less(ledger, after, marks, domain.name, today)
  }

  proof_only((may_rise or now <= was) and (may_fall or now >= was))
}

// A correction never raises anyone's score. It can only lower those of the sender that it names,
// and the domains under that.
pub fn a_correction_never_raises_a_score(
  ledger: Ledger,
  marks: Marks,
  id: BatchId,
  sender: Domain,
  delivered: Delivered,
  stamp: Stamp,
  domain: Domain,
  today: Date,
) -> ProofOnly<Bool> fails nothing {
  claim result

  var after = copy ledger

  // allow(lost-edit): it only asks what the report would do.
  _ = after.add_correction(id, sender, delivered, stamp) catch _ { false }
  (was, now) = (score(ledger, marks, domain, today), score(after, marks, domain, today))
  spec may_fall = is_at_or_above(sender.name, domain.name)
  proof no_better_days_risk_no_less(after, ledger, marks, domain.name, today)
  proof if not may_fall {
    no_better_days_risk_no_less(ledger, after, marks, domain.name, today)
  }

  proof_only(now <= was and (may_fall or now == was))
}

// It may have sent any amount of mail, so long as that's recent and has drawn no reactions.
pub proof fn a_new_subdomain_has_its_parents_risk(
  ledger: Ledger,
  marks: Marks,
  name: Text,
  parent: Text,
  today: Date,
) {
  require marks.parent_of(name) == parent
  require every sent_on: Date {
    if ledger.days.row((name, sent_on)) is some(tally) {
      time.days_between(sent_on, today) <= 3 and tally.complaints == 0 and tally.bad_addresses == 0
    }
  }

  claim risk_of(ledger, marks, name, today) == risk_of(ledger, marks, parent, today)

  unproven_mail_weighs_nothing(ledger, name, today, 280)
}

// 1,000 weighted deliveries, in millionths.
pub proof fn an_earned_standing_rests_on_its_own_mail_alone(
  a: Ledger,
  b: Ledger,
  marks: Marks,
  name: Text,
  today: Date,
) {
  require record_of(a, name, today).volume >= 1_000_000_000
  require every sent_on: Date { a.tally_of((name, sent_on)) == b.tally_of((name, sent_on)) }

  claim risk_of(a, marks, name, today) == risk_of(b, marks, name, today)

  no_better_days_weigh_no_better(a, b, name, today, 280)
  no_better_days_weigh_no_better(b, a, name, today, 280)
}

// The rest is the lemmas behind those claims.

// On each of this sender's days, `a` has all the reactions that `b` has, and no more deliveries if
// they've settled.
spec fn has_no_better_days(a: Ledger, b: Ledger, name: Text, today: Date) -> Bool {
  every sent_on: Date {
    (ours, theirs) = (a.tally_of((name, sent_on)), b.tally_of((name, sent_on)))
    ours.complaints >= theirs.complaints
      and ours.bad_addresses >= theirs.bad_addresses
      and (ours.delivered <= theirs.delivered or time.days_between(sent_on, today) <= 3)
  }
}

proof fn no_better_days_weigh_no_better(a: Ledger, b: Ledger, name: Text, today: Date, age: Int) {
  require age <= 280, has_no_better_days(a, b, name, today)

  spec ours = days_under(a, name, today, age)
  spec theirs = days_under(b, name, today, age)
  claim ours.sum(defined_volume) <= theirs.sum(defined_volume)
  claim ours.sum(defined_harm) >= theirs.sum(defined_harm)

  decreases age + 7_000_000

  if age > -7_000_000 {
    time.date_round_trip_from_day(time.epoch_day(today) - (age - 1))
    no_better_days_weigh_no_better(a, b, name, today, age - 1)
  }
}

proof fn no_better_days_risk_no_less(a: Ledger, b: Ledger, marks: Marks, name: Text, today: Date) {
  require every sender: Text {
    if is_at_or_above(sender, name) { has_no_better_days(a, b, sender, today) }
  }

  claim risk_of(a, marks, name, today) >= risk_of(b, marks, name, today)
  decreases name.size

  no_better_days_weigh_no_better(a, b, name, today, 280)
  if marks.parent_of(name) is some(parent) {
    no_better_days_risk_no_less(a, b, marks, parent, today)
  }
}

proof fn unproven_mail_weighs_nothing(ledger: Ledger, name: Text, today: Date, age: Int) {
  require age <= 280
  require every sent_on: Date {
    if ledger.days.row((name, sent_on)) is some(tally) {
      time.days_between(sent_on, today) <= 3 and tally.complaints == 0 and tally.bad_addresses == 0
    }
  }

  spec days = days_under(ledger, name, today, age)
  claim days.sum(defined_volume) == 0 and days.sum(defined_harm) == 0

  decreases age + 7_000_000

  if age > -7_000_000 { unproven_mail_weighs_nothing(ledger, name, today, age - 1) }
}
