// Proves what a report can and can't do to a standing, from the code that takes it to the code that
// answers an analyst. Nothing calls this module.
import time { Date }
import ./domains { Domain }
import ./events { Stamp }
import ./ledger { Batch, BatchId, Delivered, Ledger, SendingDay }
import ./mailboxes { Digest }
import ./marks { Marks }
import ./reactions { Reaction }
import ./scoring { Score }
import ./standings {
  days_under, inherited_risk, record_of, relatives_risk, risk_of, risk_without, share,
}
import ./tallies { Harms, Tally }
import ./weighing {
  Evidence, counted_bad_addresses, counted_complaints, defined_harm, defined_volume,
}

fn score(ledger: Ledger, marks: Marks, domain: Domain, today: Date) -> Score {
  claim if ledger.lists_every_sender() {
    result == 300_000 / (3000 + risk_of(ledger, marks, domain.name, today))
  }

  standings.standing(ledger, marks, domain, today).summary.value.score
}

spec fn are_one_family(marks: Marks, a: Str, b: Str) -> Bool {
  marks.family_of(a) == marks.family_of(b)
}

// A batch changes nobody's score until three whole days have passed since it was sent. Even then,
// it only changes those in its sender's family.
pub fn only_settled_mail_of_the_family_counts(
  ledger: Ledger,
  marks: Marks,
  id: BatchId,
  batch: Batch,
  stamp: Stamp,
  domain: Domain,
  today: Date,
) -> ProofOnly<Bool> fails nothing {
  proved require ledger.lists_every_sender()

  claim result

  var after = copy ledger

  // allow(lost-edit): it only asks what the report would do.
  _ = after.add_batch(id, batch, stamp) catch _ { false }
  (was, now) = (score(ledger, marks, domain, today), score(after, marks, domain, today))
  spec is_recent = time.days_between(time.date(batch.sent_at), today) <= 3
  spec cannot_count = is_recent or not are_one_family(marks, batch.sender.name, domain.name)
  proof if cannot_count {
    no_better_days_risk_no_less(after, ledger, marks, domain.name, today)
    no_better_days_risk_no_less(ledger, after, marks, domain.name, today)
  }

  proof_only(not cannot_count or now == was)
}

// Only a retraction can raise a score, and it never lowers one. No reaction reaches outside the
// family of its batch's sender, or of a `sender` that it names.
pub fn a_reaction_moves_scores_one_way(
  ledger: Ledger,
  marks: Marks,
  id: BatchId,
  sender: Domain?,
  mailbox: Digest,
  reaction: Reaction,
  stamp: Stamp,
  domain: Domain,
  today: Date,
) -> ProofOnly<Bool> fails nothing {
  proved require ledger.lists_every_sender()

  claim result

  batch = ledger.batches.get(id) else return proof_only(true)

  var after = copy ledger

  // allow(lost-edit): it only asks what the report would do.
  _ = after.add_reaction(id, sender, mailbox, reaction, stamp) catch _ { false }
  (was, now) = (score(ledger, marks, domain, today), score(after, marks, domain, today))
  spec is_reached = are_one_family(marks, batch.sender.name, domain.name)
    and are_one_family(marks, (sender else batch.sender).name, domain.name)
  spec may_rise = is_reached and reaction is :retraction(_)
  spec may_fall = is_reached and reaction is not :retraction(_)
  proof if not may_rise {
    no_better_days_risk_no_less(after, ledger, marks, domain.name, today)
  }

  proof if not may_fall {
    no_better_days_risk_no_less(ledger, after, marks, domain.name, today)
  }

  proof_only((may_rise or now <= was) and (may_fall or now >= was))
}

// A correction never raises anyone's score. It can only lower those in the family of the sender
// that it names.
pub fn a_correction_never_raises_a_score(
  ledger: Ledger,
  marks: Marks,
  id: BatchId,
  sender: Domain,
  delivered: Delivered,
  stamp: Stamp,
  domain: Domain,
  today: Date,
) -> ProofOnly<Bool> fails nothing {
  proved require ledger.lists_every_sender()

  claim result

  var after = copy ledger

  // allow(lost-edit): it only asks what the report would do.
  _ = after.add_correction(id, sender, delivered, stamp) catch _ { false }
  (was, now) = (score(ledger, marks, domain, today), score(after, marks, domain, today))
  spec may_fall = are_one_family(marks, sender.name, domain.name)
  proof no_better_days_risk_no_less(after, ledger, marks, domain.name, today)
  proof if not may_fall {
    no_better_days_risk_no_less(ledger, after, marks, domain.name, today)
  }

  proof_only(now <= was and (may_fall or now == was))
}

// So by the three claims above, no report about an IP address changes another sender's score, and
// no other's changes its own. Its last label is what follows `dot`.
pub proof fn an_ip_address_is_alone_in_its_family(
  marks: Marks,
  address: Text,
  dot: Int,
  other: Text,
) {
  require 0 <= dot < address.size and address.bytes[dot] == '.'
  require every i in dot + 1..address.size { '0' <= address.bytes[i] <= '9' }

  claim marks.parent_of(address) is none and marks.family_of(address) == address
  claim are_one_family(marks, address, other) == (other == address)
}

// `strict` has the same mail, but no allowance: all of its complaints and bad addresses count.
pub proof fn the_allowance_never_lowers_a_score(
  ledger: Ledger,
  strict: Ledger,
  marks: Marks,
  name: Text,
  today: Date,
) {
  require ledger.lists_every_sender() and strict.lists_every_sender()
  require every day: SendingDay {
    tally = ledger.tally_of(day)
    all = Harms { complaints: tally.complaints, bad_addresses: tally.bad_addresses }
    strict.tally_of(day) == Tally { ..tally, held: all }
  }

  claim risk_of(ledger, marks, name, today) <= risk_of(strict, marks, name, today)
  claim every day: SendingDay { strict.tally_of(day).waiting() == Harms {} }

  no_better_days_risk_no_less(strict, ledger, marks, name, today)
}

// It may have sent any amount of mail, so long as that's recent and has drawn no reactions.
pub proof fn a_new_subdomain_never_scores_above_its_parent(
  ledger: Ledger,
  marks: Marks,
  name: Text,
  parent: Text,
  today: Date,
) {
  require ledger.lists_every_sender() and marks.parent_of(name) == parent
  require every sent_on: Date {
    if ledger.days.row((name, sent_on)) is some(tally) {
      time.days_between(sent_on, today) <= 3 and tally.complaints == 0 and tally.bad_addresses == 0
    }
  }

  claim risk_of(ledger, marks, name, today)
    == max(risk_of(ledger, marks, parent, today), relatives_risk(ledger, marks, name, [], today))

  unproven_mail_weighs_nothing(ledger, name, today, 280)
  no_better_shares_risk_no_less(ledger, ledger, marks, parent, [name], [], today)
  no_better_shares_risk_no_less(ledger, ledger, marks, parent, [], [name], today)
}

pub proof fn relatives_never_raise_a_score(
  ledger: Ledger,
  marks: Marks,
  name: Text,
  silent: [Text],
  today: Date,
) {
  claim risk_without(ledger, marks, name, silent, today)
    >= risk_by_parents_alone(ledger, marks, name, today)
  decreases name.size

  if marks.parent_of(name) is some(parent) {
    relatives_never_raise_a_score(ledger, marks, parent, silent + [name], today)
  }
}

spec fn risk_by_parents_alone(ledger: Ledger, marks: Marks, name: Str, today: Date) -> Int {
  decreases name.size

  own = record_of(ledger, name, today)
  inherited = if marks.parent_of(name) is some(parent) {
    risk_by_parents_alone(ledger, marks, parent, today)
  } else {
    2000
  }

  scoring.defined_blend(own.volume, own.harm, inherited)
}

// `without` is the same ledger, but this sender has sent nothing. So none of its own complaints
// come back to it.
pub proof fn a_sender_inherits_as_if_it_had_sent_nothing(
  ledger: Ledger,
  without: Ledger,
  marks: Marks,
  name: Text,
  parent: Text,
  today: Date,
) {
  require name.size <= Size.max_items()  // as every text in a program is
  require ledger.lists_every_sender()
    and without.lists_every_sender()
    and marks.parent_of(name) == parent
  require every day: SendingDay {
    without.days.row(day) == if day.0 == name { none } else { ledger.days.row(day) }
  }

  claim inherited_risk(ledger, marks, name, [], today) == risk_of(without, marks, parent, today)

  unproven_mail_weighs_nothing(without, name, today, 280)
  prove every other: Text {
    other == name or record_of(ledger, other, today) == record_of(without, other, today)
  } by {
    if other != name {
      no_better_days_weigh_no_better(ledger, without, other, today, 280)
      no_better_days_weigh_no_better(without, ledger, other, today, 280)
    }
  }

  no_better_shares_risk_no_less(ledger, without, marks, parent, [name], [], today)
  no_better_shares_risk_no_less(without, ledger, marks, parent, [], [name], today)
}

// 1,000 weighted deliveries, in millionths.
pub proof fn an_earned_standing_rests_on_its_own_mail_alone(
  a: Ledger,
  b: Ledger,
  marks: Marks,
  name: Text,
  today: Date,
) {
  require record_of(a, name, today).volume >= 1_000_000_000
  require every sent_on: Date { a.tally_of((name, sent_on)) == b.tally_of((name, sent_on)) }

  claim risk_of(a, marks, name, today) == risk_of(b, marks, name, today)

  no_better_days_weigh_no_better(a, b, name, today, 280)
  no_better_days_weigh_no_better(b, a, name, today, 280)
}

// The rest is the lemmas behind those claims.

// On each of this sender's days, as many reactions count in `a` as in `b`, and no more deliveries.
spec fn has_no_better_days(a: Ledger, b: Ledger, name: Text, today: Date) -> Bool {
  every sent_on: Date {
    age = time.days_between(sent_on, today)
    ours = Evidence { age, tally: a.tally_of((name, sent_on)) }
    theirs = Evidence { age, tally: b.tally_of((name, sent_on)) }
    counted_complaints(ours) >= counted_complaints(theirs)
      and counted_bad_addresses(ours) >= counted_bad_addresses(theirs)
      and (ours.tally.delivered <= theirs.tally.delivered or age <= 3)
  }
}

proof fn no_better_days_weigh_no_better(a: Ledger, b: Ledger, name: Text, today: Date, age: Int) {
  require age <= 280, has_no_better_days(a, b, name, today)

  spec ours = days_under(a, name, today, age)
  spec theirs = days_under(b, name, today, age)
  claim ours.sum(defined_volume) <= theirs.sum(defined_volume)
  claim ours.sum(defined_harm) >= theirs.sum(defined_harm)

  decreases age + 7_000_000

  if age > -7_000_000 {
    time.date_round_trip_from_day(time.epoch_day(today) - (age - 1))
    no_better_days_weigh_no_better(a, b, name, today, age - 1)
    weighing.more_that_counts_harms_no_less(
      Evidence {
        age: age - 1,
        tally: standings.sent_at_age(a, name, today, age - 1) else Tally {},
      },
      Evidence {
        age: age - 1,
        tally: standings.sent_at_age(b, name, today, age - 1) else Tally {},
      },
    )
  }
}

proof fn no_better_days_risk_no_less(a: Ledger, b: Ledger, marks: Marks, name: Text, today: Date) {
  require a.lists_every_sender() and b.lists_every_sender()
  require every sender: Text {
    if are_one_family(marks, sender, name) { has_no_better_days(a, b, sender, today) }
  }

  claim risk_of(a, marks, name, today) >= risk_of(b, marks, name, today)

  prove every sender: Text {
    has_no_better_share(a, b, marks, marks.family_of(name), [], [], today, sender)
  } by {
    if are_one_family(marks, sender, name) {
      no_better_days_weigh_no_better(a, b, sender, today, 280)
    }
  }

  no_better_shares_risk_no_less(a, b, marks, name, [], [], today)
}

// `ours` and `theirs` are the senders that are left out of `a`'s pool and of `b`'s.
spec fn has_no_better_share(
  a: Ledger,
  b: Ledger,
  marks: Marks,
  family: Str,
  ours: [Text],
  theirs: [Text],
  today: Date,
  name: Text,
) -> Bool {
  share(a, marks, family, ours, today, :volume, name)
      <= share(b, marks, family, theirs, today, :volume, name)
    and share(a, marks, family, ours, today, :harm, name)
      >= share(b, marks, family, theirs, today, :harm, name)
}

proof fn no_better_shares_risk_no_less(
  a: Ledger,
  b: Ledger,
  marks: Marks,
  name: Text,
  ours: [Text],
  theirs: [Text],
  today: Date,
) {
  require a.lists_every_sender() and b.lists_every_sender()
  require name.size <= Size.max_items()
  require every it in ours { it.size > name.size }, every it in theirs { it.size > name.size }
  require every sender: Text {
    has_no_better_share(a, b, marks, marks.family_of(name), ours, theirs, today, sender)
  }

  claim risk_without(a, marks, name, ours, today) >= risk_without(b, marks, name, theirs, today)
  decreases name.size

  spec family = marks.family_of(name)
  prove has_no_better_share(a, b, marks, family, ours, theirs, today, name)
  prove every sender: Text {
    has_no_better_share(a, b, marks, family, ours + [name], theirs + [name], today, sender)
  }

  standings.smaller_shares_pool_no_more(
    a,
    b,
    marks,
    marks,
    family,
    ours + [name],
    theirs + [name],
    today,
    :volume,
  )
  standings.smaller_shares_pool_no_more(
    b,
    a,
    marks,
    marks,
    family,
    theirs + [name],
    ours + [name],
    today,
    :harm,
  )
  if marks.parent_of(name) is some(parent) {
    no_better_shares_risk_no_less(a, b, marks, parent, ours + [name], theirs + [name], today)
  }

  prove relatives_risk(a, marks, name, ours, today) >= relatives_risk(b, marks, name, theirs, today)
  prove inherited_risk(a, marks, name, ours, today) >= inherited_risk(b, marks, name, theirs, today)
}

proof fn unproven_mail_weighs_nothing(ledger: Ledger, name: Text, today: Date, age: Int) {
  require age <= 280
  require every sent_on: Date {
    if ledger.days.row((name, sent_on)) is some(tally) {
      time.days_between(sent_on, today) <= 3 and tally.complaints == 0 and tally.bad_addresses == 0
    }
  }

  spec days = days_under(ledger, name, today, age)
  claim days.sum(defined_volume) == 0 and days.sum(defined_harm) == 0

  decreases age + 7_000_000

  if age > -7_000_000 { unproven_mail_weighs_nothing(ledger, name, today, age - 1) }
}
