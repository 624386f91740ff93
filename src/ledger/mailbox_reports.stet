// Takes reactions, each of which is about one mailbox: bad addresses, complaints and retractions.
part of ledger

// `day` repeats the start of the row's key, since `totals_match` sees only the row. `heard_on` is
// the day of its latest report. `complaint_id` is the id of the event that counted its complaint,
// or "" if an earlier release did.
data MailboxRow { day: SendingDay, reactions: Reactions, heard_on: Date, complaint_id: Text = "" }

fn Batch.key_of(self, mailbox: Digest) -> (Text, Date, Digest) {
  claim result == (@sender.name, time.date(@sent_at), mailbox)

  (@sender.name, @sent_on(), mailbox)
}

// A reaction is never too late. The limits are written out, so that a slip in a constant doesn't
// change them too.
spec fn Ledger.takes_reaction(
  self,
  id: Text,
  sender: Domain?,
  reaction: Reaction,
  now: Moment,
) -> Bool {
  batch = @batches.row(id) else return false
  if sender is some(named) and named.name != batch.sender.name { return false }
  match reaction {
    :bad_address => true
    :complaint(at) | :retraction(at) => batch.sent_at - 5m <= at <= now + 5m
  }
}

// Returns whether the reaction changed a count.
pub fn Ledger.add_reaction(
  edit self,
  id: BatchId,
  sender: Domain?,
  mailbox: Digest,
  reaction: Reaction,
  stamp: Stamp,
) -> Bool {
  // Every valid reaction is accepted, and one that's refused changes nothing.
  claim succeeds == (old self).takes_reaction(id, sender, reaction, stamp.now)
  claim if fails { identical(self, old self) }

  // It reaches this mailbox's row for the batch's sender and day, and no other.
  claim if succeeds {
    @batches.row(id) is some(named)
      and @mailboxes.differs_only_at(old @mailboxes, named.key_of(mailbox))
      and @reactions_of(named, mailbox)
        == (old self).reactions_of(named, mailbox).and_then(reaction)
  }

  // That day's counts move with that row, no other day's do, and the result says whether they did.
  claim if succeeds and @batches.row(id) is some(named) {
    (was, now) = ((old self).tally_of(named.day()), @tally_of(named.day()))
    (had, has) = ((old self).reactions_of(named, mailbox), @reactions_of(named, mailbox))
    @days.differs_only_at(old @days, named.day())
      and now.delivered == was.delivered
      and now.complaints - was.complaints == has.complaints() - had.complaints()
      and now.bad_addresses - was.bad_addresses == has.bad_addresses() - had.bad_addresses()
      and result == (now != was)
  }

  // Only a retraction changes what the day holds, by at most the complaint that it cancels.
  claim if succeeds and @batches.row(id) is some(named) {
    (was, now) = ((old self).tally_of(named.day()), @tally_of(named.day()))
    now.held.bad_addresses == was.held.bad_addresses
      and min(now.complaints - was.complaints, 0) <= now.held.complaints - was.held.complaints <= 0
  }

  claim if (old self).lists_every_sender() { @lists_every_sender() }

  // Its sender's week takes a new bad address, and nothing of a complaint or a retraction.
  claim if reaction is not :bad_address or fails or not result { identical(@weeks, old @weeks) }
  claim if reaction is :bad_address and succeeds and result and @batches.row(id) is some(named) {
    was = (old @weeks).row(named.week()) else Week {}
    @weeks.differs_only_at(old @weeks, named.week())
      and @weeks.row(named.week()) is some(now)
      and now.delivered == was.delivered
      and now.bad_addresses == was.bad_addresses + 1
  }

  batch = @batch(id, sender)
  if reaction is :complaint(at) | :retraction(at) {
    if at > stamp.now + clock_skew { fail Refusal.in_the_future }
    if at < batch.sent_at - clock_skew { fail Refusal.before_sending }
  }

  day = batch.day()
  key = batch.key_of(mailbox)
  today = time.date(stamp.now)
  row = @mailboxes.get(key) else MailboxRow { day, reactions: Reactions {}, heard_on: today }
  if row.day != day { panic("a mailbox's row is filed under its own day") }
  was = row.reactions
  reactions = was.and_then(reaction)

  // Even if the clock is set back, a retraction is never dated before the complaint it cancels.
  heard_on = max(today, row.heard_on)
  complaints = reactions.complaints() - was.complaints()
  bad_addresses = reactions.bad_addresses() - was.bad_addresses()
  complaint_id = if complaints > 0 { stamp.id } else { row.complaint_id }
  @mailboxes.put(key, MailboxRow { day, reactions, heard_on, complaint_id })
  if complaints == 0 and bad_addresses == 0 { return false }

  var tally = @days.get(day) else panic("a batch's day has a tally")
  tally.complaints += complaints
  tally.bad_addresses += bad_addresses
  held_change = if complaints < 0 {
    @free_complaint(day, edit tally, complaint_id)
  } else {
    Harms {}
  }

  @days.put(day, tally)

  kind: Kind = match reaction {
    :bad_address => :bad_address
    :complaint(_) => :complaint
    :retraction(_) => :retraction
  }

  @add_event(id, batch, kind, 1, heard_on, stamp, held_change)
  true
}

// The digest that this mailbox's row has for the batch's sender and day, or will have. Returns none
// if it isn't an address.
pub fn Ledger.digest_of(self, mailbox: Mailbox, batch: Batch, reaction: Reaction) -> Digest? {
  // Senders see bad addresses, so where one goes doesn't depend on who has complained.
  claim if reaction is :bad_address {
    [a, b, c] = mailbox.old_digests()
    if @reactions_of(batch, a).is_bad_address {
      result == a
    } else if @reactions_of(batch, b).is_bad_address {
      result == b
    } else if @reactions_of(batch, c).is_bad_address {
      result == c
    } else {
      result == mailbox.digest()
    }
  }

  // privacy.stet can use that claim only while both digests are worked out here.
  (current, earlier) = (mailbox.digest(), mailbox.old_digests())
  mailboxes.digest_to_use(current, earlier, reaction, digest => @reactions_at(batch, digest))
}

fn Ledger.reactions_at(self, batch: Batch, mailbox: Digest) -> Reactions {
  @mailboxes.get(batch.key_of(mailbox))?.reactions else Reactions {}
}

spec fn Ledger.reactions_of(self, batch: Batch, mailbox: Digest) -> Reactions {
  @mailboxes.row(batch.key_of(mailbox))?.reactions else Reactions {}
}
