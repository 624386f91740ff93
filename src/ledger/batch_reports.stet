// Takes batches, and corrections to their counts.
part of ledger

// The limits are written out, so that a slip in a constant doesn't change them too.
spec fn Ledger.takes_batch(self, id: Text, batch: Batch, now: Moment) -> Bool {
  if @batches.row(id) is some(known) { return known.as_reported() == batch }
  Moment.epoch() <= batch.sent_at <= now + 5m
    and @tally_of(batch.day()).delivered + batch.delivered <= 10_000_000_000
}

// Returns false if the batch had been reported already.
pub fn Ledger.add_batch(edit self, id: BatchId, batch: Batch, stamp: Stamp) -> Bool {
  require batch.corrected == 0

  // Every valid batch is accepted, and only a new one changes anything.
  claim succeeds == (old self).takes_batch(id, batch, stamp.now)
  claim if succeeds {
    result == ((old @batches).row(id) is none) and @batches.row(id)?.as_reported() == batch
  }

  claim if fails or not result { identical(self, old self) }

  // A new one lists its sender, and adds to the deliveries of its own sender and day alone. That
  // day holds what already counted.
  spec was = (old self).tally_of(batch.day())
  claim if succeeds and result {
    @batches.row(id) == batch
      and @lists(batch.sender.name)
      and @days.differs_only_at(old @days, batch.day())
      and @tally_of(batch.day()) is Tally { delivered, bad_addresses, complaints, held }
      and delivered == was.delivered + batch.delivered
      and bad_addresses == was.bad_addresses
      and complaints == was.complaints
      and held == was.beyond_allowance()
      and identical(@mailboxes, old @mailboxes)
      and @batches.differs_only_at(old @batches, id)
  }

  claim if (old self).lists_every_sender() { @lists_every_sender() }
  claim if (old self).lists_every_sender() and succeeds and result {
    every name: Text {
      @lists(name) == ((old self).lists(name) or name == batch.sender.name)
    }
  }

  // It does the same to its week.
  claim if succeeds and result {
    had = (old @weeks).row(batch.week()) else Week {}
    @weeks.differs_only_at(old @weeks, batch.week())
      and @weeks.row(batch.week()) is some(has)
      and has.delivered == had.delivered + batch.delivered
      and has.bad_addresses == had.bad_addresses
  }

  if @batches.get(id) is some(known) {
    if known.as_reported() != batch { fail Refusal.batch_differs }
    return false
  }

  if batch.sent_at > stamp.now + clock_skew { fail Refusal.in_the_future }
  if batch.sent_at < Moment.epoch() { fail Refusal.before_1970 }

  day = batch.day()
  var tally = @days.get(day) else Tally {}
  delivered = Count.of(tally.delivered + batch.delivered) else fail Refusal.too_many
  held_change = @hold_what_counts(day, edit tally, stamp.id)
  tally.delivered = delivered
  @days.put(day, tally)
  @batches.insert(id, batch)
  @senders.put(batch.sender.backwards(), KnownSender { domain: batch.sender })
  heard_on = @filing_date(batch, :deliveries, stamp.now)
  @add_event(id, batch, :deliveries, batch.delivered, heard_on, stamp, held_change)
  true
}

// This has no upper limit, since a count that's too high is refused as `above_reported`.
pub type Delivered = Int where it >= 0

// Lowers a batch's count to `delivered`. Returns false if it was that low already.
pub fn Ledger.add_correction(
  edit self,
  id: BatchId,
  sender: Domain,
  delivered: Delivered,
  stamp: Stamp,
) -> Bool {
  // Every valid correction is accepted, and only a lower count changes anything.
  claim succeeds
    == ((old @batches).row(id) is some(known)
      and known.sender.name == sender.name
      and delivered <= known.delivered)
  claim if fails or not result { identical(self, old self) }

  // The lowest count wins, and the batch's details stay.
  claim if succeeds and (old @batches).row(id) is some(was) {
    @batches.differs_only_at(old @batches, id)
      and @batches.row(id) is some(now)
      and now.as_reported() == was.as_reported()
      and now.delivered - now.corrected == min(was.delivered - was.corrected, delivered)
      and result == (now != was)
  }

  claim if (old self).lists_every_sender() { @lists_every_sender() }

  // Its own day and week fall by the difference, and no complaint or bad address moves.
  claim identical(@mailboxes, old @mailboxes)
  claim if succeeds and result and (old @batches).row(id) is some(named) {
    difference = named.count() - delivered
    (was, now) = ((old self).tally_of(named.day()), @tally_of(named.day()))
    had = (old @weeks).row(named.week()) else Week {}
    @days.differs_only_at(old @days, named.day())
      and now.delivered == was.delivered - difference
      and now.complaints == was.complaints
      and now.bad_addresses == was.bad_addresses
      and now.held == was.held
      and @weeks.differs_only_at(old @weeks, named.week())
      and @weeks.row(named.week()) is some(has)
      and has.delivered == had.delivered - difference
      and has.bad_addresses == had.bad_addresses
  }

  batch = @batch(id, sender)
  if delivered > batch.delivered { fail Refusal.above_reported }
  if delivered >= batch.count() { return false }

  taken_back = batch.count() - delivered
  var tally = @days.get(batch.day()) else panic("a batch's day has a tally")
  tally.delivered -= taken_back
  @days.put(batch.day(), tally)
  @batches.put(id, Batch { ..batch, corrected: batch.corrected + taken_back })
  heard_on = @filing_date(batch, :correction, stamp.now)
  @add_event(id, batch, :correction, taken_back, heard_on, stamp, held_change: Harms {})
  true
}
