// All that has been reported about senders. Only this module changes it.
import time { Date }
import server/store { OnDisk, Table }
import ./events { Event, Kind, Reported, Stamp }
import ./names { Digest, Domain, Mailbox }
import ./reactions { Reaction, Reactions }
import ./tallies { Count, Harms, Tally }
import ./weeks { Week }

pub type BatchId = Text where 1 <= it.size <= 200

// Mail that one sender began to send at one time. Reactions name their batch, which is how they're
// tied to the day of sending. `delivered` is as it was first reported, and `corrected` is how many
// of those have been taken back.
pub data Batch { sender: Domain, sent_at: Moment, delivered: Count, corrected: Count = 0 }
  where corrected <= delivered

pub fn Batch.count(self) -> Count { @delivered - @corrected }

fn Batch.as_reported(self) -> Batch {
  claim result == Batch { sender: @sender, sent_at: @sent_at, delivered: @delivered, corrected: 0 }

  Batch { ..self, corrected: 0 }
}

pub fn Batch.sent_on(self) -> Date { time.date(@sent_at) }

// A sender, and a day on which it sent mail.
pub type SendingDay = (Text, Date)

fn Batch.day(self) -> SendingDay {
  claim result == (@sender.name, time.date(@sent_at))

  (@sender.name, @sent_on())
}

pub spec fn Batch.week(self) -> (Text, Date) { (@sender.name, time.date(@sent_at).monday()) }

fn Batch.key_of(self, mailbox: Digest) -> (Text, Date, Digest) {
  claim result == (@sender.name, time.date(@sent_at), mailbox)

  (@sender.name, @sent_on(), mailbox)
}

// `day` repeats the start of the row's key, since `totals_match` sees only the row. `heard_on` is
// the day of its latest report. `complaint_id` is the id of the event that counted its complaint,
// or "" if an earlier release did.
data MailboxRow { day: SendingDay, reactions: Reactions, heard_on: Date, complaint_id: Text = "" }

// The complaints that one batch added to those that its day holds, less any since retracted.
data Hold { complaints: Count }

pub data KnownSender { domain: Domain }

pub data SenderIndexes { name: store.Index<Text> }

pub SenderIndexes is store.Indexes<Text, KnownSender> {
  fn add_keys(edit self, _id: Text, sender: KnownSender) { @name.add(sender.domain.name) }
}

pub type Ledger {
  // by the name spelled backwards
  pub readonly senders: Table<Text, KnownSender, OnDisk, SenderIndexes> = Table(),

  pub readonly batches: Table<Text, Batch, OnDisk> = Table(),
  pub readonly days: Table<SendingDay, Tally, OnDisk> = Table(),
  mailboxes: Table<(Text, Date, Digest), MailboxRow, OnDisk> = Table(),

  // by sender, the day of sending, and the id of the batch's event
  holds: Table<(Text, Date, Text), Hold, OnDisk> = Table(),

  // by sender, the day that the report was heard, and id
  pub readonly events: Table<(Text, Date, Text), Event, OnDisk> = Table(),

  // The events' sums, by sender, the day that they were heard, and the day of sending.
  pub readonly reported: Table<(Text, Date, Date), Reported, OnDisk> = Table(),

  // All that senders are shown, by sender and the Monday of the week of sending.
  pub readonly weeks: Table<(Text, Date), Week, OnDisk> = Table(),
}

pub Ledger is store.Tables { senders as store.key_version(2, by: respelled) }

// A sender's key used to be its name.
fn respelled(name: Text) -> Text? { names.backwards(name) }

pub fn Ledger.new() -> Ledger { Ledger {} }

// Each sender that's `domain`, or at any depth under it.
pub fn Ledger.senders_under(self, domain: Domain) -> List<Domain> {
  claim every it in result { @lists(it.name) }
  claim if @lists_every_sender() { result.all_distinct(it => it.name) }
  claim every name: Text {
    if @lists_every_sender() and @lists(name) and names.is_at_or_above(domain.name, name) {
      any it in result { it.name == name }
    }
  }

  prefix = domain.backwards()
  rows = @senders.all().with_prefix(prefix).to_list()
  prove every key: Text {
    if @lists_every_sender()
        and @senders.row(key) is some(it)
        and names.is_at_or_above(domain.name, it.domain.name) {
      key.starts_with(prefix)
    }
  } by {
    if @senders.row(key) is some(it) and names.is_at_or_above(domain.name, it.domain.name) {
      names.backwards_keeps_subdomains_together(domain.name, it.domain.name)
    }
  }

  found = rows.map(((_, known)) => copy known.domain)
  prove every i, it in found {
    @senders.row(rows[i].0) is some(known) and known.domain == it
  }

  prove every i in 0..rows.size {
    every j in 0..i { rows[j].0 < rows[i].0 }
  }

  prove if @lists_every_sender() {
    every i, it in found { rows[i].0.bytes == it.name.bytes.reversed() + ['.'] }
  }

  prove if @lists_every_sender() {
    every i in 0..found.size {
      every j in 0..i { found[j].name != found[i].name }
    }
  }

  prove every key: Text {
    if key.starts_with(prefix) and @senders.row(key) is some(known) { found.has(known.domain) }
  }

  found
}

pub spec fn Ledger.sender_names(self) -> [Text] {
  opaque

  claim every name: Text { result.has(name) == @lists(name) }
  claim if @lists_every_sender() { result.all_distinct(name => name) }

  @senders.entries().map(it => it.1.domain.name)
}

pub spec fn Ledger.lists(self, name: Str) -> Bool {
  any key: Text { @senders.row(key)?.domain.name == name }
}

// Each sender is under its own key, and any that has a day of mail is among them. State.rules
// proves that this stays true.
pub spec fn Ledger.lists_every_sender(self) -> Bool {
  are_in_place = every key: Text {
    if @senders.row(key) is some(it) { key.bytes == it.domain.name.bytes.reversed() + ['.'] }
  }

  are_in_place and every day: SendingDay { @days.row(day) is none or @lists(day.0) }
}

pub type Refusal =
  | in_the_future
  | before_1970
  | batch_differs
  | too_many
  | unknown_batch
  | wrong_sender
  | before_sending
  | above_reported

// How far a reporter's clock may be ahead of ours.
const clock_skew = 5m

pub spec fn Ledger.tally_of(self, day: SendingDay) -> Tally { @days.row(day) else Tally {} }

// The limits in this and `takes_reaction` are written out, so that a slip in a constant doesn't
// change them too.
spec fn Ledger.takes_batch(self, id: Text, batch: Batch, now: Moment) -> Bool {
  if @batches.row(id) is some(known) { return known.as_reported() == batch }
  Moment.epoch() <= batch.sent_at <= now + 5m
    and @tally_of(batch.day()).delivered + batch.delivered <= 10_000_000_000
}

// Returns false if the batch had been reported already.
pub fn Ledger.add_batch(edit self, id: BatchId, batch: Batch, stamp: Stamp) -> Bool {
  require batch.corrected == 0

  // Every valid batch is accepted, and only a new one changes anything.
  claim succeeds == (old self).takes_batch(id, batch, stamp.now)
  claim if succeeds {
    result == ((old @batches).row(id) is none) and @batches.row(id)?.as_reported() == batch
  }

  claim if fails or not result { identical(self, old self) }

  // A new one lists its sender, and adds to the deliveries of its own sender and day alone. That
  // day holds what already counted.
  spec was = (old self).tally_of(batch.day())
  claim if succeeds and result {
    @batches.row(id) == batch
      and @lists(batch.sender.name)
      and @days.differs_only_at(old @days, batch.day())
      and @tally_of(batch.day()) is Tally { delivered, bad_addresses, complaints, held }
      and delivered == was.delivered + batch.delivered
      and bad_addresses == was.bad_addresses
      and complaints == was.complaints
      and held == was.beyond_allowance()
      and identical(@mailboxes, old @mailboxes)
      and @batches.differs_only_at(old @batches, id)
  }

  claim if (old self).lists_every_sender() { @lists_every_sender() }
  claim if (old self).lists_every_sender() and succeeds and result {
    every name: Text {
      @lists(name) == ((old self).lists(name) or name == batch.sender.name)
    }
  }

  // It does the same to its week.
  claim if succeeds and result {
    had = (old @weeks).row(batch.week()) else Week {}
    @weeks.differs_only_at(old @weeks, batch.week())
      and @weeks.row(batch.week()) is some(has)
      and has.delivered == had.delivered + batch.delivered
      and has.bad_addresses == had.bad_addresses
  }

  if @batches.get(id) is some(known) {
    if known.as_reported() != batch { fail Refusal.batch_differs }
    return false
  }

  if batch.sent_at > stamp.now + clock_skew { fail Refusal.in_the_future }
  if batch.sent_at < Moment.epoch() { fail Refusal.before_1970 }

  day = batch.day()
  var tally = @days.get(day) else Tally {}
  held = tally.beyond_allowance().without(tally.held)
  tally.held = tally.beyond_allowance()
  tally.delivered = Count.of(tally.delivered + batch.delivered) else fail Refusal.too_many
  @days.put(day, tally)
  if held.complaints > 0 {
    @holds.insert((day.0, day.1, stamp.id), Hold { complaints: held.complaints })
  }

  @batches.insert(id, batch)
  @senders.put(batch.sender.backwards(), KnownSender { domain: batch.sender })
  heard_on = @not_before(batch, stamp, sums => sums.corrected > 0)
  @add_event(id, batch, :deliveries, batch.delivered, heard_on, stamp, held)
  true
}

// The batch that a report is about. Two reporters may have used one id, so a report can say whose
// batch it means.
pub fn Ledger.batch(self, id: Str, sender: Domain?) -> Batch {
  batch = @batches.get(id) else fail Refusal.unknown_batch
  if sender is some(named) and named != batch.sender { fail Refusal.wrong_sender }
  batch
}

// This has no upper limit, since a count that's too high is refused as `above_reported`.
pub type Delivered = Int where it >= 0

// Lowers a batch's count to `delivered`. Returns false if it was that low already.
pub fn Ledger.add_correction(
  edit self,
  id: BatchId,
  sender: Domain,
  delivered: Delivered,
  stamp: Stamp,
) -> Bool {
  // Every valid correction is accepted, and only a lower count changes anything.
  claim succeeds
    == ((old @batches).row(id) is some(known)
      and known.sender.name == sender.name
      and delivered <= known.delivered)
  claim if fails or not result { identical(self, old self) }

  // The lowest count wins, and the batch's details stay.
  claim if succeeds and (old @batches).row(id) is some(was) {
    @batches.differs_only_at(old @batches, id)
      and @batches.row(id) is some(now)
      and now.as_reported() == was.as_reported()
      and now.delivered - now.corrected == min(was.delivered - was.corrected, delivered)
      and result == (now != was)
  }

  claim if (old self).lists_every_sender() { @lists_every_sender() }

  // Its own day and week fall by the difference, and no complaint or bad address moves.
  claim identical(@mailboxes, old @mailboxes)
  claim if succeeds and result and (old @batches).row(id) is some(named) {
    difference = named.count() - delivered
    (was, now) = ((old self).tally_of(named.day()), @tally_of(named.day()))
    had = (old @weeks).row(named.week()) else Week {}
    @days.differs_only_at(old @days, named.day())
      and now.delivered == was.delivered - difference
      and now.complaints == was.complaints
      and now.bad_addresses == was.bad_addresses
      and now.held == was.held
      and @weeks.differs_only_at(old @weeks, named.week())
      and @weeks.row(named.week()) is some(has)
      and has.delivered == had.delivered - difference
      and has.bad_addresses == had.bad_addresses
  }

  batch = @batch(id, sender)
  if delivered > batch.delivered { fail Refusal.above_reported }
  if delivered >= batch.count() { return false }

  taken_back = batch.count() - delivered
  var tally = @days.get(batch.day()) else panic("a batch's day has a tally")
  tally.delivered -= taken_back
  @days.put(batch.day(), tally)
  @batches.put(id, Batch { ..batch, corrected: batch.corrected + taken_back })
  heard_on = @not_before(batch, stamp, sums => sums.delivered > 0 or sums.corrected > 0)
  @add_event(id, batch, :correction, taken_back, heard_on, stamp)
  true
}

// Today, unless the clock has been set back past a day that heard such reports about this batch's
// day of sending. Filed before those, a report could leave a history with deliveries below 0 or
// over the limit.
fn Ledger.not_before(self, batch: Batch, stamp: Stamp, is_such: fn(Reported) -> Bool) -> Date {
  claim result >= time.date(stamp.now)

  today = time.date(stamp.now)
  for row in @reported.all().under(batch.sender.name).reversed() {
    (_, heard_on, sent_on) = row.key()
    if heard_on <= today { break }
    if sent_on == batch.sent_on() and is_such(row.value()) { return heard_on }
  }

  today
}

// A digest can't be converted, so a row that an earlier release saved stays under its own. This
// finds it there, so that its complaint can still be retracted, and isn't counted again. Returns
// none for a spelling that's no longer an address, unless it has such a row.
pub fn Ledger.digest_of(self, mailbox: Mailbox, batch: Batch, reaction: Reaction) -> Digest? {
  // Senders see bad addresses, so where one goes doesn't depend on who has complained.
  claim if reaction is :bad_address {
    [a, b, c] = mailbox.old_digests()
    if @reactions_of(batch, a).is_bad_address {
      result == a
    } else if @reactions_of(batch, b).is_bad_address {
      result == b
    } else if @reactions_of(batch, c).is_bad_address {
      result == c
    } else {
      result == mailbox.digest()
    }
  }

  (earlier, current) = (mailbox.old_digests(), mailbox.digest())
  if earlier.all(it => it == current) { return current }

  rows = earlier.map(it => @reactions_at(batch, it))
  if reaction is :bad_address {
    return earlier[rows.find_where(it => it.is_bad_address) else return current]
  }

  // A complaint's row comes first, since an old one may only have a retraction that missed it.
  if rows.find_where(it => it.complained_at is not none) is some(at) { return earlier[at] }
  if current is some(digest) and @reactions_at(batch, digest).complained_at is not none {
    return digest
  }

  earlier[rows.find_where(it => it.retracted_at is not none) else return current]
}

fn Ledger.reactions_at(self, batch: Batch, mailbox: Digest) -> Reactions {
  @mailboxes.get(batch.key_of(mailbox))?.reactions else Reactions {}
}

spec fn Ledger.reactions_of(self, batch: Batch, mailbox: Digest) -> Reactions {
  @mailboxes.row(batch.key_of(mailbox))?.reactions else Reactions {}
}

// Whether the two have the same deliveries and bad addresses, whatever their complaints are.
pub spec fn Ledger.has_same_mail(self, other: Ledger) -> Bool {
  same_batches = every id: Text { @batches.row(id) == other.batches.row(id) }
  same_days = every day: SendingDay { @tally_of(day).delivered == other.tally_of(day).delivered }
  same_weeks = every week: (Text, Date) { @weeks.row(week) == other.weeks.row(week) }
  same_bad_addresses = every key: (Text, Date, Digest) {
    (@mailboxes.row(key)?.reactions.is_bad_address else false)
      == (other.mailboxes.row(key)?.reactions.is_bad_address else false)
  }

  same_batches and same_days and same_weeks and same_bad_addresses
}

// A reaction is never too late.
spec fn Ledger.takes_reaction(
  self,
  id: Text,
  sender: Domain?,
  reaction: Reaction,
  now: Moment,
) -> Bool {
  batch = @batches.row(id) else return false
  if sender is some(named) and named.name != batch.sender.name { return false }
  match reaction {
    :bad_address => true
    :complaint(at) | :retraction(at) => batch.sent_at - 5m <= at <= now + 5m
  }
}

// Returns whether the reaction changed a count.
pub fn Ledger.add_reaction(
  edit self,
  id: BatchId,
  sender: Domain?,
  mailbox: Digest,
  reaction: Reaction,
  stamp: Stamp,
) -> Bool {
  // Every valid reaction is accepted, and one that's refused changes nothing.
  claim succeeds == (old self).takes_reaction(id, sender, reaction, stamp.now)
  claim if fails { identical(self, old self) }

  // It reaches this mailbox's row for the batch's sender and day, and no other.
  claim if succeeds {
    @batches.row(id) is some(named)
      and @mailboxes.differs_only_at(old @mailboxes, named.key_of(mailbox))
      and @reactions_of(named, mailbox)
        == (old self).reactions_of(named, mailbox).and_then(reaction)
  }

  // That day's counts move with that row, no other day's do, and the result says whether they did.
  claim if succeeds and @batches.row(id) is some(named) {
    (was, now) = ((old self).tally_of(named.day()), @tally_of(named.day()))
    (had, has) = ((old self).reactions_of(named, mailbox), @reactions_of(named, mailbox))
    @days.differs_only_at(old @days, named.day())
      and now.delivered == was.delivered
      and now.complaints - was.complaints == has.complaints() - had.complaints()
      and now.bad_addresses - was.bad_addresses == has.bad_addresses() - had.bad_addresses()
      and result == (now != was)
  }

  // Only a retraction changes what the day holds, by at most the complaint that it cancels.
  claim if succeeds and @batches.row(id) is some(named) {
    (was, now) = ((old self).tally_of(named.day()), @tally_of(named.day()))
    now.held.bad_addresses == was.held.bad_addresses
      and min(now.complaints - was.complaints, 0) <= now.held.complaints - was.held.complaints <= 0
  }

  claim if (old self).lists_every_sender() { @lists_every_sender() }

  // Its sender's week takes a new bad address, and nothing of a complaint or a retraction.
  claim if reaction is not :bad_address or fails or not result { identical(@weeks, old @weeks) }
  claim if reaction is :bad_address and succeeds and result and @batches.row(id) is some(named) {
    was = (old @weeks).row(named.week()) else Week {}
    @weeks.differs_only_at(old @weeks, named.week())
      and @weeks.row(named.week()) is some(now)
      and now.delivered == was.delivered
      and now.bad_addresses == was.bad_addresses + 1
  }

  batch = @batch(id, sender)
  if reaction is :complaint(at) | :retraction(at) {
    if at > stamp.now + clock_skew { fail Refusal.in_the_future }
    if at < batch.sent_at - clock_skew { fail Refusal.before_sending }
  }

  day = batch.day()
  key = batch.key_of(mailbox)
  today = time.date(stamp.now)
  row = @mailboxes.get(key) else MailboxRow { day, reactions: Reactions {}, heard_on: today }
  if row.day != day { panic("a mailbox's row is filed under its own day") }
  was = row.reactions
  reactions = was.and_then(reaction)

  // Even if the clock is set back, a retraction is never dated before the complaint it cancels.
  heard_on = max(today, row.heard_on)
  complaints = reactions.complaints() - was.complaints()
  bad_addresses = reactions.bad_addresses() - was.bad_addresses()
  complaint_id = if complaints > 0 { stamp.id } else { row.complaint_id }
  @mailboxes.put(key, MailboxRow { day, reactions, heard_on, complaint_id })
  if complaints == 0 and bad_addresses == 0 { return false }

  held = Harms { complaints: if complaints < 0 and @release(day, complaint_id) { -1 } else { 0 } }

  var tally = @days.get(day) else panic("a batch's day has a tally")
  tally.complaints += complaints
  tally.bad_addresses += bad_addresses
  tally.held = tally.held.plus(held)
  @days.put(day, tally)

  kind: Kind = match reaction {
    :bad_address => :bad_address
    :complaint(_) => :complaint
    :retraction(_) => :retraction
  }

  @add_event(id, batch, kind, 1, heard_on, stamp, held)
  true
}

// Without a retracted complaint, the first hold that came after it would have had one fewer, and
// the rest as many. Returns false if there's no such hold.
fn Ledger.release(edit self, day: SendingDay, complaint_id: Str) -> Bool {
  [(key, hold)] =
    @holds.all().under(day).after((day.0, day.1, complaint_id)).limit(1).to_list() else return false

  left = hold.complaints - 1
  if left == 0 { @holds.remove(key) } else { @holds.put(key, Hold { complaints: left }) }
  true
}

// `held` is what the report added to those that its day holds.
fn Ledger.add_event(
  edit self,
  id: Str,
  batch: Batch,
  kind: Kind,
  count: Count,
  heard_on: Date,
  stamp: Stamp,
  held: Harms = Harms {},
) {
  event = Event {
    kind,
    count,
    batch: id,
    sent_on: batch.sent_on(),
    reported_at: stamp.now,
    reported_by: stamp.by,
  }

  key = (batch.sender.name, heard_on, event.sent_on)
  var sums = @reported.get(key) else Reported {}
  sums.add(event)
  sums.held = sums.held.plus(held)
  @reported.put(key, sums)

  if kind is :deliveries | :correction | :bad_address {
    its_week = (batch.sender.name, event.sent_on.monday())
    var week = @weeks.get(its_week) else Week {}
    week.delivered += event.count_of(:deliveries) - event.count_of(:correction)
    week.bad_addresses += event.count_of(:bad_address)
    @weeks.put(its_week, week)
  }

  @events.insert((batch.sender.name, heard_on, stamp.id), event)
}

// The rules below are about a change, from `before` to this ledger. State.rules holds every change
// to them.

// A batch keeps the details that were first reported, and its count only ever falls.
pub fn Ledger.counts_each_batch_once(self, before: Ledger) -> Bool {
  only_falls = @batches.all_changes(before.batches, (_, old_batch, new_batch) => {
    now = new_batch else return false
    was = old_batch else return now.corrected == 0
    now.as_reported() == was.as_reported() and now.count() < was.count()
  })

  only_falls
    and @batches.totals_match(
      before.batches,
      key: batch => batch.day(),
      amount: batch => batch.count(),
      totals: @days,
      totals_before: before.days,
      total: tally => tally.delivered,
    )
}

// A mailbox has one row for each sender and day, which adds at most 1 to each of that day's counts.
pub fn Ledger.counts_each_mailbox_once(self, before: Ledger) -> Bool {
  is_under_its_day = @mailboxes.all_changes(before.mailboxes, ((sender, sent_on, _), _, row) => {
    row?.day == (sender, sent_on)
  })

  is_under_its_day
    and @mailboxes.totals_match(
      before.mailboxes,
      key: row => row.day,
      amount: row => row.reactions.complaints(),
      totals: @days,
      totals_before: before.days,
      total: tally => tally.complaints,
    )
    and @mailboxes.totals_match(
      before.mailboxes,
      key: row => row.day,
      amount: row => row.reactions.bad_addresses(),
      totals: @days,
      totals_before: before.days,
      total: tally => tally.bad_addresses,
    )
}

// The trail only grows, by one report at a time. That report moves the counts of its own sender and
// days by just what it says, and nothing else moves a count.
//
// An event's sender is only in its key, which `totals_match` doesn't see. So a route that took many
// reports in one change would need that in the row too, and a rule on sums in place of this one.
pub fn Ledger.explains_each_count(self, before: Ledger) -> Bool {
  if @events.all_changes(before.events, (_, _, _) => false) {
    return @days.all_changes(before.days, (_, _, _) => false)
      and @reported.all_changes(before.reported, (_, _, _) => false)
      and @weeks.all_changes(before.weeks, (_, _, _) => false)
  }

  @events.total_change(before.events, _ => 1) == 1
    and @events.all_changes(before.events, ((sender, heard_on, _), replaced, added) => {
      replaced is none
        and added is some(event)
        and @batches.get(event.batch)?.day() == (sender, event.sent_on)
        and @days_follow(before, sender, event)
        and @sums_follow(before, sender, heard_on, event)
        and @weeks_follow(before, sender, event)
    })
}

// These take the old rows from `all_changes`, since `get` would read them from the disk again.

fn Ledger.days_follow(self, before: Ledger, sender: Text, event: Event) -> Bool {
  if @days.all_changes(before.days, (_, _, _) => false) { return event.count == 0 }
  @days.all_changes(before.days, (key, old_tally, new_tally) => {
    was = old_tally else Tally {}
    now = new_tally else return false
    key == (sender, event.sent_on)
      and now.delivered - was.delivered == event.count_of(:deliveries) - event.count_of(:correction)
      and now.bad_addresses - was.bad_addresses == event.count_of(:bad_address)
      and now.complaints - was.complaints
        == event.count_of(:complaint) - event.count_of(:retraction)
  })
}

fn Ledger.sums_follow(self, before: Ledger, sender: Text, heard_on: Date, event: Event) -> Bool {
  if @reported.all_changes(before.reported, (_, _, _) => false) { return event.count == 0 }
  @reported.all_changes(before.reported, (key, old_sums, new_sums) => {
    was = old_sums else Reported {}
    now = new_sums else return false
    key == (sender, heard_on, event.sent_on)
      and now.delivered - was.delivered == event.count_of(:deliveries)
      and now.bad_addresses - was.bad_addresses == event.count_of(:bad_address)
      and now.complaints - was.complaints == event.count_of(:complaint)
      and now.retractions - was.retractions == event.count_of(:retraction)
      and now.corrected - was.corrected == event.count_of(:correction)
  })
}

// Senders see the weeks, so a complaint or a retraction leaves them all alone.
fn Ledger.weeks_follow(self, before: Ledger, sender: Text, event: Event) -> Bool {
  is_unchanged = @weeks.all_changes(before.weeks, (_, _, _) => false)
  if event.kind is :complaint | :retraction { return is_unchanged }

  its_week = (sender, event.sent_on.monday())
  if is_unchanged { return event.count == 0 and @weeks.has(its_week) }
  @weeks.all_changes(before.weeks, (key, old_week, new_week) => {
    was = old_week else Week {}
    now = new_week else return false
    key == its_week
      and now.delivered - was.delivered == event.count_of(:deliveries) - event.count_of(:correction)
      and now.bad_addresses - was.bad_addresses == event.count_of(:bad_address)
  })
}

// A report is never filed under a day that's over, which would rewrite that day's history.
pub fn Ledger.keeps_the_past(self, before: Ledger, today: Date) -> Bool {
  @events.all_changes(before.events, ((_, heard_on, _), _, _) => heard_on >= today)
}
