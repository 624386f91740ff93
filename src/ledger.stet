// All that has been reported about senders. Only this module changes it.
import time { Date }
import server/store { OnDisk, Table }
import ./names { Digest, Domain }
import ./reactions { Reaction, Reactions }
import ./scoring { Count, Tally }

pub type BatchId = Text where 1 <= it.size <= 200

// Mail that one sender began to send at one time. Reactions name their batch, which is how they're
// tied to the day of sending.
pub data Batch { sender: Domain, sent_at: Moment, delivered: Count }

pub fn Batch.sent_on(self) -> Date { time.date(@sent_at) }

// A sender, and a day on which it sent mail.
pub type SendingDay = (Text, Date)

fn Batch.day(self) -> SendingDay { (@sender.name, @sent_on()) }

// `day` repeats the start of the row's key, since `totals_match` sees only the row.
data MailboxRow { day: SendingDay, reactions: Reactions }

pub type Ledger {
  pub readonly batches: Table<Text, Batch, OnDisk> = Table(),
  pub readonly days: Table<SendingDay, Tally, OnDisk> = Table(),
  mailboxes: Table<(Text, Date, Digest), MailboxRow, OnDisk> = Table(),
}

pub Ledger is store.Tables

pub fn Ledger.new() -> Ledger { Ledger {} }

pub type Refusal =
  | in_the_future
  | before_1970
  | batch_differs
  | too_many
  | unknown_batch
  | before_sending

// How far a reporter's clock may be ahead of ours.
const clock_skew = 5m

// Returns false if the batch had been reported already.
pub fn Ledger.add_batch(edit self, id: BatchId, batch: Batch, now: Moment) -> Bool {
  if @batches.get(id) is some(known) {
    if known != batch { fail Refusal.batch_differs }
    return false
  }

  if batch.sent_at > now + clock_skew { fail Refusal.in_the_future }
  if batch.sent_at < Moment.epoch() { fail Refusal.before_1970 }

  day = batch.day()
  var tally = @days.get(day) else Tally {}
  tally.delivered = Count.of(tally.delivered + batch.delivered) else fail Refusal.too_many
  @days.put(day, tally)
  @batches.insert(id, batch)
  true
}

pub fn Ledger.batch(self, id: Str) -> Batch { @batches.get(id) else fail Refusal.unknown_batch }

// Returns whether the reaction changed a count.
pub fn Ledger.add_reaction(
  edit self,
  id: BatchId,
  mailbox: Digest,
  reaction: Reaction,
  now: Moment,
) -> Bool {
  batch = @batch(id)
  if reaction is :complaint(at) | :retraction(at) {
    if at > now + clock_skew { fail Refusal.in_the_future }
    if at < batch.sent_at - clock_skew { fail Refusal.before_sending }
  }

  day = batch.day()
  key = (day.0, day.1, mailbox)
  was = @mailboxes.get(key)?.reactions else Reactions {}
  reactions = was.and_then(reaction)
  @mailboxes.put(key, MailboxRow { day, reactions })

  complaints = reactions.complaints() - was.complaints()
  bad_addresses = reactions.bad_addresses() - was.bad_addresses()
  if complaints == 0 and bad_addresses == 0 { return false }

  var tally = @days.get(day) else panic("a batch's day has a tally")
  tally.complaints += complaints
  tally.bad_addresses += bad_addresses
  @days.put(day, tally)
  true
}
