// All that has been reported about senders. Only this module changes it.
import time { Date }
import server/store { OnDisk, Table }
import ./names { Domain }
import ./scoring { Count, Tally }

pub type BatchId = Text where 1 <= it.size <= 200

// Mail that one sender began to send at one time. Reactions name their batch, which is how they're
// tied to the day of sending.
pub data Batch { sender: Domain, sent_at: Moment, delivered: Count }

pub fn Batch.sent_on(self) -> Date { time.date(@sent_at) }

pub type Ledger {
  pub readonly batches: Table<Text, Batch, OnDisk> = Table(),
  pub readonly days: Table<(Text, Date), Tally, OnDisk> = Table(),  // by sender and day of sending
}

pub Ledger is store.Tables

pub fn Ledger.new() -> Ledger { Ledger {} }

pub type Refusal = in_the_future | before_1970 | batch_differs | too_many

// How far a reporter's clock may be ahead of ours.
const clock_skew = 5m

// Returns false if the batch had been reported already.
pub fn Ledger.add_batch(edit self, id: BatchId, batch: Batch, now: Moment) -> Bool {
  if @batches.get(id) is some(known) {
    if known != batch { fail Refusal.batch_differs }
    return false
  }

  if batch.sent_at > now + clock_skew { fail Refusal.in_the_future }
  if batch.sent_at < Moment.epoch() { fail Refusal.before_1970 }

  day = (batch.sender.name, batch.sent_on())
  var tally = @days.get(day) else Tally {}
  tally.delivered = Count.of(tally.delivered + batch.delivered) else fail Refusal.too_many
  @days.put(day, tally)
  @batches.insert(id, batch)
  true
}
