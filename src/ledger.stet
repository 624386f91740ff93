// All that has been reported about senders. Only this module changes it. This file has the tables,
// and its parts in ledger/ have a job each.
part ledger/batch_reports
part ledger/holds
part ledger/mailbox_reports
part ledger/rules
part ledger/senders
part ledger/trail

import time { Date }
import server/store { OnDisk, Table }
import ./domains { Domain }
import ./events { Event, Kind, Reported, Stamp }
import ./mailboxes { Digest, Mailbox }
import ./reactions { Reaction, Reactions }
import ./tallies { Count, Harms, Tally }
import ./weeks { Week }

pub type BatchId = Text where 1 <= it.size <= 200

// Mail that one sender began to send at one time. Reactions name their batch, which is how they're
// tied to the day of sending. `delivered` is as it was first reported, and `corrected` is how many
// of those have been taken back.
pub data Batch { sender: Domain, sent_at: Moment, delivered: Count, corrected: Count = 0 }
  where corrected <= delivered

pub fn Batch.count(self) -> Count { @delivered - @corrected }

fn Batch.as_reported(self) -> Batch {
  claim result == Batch { sender: @sender, sent_at: @sent_at, delivered: @delivered, corrected: 0 }

  Batch { ..self, corrected: 0 }
}

pub fn Batch.sent_on(self) -> Date { time.date(@sent_at) }

// A sender, and a day on which it sent mail.
pub type SendingDay = (Text, Date)

fn Batch.day(self) -> SendingDay {
  claim result == (@sender.name, time.date(@sent_at))

  (@sender.name, @sent_on())
}

pub spec fn Batch.week(self) -> (Text, Date) { (@sender.name, time.date(@sent_at).monday()) }

pub type Ledger {
  // by the name spelled backwards
  pub readonly senders: Table<Text, KnownSender, OnDisk, SenderIndexes> = Table(),

  pub readonly batches: Table<Text, Batch, OnDisk> = Table(),
  pub readonly days: Table<SendingDay, Tally, OnDisk> = Table(),
  mailboxes: Table<(Text, Date, Digest), MailboxRow, OnDisk> = Table(),

  // by sender, the day of sending, and the id of the batch's event
  holds: Table<(Text, Date, Text), Hold, OnDisk> = Table(),

  // by sender, the day that the report was heard, and id
  pub readonly events: Table<(Text, Date, Text), Event, OnDisk> = Table(),

  // The events' sums, by sender, the day that they were heard, and the day of sending.
  pub readonly reported: Table<(Text, Date, Date), Reported, OnDisk> = Table(),

  // All that senders are shown, by sender and the Monday of the week of sending.
  pub readonly weeks: Table<(Text, Date), Week, OnDisk> = Table(),
}

pub Ledger is store.Tables { senders as store.key_version(2, by: respelled) }

pub fn Ledger.new() -> Ledger { Ledger {} }

pub type Refusal =
  | in_the_future
  | before_1970
  | batch_differs
  | too_many
  | unknown_batch
  | wrong_sender
  | before_sending
  | above_reported

// How far a reporter's clock may be ahead of ours.
const clock_skew = 5m

// The batch that a report is about. Two reporters may have used one id, so a report can say whose
// batch it means.
pub fn Ledger.batch(self, id: Str, sender: Domain?) -> Batch {
  batch = @batches.get(id) else fail Refusal.unknown_batch
  if sender is some(named) and named != batch.sender { fail Refusal.wrong_sender }
  batch
}

pub spec fn Ledger.tally_of(self, day: SendingDay) -> Tally { @days.row(day) else Tally {} }

// Whether the two have the same deliveries and bad addresses, whatever their complaints are.
pub spec fn Ledger.has_same_mail(self, other: Ledger) -> Bool {
  same_batches = every id: Text { @batches.row(id) == other.batches.row(id) }
  same_days = every day: SendingDay { @tally_of(day).delivered == other.tally_of(day).delivered }
  same_weeks = every week: (Text, Date) { @weeks.row(week) == other.weeks.row(week) }
  same_bad_addresses = every key: (Text, Date, Digest) {
    (@mailboxes.row(key)?.reactions.is_bad_address else false)
      == (other.mailboxes.row(key)?.reactions.is_bad_address else false)
  }

  same_batches and same_days and same_weeks and same_bad_addresses
}
