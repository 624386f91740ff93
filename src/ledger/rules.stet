// The rules of every write. Each is about one change, from `before` to this ledger, and State.rules
// holds every change to them.
part of ledger

// A batch keeps the details that were first reported, and its count only ever falls.
pub fn Ledger.counts_each_batch_once(self, before: Ledger) -> Bool {
  only_falls = @batches.all_changes(before.batches, (_, old_batch, new_batch) => {
    now = new_batch else return false
    was = old_batch else return now.corrected == 0
    now.as_reported() == was.as_reported() and now.count() < was.count()
  })

  only_falls
    and @batches.totals_match(
      before.batches,
      key: batch => batch.day(),
      amount: batch => batch.count(),
      totals: @days,
      totals_before: before.days,
      total: tally => tally.delivered,
    )
}

// A mailbox has one row for each sender and day, which adds at most 1 to each of that day's counts.
pub fn Ledger.counts_each_mailbox_once(self, before: Ledger) -> Bool {
  is_under_its_day = @mailboxes.all_changes(before.mailboxes, ((sender, sent_on, _), _, row) => {
    row?.day == (sender, sent_on)
  })

  is_under_its_day
    and @mailboxes.totals_match(
      before.mailboxes,
      key: row => row.day,
      amount: row => row.reactions.complaints(),
      totals: @days,
      totals_before: before.days,
      total: tally => tally.complaints,
    )
    and @mailboxes.totals_match(
      before.mailboxes,
      key: row => row.day,
      amount: row => row.reactions.bad_addresses(),
      totals: @days,
      totals_before: before.days,
      total: tally => tally.bad_addresses,
    )
}

// The trail only grows, by one report at a time. That report moves the counts of its own sender and
// days by just what it says, and nothing else moves a count.
//
// An event's sender is only in its key, which `totals_match` doesn't see. So a route that took many
// reports in one change would need that in the row too, and a rule on sums in place of this one.
pub fn Ledger.explains_each_count(self, before: Ledger) -> Bool {
  if @events.all_changes(before.events, (_, _, _) => false) {
    return @days.all_changes(before.days, (_, _, _) => false)
      and @reported.all_changes(before.reported, (_, _, _) => false)
      and @weeks.all_changes(before.weeks, (_, _, _) => false)
  }

  @events.total_change(before.events, _ => 1) == 1
    and @events.all_changes(before.events, ((sender, heard_on, _), replaced, added) => {
      replaced is none
        and added is some(event)
        and @batches.get(event.batch)?.day() == (sender, event.sent_on)
        and @days_follow(before, sender, event)
        and @sums_follow(before, sender, heard_on, event)
        and @weeks_follow(before, sender, event)
    })
}

// These take the old rows from `all_changes`, since `get` would read them from the disk again.

fn Ledger.days_follow(self, before: Ledger, sender: Text, event: Event) -> Bool {
  if @days.all_changes(before.days, (_, _, _) => false) { return event.count == 0 }
  @days.all_changes(before.days, (key, old_tally, new_tally) => {
    was = old_tally else Tally {}
    now = new_tally else return false
    key == (sender, event.sent_on)
      and now.delivered - was.delivered == event.count_of(:deliveries) - event.count_of(:correction)
      and now.bad_addresses - was.bad_addresses == event.count_of(:bad_address)
      and now.complaints - was.complaints
        == event.count_of(:complaint) - event.count_of(:retraction)
  })
}

fn Ledger.sums_follow(self, before: Ledger, sender: Text, heard_on: Date, event: Event) -> Bool {
  if @reported.all_changes(before.reported, (_, _, _) => false) { return event.count == 0 }
  @reported.all_changes(before.reported, (key, old_sums, new_sums) => {
    was = old_sums else Reported {}
    now = new_sums else return false
    key == (sender, heard_on, event.sent_on)
      and now.delivered - was.delivered == event.count_of(:deliveries)
      and now.bad_addresses - was.bad_addresses == event.count_of(:bad_address)
      and now.complaints - was.complaints == event.count_of(:complaint)
      and now.retractions - was.retractions == event.count_of(:retraction)
      and now.corrected - was.corrected == event.count_of(:correction)
  })
}

// Senders see the weeks, so a complaint or a retraction leaves them all alone.
fn Ledger.weeks_follow(self, before: Ledger, sender: Text, event: Event) -> Bool {
  is_unchanged = @weeks.all_changes(before.weeks, (_, _, _) => false)
  if event.kind is :complaint | :retraction { return is_unchanged }

  its_week = (sender, event.sent_on.monday())
  if is_unchanged { return event.count == 0 and @weeks.has(its_week) }
  @weeks.all_changes(before.weeks, (key, old_week, new_week) => {
    was = old_week else Week {}
    now = new_week else return false
    key == its_week
      and now.delivered - was.delivered == event.count_of(:deliveries) - event.count_of(:correction)
      and now.bad_addresses - was.bad_addresses == event.count_of(:bad_address)
  })
}

// A report is never filed under a day that's over, which would rewrite that day's history.
pub fn Ledger.keeps_the_past(self, before: Ledger, today: Date) -> Bool {
  @events.all_changes(before.events, ((_, heard_on, _), _, _) => heard_on >= today)
}
