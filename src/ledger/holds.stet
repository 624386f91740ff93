// A further batch raises its day's allowance. If that covered the complaints and bad addresses that
// already count, recent mail would improve a standing. So the day *holds* those, and they go on
// counting. Only the two functions here change what a day holds, and each returns that change.
part of ledger

// The complaints that one batch added to those that its day holds, less any since retracted. A bad
// address can't be retracted, so it needs no such row.
data Hold { complaints: Count }

// `tally` is the day's, before it takes the batch whose event is `event_id`.
fn Ledger.hold_what_counts(edit self, day: SendingDay, edit tally: Tally, event_id: Str) -> Harms {
  counting = tally.beyond_allowance()
  change = counting.without(tally.held)
  tally.held = counting
  if change.complaints > 0 {
    @holds.insert((day.0, day.1, event_id), Hold { complaints: change.complaints })
  }

  change
}

// Leaves the day as if a retracted complaint had never been made. The first hold that came after it
// would then have had one fewer, and the rest as many. If none came after it, it wasn't held.
fn Ledger.free_complaint(
  edit self,
  day: SendingDay,
  edit tally: Tally,
  complaint_id: Str,
) -> Harms {
  later = @holds.all().under(day).after((day.0, day.1, complaint_id)).limit(1).to_list()
  [(key, hold)] = later else return Harms {}

  left = hold.complaints - 1
  if left == 0 { @holds.remove(key) } else { @holds.put(key, Hold { complaints: left }) }
  tally.held.complaints -= 1
  Harms { complaints: -1 }
}
