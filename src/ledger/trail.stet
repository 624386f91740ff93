// The trace that a report leaves when it changes a count: an event, and the sums of events that
// histories and senders' totals read.
part of ledger

// `held_change` is kept with the sums, so that a history can take that back too.
fn Ledger.add_event(
  edit self,
  id: Str,
  batch: Batch,
  kind: Kind,
  count: Count,
  heard_on: Date,
  stamp: Stamp,
  held_change: Harms,
) {
  event = Event {
    kind,
    count,
    batch: id,
    sent_on: batch.sent_on(),
    reported_at: stamp.now,
    reported_by: stamp.by,
  }

  key = (batch.sender.name, heard_on, event.sent_on)
  var sums = @reported.get(key) else Reported {}
  sums.add(event, held_change)
  @reported.put(key, sums)

  if kind is :deliveries | :correction | :bad_address {
    its_week = (batch.sender.name, event.sent_on.monday())
    var week = @weeks.get(its_week) else Week {}
    week.delivered += event.count_of(:deliveries) - event.count_of(:correction)
    week.bad_addresses += event.count_of(:bad_address)
    @weeks.put(its_week, week)
  }

  @events.insert((batch.sender.name, heard_on, stamp.id), event)
}

// Today, unless the clock has been set back past a day that heard such reports about this batch's
// day of sending. Filed before those, a report could leave a history with deliveries below 0 or
// over the limit.
fn Ledger.not_before(self, batch: Batch, stamp: Stamp, is_such: fn(Reported) -> Bool) -> Date {
  claim result >= time.date(stamp.now)

  today = time.date(stamp.now)
  for row in @reported.all().under(batch.sender.name).reversed() {
    (_, heard_on, sent_on) = row.key()
    if heard_on <= today { break }
    if sent_on == batch.sent_on() and is_such(row.value()) { return heard_on }
  }

  today
}
