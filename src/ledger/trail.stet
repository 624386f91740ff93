// The trace that a report leaves when it changes a count: an event, and the sums of events that
// histories and senders' totals read.
part of ledger

// `held_change` is kept with the sums, so that a history can take that back too.
fn Ledger.add_event(
  edit self,
  id: Str,
  batch: Batch,
  kind: Kind,
  count: Count,
  heard_on: Date,
  stamp: Stamp,
  held_change: Harms,
) {
  event = Event {
    kind,
    count,
    batch: id,
    sent_on: batch.sent_on(),
    reported_at: stamp.now,
    reported_by: stamp.by,
  }

  key = (batch.sender.name, heard_on, event.sent_on)
  var sums = @reported.get(key) else Reported {}
  sums.add(event, held_change)
  @reported.put(key, sums)

  if kind is :deliveries | :correction | :bad_address {
    its_week = (batch.sender.name, event.sent_on.monday())
    var week = @weeks.get(its_week) else Week {}
    week.delivered += event.count_of(:deliveries) - event.count_of(:correction)
    week.bad_addresses += event.count_of(:bad_address)
    @weeks.put(its_week, week)
  }

  @events.insert((batch.sender.name, heard_on, stamp.id), event)
}

// The day to file a batch or its correction under. That's today, unless the clock has been set back
// past a day that heard reports which this one has to follow.
fn Ledger.filing_date(self, batch: Batch, kind: Kind, now: Moment) -> Date {
  claim result >= time.date(now)

  today = time.date(now)
  for row in @reported.all().under(batch.sender.name).reversed() {
    (_, heard_on, sent_on) = row.key()
    if heard_on <= today { break }
    if sent_on == batch.sent_on() and has_to_follow(kind, row.value()) { return heard_on }
  }

  today
}

// A history takes back one day's reports at a time, and deliveries have to stay in range as it
// does. So a correction follows the deliveries that it takes back, and both kinds follow any
// correction, since that may have made room under the day's limit.
fn has_to_follow(kind: Kind, others: Reported) -> Bool {
  others.corrected > 0 or kind is :correction and others.delivered > 0
}
