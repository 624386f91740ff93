// What a sender's whole family had sent, as it was known at the end of each day.
//
// A family may have thousands of senders, so their mail is pooled by the day of sending first, and
// then replayed once. Senders that a mark may have cut off are pooled apart from the rest.
import time { Date }
import ./domains { Domain }
import ./ledger { Ledger }
import ./marks { Marks }
import ./pools { Amounts, Pooled }
import ./tallies { Tally }
import ./weighing { Record }

// Returns the pooled record for each of `dates`, which run back a day at a time. `head` is the
// highest domain that named the family on any of them.
pub fn records(
  ledger: Ledger,
  marks: Marks,
  sender: Domain,
  head: Domain,
  dates: [Date],
) -> List<Record> {
  var records = List.filled(dates.size, Record {})
  for between, group in possible_members(ledger, head).group_by(it => marks.between(sender, it)) {
    is_related = dates.map(date => not between.any(name => marks.was_shared(name, date)))
    if not is_related.has(true) { continue }

    var pool = pool_of(ledger, group, dates[dates.size - 1])
    for at, date in dates {
      if is_related[at] { records[at] = records[at].plus(pool.record_on(date)) }
    }
  }

  records
}

// The senders that are in the family on any day when no mark cuts them off. A standing asks for
// each sender's family, but a history goes by marks alone. So it has to know that an IP address has
// no relatives, even though 51.100.7 is spelled as if it were under 100.7.
fn possible_members(ledger: Ledger, head: Domain) -> List<Domain> {
  if head.is_ip_address() { [head] } else { ledger.senders_under(head) }
}

data ReportDates { heard_on: Date, sent_on: Date }

// `known` is by the day of sending. `reports` are those that it still includes, oldest first.
data Pool { known: Map<Date, Pooled>, reports: List<(ReportDates, Pooled)> }

// All that's needed to go back as far as the end of `first`.
fn pool_of(ledger: Ledger, senders: [Domain], first: Date) -> Pool {
  oldest = weighing.oldest_with_weight(first)
  var known = Map<Date, Pooled>(), reports = Map<ReportDates, Pooled>()

  // An allowance goes by one sender's mail, so its days are undone apart.
  var own = Map<Date, Tally>()
  for sender in senders {
    name = sender.name
    own.clear()
    for row in ledger.days.all().under(name).from((name, oldest)) {
      (sent_on, tally) = (row.key().1, row.value())
      own[sent_on] = tally
      known.get_or_insert(sent_on, Pooled {}).add(Pooled.of(tally))
    }

    // The store is slower to walk backwards.
    rows = ledger.reported.all().under(name).after((name, first)).to_list()
    for ((_, heard_on, sent_on), reported) in reverse rows {
      edit tally = own.get(sent_on) else continue  // That mail is too old to weigh anything.
      edit net = reports.get_or_insert(ReportDates { heard_on, sent_on }, Pooled {})
      net.add(Pooled.of(tally))
      reported.undo(edit tally)
      net.take_back(Pooled.of(tally))
    }
  }

  Pool { known, reports: reports.map((dates, net) => (dates, net)).sorted_by(it => it.0.heard_on) }
}

// This takes back the reports that were heard later, so call it for the latest date first.
fn Pool.record_on(edit self, date: Date) -> Record {
  while @reports.last() is some((dates, net)) and dates.heard_on > date {
    edit day = @known.get(dates.sent_on) else panic("a pool has the day of each of its reports")
    day.take_back(net)
    _ = @reports.pop()
  }

  var sum = Amounts {}
  for sent_on, day in @known {
    sum = sum.plus(day.weighed(time.days_between(sent_on, date)))
  }

  sum.as_record()
}
