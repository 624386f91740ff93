// How a standing changed from day to day, and why. Each day is shown as it was known when it ended,
// so a late complaint changes the day that it was heard, and doesn't rewrite the days before.
import format
import json { Json }
import time { Date }
import ./causes { Causes, Stages }
import ./dates { shifted }
import ./domains { Domain }
import ./events { Reported }
import ./family_history
import ./ledger { Ledger }
import ./marks { Marks }
import ./scoring { Grade, Score }
import ./tallies { Tally }
import ./weighing { Evidence }

// The mail whose deliveries began to count that day.
data Settled { sent_on: Date, delivered: Int }

// The reports that were heard on one date about one day's mail.
data ReportsView { sent_on: Date, reported: format.Flat<Reported> }

data Change {
  date: Date,
  score: Score,
  grade: Grade,
  change: Int,
  causes: Causes,
  settled: Settled,
  reports: List<ReportsView>,
}

pub data History is Json { sender: Domain, days: List<Change> }

// The days from `first` through `last`, newest first.
pub fn history(ledger: Ledger, marks: Marks, sender: Domain, first: Date, last: Date) -> History {
  eve = shifted(first, -1)
  dates = List.filled_by(time.days_between(eve, last) + 1, back => shifted(last, -back))

  // Marks decide how far up the sender's line of parents goes on each date.
  depths = dates.map(date => marks.lineage_on(sender, date).size)
  longest = sender.self_and_ancestors()[..depths.max() else panic("a history has a day")]
  replays = longest.map(domain => replay(ledger, domain, eve, last))
  records =
    List.filled_by(dates.size, at => replays[..depths[at]].map(steps => steps[at].own.at_end))
  families = family_history.records(ledger, marks, sender, longest[longest.size - 1], dates)
  scores = List.filled_by(
    dates.size,
    at => scoring.score(scoring.risk_in_family(records[at], families[at])),
  )

  var days = List<Change>()
  for at in 0..=time.days_between(first, last) {
    step = replays[0][at]
    change = scores[at] - scores[at + 1]
    days.push(Change {
      date: dates[at],
      score: scores[at],
      grade: scoring.grade(scores[at]),
      change,
      causes: causes.of_change(change, records[at + 1], step.own, records[at]),
      settled: step.settled,
      reports: step.reports,
    })
  }

  History { sender, days }
}

// What one day did to one domain's own record.
data Step { own: Stages, settled: Settled, reports: List<ReportsView> }

// Returns a step for each day, from `last` back to `first`. It starts from what's known now, and
// takes back each day's reports in turn.
fn replay(ledger: Ledger, domain: Domain, first: Date, last: Date) -> List<Step> {
  name = domain.name
  days = ledger.days.all().under(name).from((name, weighing.oldest_with_weight(first)))
  var known = Map.of_pairs(days.map(row => (row.key().1, row.value())))
  for row in ledger.reported.all().under(name).after((name, last)).reversed() {
    take_back(edit known, row.key().2, row.value())
  }

  var steps = List<Step>()
  for date in reverse first.through(last) {
    at_end = weighing.weigh(aged(known, date))
    heard = ledger.reported.all().under((name, date))
    reports =
      heard.map(row => ReportsView { sent_on: row.key().2, reported: format.Flat(row.value()) })
    for report in reports { take_back(edit known, report.sent_on, report.reported.value) }

    // With its reports taken back, that's the evidence that the day began with.
    evidence = aged(known, date)
    own = Stages {
      after_fading: weighing.weigh_before_settling(evidence),
      after_settling: weighing.weigh(evidence),
      at_end,
    }

    settled_from = shifted(date, -weighing.settled_age)
    steps.push(Step {
      own,
      settled: Settled {
        sent_on: settled_from,
        delivered: known.get(settled_from)?.delivered else 0,
      },
      reports,
    })
  }

  steps
}

fn take_back(edit known: Map<Date, Tally>, sent_on: Date, reported: Reported) {
  edit tally = known.get(sent_on) else return  // That mail is too old to weigh anything.
  reported.undo(edit tally)
}

fn aged(known: Map<Date, Tally>, today: Date) -> List<Evidence> {
  known.map((sent_on, tally) => Evidence { age: time.days_between(sent_on, today), tally })
}
