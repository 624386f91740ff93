// A sender's standing today, with the evidence that it rests on.
import format
import json { Json }
import time { Date }
import ./ledger { Ledger }
import ./names { Domain }
import ./scoring { Evidence, Grade, Risk, Score, Tally }

// The evidence that still has any weight `today`, newest first.
pub fn evidence(ledger: Ledger, sender: Domain, today: Date) -> List<Evidence> {
  oldest = shifted(today, 1 - scoring.forgotten_age)
  days = ledger.days.all().under(sender.name).from((sender.name, oldest)).reversed()
  days.map(row => Evidence { age: time.days_between(row.key().1, today), tally: row.value() })
}

pub fn shifted(date: Date, days: Int) -> Date {
  date.plus_days(days) else panic("the service's dates are far from the ends of the calendar")
}

type Fraction = Decimal(6)

// `settled` says whether the day's deliveries count yet.
data DayView { sent_on: Date, weight: Fraction, settled: Bool, tally: format.Flat<Tally> }

pub data Summary is Json { sender: Domain, score: Score, grade: Grade, risk: Risk }
pub data Standing is Json { summary: format.Flat<Summary>, date: Date, evidence: List<DayView> }

pub fn standing(ledger: Ledger, sender: Domain, today: Date) -> Standing {
  days = evidence(ledger, sender, today)
  risk = scoring.risk(scoring.weigh(days), scoring.stranger_risk)
  score = scoring.score(risk)
  Standing {
    summary: format.Flat(Summary { sender, score, grade: scoring.grade(score), risk }),
    date: today,
    evidence: days.map(day => view(day, today)),
  }
}

fn view(day: Evidence, today: Date) -> DayView {
  DayView {
    sent_on: shifted(today, -day.age),
    weight: Fraction.units(scoring.weight(day.age)),
    settled: day.is_settled(),
    tally: format.Flat(day.tally),
  }
}
