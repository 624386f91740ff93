// A sender's standing today, with the evidence that it rests on.
import format
import json { Json }
import time { Date }
import ./dates { shifted }
import ./ledger { Ledger }
import ./names { Domain }
import ./scoring { Evidence, Grade, Record, Risk, Score, Tally }

// The evidence that still has any weight `today`, newest first.
fn evidence(ledger: Ledger, sender: Domain, today: Date) -> List<Evidence> {
  oldest = oldest_with_weight(today)
  days = ledger.days.all().under(sender.name).from((sender.name, oldest)).reversed()
  days.map(row => Evidence { age: time.days_between(row.key().1, today), tally: row.value() })
}

pub fn oldest_with_weight(today: Date) -> Date { shifted(today, 1 - scoring.forgotten_age) }

type Fraction = Decimal(6)

// `settled` says whether the day's deliveries count yet.
data DayView { sent_on: Date, weight: Fraction, settled: Bool, tally: format.Flat<Tally> }

pub data Summary is Json { sender: Domain, score: Score, grade: Grade, risk: Risk }

// `percent` of the standing is borrowed at this `risk`, which is the parent's or a stranger's.
data Inherited { parent: Domain?, risk: Risk, percent: Int }

pub data Standing is Json {
  summary: format.Flat<Summary>,
  date: Date,
  inherited: Inherited,
  evidence: List<DayView>,
}

pub fn standing(ledger: Ledger, sender: Domain, today: Date) -> Standing {
  lineage = sender.lineage()
  days = lineage.map(domain => evidence(ledger, domain, today))
  records = days.map(it => scoring.weigh(it))
  Standing {
    summary: format.Flat(summary(sender, records)),
    date: today,
    inherited: Inherited {
      parent: lineage.get(1),
      risk: scoring.lineage_risk(records[1..]),
      percent: records[0].borrowed_percent(),
    },
    evidence: days[0].map(day => view(day, today)),
  }
}

// Senders often share ancestors, so each domain is weighed only once.
pub fn summaries(ledger: Ledger, senders: [Domain], today: Date) -> List<Summary> {
  var weighed = Map<Text, Record>()
  senders.map(sender => {
    records = sender.lineage().map(domain => {
      copy weighed.get_or_insert_by(
        domain.name,
        () => scoring.weigh(evidence(ledger, domain, today)),
      )
    })

    summary(sender, records)
  })
}

fn summary(sender: Domain, lineage: [Record]) -> Summary {
  risk = scoring.lineage_risk(lineage)
  score = scoring.score(risk)
  Summary { sender, score, grade: scoring.grade(score), risk }
}

fn view(day: Evidence, today: Date) -> DayView {
  DayView {
    sent_on: shifted(today, -day.age),
    weight: Fraction.units(scoring.weight(day.age)),
    settled: day.is_settled(),
    tally: format.Flat(day.tally),
  }
}
