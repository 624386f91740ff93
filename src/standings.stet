// A sender's standing today, with the evidence that it rests on.
part proofs/standings

import format
import json { Json }
import time { Date }
import ./dates { shifted }
import ./ledger { Ledger }
import ./marks { Marks }
import ./names { Domain }
import ./scoring { Evidence, Grade, Record, Risk, Score, Tally }

// The evidence that still has any weight `today`, newest first.
fn evidence(ledger: Ledger, sender: Domain, today: Date) -> List<Evidence> {
  claim result == days_under(ledger, sender.name, today, 280)

  var days = List<Evidence>()
  spec var next_age: Int = least_age
  for row in ledger.days.all().under(sender.name).reversed() {
    invariant least_age <= next_age <= 280
    invariant days == days_under(ledger, sender.name, today, next_age)
    invariant every sent_on: Date {
      _rest.rows_left().has((sender.name, sent_on))
        == (ledger.days.row((sender.name, sent_on)) is not none
          and time.days_between(sent_on, today) >= next_age)
    }

    sent_on = row.key().1
    age = time.days_between(sent_on, today)
    if age >= scoring.forgotten_age { break }
    proof quiet_days_add_nothing(ledger, sender.name, today, next_age, age)
    proof time.epoch_day_round_trip(sent_on)
    prove sent_at_age(ledger, sender.name, today, age) is not none
    days.push(Evidence { age, tally: row.value() })
    spec next_age = age + 1
  }

  proof quiet_days_add_nothing(ledger, sender.name, today, next_age, 280)
  days
}

pub fn oldest_with_weight(today: Date) -> Date { shifted(today, 1 - scoring.forgotten_age) }

type Fraction = Decimal(6)

// `settled` says whether the day's deliveries count yet.
data DayView { sent_on: Date, weight: Fraction, settled: Bool, tally: format.Flat<Tally> }

pub data Summary is Json { sender: Domain, score: Score, grade: Grade, risk: Risk }

// `percent` of the standing is borrowed at this `risk`, which is the parent's or a stranger's.
data Inherited { parent: Domain?, risk: Risk, percent: Int }

pub data Standing is Json {
  summary: format.Flat<Summary>,
  date: Date,
  inherited: Inherited,
  evidence: List<DayView>,
}

pub fn standing(ledger: Ledger, marks: Marks, sender: Domain, today: Date) -> Standing {
  claim result.summary.value.is_right(ledger, marks, sender, today)
  claim if result.inherited.parent is some(parent) {
    marks.parent_of(sender.name) == parent.name
      and result.inherited.risk == risk_of(ledger, marks, parent.name, today)
  } else {
    marks.parent_of(sender.name) is none and result.inherited.risk == 2000
  }

  lineage = marks.lineage(sender)
  days = lineage.map(domain => evidence(ledger, domain, today))
  prove every i, domain in lineage { days[i] == days_under(ledger, domain.name, today, 280) }
  records = days.map(it => scoring.weigh(it))
  prove every i, it in days {
    records[i].volume == it.sum(scoring.defined_volume)
      and records[i].harm == it.sum(scoring.defined_harm)
  }

  proof lineage_gives_risk(ledger, marks, lineage, records, today)
  proof if lineage.size > 1 {
    lineage_gives_risk(ledger, marks, lineage[1..], records[1..], today)
  }

  Standing {
    summary: format.Flat(summary(sender, records)),
    date: today,
    inherited: Inherited {
      parent: lineage.get(1),
      risk: scoring.lineage_risk(records[1..]),
      percent: records[0].borrowed_percent(),
    },
    evidence: days[0].map(day => view(day, today)),
  }
}

// Senders often share ancestors, so each domain is weighed only once.
pub fn summaries(ledger: Ledger, marks: Marks, senders: [Domain], today: Date) -> List<Summary> {
  claim result.size == senders.size
  claim every i, sender in senders { result[i].is_right(ledger, marks, sender, today) }

  var weighed = Map<Text, Record>()
  senders.map(sender => {
    invariant every name, record in weighed { record == record_of(ledger, name, today) }

    lineage = marks.lineage(sender)
    records = lineage.map(domain => {
      invariant every name, record in weighed { record == record_of(ledger, name, today) }

      copy weighed.get_or_insert_by(
        domain.name,
        () => scoring.weigh(evidence(ledger, domain, today)),
      )
    })

    proof lineage_gives_risk(ledger, marks, lineage, records, today)
    summary(sender, records)
  })
}

fn summary(sender: Domain, lineage: [Record]) -> Summary {
  risk = scoring.lineage_risk(lineage)
  score = scoring.score(risk)
  Summary { sender, score, grade: scoring.grade(score), risk }
}

fn view(day: Evidence, today: Date) -> DayView {
  DayView {
    sent_on: shifted(today, -day.age),
    weight: Fraction.units(scoring.weight(day.age)),
    settled: day.is_settled(),
    tally: format.Flat(day.tally),
  }
}

// What a standing is, in terms of the ledger's rows. Only claims use these, and their numbers are
// written out.

spec fn Summary.is_right(self, ledger: Ledger, marks: Marks, sender: Domain, today: Date) -> Bool {
  @sender == sender
    and @risk == risk_of(ledger, marks, sender.name, today)
    and @score == 300_000 / (3000 + @risk)
    and @grade == if @score >= 75 { Grade.good } else if @score >= 50 { :fair } else { :poor }
}

pub spec fn risk_of(ledger: Ledger, marks: Marks, name: Str, today: Date) -> Risk {
  decreases name.size

  inherited = if marks.parent_of(name) is some(parent) {
    risk_of(ledger, marks, parent, today)
  } else {
    2000
  }

  scoring.risk(record_of(ledger, name, today), inherited)
}

pub spec fn record_of(ledger: Ledger, name: Str, today: Date) -> Record {
  opaque

  claim result.volume == days_under(ledger, name, today, 280).sum(scoring.defined_volume)
  claim result.harm == days_under(ledger, name, today, 280).sum(scoring.defined_harm)

  days = days_under(ledger, name, today, 280)
  proof sum_bounds(days, scoring.defined_volume, 0, 1 << 60)
  proof sum_bounds(days, scoring.defined_harm, 0, 1 << 60)
  Record { volume: days.sum(scoring.defined_volume), harm: days.sum(scoring.defined_harm) }
}

// No two dates are this many days apart, so no mail is younger.
const least_age = -7_000_000

// Each of a sender's days of sending whose age is under `age`, newest first.
pub spec fn days_under(ledger: Ledger, name: Str, today: Date, age: Int) -> [Evidence] {
  claim result.size <= max(age - least_age, 0)
  decreases age - least_age

  if age <= least_age { return [] }
  younger = days_under(ledger, name, today, age - 1)
  tally = sent_at_age(ledger, name, today, age - 1) else return younger
  younger + [Evidence { age: age - 1, tally }]
}

pub spec fn sent_at_age(ledger: Ledger, name: Str, today: Date, age: Int) -> Tally? {
  if age.abs() > -least_age { return none }
  ledger.days.row((name, try today.plus_days(-age)))
}
