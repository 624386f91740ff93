// A sender's standing today, with the evidence that it rests on.
part proofs/standings

import format
import json { Json }
import time { Date }
import ./dates { least_age, shifted }
import ./domains { Domain }
import ./ledger { Ledger }
import ./marks { Marks }
import ./scoring { Grade, Risk, Score }
import ./tallies { Harms, Tally }
import ./weighing { Evidence, Measure, Record }

// The evidence that still has any weight `today`, newest first.
fn evidence(ledger: Ledger, sender: Domain, today: Date) -> List<Evidence> {
  claim result == days_under(ledger, sender.name, today, 280)

  var days = List<Evidence>()
  spec var next_age: Int = least_age
  for row in ledger.days.all().under(sender.name).reversed() {
    invariant least_age <= next_age <= 280
    invariant days == days_under(ledger, sender.name, today, next_age)
    invariant every sent_on: Date {
      _rest.rows_left().has((sender.name, sent_on))
        == (ledger.days.row((sender.name, sent_on)) is not none
          and time.days_between(sent_on, today) >= next_age)
    }

    sent_on = row.key().1
    age = time.days_between(sent_on, today)
    if age >= weighing.forgotten_age { break }
    proof quiet_days_add_nothing(ledger, sender.name, today, next_age, age)
    proof time.epoch_day_round_trip(sent_on)
    prove sent_at_age(ledger, sender.name, today, age) is not none
    days.push(Evidence { age, tally: row.value() })
    spec next_age = age + 1
  }

  proof quiet_days_add_nothing(ledger, sender.name, today, next_age, 280)
  days
}

// What a domain's own mail weighs `today`.
pub fn own_record(ledger: Ledger, sender: Domain, today: Date) -> Record {
  claim result == record_of(ledger, sender.name, today)

  weighing.weigh(evidence(ledger, sender, today))
}

type Fraction = Decimal(6)

// `settled` says whether the day's deliveries count yet, and those that are `waiting` with them.
data DayView {
  sent_on: Date,
  weight: Fraction,
  settled: Bool,
  tally: format.Flat<Tally>,
  waiting: Harms,
}

pub data Summary is Json { sender: Domain, score: Score, grade: Grade, risk: Risk }

// `lineage` is the sender's record, then its parent's and so on up. `pooled` is its whole family's.
pub fn Summary.of(sender: Domain, lineage: [Record], pooled: Record) -> Summary {
  risk = scoring.risk_in_family(lineage, pooled)
  score = scoring.score(risk)
  Summary { sender, score, grade: scoring.grade(score), risk }
}

// `risk` is the parent's without this sender's mail, or else a stranger's. `percent` of the
// standing is borrowed, at the higher of that and the relatives' risk.
data Inherited { parent: Domain?, risk: Risk, percent: Int }

data Relatives { family: Domain, risk: Risk }

pub data Standing is Json {
  summary: format.Flat<Summary>,
  date: Date,
  inherited: Inherited,
  relatives: Relatives,
  evidence: List<DayView>,
}

pub fn standing(ledger: Ledger, marks: Marks, sender: Domain, today: Date) -> Standing {
  claim result.relatives.family.name == marks.family_of(sender.name)
  claim result.inherited.parent?.name == marks.parent_of(sender.name)
  claim if ledger.lists_every_sender() {
    result.summary.value.is_right(ledger, marks, sender, today)
      and result.inherited.risk == inherited_risk(ledger, marks, sender.name, [], today)
      and result.relatives.risk == relatives_risk(ledger, marks, sender.name, [], today)
  }

  head = marks.head_of(sender)
  family = weigh_family(ledger, marks, head, today)
  lineage = marks.lineage(sender)
  records = family.records_of(lineage)
  relatives = family.pooled.without(records[0])
  proof if ledger.lists_every_sender() {
    family_gives_risks(ledger, marks, family, lineage, records, today)
  }

  Standing {
    summary: format.Flat(family.summary(lineage)),
    date: today,
    inherited: Inherited {
      parent: lineage.get(1),
      risk: scoring.risk_in_family(records[1..], relatives),
      percent: scoring.borrowed_percent(records[0]),
    },
    relatives: Relatives { family: head, risk: scoring.relatives_risk(relatives) },
    evidence: evidence(ledger, sender, today).map(day => view(day, today)),
  }
}

const most_blamed = 20

pub data Blamed is Json { items: List<Summary> }

// The relatives with the most weighted complaints and bad addresses, most first and then by name.
pub fn blamed(ledger: Ledger, marks: Marks, sender: Domain, today: Date) -> Blamed {
  family = weigh_family(ledger, marks, marks.head_of(sender), today)
  var harmful = family.members.values().filter(it => it.domain != sender and it.record.harm > 0)
  harmful.sort_by(it => (-it.record.harm, it.domain.name[..]))
  Blamed {
    items: harmful.first_items(most_blamed).map(it => family.summary(marks.lineage(it.domain))),
  }
}

data Member { domain: Domain, record: Record }

// Every sender in a family, by name, and the sum of their records.
pub type Family { members: Map<Text, Member>, pub readonly pooled: Record }

pub fn Family.size(self) -> Size { @members.size }

pub fn weigh_family(ledger: Ledger, marks: Marks, head: Domain, today: Date) -> Family {
  claim if ledger.lists_every_sender() { result.is_right(ledger, marks, head.name, today) }

  var family = Family { members: Map(), pooled: Record {} }
  senders = ledger.senders_under(head)
  spec found = senders.map(it => it.name)
  for done, sender in senders {
    invariant every name, member in family.members {
      member.is_right(ledger, marks, head.name, name, today)
    }

    invariant every i in 0..done {
      marks.family_of(found[i]) != head.name or family.members.has(found[i])
    }

    invariant family.pooled.volume
      == found[..done].sum(name => share(ledger, marks, head.name, [], today, :volume, name))
    invariant family.pooled.harm
      == found[..done].sum(name => share(ledger, marks, head.name, [], today, :harm, name))

    if marks.head_of(sender) != head { continue }
    record = own_record(ledger, sender, today)
    family.members[sender.name] = Member { domain: sender, record }
    family.pooled = family.pooled.plus(record)
  }

  proof if ledger.lists_every_sender() {
    found_senders_make_the_pool(ledger, marks, head.name, found, today, :volume)
    found_senders_make_the_pool(ledger, marks, head.name, found, today, :harm)
  }

  family
}

// A domain that isn't among the senders has sent nothing.
fn Family.record(self, name: Str) -> Record { @members.get(name)?.record else Record {} }

pub fn Family.records_of(self, lineage: [Domain]) -> List<Record> {
  claim result.size == lineage.size and every i, it in lineage { result[i] == @record(it.name) }

  lineage.map(domain => @record(domain.name))
}

pub fn Family.summary(self, lineage: [Domain]) -> Summary {
  Summary.of(lineage[0], @records_of(lineage), @pooled)
}

fn view(day: Evidence, today: Date) -> DayView {
  DayView {
    sent_on: shifted(today, -day.age),
    weight: Fraction.units(weighing.weight(day.age)),
    settled: day.is_settled(),
    tally: format.Flat(day.tally),
    waiting: day.waiting(),
  }
}

// What a standing is, in terms of the ledger's rows. Only claims use these, and their numbers are
// written out.

pub spec fn Summary.is_right(
  self,
  ledger: Ledger,
  marks: Marks,
  sender: Domain,
  today: Date,
) -> Bool {
  @sender == sender
    and @risk == risk_of(ledger, marks, sender.name, today)
    and @score == 300_000 / (3000 + @risk)
    and @grade == if @score >= 75 { Grade.good } else if @score >= 50 { :fair } else { :poor }
}

spec fn Member.is_right(
  self,
  ledger: Ledger,
  marks: Marks,
  family: Str,
  name: Str,
  today: Date,
) -> Bool {
  @domain.name == name
    and marks.family_of(name) == family
    and @record == record_of(ledger, name, today)
}

pub spec fn Family.is_right(self, ledger: Ledger, marks: Marks, family: Str, today: Date) -> Bool {
  are_right = every name, member in @members { member.is_right(ledger, marks, family, name, today) }
  are_all = every name: Text {
    if ledger.lists(name) and marks.family_of(name) == family { @members.has(name) }
  }

  are_right
    and are_all
    and @pooled.volume == pool(ledger, marks, family, [], today, :volume)
    and @pooled.harm == pool(ledger, marks, family, [], today, :harm)
}

pub spec fn risk_of(ledger: Ledger, marks: Marks, name: Str, today: Date) -> Int {
  risk_without(ledger, marks, name, [], today)
}

// What a sender's risk would be if the `silent` ones, which are under it, had sent nothing.
pub spec fn risk_without(
  ledger: Ledger,
  marks: Marks,
  name: Str,
  silent: [Text],
  today: Date,
) -> Int {
  claim 0 <= result <= 1_000_000
  decreases (name.size, 1)

  own = record_of(ledger, name, today)
  pooled = relatives_risk(ledger, marks, name, silent, today)
  inherited = inherited_risk(ledger, marks, name, silent, today)
  scoring.defined_blend(own.volume, own.harm, max(pooled, inherited))
}

pub spec fn inherited_risk(
  ledger: Ledger,
  marks: Marks,
  name: Str,
  silent: [Text],
  today: Date,
) -> Int {
  claim 0 <= result <= 1_000_000
  decreases (name.size, 0)

  parent = marks.parent_of(name) else return 2000
  risk_without(ledger, marks, parent, silent + [name], today)
}

pub spec fn relatives_risk(
  ledger: Ledger,
  marks: Marks,
  name: Str,
  silent: [Text],
  today: Date,
) -> Int {
  claim 0 <= result <= 1_000_000

  (family, left_out) = (marks.family_of(name), silent + [name])
  scoring.defined_pooled(
    pool(ledger, marks, family, left_out, today, :volume),
    pool(ledger, marks, family, left_out, today, :harm),
  )
}

// The sum over every sender in a family, apart from those `left_out`.
pub spec fn pool(
  ledger: Ledger,
  marks: Marks,
  family: Str,
  left_out: [Text],
  today: Date,
  measure: Measure,
) -> Int {
  claim result >= 0

  ledger.sender_names().sum(name => share(ledger, marks, family, left_out, today, measure, name))
}

pub spec fn share(
  ledger: Ledger,
  marks: Marks,
  family: Str,
  left_out: [Text],
  today: Date,
  measure: Measure,
  name: Text,
) -> Int {
  is_counted = marks.family_of(name) == family and not left_out.has(name)
  if is_counted { record_of(ledger, name, today).amount(measure) } else { 0 }
}

pub spec fn record_of(ledger: Ledger, name: Str, today: Date) -> Record {
  opaque

  claim result.volume == days_under(ledger, name, today, 280).sum(weighing.defined_volume)
  claim result.harm == days_under(ledger, name, today, 280).sum(weighing.defined_harm)

  days = days_under(ledger, name, today, 280)
  proof sum_bounds(days, weighing.defined_volume, 0, 1 << 60)
  proof sum_bounds(days, weighing.defined_harm, 0, 1 << 60)
  Record { volume: days.sum(weighing.defined_volume), harm: days.sum(weighing.defined_harm) }
}

// Each of a sender's days of sending whose age is under `age`, newest first.
pub spec fn days_under(ledger: Ledger, name: Str, today: Date, age: Int) -> [Evidence] {
  claim result.size <= max(age - least_age, 0)
  decreases age - least_age

  if age <= least_age { return [] }
  younger = days_under(ledger, name, today, age - 1)
  tally = sent_at_age(ledger, name, today, age - 1) else return younger
  younger + [Evidence { age: age - 1, tally }]
}

pub spec fn sent_at_age(ledger: Ledger, name: Str, today: Date, age: Int) -> Tally? {
  if age.abs() > -least_age { return none }
  ledger.days.row((name, try today.plus_days(-age)))
}
