// The lemmas behind the claims of standings.stet.
part of standings

proof fn quiet_days_add_nothing(ledger: Ledger, name: Str, today: Date, from: Int, to: Int) {
  require least_age <= from <= to
  require every sent_on: Date {
    if from <= time.days_between(sent_on, today) < to { ledger.days.row((name, sent_on)) is none }
  }

  claim days_under(ledger, name, today, to) == days_under(ledger, name, today, from)
  decreases to - from

  if from < to { quiet_days_add_nothing(ledger, name, today, from, to - 1) }
}

proof fn lineage_gives_risk(ledger: Ledger, lineage: [Domain], records: [Record], today: Date) {
  require lineage.size > 0 and records.size == lineage.size
  require every i in 1..lineage.size { names.parent_of(lineage[i - 1].name) == lineage[i].name }
  require names.parent_of(lineage[lineage.size - 1].name) is none
  require every i, domain in lineage { records[i] == record_of(ledger, domain.name, today) }

  claim scoring.defined_risk(records) == risk_of(ledger, lineage[0].name, today)

  if lineage.size > 1 {
    lineage_gives_risk(ledger, lineage[1..], records[1..], today)
  }
}
