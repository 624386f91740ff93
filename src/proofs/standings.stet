// The lemmas behind the claims of standings.stet.
part of standings

proof fn quiet_days_add_nothing(ledger: Ledger, name: Str, today: Date, from: Int, to: Int) {
  require least_age <= from <= to
  require every sent_on: Date {
    if from <= time.days_between(sent_on, today) < to { ledger.days.row((name, sent_on)) is none }
  }

  claim days_under(ledger, name, today, to) == days_under(ledger, name, today, from)
  decreases to - from

  if from < to { quiet_days_add_nothing(ledger, name, today, from, to - 1) }
}

proof fn lineage_gives_risk(
  ledger: Ledger,
  marks: Marks,
  lineage: [Domain],
  records: [Record],
  today: Date,
) {
  require marks.is_lineage(lineage) and records.size == lineage.size
  require every i, domain in lineage { records[i] == record_of(ledger, domain.name, today) }

  claim scoring.defined_risk(records) == risk_of(ledger, marks, lineage[0].name, today)

  if lineage.size > 1 {
    lineage_gives_risk(ledger, marks, lineage[1..], records[1..], today)
  }
}
