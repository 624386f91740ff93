// The lemmas behind the claims of standings.stet.
part of standings

proof fn quiet_days_add_nothing(ledger: Ledger, name: Str, today: Date, from: Int, to: Int) {
  require least_age <= from <= to
  require every sent_on: Date {
    if from <= time.days_between(sent_on, today) < to { ledger.days.row((name, sent_on)) is none }
  }

  claim days_under(ledger, name, today, to) == days_under(ledger, name, today, from)
  decreases to - from

  if from < to { quiet_days_add_nothing(ledger, name, today, from, to - 1) }
}
