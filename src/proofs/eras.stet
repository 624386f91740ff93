// Why a baseline that one page of the list worked out is still right for a later one.
part of sender_list

// Drift.follow claims the second `require` of every change to the store.
pub proof fn a_baseline_lasts_for_its_era(
  before: Ledger,
  after: Ledger,
  old_marks: Marks,
  marks: Marks,
  was: Drift,
  drift: Drift,
  family: Text,
  today: Date,
  measure: Measure,
) {
  require before.lists_every_sender() and after.lists_every_sender()
  require drift.follows(was, before, after, old_marks, marks)

  claim drift.current_era() > was.current_era()
    or drift.current_era() == was.current_era()
      and baseline(after, marks, drift, family, today, measure)
        == baseline(before, old_marks, was, family, today, measure)

  if drift.current_era() == was.current_era() {
    prove every sender: Text {
      if drift.follows_sender(was, before, after, marks, sender) {
        baseline(after, marks, drift, family, today, measure)
          == baseline(before, old_marks, was, family, today, measure)
      }
    } by {
      if drift.follows_sender(was, before, after, marks, sender) {
        drift_matches_the_sender(before, after, marks, was, drift, sender, family, today, 280)
        pool_matches_the_sender(before, after, old_marks, marks, sender, family, today, measure)
      }
    }
  }
}

proof fn drift_matches_the_sender(
  before: Ledger,
  after: Ledger,
  marks: Marks,
  was: Drift,
  drift: Drift,
  sender: Text,
  family: Text,
  today: Date,
  age: Int,
) {
  require age <= 280, drift.follows_sender(was, before, after, marks, sender)

  spec had = days_under(before, sender, today, age)
  spec has = days_under(after, sender, today, age)
  spec is_member = marks.family_of(sender) == family
  claim drift.gained_under(family, today, :volume, age)
      - was.gained_under(family, today, :volume, age)
    == if is_member {
      has.sum(weighing.defined_volume) - had.sum(weighing.defined_volume)
    } else {
      0
    }

  claim drift.gained_under(family, today, :harm, age) - was.gained_under(family, today, :harm, age)
    == if is_member {
      has.sum(weighing.defined_harm) - had.sum(weighing.defined_harm)
    } else {
      0
    }

  decreases age - least_age

  if age > least_age {
    drift_matches_the_sender(before, after, marks, was, drift, sender, family, today, age - 1)
    if is_member {
      pools.a_pool_moves_with_its_day(
        was.moved_at_age(family, today, age - 1),
        drift.moved_at_age(family, today, age - 1),
        sent_at_age(before, sender, today, age - 1) else Tally {},
        sent_at_age(after, sender, today, age - 1) else Tally {},
        age - 1,
      )
    }
  }
}

proof fn pool_matches_the_sender(
  before: Ledger,
  after: Ledger,
  old_marks: Marks,
  marks: Marks,
  sender: Text,
  family: Text,
  today: Date,
  measure: Measure,
) {
  require before.lists_every_sender() and after.lists_every_sender()
  require marks.shares_the_same(old_marks)
  require every day: SendingDay {
    day.0 == sender or after.days.row(day) == before.days.row(day)
  }

  spec had = record_of(before, sender, today).amount(measure)
  spec has = record_of(after, sender, today).amount(measure)
  spec is_member = marks.family_of(sender) == family
  claim pool(after, marks, family, [], today, measure)
    == pool(before, old_marks, family, [], today, measure) + if is_member { has - had } else { 0 }

  spec left_out: [Text] = if is_member { [sender] } else { [] }
  prove every name: Text {
    standings.share(after, marks, family, left_out, today, measure, name)
      == standings.share(before, old_marks, family, left_out, today, measure, name)
  } by {
    marks.same_marks_make_same_family(old_marks, name)

    // Every other sender has the same mail, and so the same record.
    if name != sender { same_rows_make_same_days(before, after, name, today, 280) }
  }

  standings.smaller_shares_pool_no_more(
    after, before, marks, old_marks, family, left_out, left_out, today, measure,
  )
  standings.smaller_shares_pool_no_more(
    before, after, old_marks, marks, family, left_out, left_out, today, measure,
  )
  standings.leaving_out_takes_its_record(after, marks, [], sender, today, measure)
  standings.leaving_out_takes_its_record(before, old_marks, [], sender, today, measure)
}

proof fn same_rows_make_same_days(a: Ledger, b: Ledger, name: Text, today: Date, age: Int) {
  require every sent_on: Date { a.days.row((name, sent_on)) == b.days.row((name, sent_on)) }

  claim days_under(a, name, today, age) == days_under(b, name, today, age)
  decreases age - least_age

  if age > least_age { same_rows_make_same_days(a, b, name, today, age - 1) }
}
