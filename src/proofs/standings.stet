// The lemmas behind the claims of standings.stet.
part of standings

proof fn quiet_days_add_nothing(ledger: Ledger, name: Str, today: Date, from: Int, to: Int) {
  require least_age <= from <= to
  require every sent_on: Date {
    if from <= time.days_between(sent_on, today) < to { ledger.days.row((name, sent_on)) is none }
  }

  claim days_under(ledger, name, today, to) == days_under(ledger, name, today, from)
  decreases to - from

  if from < to { quiet_days_add_nothing(ledger, name, today, from, to - 1) }
}

// Each name that adds to the first sum adds at least as much to the second.
proof fn covered_sum_is_no_more(a: [Text], b: [Text], f: fn(Text) -> Int, g: fn(Text) -> Int) {
  require a.all_distinct(name => name)
  require every name in a { f(name) <= 0 or b.has(name) and f(name) <= g(name) }
  require every name in b { g(name) >= 0 }

  claim a.sum(f) <= b.sum(g)
  decreases a.size

  if a.size > 0 {
    if b.find(a[0]) is some(at) {
      covered_sum_is_no_more(a[1..], b.without(at), f, g)
    } else {
      covered_sum_is_no_more(a[1..], b, f, g)
    }
  }
}

proof fn found_senders_make_the_pool(
  ledger: Ledger,
  marks: Marks,
  family: Str,
  found: [Text],
  today: Date,
  measure: Measure,
) {
  require ledger.lists_every_sender(), found.all_distinct(name => name)
  require every name in found { ledger.lists(name) }
  require every name: Text {
    if ledger.lists(name) and marks.family_of(name) == family { found.has(name) }
  }

  claim found.sum(name => share(ledger, marks, family, [], today, measure, name))
    == pool(ledger, marks, family, [], today, measure)

  covered_sum_is_no_more(
    found,
    ledger.sender_names(),
    name => share(ledger, marks, family, [], today, measure, name),
    name => share(ledger, marks, family, [], today, measure, name),
  )
  covered_sum_is_no_more(
    ledger.sender_names(),
    found,
    name => share(ledger, marks, family, [], today, measure, name),
    name => share(ledger, marks, family, [], today, measure, name),
  )
}

proof fn only_senders_have_records(ledger: Ledger, name: Text, today: Date) {
  require ledger.lists_every_sender()

  claim ledger.lists(name) or record_of(ledger, name, today) == Record {}
}

pub proof fn smaller_shares_pool_no_more(
  a: Ledger,
  b: Ledger,
  our_marks: Marks,
  their_marks: Marks,
  family: Str,
  ours: [Text],
  theirs: [Text],
  today: Date,
  measure: Measure,
) {
  require a.lists_every_sender() and b.lists_every_sender()
  require every name: Text {
    share(a, our_marks, family, ours, today, measure, name)
      <= share(b, their_marks, family, theirs, today, measure, name)
  }

  claim pool(a, our_marks, family, ours, today, measure)
    <= pool(b, their_marks, family, theirs, today, measure)

  prove every name: Text {
    b.lists(name) or share(b, their_marks, family, theirs, today, measure, name) == 0
  } by {
    only_senders_have_records(b, name, today)
  }

  covered_sum_is_no_more(
    a.sender_names(),
    b.sender_names(),
    name => share(a, our_marks, family, ours, today, measure, name),
    name => share(b, their_marks, family, theirs, today, measure, name),
  )
}

pub proof fn leaving_out_takes_its_record(
  ledger: Ledger,
  marks: Marks,
  left_out: [Text],
  name: Text,
  today: Date,
  measure: Measure,
) {
  require ledger.lists_every_sender() and not left_out.has(name)

  spec family = marks.family_of(name)
  claim pool(ledger, marks, family, left_out + [name], today, measure)
    == pool(ledger, marks, family, left_out, today, measure)
      - record_of(ledger, name, today).amount(measure)

  only_senders_have_records(ledger, name, today)
  spec all = ledger.sender_names()
  if all.find(name) is some(at) {
    sum_differs_at(
      all,
      at,
      it => share(ledger, marks, family, left_out + [name], today, measure, it),
      it => share(ledger, marks, family, left_out, today, measure, it),
    )
  } else {
    sum_same(
      all,
      it => share(ledger, marks, family, left_out + [name], today, measure, it),
      it => share(ledger, marks, family, left_out, today, measure, it),
    )
  }
}

pub proof fn lineage_gives_risks(
  ledger: Ledger,
  marks: Marks,
  lineage: [Domain],
  records: [Record],
  silent: [Text],
  today: Date,
) {
  require ledger.lists_every_sender() and marks.is_lineage(lineage) and records.size == lineage.size
  require every i, domain in lineage { records[i] == record_of(ledger, domain.name, today) }
  require every it in silent { it.size > lineage[0].name.size }

  spec name = lineage[0].name
  spec volume = pool(ledger, marks, marks.family_of(name), silent, today, :volume)
  spec harm = pool(ledger, marks, marks.family_of(name), silent, today, :harm)
  claim scoring.defined_pooled(volume - records[0].volume, harm - records[0].harm)
    == relatives_risk(ledger, marks, name, silent, today)
  claim scoring.defined_in_family(records[1..], volume - records[0].volume, harm - records[0].harm)
    == inherited_risk(ledger, marks, name, silent, today)
  claim scoring.defined_in_family(records, volume, harm)
    == risk_without(ledger, marks, name, silent, today)

  decreases lineage.size

  leaving_out_takes_its_record(ledger, marks, silent, name, today, :volume)
  leaving_out_takes_its_record(ledger, marks, silent, name, today, :harm)
  if lineage.size > 1 {
    lineage_gives_risks(ledger, marks, lineage[1..], records[1..], silent + [name], today)
  }
}

pub proof fn family_gives_risks(
  ledger: Ledger,
  marks: Marks,
  family: Family,
  lineage: [Domain],
  records: [Record],
  today: Date,
) {
  require ledger.lists_every_sender() and marks.is_lineage(lineage) and records.size == lineage.size
  require family.is_right(ledger, marks, marks.family_of(lineage[0].name), today)
  require every i, domain in lineage { records[i] == family.record(domain.name) }

  spec name = lineage[0].name
  spec volume = family.pooled.volume
  spec harm = family.pooled.harm
  claim scoring.defined_pooled(volume - records[0].volume, harm - records[0].harm)
    == relatives_risk(ledger, marks, name, [], today)
  claim scoring.defined_in_family(records[1..], volume - records[0].volume, harm - records[0].harm)
    == inherited_risk(ledger, marks, name, [], today)
  claim scoring.defined_in_family(records, volume, harm) == risk_of(ledger, marks, name, today)

  marks.lineage_is_in_one_family(lineage)
  prove every i, domain in lineage { records[i] == record_of(ledger, domain.name, today) } by {
    only_senders_have_records(ledger, domain.name, today)
  }

  lineage_gives_risks(ledger, marks, lineage, records, [], today)
}
