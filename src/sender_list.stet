// The list of senders, a page at a time.
//
// A score needs its family's pooled record, and a large family is too slow to weigh for every page.
// So the first page that meets a family weighs it, and keeps its *baseline*, which is that record
// less the family's drift (drift.stet). A report moves the record and the drift alike, so the
// baseline stays right for the rest of that day and era. A later page adds the drift back.
part proofs/eras

import lru { Lru }
import time { Date }
import server/http { Request }
import server/saved_state
import ./domains as names { Domain }
import ./dates { least_age }
import ./drift { Drift }
import ./ledger { Ledger, SendingDay }
import ./marks { Marks }
import ./paging { Listing, Paging }
import ./pools { Amounts }
import ./standings { Family, Summary, days_under, pool, record_of, sent_at_age }
import ./state { database }
import ./tallies { Tally }
import ./weighing { Measure, Record }

// A read can't use a port, so the baselines are found between two reads. Both are of one state, so
// that the baselines are those of its era.
pub fn page(request: Request, paging: Paging) -> Listing<Summary> {
  (today, now) = (time.date(Clock.now()), database.state())
  (senders, families) = saved_state.read(request, now, state => {
    by_name = state.ledger.senders.all_by(it => it.name)
    found = by_name.page(paging.cursor, paging.limit, (_, known) => some(copy known.domain))
    (found, found.items.map(sender => state.marks.head_of(sender).name))
  })

  era = now.drift.current_era()
  known = Baselines.find(era, today, families)
  scored = saved_state.read(request, now, state => {
    summaries(state.ledger, state.marks, state.drift, known, senders.items, today)
  })

  Baselines.keep(era, today, scored.new_baselines)
  Listing { items: scored.items, next: senders.next }
}

data Scored { items: List<Summary>, new_baselines: Map<Text, Amounts> }

// `known` has the baselines that earlier pages kept. Any other family is weighed, once.
fn summaries(
  ledger: Ledger,
  marks: Marks,
  drift: Drift,
  known: Map<Text, Amounts>,
  senders: [Domain],
  today: Date,
) -> Scored {
  spec can_trust = ledger.lists_every_sender() and are_baselines(known, ledger, marks, drift, today)
  claim result.items.size == senders.size
  claim if can_trust {
    every i, sender in senders { result.items[i].is_right(ledger, marks, sender, today) }
  }

  claim if can_trust {
    are_baselines(result.new_baselines, ledger, marks, drift, today)
  }

  var recalled = Map<Text, PartlyRead>(), weighed = Map<Text, Family>()
  items = senders.map(sender => {
    invariant every name, family in recalled {
      if can_trust { family.is_right(ledger, marks, name, today) }
    }

    invariant every name, family in weighed {
      if can_trust { family.is_right(ledger, marks, name, today) }
    }

    (head, lineage) = (marks.head_of(sender), marks.lineage(sender))
    if known.get(head.name) is some(kept) {
      edit family = recalled.get_or_insert_by(head.name, () => {
        PartlyRead { pooled: kept.plus(drift.of(head.name, today)).as_record() }
      })

      records = family.read(ledger, lineage, today)
      proof if can_trust {
        standings.lineage_gives_risks(ledger, marks, lineage, records, [], today)
      }

      Summary.of(sender, records, family.pooled)
    } else {
      family = weighed.get_or_insert_by(head.name, () => {
        standings.weigh_family(ledger, marks, head, today)
      })

      proof if can_trust {
        standings.family_gives_risks(
          ledger,
          marks,
          family,
          lineage,
          family.records_of(lineage),
          today,
        )
      }

      family.summary(lineage)
    }
  })

  var new_baselines = Map<Text, Amounts>()
  for name, family in weighed {
    if family.size() <= 1 { continue }  // A lone sender is on no other page.
    new_baselines[name] = Amounts.of(family.pooled).without(drift.of(name, today))
  }

  Scored { items, new_baselines }
}

// A family whose pooled record came from its baseline. `records` has just those that this page has
// needed so far, by name.
data PartlyRead { pooled: Record, records: Map<Text, Record> = Map() }

// Returns each domain's record, and reads it from the ledger only the first time.
fn PartlyRead.read(edit self, ledger: Ledger, domains: [Domain], today: Date) -> List<Record> {
  claim @pooled == old @pooled and result.size == domains.size
  claim if (old self).has_true_records(ledger, today) {
    @has_true_records(ledger, today)
      and every i, it in domains { result[i] == record_of(ledger, it.name, today) }
  }

  domains.map(domain => {
    @records.get_or_insert_by(domain.name, () => standings.own_record(ledger, domain, today))
  })
}

// Keeps baselines from one page to the next, for all cores and analysts.
pub locked port Baselines = Recent { find, keep }

// A baseline that's dropped to stay within these is just worked out again.
const most_baselines = 100_000
const most_name_bytes = 4 << 20

// by era, the day that it was weighed for, and the family's name
pub type Recent { baselines: Lru<(Int, Date, Text), Amounts> }

pub fn Recent.new() -> Recent {
  Recent { baselines: Lru.new(most_baselines, most_name_bytes) }
}

pub fn Recent.find(edit self, era: Int, today: Date, families: [Text]) -> Map<Text, Amounts> {
  var found = Map<Text, Amounts>()
  for family in families {
    if @baselines.get((era, today, family)) is some(kept) { found[family] = kept }
  }

  found
}

pub fn Recent.keep(edit self, era: Int, today: Date, baselines: Map<Text, Amounts>) {
  for family, it in baselines { _ = @baselines.put((era, today, family), it, family.size) }
}

// The rest is for claims.

spec fn are_baselines(
  baselines: Map<Text, Amounts>,
  ledger: Ledger,
  marks: Marks,
  drift: Drift,
  today: Date,
) -> Bool {
  every family, it in baselines {
    it.volume == baseline(ledger, marks, drift, family, today, :volume)
      and it.harm == baseline(ledger, marks, drift, family, today, :harm)
  }
}

spec fn baseline(
  ledger: Ledger,
  marks: Marks,
  drift: Drift,
  family: Str,
  today: Date,
  measure: Measure,
) -> Int {
  pool(ledger, marks, family, [], today, measure) - drift.gained_under(family, today, measure, 280)
}

spec fn PartlyRead.has_true_records(self, ledger: Ledger, today: Date) -> Bool {
  every name, record in @records { record == record_of(ledger, name, today) }
}

spec fn PartlyRead.is_right(self, ledger: Ledger, marks: Marks, family: Str, today: Date) -> Bool {
  @has_true_records(ledger, today)
    and @pooled.volume == pool(ledger, marks, family, [], today, :volume)
    and @pooled.harm == pool(ledger, marks, family, [], today, :harm)
}
