// Keeps families' baselines from one page of the list to the next, for all cores and analysts.
// drift.stet says why one stays right for the whole of its era.
import lru { Lru }
import time { Date }
import ./pools { Amounts }

// One that's dropped to stay within these is just worked out again.
const most_baselines = 100_000
const most_name_bytes = 4 << 20

pub locked port Baselines = Recent { find, keep }

// by era, the day that it was weighed for, and the family's name
pub type Recent { baselines: Lru<(Int, Date, Text), Amounts> }

pub fn Recent.new() -> Recent {
  Recent { baselines: Lru.new(most_baselines, most_name_bytes) }
}

pub fn Recent.find(edit self, era: Int, today: Date, families: [Text]) -> Map<Text, Amounts> {
  var found = Map<Text, Amounts>()
  for family in families {
    if @baselines.get((era, today, family)) is some(baseline) { found[family] = baseline }
  }

  found
}

pub fn Recent.keep(edit self, era: Int, today: Date, baselines: Map<Text, Amounts>) {
  for family, baseline in baselines {
    _ = @baselines.put((era, today, family), baseline, family.size)
  }
}
