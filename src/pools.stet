// Sums of a whole family's mail, and changes to them, for the list of senders and for histories.
import ./tallies { Harms, Tally }
import ./weighing { Evidence, Measure, Record }

// Like a Record, but either part may be negative, as in the difference between two.
pub data Amounts { volume: i128 = 0, harm: i128 = 0 }

pub fn Amounts.of(record: Record) -> Amounts {
  Amounts { volume: record.volume, harm: record.harm }
}

pub fn Amounts.plus(self, other: Amounts) -> Amounts {
  Amounts { volume: @volume + other.volume, harm: @harm + other.harm }
}

pub fn Amounts.without(self, part: Amounts) -> Amounts {
  Amounts { volume: @volume - part.volume, harm: @harm - part.harm }
}

pub fn Amounts.as_record(self) -> Record { Record { volume: @volume, harm: @harm } }

// Several senders' mail of one day, which may be too much for a Tally, or a change to that.
// `waiting` adds up what each one's own allowance covers.
pub data Pooled { delivered: Int = 0, harms: Harms = Harms {}, waiting: Harms = Harms {} }

pub fn Pooled.of(tally: Tally) -> Pooled {
  Pooled { delivered: tally.delivered, harms: tally.harms(), waiting: tally.waiting() }
}

pub fn Pooled.add(edit self, other: Pooled) {
  @delivered += other.delivered
  @harms = @harms.plus(other.harms)
  @waiting = @waiting.plus(other.waiting)
}

pub fn Pooled.take_back(edit self, other: Pooled) {
  @delivered -= other.delivered
  @harms = @harms.without(other.harms)
  @waiting = @waiting.without(other.waiting)
}

pub fn Pooled.weighed(self, age: Int) -> Amounts {
  claim result.volume == @amount(age, :volume) and result.harm == @amount(age, :harm)

  faded = i128(weighing.weight(age))
  if age < weighing.settled_age {
    return Amounts { harm: faded * @harms.without(@waiting).as_bad_addresses() }
  }

  Amounts { volume: faded * @delivered, harm: faded * @harms.as_bad_addresses() }
}

// The rest is for claims, and its numbers are written out.

pub spec fn Pooled.amount(self, age: Int, measure: Measure) -> Int {
  if measure is :volume {
    return if age < 4 { 0 } else { weighing.weight(age) * @delivered }
  }

  waiting = if age < 4 { 20 * @waiting.complaints + @waiting.bad_addresses } else { 0 }
  weighing.weight(age) * (20 * @harms.complaints + @harms.bad_addresses - waiting)
}

// Whether this is `had`, after one of its days has gone from `was` to `now`.
pub spec fn Pooled.has_moved(self, had: Pooled, was: Tally, now: Tally) -> Bool {
  @delivered - had.delivered == now.delivered - was.delivered
    and @harms.complaints - had.harms.complaints == now.complaints - was.complaints
    and @harms.bad_addresses - had.harms.bad_addresses == now.bad_addresses - was.bad_addresses
    and @waiting.complaints - had.waiting.complaints
      == now.waiting().complaints - was.waiting().complaints
    and @waiting.bad_addresses - had.waiting.bad_addresses
      == now.waiting().bad_addresses - was.waiting().bad_addresses
}

pub proof fn a_pool_moves_with_its_day(had: Pooled, has: Pooled, was: Tally, now: Tally, age: Int) {
  require has.has_moved(had, was, now)

  spec before = Evidence { age, tally: was }
  spec after = Evidence { age, tally: now }
  claim has.amount(age, :volume) - had.amount(age, :volume)
    == weighing.defined_volume(after) - weighing.defined_volume(before)
  claim has.amount(age, :harm) - had.amount(age, :harm)
    == weighing.defined_harm(after) - weighing.defined_harm(before)
}
