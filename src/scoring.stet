// How evidence becomes a score. All of it is exact arithmetic on whole numbers.
//
// A sender's risk is its complaints for each million messages delivered, with each day's mail
// weighted by its age.
import bytes { Bytes }
import json { Json }

// Evidence loses half of its weight in this many days.
const half_life = 14

// Mail has had time to draw complaints at this age, which is three whole days after the day that it
// was sent. Its deliveries count only from then on.
pub const settled_age = 4

// A day's allowance is one complaint, and one bad address, for each of these that it delivered.
// That many wait with the deliveries.
const deliveries_to_allow_a_complaint = 1_000
const deliveries_to_allow_a_bad_address = 50

const bad_addresses_per_complaint = 20

// A sender with this many settled deliveries, after fading, has earned a record of its own.
const deliveries_to_earn = 1_000

// The risk of a sender that nothing is known about, and the risk that scores 50.
pub const stranger_risk = 2_000
const middle_risk = 3_000

pub type Grade = good | fair | poor
pub Grade is Json

pub table grade(points: Score) -> Grade {
  75..=100 => :good
  50..=74  => :fair
  0..=49   => :poor
}

const million = 1_000_000

pub type Score = Int where 0 <= it <= 100
pub type Risk = Int where 0 <= it <= million
pub type Weight = Int where 0 <= it <= million  // in millionths

// Ten billion a day from one sender is more than any provider receives.
pub type Count = Int where 0 <= it <= 10_000_000_000

// Some of a day's complaints and bad addresses, or a change in how many those are.
pub data Harms { complaints: Int = 0, bad_addresses: Int = 0 }

fn Harms.as_bad_addresses(self) -> Int {
  @complaints * bad_addresses_per_complaint + @bad_addresses
}

pub fn Harms.plus(self, other: Harms) -> Harms {
  Harms {
    complaints: @complaints + other.complaints,
    bad_addresses: @bad_addresses + other.bad_addresses,
  }
}

pub fn Harms.without(self, part: Harms) -> Harms {
  Harms {
    complaints: @complaints - part.complaints,
    bad_addresses: @bad_addresses - part.bad_addresses,
  }
}

// What's known of the mail that one sender sent on one day. `held` are those that already counted
// when its latest batch was reported. They can't wait, or recent mail would improve a standing.
pub data Tally {
  delivered: Count = 0,
  bad_addresses: Count = 0,
  complaints: Count = 0,
  held: Harms = Harms {},
}

pub Tally is Bytes
pub Tally is Json { skip held }

// Those that don't count until the day settles.
pub fn Tally.waiting(self) -> Harms {
  Harms {
    complaints: allowed(
      @complaints,
      @held.complaints,
      @delivered / deliveries_to_allow_a_complaint,
    ),
    bad_addresses: allowed(
      @bad_addresses,
      @held.bad_addresses,
      @delivered / deliveries_to_allow_a_bad_address,
    ),
  }
}

// If the clock was set back, a history can meet a hold before its complaints, or a retraction
// before the hold that it lowers. So `held` may be over `count`, or under 0.
fn allowed(count: Count, held: Int, allowance: Count) -> Count {
  min(count - held.clamp(0, count), allowance)
}

fn Tally.harms(self) -> Harms {
  Harms { complaints: @complaints, bad_addresses: @bad_addresses }
}

// Those that count at once, which include the `held`.
pub fn Tally.beyond_allowance(self) -> Harms {
  spec recent = Evidence { age: 0, tally: self }
  claim result.complaints == counted_complaints(recent)
  claim result.bad_addresses == counted_bad_addresses(recent)

  @harms().without(@waiting())
}

// The part of a day that counts before it settles.
pub fn Tally.unsettled(self) -> Tally {
  Harms { complaints, bad_addresses } = @beyond_allowance()
  Tally { complaints, bad_addresses }
}

// `age` is in days. It's negative for mail from a clock that's ahead of ours.
pub data Evidence { age: Int, tally: Tally }

// The weight on each day of the first half-life, which is 2^(-age / 14).
const first_weights: [Weight; half_life] = [
  1_000_000, 951_695, 905_724, 861_973, 820_335, 780_709, 742_997,
  707_107, 672_950, 640_443, 609_507, 580_065, 552_045, 525_378,
]

// From this age on, evidence weighs less than a millionth, and so nothing.
pub const forgotten_age = 20 * half_life

pub fn weight(age: Int) -> Weight {
  if age < 0 { return million }
  if age >= forgotten_age { return 0 }
  first_weights[age % half_life] >> (age / half_life)
}

// The evidence of one sender or several, faded and added up. `volume` is in millionths of a
// delivery, and `harm` in millionths of a bad address.
pub data Record { volume: Total = 0, harm: Total = 0 }

pub fn Record.plus(self, other: Record) -> Record {
  Record { volume: @volume + other.volume, harm: @harm + other.harm }
}

pub fn Record.without(self, part: Record) -> Record {
  Record { volume: @volume - part.volume, harm: @harm - part.harm }
}

// The difference between two records, so either part may be negative.
pub data Amounts { volume: i128 = 0, harm: i128 = 0 }

pub fn Amounts.plus(self, other: Amounts) -> Amounts {
  Amounts { volume: @volume + other.volume, harm: @harm + other.harm }
}

pub fn Amounts.as_record(self) -> Record { Record { volume: @volume, harm: @harm } }

pub fn Record.less(self, other: Amounts) -> Amounts {
  Amounts { volume: @volume - other.volume, harm: @harm - other.harm }
}

// For claims that say the same of both.
pub type Measure = volume | harm

pub spec fn Record.amount(self, measure: Measure) -> Int {
  if measure is :volume { @volume } else { @harm }
}

// This holds the sum of any list of days.
pub type Total = i128 where 0 <= it <= 1 << 110

pub fn Evidence.is_settled(self) -> Bool { @age >= settled_age }

pub fn Evidence.waiting(self) -> Harms {
  claim result.complaints == @tally.complaints - counted_complaints(self)
  claim result.bad_addresses == @tally.bad_addresses - counted_bad_addresses(self)

  if @is_settled() { Harms {} } else { @tally.waiting() }
}

fn Evidence.volume(self) -> Size {
  if @is_settled() { weight(@age) * @tally.delivered } else { 0 }
}

fn Evidence.harm(self) -> Int {
  weight(@age) * @tally.harms().without(@waiting()).as_bad_addresses()
}

pub fn weigh(days: [Evidence]) -> Record {
  claim result.volume == days.sum(defined_volume) and result.harm == days.sum(defined_harm)

  var volume: i128 = 0, harm: i128 = 0
  for day in days {
    volume += day.volume()
    harm += day.harm()
  }

  Record { volume, harm }
}

pub spec fn defined_volume(day: Evidence) -> Int {
  if day.age < 4 { 0 } else { weight(day.age) * day.tally.delivered }
}

pub spec fn defined_harm(day: Evidence) -> Int {
  weight(day.age) * (20 * counted_complaints(day) + counted_bad_addresses(day))
}

pub spec fn counted_complaints(day: Evidence) -> Int {
  counted(day.age, day.tally.complaints, day.tally.delivered / 1000, day.tally.held.complaints)
}

pub spec fn counted_bad_addresses(day: Evidence) -> Int {
  counted(day.age, day.tally.bad_addresses, day.tally.delivered / 50, day.tally.held.bad_addresses)
}

// Until a day settles, only those beyond its allowance count, or those that it holds if that's
// more.
spec fn counted(age: Int, all: Int, allowance: Int, held: Int) -> Int {
  if age < 4 { max(max(all - allowance, 0), min(held, all)) } else { all }
}

// Several senders' mail of one day, which may be too much for a Tally, or a change to that.
// `waiting` adds up what each one's own allowance covers.
pub data Pooled { delivered: Int = 0, harms: Harms = Harms {}, waiting: Harms = Harms {} }

pub fn Tally.pooled(self) -> Pooled {
  Pooled { delivered: @delivered, harms: @harms(), waiting: @waiting() }
}

pub fn Pooled.add(edit self, other: Pooled) {
  @delivered += other.delivered
  @harms = @harms.plus(other.harms)
  @waiting = @waiting.plus(other.waiting)
}

pub fn Pooled.take_back(edit self, other: Pooled) {
  @delivered -= other.delivered
  @harms = @harms.without(other.harms)
  @waiting = @waiting.without(other.waiting)
}

pub fn Pooled.weighed(self, age: Int) -> Amounts {
  claim result.volume == @amount(age, :volume) and result.harm == @amount(age, :harm)

  faded = i128(weight(age))
  if age < settled_age {
    return Amounts { harm: faded * @harms.without(@waiting).as_bad_addresses() }
  }

  Amounts { volume: faded * @delivered, harm: faded * @harms.as_bad_addresses() }
}

pub spec fn Pooled.amount(self, age: Int, measure: Measure) -> Int {
  if measure is :volume {
    return if age < 4 { 0 } else { weight(age) * @delivered }
  }

  waiting = if age < 4 { 20 * @waiting.complaints + @waiting.bad_addresses } else { 0 }
  weight(age) * (20 * @harms.complaints + @harms.bad_addresses - waiting)
}

// Whether this is `had`, after one of its days has gone from `was` to `now`.
pub spec fn Pooled.has_moved(self, had: Pooled, was: Tally, now: Tally) -> Bool {
  @delivered - had.delivered == now.delivered - was.delivered
    and @harms.complaints - had.harms.complaints == now.complaints - was.complaints
    and @harms.bad_addresses - had.harms.bad_addresses == now.bad_addresses - was.bad_addresses
    and @waiting.complaints - had.waiting.complaints
      == now.waiting().complaints - was.waiting().complaints
    and @waiting.bad_addresses - had.waiting.bad_addresses
      == now.waiting().bad_addresses - was.waiting().bad_addresses
}

pub proof fn a_pool_moves_with_its_day(had: Pooled, has: Pooled, was: Tally, now: Tally, age: Int) {
  require has.has_moved(had, was, now)

  spec before = Evidence { age, tally: was }
  spec after = Evidence { age, tally: now }
  claim has.amount(age, :volume) - had.amount(age, :volume)
    == defined_volume(after) - defined_volume(before)
  claim has.amount(age, :harm) - had.amount(age, :harm)
    == defined_harm(after) - defined_harm(before)
}

const volume_to_earn = deliveries_to_earn * million

// How much of its standing a sender still borrows, as a volume.
fn Record.borrowed(self) -> i128 { max(volume_to_earn - @volume, 0) }

// Until a sender has earned its own record, the deliveries that it lacks are made up with ones
// that have the `inherited` risk. A risk stops at a complaint for every message.
pub fn risk(record: Record, inherited: Risk) -> Risk {
  claim result == defined_blend(record.volume, record.harm, inherited)

  own = record.harm * (million / bad_addresses_per_complaint)
  blended = (own + record.borrowed() * inherited) / (record.volume + record.borrowed())
  Int(min(blended, million))
}

pub spec fn defined_blend(volume: Int, harm: Int, inherited: Int) -> Int {
  lacking = max(1_000_000_000 - volume, 0)
  min((harm * 50_000 + lacking * inherited) / (volume + lacking), 1_000_000)
}

// Relatives borrow nothing. Their harm is just divided by at least 1,000 deliveries.
pub fn relatives_risk(relatives: Record) -> Risk {
  claim result == defined_pooled(relatives.volume, relatives.harm)

  risk(relatives, 0)
}

pub spec fn defined_pooled(volume: Int, harm: Int) -> Int {
  min(harm * 50_000 / max(volume, 1_000_000_000), 1_000_000)
}

pub fn Record.borrowed_percent(self) -> Int { Int(@borrowed() * 100).ceil_div(volume_to_earn) }

// A sender's risk. `lineage` is its record, then its parent's, and so on up. `family` pools those
// with all the rest of its family's. The parent's is worked out without the sender's own mail.
pub fn risk_in_family(lineage: [Record], family: Record) -> Risk {
  claim result == defined_in_family(lineage, family.volume, family.harm)
  claim terminates

  own = lineage.first() else return stranger_risk
  relatives = family.without(own)

  // allow(deep-input): a domain has at most 127 labels.
  risk(own, max(relatives_risk(relatives), risk_in_family(lineage[1..], relatives)))
}

pub spec fn defined_in_family(lineage: [Record], volume: Int, harm: Int) -> Int {
  own = lineage.first() else return 2000
  pooled = defined_pooled(volume - own.volume, harm - own.harm)
  inherited = defined_in_family(lineage[1..], volume - own.volume, harm - own.harm)
  defined_blend(own.volume, own.harm, max(pooled, inherited))
}

pub fn score(of_risk: Risk) -> Score { 100 * middle_risk / (middle_risk + of_risk) }

// What's proved of all this. The numbers are written out, so that a slip in a constant above
// doesn't change the claims too.

pub proof fn older_never_weighs_more(age: Int, older: Int) {
  require age <= older

  claim weight(older) <= weight(age)
  claim if 0 <= age and older == age + 14 { weight(older) == weight(age) / 2 }
}

pub proof fn all_of_a_settled_day_counts(day: Evidence) {
  require day.age >= 4

  claim weigh([day]).harm == weight(day.age) * (20 * day.tally.complaints + day.tally.bad_addresses)
  claim day.waiting() == Harms {}
}

// A day holds nothing unless a batch was reported after something counted.
pub proof fn a_recent_day_gets_just_its_allowance(day: Evidence) {
  require day.age < 4 and day.tally.held == Harms {}

  claim day.waiting().complaints == min(day.tally.complaints, day.tally.delivered / 1000)
  claim day.waiting().bad_addresses == min(day.tally.bad_addresses, day.tally.delivered / 50)
}

// Nobody is punished for mail that people wanted.
pub proof fn clean_mail_never_hurts(now: Record, was: Record, inherited: Risk) {
  require now.volume >= was.volume and now.harm == was.harm

  claim score(risk(now, inherited)) >= score(risk(was, inherited))
}
