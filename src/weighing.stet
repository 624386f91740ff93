// How days of mail fade with age, and add up to a record.
import time { Date }
import ./dates
import ./tallies { Harms, Tally }

// Evidence loses half of its weight in this many days.
const half_life = 14

// Mail has had time to draw complaints at this age, which is three whole days after the day that it
// was sent. Its deliveries count only from then on.
pub const settled_age = 4

pub const full_weight = 1_000_000

pub type Weight = Int where 0 <= it <= full_weight  // in millionths

// The weight on each day of the first half-life, which is 2^(-age / 14).
const first_weights: [Weight; half_life] = [
  1_000_000, 951_695, 905_724, 861_973, 820_335, 780_709, 742_997,
  707_107, 672_950, 640_443, 609_507, 580_065, 552_045, 525_378,
]

// From this age on, evidence weighs less than a millionth, and so nothing.
pub const forgotten_age = 20 * half_life

pub fn oldest_with_weight(today: Date) -> Date { dates.shifted(today, 1 - forgotten_age) }

pub fn weight(age: Int) -> Weight {
  if age < 0 { return full_weight }
  if age >= forgotten_age { return 0 }
  first_weights[age % half_life] >> (age / half_life)
}

// This holds the sum of any list of days.
pub type Total = i128 where 0 <= it <= 1 << 110

// The evidence of one sender or several, faded and added up. `volume` is in millionths of a
// delivery, and `harm` in millionths of a bad address.
pub data Record { volume: Total = 0, harm: Total = 0 }

pub fn Record.plus(self, other: Record) -> Record {
  Record { volume: @volume + other.volume, harm: @harm + other.harm }
}

pub fn Record.without(self, part: Record) -> Record {
  Record { volume: @volume - part.volume, harm: @harm - part.harm }
}

// `age` is in days. It's negative for mail from a clock that's ahead of ours.
pub data Evidence { age: Int, tally: Tally }

pub fn Evidence.is_settled(self) -> Bool { @age >= settled_age }

pub fn Evidence.waiting(self) -> Harms {
  claim result.complaints == @tally.complaints - counted_complaints(self)
  claim result.bad_addresses == @tally.bad_addresses - counted_bad_addresses(self)

  if @is_settled() { Harms {} } else { @tally.waiting() }
}

// While a day is recent, its deliveries don't count, and nor does what waits with them.

fn Evidence.volume(self, is_settled: Bool) -> Size {
  if is_settled { weight(@age) * @tally.delivered } else { 0 }
}

fn Evidence.harm(self, is_settled: Bool) -> Int {
  counting = if is_settled { @tally.harms() } else { @tally.beyond_allowance() }
  weight(@age) * counting.as_bad_addresses()
}

pub fn weigh(days: [Evidence]) -> Record {
  claim result.volume == days.sum(defined_volume) and result.harm == days.sum(defined_harm)

  weigh_settling_at(days, settled_age)
}

// The same, but the mail that settles today is still taken as recent. That's how a history tells
// what fading did from what settling did.
pub fn weigh_before_settling(days: [Evidence]) -> Record {
  weigh_settling_at(days, settled_age + 1)
}

fn weigh_settling_at(days: [Evidence], age: Int) -> Record {
  var volume: i128 = 0, harm: i128 = 0
  for day in days {
    volume += day.volume(is_settled: day.age >= age)
    harm += day.harm(is_settled: day.age >= age)
  }

  Record { volume, harm }
}

// The rest is for claims. Its numbers are written out, so that a slip in a constant above doesn't
// change the claims too.

// For claims that say the same of both.
pub type Measure = volume | harm

pub spec fn Record.amount(self, measure: Measure) -> Int {
  if measure is :volume { @volume } else { @harm }
}

pub spec fn defined_volume(day: Evidence) -> Int {
  if day.age < 4 { 0 } else { weight(day.age) * day.tally.delivered }
}

pub spec fn defined_harm(day: Evidence) -> Int {
  weight(day.age) * (20 * counted_complaints(day) + counted_bad_addresses(day))
}

pub spec fn counted_complaints(day: Evidence) -> Int {
  if day.age < 4 { day.tally.complaints_counted_at_once() } else { day.tally.complaints }
}

pub spec fn counted_bad_addresses(day: Evidence) -> Int {
  if day.age < 4 { day.tally.bad_addresses_counted_at_once() } else { day.tally.bad_addresses }
}

pub proof fn older_never_weighs_more(age: Int, older: Int) {
  require age <= older

  claim weight(older) <= weight(age)
  claim if 0 <= age and older == age + 14 { weight(older) == weight(age) / 2 }
}

pub proof fn all_of_a_settled_day_counts(day: Evidence) {
  require day.age >= 4

  claim weigh([day]).harm == weight(day.age) * (20 * day.tally.complaints + day.tally.bad_addresses)
  claim day.waiting() == Harms {}
}

// A day holds nothing unless a batch was reported after something counted.
pub proof fn a_recent_day_gets_just_its_allowance(day: Evidence) {
  require day.age < 4 and day.tally.held == Harms {}

  claim day.waiting().complaints == min(day.tally.complaints, day.tally.delivered / 1000)
  claim day.waiting().bad_addresses == min(day.tally.bad_addresses, day.tally.delivered / 50)
}

pub proof fn more_that_counts_harms_no_less(ours: Evidence, theirs: Evidence) {
  require ours.age == theirs.age
  require counted_complaints(ours) >= counted_complaints(theirs)
  require counted_bad_addresses(ours) >= counted_bad_addresses(theirs)

  claim defined_harm(ours) >= defined_harm(theirs)
}
