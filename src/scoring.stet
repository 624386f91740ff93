// How evidence becomes a score. All of it is exact arithmetic on whole numbers.
//
// A sender's risk is its complaints for each million messages delivered, with each day's mail
// weighted by its age.
import json { Json }

// Evidence loses half of its weight in this many days.
const half_life = 14

// Mail has had time to draw complaints at this age, which is three whole days after the day that it
// was sent. Its deliveries count only from then on.
pub const settled_age = 4

const bad_addresses_per_complaint = 20

// A sender with this many settled deliveries, after fading, has earned a record of its own.
const deliveries_to_earn = 1_000

// The risk of a sender that nothing is known about, and the risk that scores 50.
pub const stranger_risk = 2_000
const middle_risk = 3_000

pub type Grade = good | fair | poor
pub Grade is Json

pub table grade(points: Score) -> Grade {
  75..=100 => :good
  50..=74  => :fair
  0..=49   => :poor
}

const million = 1_000_000

pub type Score = Int where 0 <= it <= 100
pub type Risk = Int where 0 <= it <= million
pub type Weight = Int where 0 <= it <= million  // in millionths

// Ten billion a day from one sender is more than any provider receives.
pub type Count = Int where 0 <= it <= 10_000_000_000

// What's known of the mail that one sender sent on one day.
pub data Tally { delivered: Count = 0, bad_addresses: Count = 0, complaints: Count = 0 }

// `age` is in days. It's negative for mail from a clock that's ahead of ours.
pub data Evidence { age: Int, tally: Tally }

// The weight on each day of the first half-life, which is 2^(-age / 14).
const first_weights: [Weight; half_life] = [
  1_000_000, 951_695, 905_724, 861_973, 820_335, 780_709, 742_997,
  707_107, 672_950, 640_443, 609_507, 580_065, 552_045, 525_378,
]

// From this age on, evidence weighs less than a millionth, and so nothing.
pub const forgotten_age = 20 * half_life

pub fn weight(age: Int) -> Weight {
  if age < 0 { return million }
  if age >= forgotten_age { return 0 }
  first_weights[age % half_life] >> (age / half_life)
}

// A sender's own evidence, faded and added up. `volume` is in millionths of a delivery, and `harm`
// in millionths of a bad address.
pub data Record { volume: i128, harm: i128 } where volume >= 0 and harm >= 0

fn Evidence.volume(self) -> Size {
  if @age >= settled_age { weight(@age) * @tally.delivered } else { 0 }
}

fn Evidence.harm(self) -> Int {
  weight(@age) * (@tally.complaints * bad_addresses_per_complaint + @tally.bad_addresses)
}

pub fn weigh(days: [Evidence]) -> Record {
  Record { volume: days.sum(day => i128(day.volume())), harm: days.sum(day => i128(day.harm())) }
}

const volume_to_earn = deliveries_to_earn * million

// How much of its standing a sender still borrows, as a volume.
fn Record.borrowed(self) -> i128 { max(volume_to_earn - @volume, 0) }

// Until a sender has earned its own record, the deliveries that it lacks are made up with ones
// that have the `inherited` risk. A risk stops at a complaint for every message.
pub fn risk(record: Record, inherited: Risk) -> Risk {
  own = record.harm * (million / bad_addresses_per_complaint)
  blended = (own + record.borrowed() * inherited) / (record.volume + record.borrowed())
  Int(min(blended, million))
}

pub fn score(of_risk: Risk) -> Score { 100 * middle_risk / (middle_risk + of_risk) }
