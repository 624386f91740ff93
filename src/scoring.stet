// How records become a risk, a score and a grade. All of it is exact arithmetic on whole numbers.
//
// A sender's risk is its complaints for each million messages delivered, with each day's mail
// weighted by its age.
import json { Json }
import ./tallies
import ./weighing { Record }

// A sender with this many settled deliveries, after fading, has earned a record of its own.
const deliveries_to_earn = 1_000

// The risk of a sender that nothing is known about, and the risk that scores 50.
pub const stranger_risk = 2_000
const middle_risk = 3_000

pub type Grade = good | fair | poor
pub Grade is Json

pub table grade(points: Score) -> Grade {
  75..=100 => :good
  50..=74  => :fair
  0..=49   => :poor
}

const million = 1_000_000

pub type Score = Int where 0 <= it <= 100
pub type Risk = Int where 0 <= it <= million

const volume_to_earn = deliveries_to_earn * weighing.full_weight

// How much of its standing a sender still borrows, as a volume.
fn borrowed(record: Record) -> i128 { max(volume_to_earn - record.volume, 0) }

pub fn borrowed_percent(record: Record) -> Int {
  Int(borrowed(record) * 100).ceil_div(volume_to_earn)
}

// Until a sender has earned its own record, the deliveries that it lacks are made up with ones
// that have the `inherited` risk. A risk stops at a complaint for every message.
pub fn risk(record: Record, inherited: Risk) -> Risk {
  claim result == defined_blend(record.volume, record.harm, inherited)

  own = record.harm * (million / tallies.bad_addresses_per_complaint)
  blended = (own + borrowed(record) * inherited) / (record.volume + borrowed(record))
  Int(min(blended, million))
}

// Relatives borrow nothing. Their harm is just divided by at least 1,000 deliveries.
pub fn relatives_risk(relatives: Record) -> Risk {
  claim result == defined_pooled(relatives.volume, relatives.harm)

  risk(relatives, 0)
}

// A sender's risk. `lineage` is its record, then its parent's, and so on up. `family` pools those
// with all the rest of its family's. The parent's is worked out without the sender's own mail.
pub fn risk_in_family(lineage: [Record], family: Record) -> Risk {
  claim result == defined_in_family(lineage, family.volume, family.harm)
  claim terminates

  own = lineage.first() else return stranger_risk
  relatives = family.without(own)

  // allow(deep-input): a domain has at most 127 labels.
  risk(own, max(relatives_risk(relatives), risk_in_family(lineage[1..], relatives)))
}

pub fn score(of_risk: Risk) -> Score { 100 * middle_risk / (middle_risk + of_risk) }

// The rest is for claims. Its numbers are written out, so that a slip in a constant above doesn't
// change the claims too.

pub spec fn defined_blend(volume: Int, harm: Int, inherited: Int) -> Int {
  lacking = max(1_000_000_000 - volume, 0)
  min((harm * 50_000 + lacking * inherited) / (volume + lacking), 1_000_000)
}

pub spec fn defined_pooled(volume: Int, harm: Int) -> Int {
  min(harm * 50_000 / max(volume, 1_000_000_000), 1_000_000)
}

pub spec fn defined_in_family(lineage: [Record], volume: Int, harm: Int) -> Int {
  own = lineage.first() else return 2000
  pooled = defined_pooled(volume - own.volume, harm - own.harm)
  inherited = defined_in_family(lineage[1..], volume - own.volume, harm - own.harm)
  defined_blend(own.volume, own.harm, max(pooled, inherited))
}

// Nobody is punished for mail that people wanted.
pub proof fn clean_mail_never_hurts(now: Record, was: Record, inherited: Risk) {
  require now.volume >= was.volume and now.harm == was.harm

  claim score(risk(now, inherited)) >= score(risk(was, inherited))
}
