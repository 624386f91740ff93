// Shares out one day's change in a score among its causes, for a history.
import ./scoring { Risk, Score, stranger_risk }
import ./weighing { Record }

// The points that each cause added to the score, taken in this order. They add up to the change.
// The first four are as if every relatives' risk were 0, and `relatives` is the rest.
pub data Causes { fading: Int, settling: Int, reports: Int, parent: Int, relatives: Int }

// One domain's own record as one day goes by: its evidence gets a day older, a day's mail settles,
// and reports come in.
pub data Stages { after_fading: Record, after_settling: Record, at_end: Record }

// `yesterday` and `today` are the sender's record, then its parent's and so on up, as each of those
// days ended. `own` are the stages between the sender's two.
pub fn of_change(change: Int, yesterday: [Record], own: Stages, today: [Record]) -> Causes {
  parents_yesterday = risk_without_relatives(yesterday[1..])
  start = score_of(yesterday[0], parents_yesterday)
  faded = score_of(own.after_fading, parents_yesterday)
  settled = score_of(own.after_settling, parents_yesterday)
  reported = score_of(own.at_end, parents_yesterday)
  inherited = score_of(own.at_end, risk_without_relatives(today[1..]))
  Causes {
    fading: faded - start,
    settling: settled - faded,
    reports: reported - settled,
    parent: inherited - reported,
    relatives: change - (inherited - start),
  }
}

fn score_of(own: Record, inherited: Risk) -> Score { scoring.score(scoring.risk(own, inherited)) }

// What a sender's risk would be if every relatives' risk were 0. Its real one is
// scoring.risk_in_family.
fn risk_without_relatives(lineage: [Record]) -> Risk {
  claim result == defined_risk(lineage)

  var so_far: Risk = stranger_risk
  for record in reverse lineage { so_far = scoring.risk(record, so_far) }

  so_far
}

spec fn defined_risk(lineage: [Record]) -> Risk {
  if lineage.size == 0 { return stranger_risk }
  scoring.risk(lineage[0], defined_risk(lineage[1..]))
}

// These are about the causes' risk alone. What's proved of a standing is in fairness.stet.

pub proof fn without_relatives_no_mail_means_the_parents_risk(lineage: [Record]) {
  require lineage.size > 0 and lineage[0] == weighing.weigh([])

  claim risk_without_relatives(lineage) == risk_without_relatives(lineage[1..])
}

// 1,000 deliveries, in millionths.
pub proof fn without_relatives_an_earned_record_ignores_its_parents(a: [Record], b: [Record]) {
  require a.size > 0 and b.size > 0 and a[0] == b[0] and a[0].volume >= 1_000_000_000

  claim risk_without_relatives(a) == risk_without_relatives(b)
}

pub proof fn without_relatives_more_harm_scores_no_higher(now: [Record], was: [Record]) {
  require now.size == was.size, every i in 0..now.size { is_no_better(now[i], was[i]) }

  claim scoring.score(risk_without_relatives(now)) <= scoring.score(risk_without_relatives(was))

  no_better_records_risk_no_less(now, was)
}

// `now` is no better a record than `was`, for the same settled deliveries.
spec fn is_no_better(now: Record, was: Record) -> Bool {
  now.volume == was.volume and now.harm >= was.harm
}

proof fn no_better_records_risk_no_less(now: [Record], was: [Record]) {
  require now.size == was.size, every i in 0..now.size { is_no_better(now[i], was[i]) }

  claim defined_risk(now) >= defined_risk(was)

  if now.size > 0 { no_better_records_risk_no_less(now[1..], was[1..]) }
}
