// What a sender may know of its own mail from one week.
//
// An exact count of complaints would name a recipient, to a sender that mails one person, or one
// person and its own test accounts. So would a count that moves as complaints come in. The count
// therefore stays in this module, and what comes out is a blurred figure that's fixed before it's
// first shown. Asking again gives the same figure, so the blur can't be averaged away.
import time { Date }
import server/store
import ./dates { shifted }
import ./events { Event }

pub type Week {
  pub readonly delivered: Size = 0,
  pub readonly bad_addresses: Size = 0,
  complaints: Size = 0,  // as they stood when the week closed
  blur: Int,
  closes_on: Date,
}

pub Week is store.Row
pub Week is Equal

// Complaints have this many days to come in, after the week's last day or its first report.
const days_open = 7

// The week that starts on `monday`, when its first batch is reported.
pub fn Week.open(monday: Date, today: Date) -> Week {
  claim run_length.calls.size == 2
    and run_length.calls[0].result is some(up)
    and run_length.calls[1].result is some(down)
    and result.blur == up - down

  last_day = max(shifted(monday, 6), today)
  Week { blur: run_length() - run_length(), closes_on: shifted(last_day, days_open + 1) }
}

// The difference of two of these can be any whole number, and is 3/4 as likely with each step away
// from 0. So one complaint changes the odds of any figure by a third at most. But a mailbox can add
// one for each day of the week, which changes them by up to (4/3)^7, or 7.5 times.
fn run_length() -> Int {
  // It counts the rolls of a four-sided die, up to the first 0.
  claim before Random.below(sides) { sides == 4 }
  claim result == Random.below.calls.size - 1
  claim every i, roll in Random.below.calls { (roll.result == 0) == (i == result) }

  var length = 0
  while Random.below(4) != 0 { length += 1 }
  length
}

pub fn Week.add(edit self, event: Event, heard_on: Date) {
  is_open = heard_on < @closes_on
  match event.kind {
    :deliveries => @delivered += event.count
    :bad_address => @bad_addresses += event.count
    :complaint => if is_open { @complaints += event.count }
    :retraction => if is_open { @complaints -= event.count }
  }
}

// Whether this is the week that `event` should leave, for the ledger's rules. It doesn't call
// `add`, since that's what it checks. A week is never blurred afresh, or kept open for longer.
pub fn Week.follows(self, before: Week?, event: Event, heard_on: Date) -> Bool {
  was = before else Week { blur: @blur, closes_on: @closes_on }
  complaints = event.count_of(:complaint) - event.count_of(:retraction)
  @blur == was.blur
    and @closes_on == was.closes_on
    and @delivered - was.delivered == event.count_of(:deliveries)
    and @bad_addresses - was.bad_addresses == event.count_of(:bad_address)
    and @complaints - was.complaints == if heard_on < @closes_on { complaints } else { 0 }
}

// Whether this is `was`, once the counts of one of its days have moved by this much.
pub spec fn Week.is_moved_from(
  self,
  was: Week,
  complaints: Int,
  bad_addresses: Int,
  heard_on: Date,
) -> Bool {
  @blur == was.blur
    and @closes_on == was.closes_on
    and @delivered == was.delivered
    and @bad_addresses == was.bad_addresses + bad_addresses
    and @complaints == was.complaints + if heard_on < @closes_on { complaints } else { 0 }
}

// Rounded down to a ten, with anything under 20 as 0, so that the blur alone seldom accuses a clean
// sender. It's none until the day after the week closes, by when no report is still being saved.
pub fn Week.approximate_complaints(self, today: Date) -> Int? {
  claim (result is none) == (today <= @closes_on)
  claim result == @figure(today)

  if today <= @closes_on { return none }
  blurred = @complaints + @blur
  if blurred < 20 { 0 } else { blurred / 10 * 10 }
}

pub spec fn Week.figure(self, today: Date) -> Int? {
  if today <= @closes_on { return none }
  blurred = @complaints + @blur
  if blurred < 20 { 0 } else { blurred - blurred % 10 }
}

pub spec fn Week.count(self) -> Int { @complaints }

pub spec fn Week.is_open(self, day: Date) -> Bool { day < @closes_on }

// Whatever figure a sender sees, it could have seen the same with any other number of complaints,
// by a blur that's at most a step further from 0 for each one of difference. So with or without the
// seven that one mailbox can add, neither blur is over 7.5 times as likely as the other.
pub proof fn every_figure_is_deniable(week: Week, other: Week, today: Date) {
  require other.closes_on == week.closes_on
  require other.blur == week.blur + week.complaints - other.complaints

  spec difference = (week.complaints - other.complaints).abs()
  spec steps = (other.blur.abs() - week.blur.abs()).abs()
  claim other.figure(today) == week.figure(today)
  claim steps <= difference
  claim if difference <= 7 { 10 * 4.power(steps) <= 75 * 3.power(steps) }
}
