// A family's *drift* is how far its mail has moved since the current *era* began. sender_list.stet
// uses it to bring a sum that it kept up to date. A change to a mark begins a new era, since it
// moves senders between families. None of this is saved.
import time { Date }
import server/store { Table, Unsaved }
import ./dates { least_age }
import ./domains { Domain }
import ./ledger { Ledger, SendingDay }
import ./marks { Marks }
import ./pools { Amounts, Pooled }
import ./tallies { Tally }
import ./weighing { Measure }

// To bound its memory, an era also ends when it has this many rows.
const most_rows = 50_000

pub type Drift {
  // This has one row at most. A plain field would be saved.
  era: Table<Int, Int, Unsaved> = Table(),

  // by the family's name, and the day of sending
  days: Table<(Text, Date), Pooled, Unsaved> = Table(),
}

pub Drift is store.Tables

pub fn Drift.new() -> Drift { Drift {} }

pub fn Drift.current_era(self) -> Int { @era.get(0) else 0 }

// What a family's pooled record for `today` has gained in this era, which may be less than nothing.
pub fn Drift.of(self, family: Str, today: Date) -> Amounts {
  claim result.volume == @gained_under(family, today, :volume, 280)
  claim result.harm == @gained_under(family, today, :harm, 280)

  var sum = Amounts {}
  spec var next_age: Int = least_age
  for row in @days.all().under(family).reversed() {
    invariant least_age <= next_age <= 280
    invariant sum.volume == @gained_under(family, today, :volume, next_age)
    invariant sum.harm == @gained_under(family, today, :harm, next_age)
    invariant every sent_on: Date {
      _rest.rows_left().has((family, sent_on))
        == (@days.row((family, sent_on)) is not none
          and time.days_between(sent_on, today) >= next_age)
    }

    sent_on = row.key().1
    age = time.days_between(sent_on, today)
    if age >= weighing.forgotten_age { break }
    proof @quiet_days_gain_nothing(family, today, next_age, age)
    proof time.epoch_day_round_trip(sent_on)
    prove row.key().0 == family
    prove @days.row((family, sent_on)) == row.value()
    prove @moved_at_age(family, today, age) == row.value()
    sum = sum.plus(row.value().weighed(age))
    spec next_age = age + 1
  }

  proof @quiet_days_gain_nothing(family, today, next_age, 280)
  sum
}

// Takes in one change to the store, from `before` and `old_marks` to `after` and `marks`.
pub fn Drift.follow(edit self, before: Ledger, after: Ledger, old_marks: Marks, marks: Marks) {
  claim if after.days.has_same_origin(before.days) and marks.is_draft_of(old_marks) {
    @follows(old self, before, after, old_marks, marks)
  }

  if marks.have_changed(old_marks) or @days.size() >= most_rows { return @begin_era() }
  match changed_days(before, after) {
    :no_day => {
      prove if after.days.has_same_origin(before.days) {
        @follows_sender(old self, before, after, marks, "")
      }
    }
    :one_day(change) => {
      @add(change, marks)
      prove if after.days.has_same_origin(before.days) {
        @follows_sender(old self, before, after, marks, change.day.0)
      }
    }

    // No report changes more than one. If something else ever does, every family is weighed anew.
    :several_days => @begin_era()
  }
}

data DayChange { day: SendingDay, was: Tally?, now: Tally? }

type ChangedDays = no_day | one_day(DayChange) | several_days

// The store doesn't list a change's rows. It only says whether all of them pass a test, and that
// answer is all that a proof can rely on. So this picks a row first, and then checks that it's the
// only one.
fn changed_days(before: Ledger, after: Ledger) -> ChangedDays {
  // A test that nothing passes is true of all the changed rows only if there are none.
  if after.days.all_changes(before.days, (_, _, _) => false) { return :no_day }

  var last: DayChange? = none
  _ = after.days.all_changes(before.days, (day, was, now) => {
    last = DayChange { day, was, now }
    true
  })

  picked = last else panic("a day has changed")
  is_alone =
    after.days.all_changes(before.days, (day, was, now) => DayChange { day, was, now } == picked)
  if is_alone { :one_day(picked) } else { :several_days }
}

fn Drift.add(edit self, change: DayChange, marks: Marks) {
  (name, sent_on) = change.day
  sender = Domain.read(name) else panic("a sender is a domain")
  if sender.name != name { panic("a sender's name has one spelling") }
  key = (marks.head_of(sender).name, sent_on)
  var moved = @days.get(key) else Pooled {}
  moved.add(Pooled.of(change.now else Tally {}))
  moved.take_back(Pooled.of(change.was else Tally {}))
  @days.put(key, moved)
}

fn Drift.begin_era(edit self) {
  @era.put(0, @current_era() + 1)
  @days.clear()
}

// The rest is for claims.

pub spec fn Drift.moved(self, family: Str, sent_on: Date) -> Pooled {
  @days.row((family, sent_on)) else Pooled {}
}

pub spec fn Drift.moved_at_age(self, family: Str, today: Date, age: Int) -> Pooled {
  if age.abs() > -least_age { return Pooled {} }
  sent_on = today.plus_days(-age) else return Pooled {}
  @moved(family, sent_on)
}

// The drift of a family's days of sending whose age is under `age`.
pub spec fn Drift.gained_under(self, family: Str, today: Date, measure: Measure, age: Int) -> Int {
  decreases age - least_age

  if age <= least_age { return 0 }
  @gained_under(family, today, measure, age - 1)
    + @moved_at_age(family, today, age - 1).amount(age - 1, measure)
}

// Either the next era has begun, or the marks are as they were and one sender's mail at most has
// changed, by as much as its family has drifted.
pub spec fn Drift.follows(
  self,
  was: Drift,
  before: Ledger,
  after: Ledger,
  old_marks: Marks,
  marks: Marks,
) -> Bool {
  if @current_era() != was.current_era() { return @current_era() > was.current_era() }
  marks.shares_the_same(old_marks)
    and any sender: Text { @follows_sender(was, before, after, marks, sender) }
}

pub spec fn Drift.follows_sender(
  self,
  was: Drift,
  before: Ledger,
  after: Ledger,
  marks: Marks,
  sender: Text,
) -> Bool {
  is_alone = every day: SendingDay {
    day.0 == sender or after.days.row(day) == before.days.row(day)
  }

  is_alone and every key: (Text, Date) {
    (had, has) = (was.moved(key.0, key.1), @moved(key.0, key.1))
    if key.0 == marks.family_of(sender) {
      has.has_moved(had, before.tally_of((sender, key.1)), after.tally_of((sender, key.1)))
    } else {
      has == had
    }
  }
}

proof fn Drift.quiet_days_gain_nothing(self, family: Str, today: Date, from: Int, to: Int) {
  require least_age <= from <= to
  require every sent_on: Date {
    if from <= time.days_between(sent_on, today) < to { @days.row((family, sent_on)) is none }
  }

  claim @gained_under(family, today, :volume, to) == @gained_under(family, today, :volume, from)
  claim @gained_under(family, today, :harm, to) == @gained_under(family, today, :harm, from)
  decreases to - from

  if from < to { @quiet_days_gain_nothing(family, today, from, to - 1) }
}
