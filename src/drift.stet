// How far each family's mail has moved since the current era began.
//
// A family's *baseline* is its pooled record less that drift. No report changes it, so the list of
// senders weighs a family once in an era, and after that only adds the drift. A change to a mark
// begins a new era, since it moves senders between families. None of this is saved.
import time { Date }
import server/store { Table, Unsaved }
import ./ledger { Ledger, SendingDay }
import ./marks { Marks }
import ./names { Domain }
import ./scoring { Amounts, Pooled, Tally }

// To bound its memory, an era also ends when it has this many rows.
const most_rows = 50_000

pub type Drift {
  // This has one row at most. A plain field would be saved.
  era: Table<Int, Int, Unsaved> = Table(),

  // by the family's name, and the day of sending
  days: Table<(Text, Date), Pooled, Unsaved> = Table(),
}

pub Drift is store.Tables

pub fn Drift.new() -> Drift { Drift {} }

pub fn Drift.current_era(self) -> Int { @era.get(0) else 0 }

// What a family's pooled record for `today` has gained in this era, which may be less than nothing.
pub fn Drift.of(self, family: Str, today: Date) -> Amounts {
  var sum = Amounts {}
  for row in @days.all().under(family).reversed() {
    age = time.days_between(row.key().1, today)
    if age >= scoring.forgotten_age { break }
    sum = sum.plus(row.value().weighed(age))
  }

  sum
}

// Takes in one change to the store, from `before` and `old_marks` to `after` and `marks`.
pub fn Drift.follow(edit self, before: Ledger, after: Ledger, old_marks: Marks, marks: Marks) {
  if marks.have_changed(old_marks) or @days.size() >= most_rows { return @begin_era() }

  _ = after.days.all_changes(before.days, ((sender, sent_on), was, now) => {
    key = (marks.head_of(Domain.read(sender) else panic("a sender is a domain")).name, sent_on)
    var moved = @days.get(key) else Pooled {}
    moved.add((now else Tally {}).pooled())
    moved.take_back((was else Tally {}).pooled())
    @days.put(key, moved)
    true
  })
}

fn Drift.begin_era(edit self) {
  @era.put(0, @current_era() + 1)
  @days.clear()
}
