import ./events { Kind }

fn march(day: Int) -> Date { Date.of(2027, 3, day) else panic("that's a date") }

fn event(kind: Kind) -> Event {
  at = march(1).start_of_day()
  Event { kind, count: 1, batch: "b", sent_on: march(1), reported_at: at, reported_by: "mta" }
}

fn hear(edit week: Week, kind: Kind, heard_on: Date) { week.add(event(kind), heard_on) }

expect Week.open(march(1), march(1)).closes_on == march(15)
expect Week.open(march(1), march(20)).closes_on == march(28)

test "the figure is blurred and rounded, and is 0 under 20" {
  (complaints, blur, figure) = each((0, -3, 0), (25, -6, 0), (15, 5, 20), (131, -2, 120))
  week = Week { complaints, blur, closes_on: march(15) }
  expect week.approximate_complaints(march(15)) is none
  expect week.approximate_complaints(march(16)) == figure
}

test "complaints and retractions count until the week closes, and bad addresses after that too" {
  var week = Week { blur: 0, closes_on: march(15) }
  for kind in [Kind.complaint, :complaint, :retraction] { hear(edit week, kind, march(14)) }
  hear(edit week, each(:complaint, :retraction), march(15))
  hear(edit week, :bad_address, march(15))
  expect week.complaints == 1 and week.bad_addresses == 1
}

test "the rules don't let a week be blurred afresh, kept open, or counted once it has closed" {
  was = Week { complaints: 3, blur: 2, closes_on: march(15) }
  (counted, complaint) = (Week { ..was, complaints: 4 }, event(:complaint))
  expect counted.follows(was, complaint, march(14)) and was.follows(was, complaint, march(15))
  expect not counted.follows(was, complaint, march(15))
  wrong = each(Week { ..counted, blur: 0 }, Week { ..counted, closes_on: march(16) })
  expect not wrong.follows(was, complaint, march(14))
}

// The shares are 1/7 for 0, and 3/4 as much for each step. The margin is over 7 standard
// deviations.
test "the blur is spread as its comment says" {
  blurs = List.filled_by(20_000, _ => Week.open(march(1), march(1)).blur)
  for blur in -12..=12 {
    share = F64(blurs.count(it => it == blur)) / 20_000.0
    expect (share - F64(0.75).powi(blur.abs()) / 7.0).abs() < 0.018
  }
}

// The chance of each figure, for a week with this many complaints. A blur past 200 is too rare to
// show in these sums.
fn chance(figure: Int, complaints: Size) -> F64 {
  var total = 0.0
  for blur in -200..=200 {
    week = Week { complaints, blur, closes_on: march(15) }
    if week.approximate_complaints(march(16)) == figure { total += 0.75.powi(blur.abs()) / 7.0 }
  }

  total
}

test "one complaint changes the odds of a figure by up to a third, and seven by up to 7.5 times" {
  (added, odds) = each((1, 1.333), (7, 7.492))
  var worst = 0.0
  for complaints in 0..50 {
    for figure in [0, 20, 30, 40, 50, 60, 70] {
      (without, with_them) = (chance(figure, complaints), chance(figure, complaints + added))
      expect without > 0.0 and with_them > 0.0
      worst = max(worst, max(without / with_them, with_them / without))
    }
  }

  expect (worst - odds).abs() < 0.001
}
