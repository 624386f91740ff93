import ./tallies { Count, Tally }
import ./weighing { Evidence, forgotten_age, weigh }

fn score_of(days: [Evidence]) -> Score { score(risk(weigh(days), stranger_risk)) }

fn day(age: Int, delivered: Count, complaints: Count = 0, bad_addresses: Count = 0) -> Evidence {
  Evidence { age, tally: Tally { delivered, bad_addresses, complaints } }
}

test "a stranger is fair, one complaint in 1,000 is just good, and three are just fair" {
  expect score_of([]) == 60
  expect score_of([day(4, 100_000)]) == 100
  expect score_of([day(4, 100_000, 100)]) == 75 and score_of([day(4, 100_000, 101)]) == 74
  expect score_of([day(4, 100_000, 300)]) == 50 and score_of([day(4, 100_000, 301)]) == 49
  expect [75, 74, 50, 49].map(points => grade(points)) == [:good, :fair, :fair, :poor]
}

test "twenty bad addresses weigh as much as a complaint" {
  expect weigh([day(5, 9, bad_addresses: 20)]) == weigh([day(5, 9, complaints: 1)])
}

test "recent deliveries wait, and so do complaints and bad addresses up to their allowance" {
  age = each(-1, 0, 3)
  expect score_of([day(age, 1_000_000)]) == 60
  expect score_of([day(age, 1_000_000, 1000, 20_000)]) == 60
  expect score_of([day(age, 1_000_000, 1001)]) < 60
  expect score_of([day(age, 1_000_000, bad_addresses: 20_001)]) < 60
  expect score_of([day(age, 999, 1)]) < 60 and score_of([day(age, 49, bad_addresses: 1)]) < 60
}

test "an allowance isn't lent to another day" {
  expect weigh([day(0, 1_000_000), day(1, 0, 1)]) == weigh([day(1, 0, 1)])
}

test "a bad day counts for less than a good one that's newer, and is forgotten in the end" {
  expect score_of([day(4, 100_000), day(18, 100_000, 300)]) == 75
  expect score_of([day(18, 100_000), day(4, 100_000, 300)]) == 60
  expect score_of([day(forgotten_age, 10_000_000_000, 10_000_000_000)]) == 60
}

test "the largest counts fit" {
  most = 10_000_000_000
  expect score_of(List.filled_by(forgotten_age, age => day(age, most, most, most))) == 0
  expect score_of(List.filled_by(forgotten_age, age => day(age, most))) == 100
  expect score_of([day(0, 0, most, most)]) == 0
}
