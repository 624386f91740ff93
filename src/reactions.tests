fn minute(n: Int) -> Moment { Moment.epoch() + 1m * n }

fn complaints_after(reactions: [Reaction]) -> Int {
  var known = Reactions {}
  for reaction in reactions { known = known.and_then(reaction) }
  known.complaints()
}

expect complaints_after([:complaint(minute(1)), :complaint(minute(2))]) == 1
expect complaints_after([:bad_address, :retraction(minute(1))]) == 0

test "a complaint that's sent again doesn't undo its retraction, and a new one does" {
  complaint: Reaction = :complaint(minute(1))
  retraction: Reaction = :retraction(minute(each(1, 2)))
  expect complaints_after([complaint, retraction, complaint]) == 0
  expect complaints_after([complaint, retraction, :complaint(minute(3)), retraction]) == 1
}
