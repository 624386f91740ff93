// What one mailbox has made of one sender's mail from one day.
//
// Reports can come late, twice or out of order. So this keeps the time of the latest complaint and
// of the latest retraction, and the later of the two decides.

// The times are when the recipient acted.
pub type Reaction = bad_address | complaint(Moment) | retraction(Moment)

pub data Reactions {
  is_bad_address: Bool = false,
  complained_at: Moment? = none,
  retracted_at: Moment? = none,
}

pub fn Reactions.and_then(self, reaction: Reaction) -> Reactions {
  match reaction {
    :bad_address => Reactions { ..self, is_bad_address: true }
    :complaint(at) => Reactions { ..self, complained_at: latest(@complained_at, at) }
    :retraction(at) => Reactions { ..self, retracted_at: latest(@retracted_at, at) }
  }
}

fn latest(known: Moment?, at: Moment) -> Moment { max(known else at, at) }

pub type ZeroOrOne = Int where 0 <= it <= 1

// A retraction wins a tie, since it can only have come after its complaint.
pub fn Reactions.complaints(self) -> ZeroOrOne {
  complained_at = @complained_at else return 0
  if @retracted_at is some(retracted_at) and retracted_at >= complained_at { 0 } else { 1 }
}

pub fn Reactions.bad_addresses(self) -> ZeroOrOne {
  if @is_bad_address { 1 } else { 0 }
}

pub proof fn order_and_repeats_change_nothing(known: Reactions, a: Reaction, b: Reaction) {
  claim known.and_then(a).and_then(b) == known.and_then(b).and_then(a)
  claim known.and_then(a).and_then(a) == known.and_then(a)
}

pub proof fn a_complaint_counts_unless_retracted(known: Reactions, at: Moment) {
  claim if known.retracted_at is some(retracted_at) and retracted_at >= at {
    known.and_then(:complaint(at)).complaints() == known.complaints()
  } else {
    known.and_then(:complaint(at)).complaints() == 1
  }
}

pub proof fn a_retraction_cancels_all_but_a_later_complaint(known: Reactions, at: Moment) {
  claim if known.complained_at is some(complained_at) and complained_at > at {
    known.and_then(:retraction(at)).complaints() == known.complaints()
  } else {
    known.and_then(:retraction(at)).complaints() == 0
  }

  claim known.and_then(:retraction(at)).bad_addresses() == known.bad_addresses()
}
