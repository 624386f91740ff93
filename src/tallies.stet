// What's known of one sender's mail from one day, and the allowance that lets some of its
// complaints and bad addresses wait until the day settles.
import bytes { Bytes }
import json { Json }

// A day's allowance is one complaint, and one bad address, for each of these that it delivered.
// That many wait with the deliveries.
const deliveries_to_allow_a_complaint = 1_000
const deliveries_to_allow_a_bad_address = 50

// Ten billion a day from one sender is more than any provider receives.
pub type Count = Int where 0 <= it <= 10_000_000_000

// Some of a day's complaints and bad addresses, or a change in how many those are.
pub data Harms { complaints: Int = 0, bad_addresses: Int = 0 }

pub const bad_addresses_per_complaint = 20

pub fn Harms.as_bad_addresses(self) -> Int {
  @complaints * bad_addresses_per_complaint + @bad_addresses
}

pub fn Harms.plus(self, other: Harms) -> Harms {
  Harms {
    complaints: @complaints + other.complaints,
    bad_addresses: @bad_addresses + other.bad_addresses,
  }
}

pub fn Harms.without(self, part: Harms) -> Harms {
  Harms {
    complaints: @complaints - part.complaints,
    bad_addresses: @bad_addresses - part.bad_addresses,
  }
}

// What's known of the mail that one sender sent on one day. `held` are those that already counted
// when its latest batch was reported. They can't wait, or recent mail would improve a standing.
pub data Tally {
  delivered: Count = 0,
  bad_addresses: Count = 0,
  complaints: Count = 0,
  held: Harms = Harms {},
}

pub Tally is Bytes
pub Tally is Json { skip held }

// Those that don't count until the day settles.
pub fn Tally.waiting(self) -> Harms {
  Harms {
    complaints: allowed(
      @complaints,
      @held.complaints,
      @delivered / deliveries_to_allow_a_complaint,
    ),
    bad_addresses: allowed(
      @bad_addresses,
      @held.bad_addresses,
      @delivered / deliveries_to_allow_a_bad_address,
    ),
  }
}

// If the clock was set back, a history can meet a hold before its complaints, or a retraction
// before the hold that it lowers. So `held` may be over `count`, or under 0.
fn allowed(count: Count, held: Int, allowance: Count) -> Count {
  min(count - held.clamp(0, count), allowance)
}

pub fn Tally.harms(self) -> Harms {
  Harms { complaints: @complaints, bad_addresses: @bad_addresses }
}

// Those that count at once, which include the `held`.
pub fn Tally.beyond_allowance(self) -> Harms {
  claim result.complaints == @complaints_counted_at_once()
  claim result.bad_addresses == @bad_addresses_counted_at_once()

  @harms().without(@waiting())
}

// The rest is for claims. Its numbers are written out, so that a slip in a constant above doesn't
// change the claims too.

pub spec fn Tally.complaints_counted_at_once(self) -> Int {
  counted_at_once(@complaints, @delivered / 1000, @held.complaints)
}

pub spec fn Tally.bad_addresses_counted_at_once(self) -> Int {
  counted_at_once(@bad_addresses, @delivered / 50, @held.bad_addresses)
}

// Those beyond the allowance, or those that the day holds if that's more.
spec fn counted_at_once(all: Int, allowance: Int, held: Int) -> Int {
  max(max(all - allowance, 0), min(held, all))
}
