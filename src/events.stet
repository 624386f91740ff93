// The trail of reports that changed a count. It never says which mailbox one was about.
import bytes { Bytes }
import json { Json }
import time { Date }
import ./tallies { Count, Harms, Tally }

pub type Kind = deliveries | bad_address | complaint | retraction | correction

// `count` is the deliveries that were added or taken back, or 1 for a reaction. `reported_by` is
// the name of the reporter's key.
pub data Event {
  kind: Kind,
  count: Count,
  batch: Text,
  sent_on: Date,
  reported_at: Moment,
  reported_by: Text,
}

pub Event is Json

pub fn Event.count_of(self, kind: Kind) -> Count {
  if @kind == kind { @count } else { 0 }
}

// When a report came, and who from. `id` is unique, and later reports have greater ones.
pub data Stamp { id: Text, now: Moment, by: Text }

// Events, added up by kind. `held_change` is what they added to what their day holds, and isn't
// shown.
pub data Reported {
  delivered: Size = 0,
  bad_addresses: Size = 0,
  complaints: Size = 0,
  retractions: Size = 0,
  corrected: Size = 0,
  held_change: Harms = Harms {},
}

pub Reported is Bytes { held_change as "held" }
pub Reported is Json { skip held_change }

pub fn Reported.add(edit self, event: Event, held_change: Harms) {
  @held_change = @held_change.plus(held_change)
  match event.kind {
    :deliveries => @delivered += event.count
    :bad_address => @bad_addresses += event.count
    :complaint => @complaints += event.count
    :retraction => @retractions += event.count
    :correction => @corrected += event.count
  }
}

// Makes their day's tally what it was before they were heard.
pub fn Reported.undo(self, edit tally: Tally) {
  tally.delivered -= @delivered - @corrected
  tally.bad_addresses -= @bad_addresses
  tally.complaints -= @complaints - @retractions
  tally.held = tally.held.without(@held_change)
}
