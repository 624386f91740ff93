// Runs the server on today's tables, with mailboxes' rows under the digests that earlier releases
// gave them. The texts that they hashed are written out, so that a change to the code can't change
// them too.
import sha256
import time
import server/rules
import server/saved_state
import server/saved_state_disk
import server/scenarios
import ./domains { Domain }
import ./events { Stamp }
import ./ledger { Batch }
import ./reactions { Reaction }
import ./scenes {
  analyst, bounce, changed, complain, correct, reporter, retract, score, sender, with_saved_data,
}
import ./state { database }

with scenarios

fn on(date: Str) -> Moment { time.parse("{date}T08:00:00Z") else panic("that's a time") }

// Saves the batch "old" of old.example, and each reaction under the hash of its text.
fn save(reactions: [(Str, Reaction)], date: Str = "2027-02-15", delivered: Int = 2_000_000) {
  sender = Domain.read("old.example") else panic("that's a domain")
  batch = Batch { sender, sent_at: on(date), delivered }
  with saved_state.Store = saved_state_disk.open(database) {
    database.change(rules.no_caller(), (state, tx) => {
      _ = state.ledger.add_batch("old", batch, Stamp { id: tx.new_id(), now: tx.now, by: "mta" })
    })

    for (hashed, reaction) in reactions {
      database.change(rules.no_caller(), (state, tx) => {
        stamp = Stamp { id: tx.new_id(), now: tx.now, by: "mta" }
        _ = state.ledger.add_reaction("old", none, sha256.sha256(hashed), reaction, stamp)
      })
    }
  }
}

fn complaints() -> Int {
  analyst().get("/senders/old.example").int_at("evidence.0.complaints")
}

test "a saved complaint still counts once, and is retracted, in the spelling that it came in" {
  (written, hashed) = each(
    ("mailto:bo@mail.example", "mailto:bo@mail.example"),
    ("RFC822; Bo+x@mail.example", "rfc822; bo@mail.example"),
    (`mailto:"Bo"@mail.example`, "mailto:bo@mail.example"),
    (`mailto:"Bo"@mail.example`, `mailto:"bo"@mail.example`),
    (`"mailto:bo"@mail.example`, "mailto:bo@mail.example"),
    ("mailto:@mail.example", "mailto:@mail.example"),
    ("+15551234567+shop@mail.example", "+15551234567+shop@mail.example"),
    (`"+15551234567+Shop"@mail.example`, "+15551234567+shop@mail.example"),
    ("mailto:+15551234567+shop@mail.example", "+15551234567+shop@mail.example"),
  )

  with_saved_data(
    () => save([(hashed, :complaint(on("2027-02-16")))]),
    () => {
      mta = reporter()
      expect not changed(complain(mta, "old", written, "2027-02-16T08:00:00Z"))
        and complaints() == 1
      expect changed(retract(mta, "old", written)) and complaints() == 0
      expect not changed(complain(mta, "old", written, "2027-02-16T08:00:00Z"))
    },
  )
}

test "a saved complaint from a tagged phone number keeps its score until it's retracted" {
  tagged = "+15551234567+shop@mail.example"
  with_saved_data(
    () => save([(tagged, :complaint(on("2027-02-25")))], "2027-02-24", 1000),
    () => {
      (mta, reader) = (reporter(), analyst())
      expect score(reader, "old.example") == 71
      expect not changed(complain(mta, "old", tagged, "2027-02-25T08:00:00Z"))
      expect changed(retract(mta, "old", tagged))
      expect score(reader, "old.example") == 87
    },
  )
}

test "a saved batch can be corrected" {
  with_saved_data(
    () => save([("mailto:bo@mail.example", :complaint(on("2027-02-16")))]),
    () => {
      expect changed(correct(reporter(), "old", "old.example", 2000)) and complaints() == 1
      expect sender("old.example").get("/totals").int_at("items.0.delivered") == 2000
    },
  )
}

test "a saved bad address or an early retraction holds for the spelling that it came in" {
  (bo, hashed) = each(
    ("mailto:bo@mail.example", "mailto:bo@mail.example"),
    ("+1+bo@mail.example", "+1+bo@mail.example"),
    ("mailto:+1+bo@mail.example", "+1+bo@mail.example"),
  )

  with_saved_data(
    () => save([(hashed, :bad_address), (hashed, :retraction(on("2027-02-17")))]),
    () => {
      mta = reporter()
      expect not changed(bounce(mta, "old", bo))
      expect not changed(complain(mta, "old", bo, "2027-02-16T08:00:00Z"))
    },
  )
}

test "a saved retraction that missed its complaint cancels it when it's sent again" {
  (bare, other) =
    each(("bo@mail.example", "mailto:bo@mail.example"), ("+1@mail.example", "+1+bo@mail.example"))

  with_saved_data(
    () => save([(bare, :complaint(on("2027-02-16"))), (other, :retraction(on("2027-02-17")))]),
    () => {
      expect complaints() == 1
      expect changed(retract(reporter(), "old", other, "2027-02-17T08:00:00Z"))
      expect complaints() == 0
    },
  )
}

test "a sender's bad addresses don't show whether a mailbox complained under an old digest" {
  spelling = each(`"bo"@mail.example`, "mailto:bo@mail.example")
  complainer = each("ann@mail.example", spelling)
  with_saved_data(
    () => save([(complainer, :complaint(on("2027-02-16")))]),
    () => {
      mta = reporter()
      expect changed(bounce(mta, "old", spelling))
      _ = bounce(mta, "old", "bo@mail.example")
      expect sender("old.example").get("/totals").int_at("items.0.bad_addresses") == 1
    },
  )
}
