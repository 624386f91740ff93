// Runs the server on rows that earlier releases saved under digests of their own. The texts that
// they hashed are written out, so that a change to names.stet can't change them too.
import sha256
import time
import server/rules
import server/saved_state
import server/saved_state_disk
import server/scenarios
import ./events { Stamp }
import ./ledger { Batch }
import ./names { Domain }
import ./reactions { Reaction }
import ./scenes { bounce, changed, reporter, sender, with_saved_data }
import ./state { database }

with scenarios

fn on(date: Str) -> Moment { time.parse("{date}T08:00:00Z") else panic("that's a time") }

// Saves the batch "old" of old.example, and each reaction under the hash of its text.
fn save(reactions: [(Str, Reaction)]) {
  sender = Domain.read("old.example") else panic("that's a domain")
  batch = Batch { sender, sent_at: on("2027-02-15"), delivered: 2_000_000 }
  with saved_state.Store = saved_state_disk.open(database) {
    database.change(rules.no_caller(), (state, tx) => {
      _ = state.ledger.add_batch("old", batch, Stamp { id: tx.new_id(), now: tx.now, by: "mta" })
    })

    for (hashed, reaction) in reactions {
      database.change(rules.no_caller(), (state, tx) => {
        stamp = Stamp { id: tx.new_id(), now: tx.now, by: "mta" }
        _ = state.ledger.add_reaction("old", none, sha256.sha256(hashed), reaction, stamp)
      })
    }
  }
}

test "a sender's bad addresses don't show whether a mailbox complained under an old digest" {
  complainer = each(`"ann"@mail.example`, `"bo"@mail.example`)
  with_saved_data(
    () => save([(complainer, :complaint(on("2027-02-16")))]),
    () => {
      mta = reporter()
      expect changed(bounce(mta, "old", `"bo"@mail.example`))
      _ = bounce(mta, "old", "bo@mail.example")
      expect sender("old.example").get("/totals").int_at("items.0.bad_addresses") == 1
    },
  )
}
