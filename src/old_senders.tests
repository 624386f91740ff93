// Runs the server on data from before there were families, when a sender's key was its name.
import sha256
import time { Date }
import server/rules
import server/saved_state { Tx }
import server/saved_state_disk
import server/scenarios
import server/store { OnDisk, Table }
import ./events { Reported }
import ./ledger { Batch, KnownSender, SendingDay }
import ./names { Digest, Domain }
import ./reactions { Reactions }
import ./scenes {
  analyst, blamed, changed, deliver, reporter, retract, risk_and_score, with_saved_data,
}
import ./scoring { Tally }

with scenarios

data OldMailboxRow { day: SendingDay, reactions: Reactions, heard_on: Date }

// The tables that standings and retractions read, as that release had them.
data OldLedger {
  senders: Table<Text, KnownSender, OnDisk> = Table(),
  batches: Table<Text, Batch, OnDisk> = Table(),
  days: Table<SendingDay, Tally, OnDisk> = Table(),
  mailboxes: Table<(Text, Date, Digest), OldMailboxRow, OnDisk> = Table(),
  reported: Table<(Text, Date, Date), Reported, OnDisk> = Table(),
}

OldLedger is store.Tables

data OldState { ledger: OldLedger = OldLedger {} }
OldState is store.Tables

OldState is saved_state.Stored {
  fn rules(_before: OldState, _after: OldState, edit _tx: Tx) {}
}

const old_database = saved_state.Database<OldState>.new()

// Adds a batch of 2,000 that was sent 14 days ago, and its 20 complaints. Its id is `name`.
fn OldLedger.add_spam(edit self, name: Text, now: Moment) {
  sender = Domain.read(name) else panic("that's a domain")
  batch = Batch { sender, sent_at: now - 24h * 14, delivered: 2000 }
  day = (name, batch.sent_on())
  today = time.date(now)
  @senders.put(name, KnownSender { domain: sender })
  @batches.put(name, batch)
  @days.put(day, Tally { delivered: 2000, complaints: 20 })
  @reported.put((name, today, batch.sent_on()), Reported { delivered: 2000, complaints: 20 })

  reactions = Reactions { complained_at: batch.sent_at }
  for n in 0..20 {
    key = (name, batch.sent_on(), sha256.sha256("{n}@mail.example"))
    @mailboxes.put(key, OldMailboxRow { day, reactions, heard_on: today })
  }
}

fn save() {
  with saved_state.Store = saved_state_disk.open(old_database) {
    old_database.change(rules.no_caller(), (state, tx) => {
      for name in ["s1.spam.example", "s2.spam.example"] { state.ledger.add_spam(name, tx.now) }
    })
  }
}

test "saved senders are listed once each, by name, among new ones" {
  with_saved_data(save, () => {
    for name in ["s1.spam.example", "s1a.example"] {
      expect changed(deliver(reporter(), "new {name}", name, "2027-03-01", 5))
    }

    listed = analyst().get("/senders")
    expect listed.int_at("items.size") == 3 and listed.int_at("items.0.score") == 23
    for i, name in ["s1.spam.example", "s1a.example", "s2.spam.example"] {
      expect listed.text_at("items.{i}.sender") == name
    }
  })
}

test "saved senders count in their families" {
  with_saved_data(save, () => {
    reader = analyst()
    expect risk_and_score(reader, "s3.spam.example") == (10_000, 23)
    expect blamed(reader, "s3.spam.example") == "s1.spam.example s2.spam.example"
    expect changed(retract(reporter(), "s1.spam.example", "0@mail.example"))
    expect reader.get("/senders/s3.spam.example").int_at("risk") == 9750
  })
}
