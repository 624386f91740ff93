// Runs the server on tables as they were laid out before there were families or allowances. A
// sender's key was then its name, and a day held nothing.
import sha256
import time { Date }
import server/rules
import server/saved_state { Tx }
import server/saved_state_disk
import server/scenarios
import server/store { OnDisk, Table }
import ./domains { Domain }
import ./ledger { Batch, KnownSender, SendingDay }
import ./mailboxes { Digest }
import ./reactions { Reactions }
import ./scenes {
  analyst, blamed, changed, deliver, reporter, retract, risk_and_score, score, waiting,
  with_saved_data,
}
import ./tallies { Count }

with scenarios

data OldTally { delivered: Count = 0, bad_addresses: Count = 0, complaints: Count = 0 }

data OldReported {
  delivered: Size = 0,
  bad_addresses: Size = 0,
  complaints: Size = 0,
  retractions: Size = 0,
  corrected: Size = 0,
}

data OldMailboxRow { day: SendingDay, reactions: Reactions, heard_on: Date }

// The tables that standings and retractions read, as that release had them.
data OldLedger {
  senders: Table<Text, KnownSender, OnDisk> = Table(),
  batches: Table<Text, Batch, OnDisk> = Table(),
  days: Table<SendingDay, OldTally, OnDisk> = Table(),
  mailboxes: Table<(Text, Date, Digest), OldMailboxRow, OnDisk> = Table(),
  reported: Table<(Text, Date, Date), OldReported, OnDisk> = Table(),
}

OldLedger is store.Tables

data OldState { ledger: OldLedger = OldLedger {} }
OldState is store.Tables

OldState is saved_state.Stored {
  fn rules(_before: OldState, _after: OldState, edit _tx: Tx) {}
}

const old_database = saved_state.Database<OldState>.new()

// Adds a batch that was sent `age` days ago, and its reactions. Its id is `name`.
fn OldLedger.add_mail(edit self, name: Text, age: Int, tally: OldTally, now: Moment) {
  OldTally { delivered, bad_addresses, complaints } = tally
  sender = Domain.read(name) else panic("that's a domain")
  batch = Batch { sender, sent_at: now - 24h * age, delivered }
  day = (name, batch.sent_on())
  today = time.date(now)
  @senders.put(name, KnownSender { domain: sender })
  @batches.put(name, batch)
  @days.put(day, tally)
  @reported.put((name, today, batch.sent_on()), OldReported {
    delivered,
    bad_addresses,
    complaints,
  })

  for n in 0..complaints + bad_addresses {
    reactions = if n < complaints {
      Reactions { complained_at: batch.sent_at }
    } else {
      Reactions { is_bad_address: true }
    }

    key = (name, batch.sent_on(), sha256.sha256("{n}@mail.example"))
    @mailboxes.put(key, OldMailboxRow { day, reactions, heard_on: today })
  }
}

fn save_mail(senders: [Str], age: Int, tally: OldTally) {
  with saved_state.Store = saved_state_disk.open(old_database) {
    old_database.change(rules.no_caller(), (state, tx) => {
      for name in senders { state.ledger.add_mail(name, age, tally, tx.now) }
    })
  }
}

fn save() {
  save_mail(["s1.spam.example", "s2.spam.example"], 14, OldTally {
    delivered: 2000,
    complaints: 20,
  })
}

test "saved senders are listed once each, by name, among new ones" {
  with_saved_data(save, () => {
    for name in ["s1.spam.example", "s1a.example"] {
      expect changed(deliver(reporter(), "new {name}", name, "2027-03-01", 5))
    }

    listed = analyst().get("/senders")
    expect listed.int_at("items.size") == 3 and listed.int_at("items.0.score") == 23
    for i, name in ["s1.spam.example", "s1a.example", "s2.spam.example"] {
      expect listed.text_at("items.{i}.sender") == name
    }
  })
}

test "saved senders count in their families" {
  with_saved_data(save, () => {
    reader = analyst()
    expect risk_and_score(reader, "s3.spam.example") == (10_000, 23)
    expect blamed(reader, "s3.spam.example") == "s1.spam.example s2.spam.example"
    expect changed(retract(reporter(), "s1.spam.example", "0@mail.example"))
    expect reader.get("/senders/s3.spam.example").int_at("risk") == 9750
  })
}

test "a saved IP address keeps its standing, and has no relatives" {
  with_saved_data(
    () => save_mail(["198.51.100.7"], 5, OldTally { delivered: 1000, complaints: 100 }),
    () => {
      reader = analyst()
      expect score(reader, "198.51.100.7") == 3
      expect score(reader, "203.0.100.7") == 60
    },
  )
}

test "saved recent mail gets its allowance" {
  mailing = OldTally { delivered: 100_000, bad_addresses: 1000, complaints: 50 }
  with_saved_data(
    () => save_mail(["new.example"], 1, mailing),
    () => {
      reader = analyst()
      expect risk_and_score(reader, "new.example") == (2000, 60)
      expect waiting(reader, "new.example") == (50, 1000)
      expect reader.get("/senders/new.example/history").int_at("days.0.score") == 60
    },
  )
}

test "a saved complaint that counts is held by a flood, until it's retracted" {
  with_saved_data(
    () => save_mail(["new.example"], 0, OldTally { delivered: 1000, complaints: 3 }),
    () => {
      (mta, reader) = (reporter(), analyst())
      expect changed(deliver(mta, "flood", "new.example", "2027-03-01", 1_000_000))
      expect risk_and_score(reader, "new.example").0 == 4000
      expect changed(retract(mta, "new.example", "0@mail.example", "2027-03-01T09:01:00Z"))
      expect risk_and_score(reader, "new.example").0 == 3000
    },
  )
}
