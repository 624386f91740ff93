// The stored data, and the rules that every change has to follow.
import error
import time
import server/saved_state { Tx }
import server/store
import ./domains { Domain }
import ./drift { Drift }
import ./ledger { Ledger }
import ./marks { Marks }

// What a key is for. A sender's key is for one domain.
pub type Grant = reporter | analyst | sender(Domain)

pub data ApiKey { name: Text, grant: Grant, token_hash: Text }

pub data ApiKeyIndexes { token_hash: store.Index<Text> }

ApiKeyIndexes is store.Indexes<Text, ApiKey> {
  fn add_keys(edit self, _id: Text, key: ApiKey) { @token_hash.add_unique(key.token_hash) }
}

pub type State {
  pub keys: store.Table<Text, ApiKey, store.InMemory, ApiKeyIndexes> = store.Table(),  // by id
  pub ledger: Ledger = Ledger(),
  pub marks: Marks = Marks(),
  pub readonly drift: Drift = Drift(),
}

pub State is store.Tables

pub const database = saved_state.Database<State>.new()

pub State is saved_state.Stored {
  fn add_to_change(before: State, edit after: State, edit _tx: Tx) {
    after.drift.follow(before.ledger, after.ledger, before.marks, after.marks)
  }

  fn rules(before: State, after: State, edit tx: Tx) {
    // A new table won't compile until it's listed here. Give it a rule, or write `name: _`.
    State { keys: _, ledger, marks: _, drift: _ } = after

    kept_batches =
      tx.keeps_rule("a batch counts once", ledger.counts_each_batch_once(before.ledger))
    proved require kept_batches

    kept_mailboxes =
      tx.keeps_rule("a mailbox counts once", ledger.counts_each_mailbox_once(before.ledger))
    proved require kept_mailboxes

    kept_trail =
      tx.keeps_rule("every count has its trace", ledger.explains_each_count(before.ledger))
    proved require kept_trail

    today = time.date(tx.now)
    kept_past = tx.keeps_rule("no report is backdated", ledger.keeps_the_past(before.ledger, today))
    proved require kept_past

    // A standing finds its family's mail through the senders.
    proved require if before.ledger.lists_every_sender() { ledger.lists_every_sender() }
  }

  // A key that's revoked while its request is under way saves nothing.
  fn check_caller(self, user: saved_state.AppUser, _now: Moment) {
    hash = user.key_hash else return
    if @keys.find(it => it.token_hash, hash) is none { fail error.new(401, code: "key_revoked") }
  }
}

pub proof fn a_new_ledger_lists_every_sender() { claim State {}.ledger.lists_every_sender() }
