// The routes that the provider's systems post to. Every report is safe to send again.
import error
import json { Json }
import time { Date }
import server/http { Request, Response }
import server/saved_state { Tx }
import server/verbs { Verbs }
import ./access { Identity, Reporter }
import ./domains { Domain }
import ./events { Stamp }
import ./ledger { Batch, BatchId, Delivered, Refusal }
import ./mailboxes { Mailbox }
import ./reactions { Reaction }
import ./state { database }
import ./tallies { Count }

pub fn add_routes(edit router: http.Router<Identity>) {
  router.write("POST /deliveries", add_deliveries)
  router.write("POST /corrections", add_correction)
  router.write("POST /bad-addresses", add_bad_address)
  router.write("POST /complaints", add_complaint)
  router.write("POST /retractions", add_retraction)
}

data Deliveries is Json { batch: BatchId, sender: Domain, sent_at: Moment, delivered: Count }

// What a report was tied to, and whether it changed a count.
data Receipt is Json { sender: Domain, sent_on: Date, changed: Bool }

fn receipt(batch: Batch, changed: Bool) -> Response {
  http.json_of(200, Receipt { sender: batch.sender, sent_on: batch.sent_on(), changed })
}

fn stamp(edit tx: Tx, reporter: Reporter) -> Stamp {
  Stamp { id: tx.new_id(), now: tx.now, by: reporter.caller.id.name }
}

fn add_deliveries(reporter: Reporter, request: Request, report: Deliveries) -> Response {
  batch = Batch { sender: report.sender, sent_at: report.sent_at, delivered: report.delivered }
  database.write(request, reporter.caller, (state, tx) => {
    changed = state.ledger.add_batch(report.batch, batch, stamp(edit tx, reporter)) catch e {
      fail refused(e)
    }

    receipt(batch, changed)
  })
}

data Correction is Json { batch: BatchId, sender: Domain, delivered: Delivered }

fn add_correction(reporter: Reporter, request: Request, report: Correction) -> Response {
  Correction { batch: id, sender, delivered } = report
  database.write(request, reporter.caller, (state, tx) => {
    {
      changed = state.ledger.add_correction(id, sender, delivered, stamp(edit tx, reporter))
      receipt(state.ledger.batch(id, sender), changed)
    } catch e {
      fail refused(e)
    }
  })
}

data BadAddress is Json { batch: BatchId, sender: Domain?, mailbox: Text }

// `at` is when the recipient acted, and stays the same if the report is sent again.
data Feedback is Json { batch: BatchId, sender: Domain?, mailbox: Text, at: Moment }

fn add_bad_address(reporter: Reporter, request: Request, report: BadAddress) -> Response {
  react(reporter, request, report.batch, report.sender, report.mailbox, :bad_address)
}

fn add_complaint(reporter: Reporter, request: Request, report: Feedback) -> Response {
  react(reporter, request, report.batch, report.sender, report.mailbox, :complaint(report.at))
}

fn add_retraction(reporter: Reporter, request: Request, report: Feedback) -> Response {
  react(reporter, request, report.batch, report.sender, report.mailbox, :retraction(report.at))
}

const not_an_address: Literal = "must be an email address"

fn react(
  reporter: Reporter,
  request: Request,
  id: BatchId,
  sender: Domain?,
  address: Str,
  reaction: Reaction,
) -> Response {
  given = match reaction {
    :bad_address => Mailbox.read_bad_address(address)
    :complaint(_) | :retraction(_) => Mailbox.read(address)
  }

  mailbox = error.check_field("mailbox", given, not_an_address)
  database.write(request, reporter.caller, (state, tx) => {
    {
      batch = state.ledger.batch(id, sender)
      found = state.ledger.digest_of(mailbox, batch, reaction)
      digest = error.check_field("mailbox", found, not_an_address)
      changed = state.ledger.add_reaction(id, sender, digest, reaction, stamp(edit tx, reporter))
      receipt(batch, changed)
    } catch Refusal(why) {
      fail refused(why)
    }
  })
}

fn refused(why: Refusal) -> error.Error {
  match why {
    :in_the_future => error.new(422, "That time is in the future.", code: "{why}")
    :before_1970 => error.new(422, "That time is before 1970.", code: "{why}")
    :before_sending => error.new(422, "That time is before the batch was sent.", code: "{why}")
    :too_many => error.new(422, "That's too many for one sender in one day.", code: "{why}")
    :above_reported => error.new(422, "That's more than was first reported.", code: "{why}")
    :unknown_batch => error.conflict("Report the batch first, and then try again.", code: "{why}")
    :wrong_sender => error.conflict("That batch is another sender's.", code: "{why}")
    :batch_differs => error.conflict("That batch was reported with other details.", code: "{why}")
  }
}
