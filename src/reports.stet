// The routes that the provider's systems post to. Every report is safe to send again.
import error
import json { Json }
import time { Date }
import server/http { Request, Response }
import server/verbs { Verbs }
import ./access { Identity, Reporter }
import ./ledger { Batch, BatchId, Refusal }
import ./names { Domain }
import ./scoring { Count }
import ./state { database }

pub fn add_routes(edit router: http.Router<Identity>) {
  router.write("POST /deliveries", add_deliveries)
}

data Deliveries is Json { batch: BatchId, sender: Domain, sent_at: Moment, delivered: Count }

// What a report was tied to, and whether it changed a count.
data Receipt is Json { sender: Domain, sent_on: Date, changed: Bool }

fn receipt(batch: Batch, changed: Bool) -> Response {
  http.json_of(200, Receipt { sender: batch.sender, sent_on: batch.sent_on(), changed })
}

fn add_deliveries(reporter: Reporter, request: Request, report: Deliveries) -> Response {
  batch = Batch { sender: report.sender, sent_at: report.sent_at, delivered: report.delivered }
  database.write(request, reporter.caller, (state, tx) => {
    changed = state.ledger.add_batch(report.batch, batch, tx.now) catch e { fail refused(e) }
    receipt(batch, changed)
  })
}

fn refused(why: Refusal) -> error.Error {
  match why {
    :in_the_future => error.new(422, "That time is in the future.", code: "{why}")
    :before_1970 => error.new(422, "That time is before 1970.", code: "{why}")
    :too_many => error.new(422, "That's too many for one sender in one day.", code: "{why}")
    :batch_differs => error.conflict("That batch was reported with other details.", code: "{why}")
  }
}
