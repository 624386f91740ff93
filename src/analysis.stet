// The analysts' routes.
import time { Date }
import server/http { Request }
import server/verbs { Verbs }
import ./access { Analyst, Identity }
import ./events { Event }
import ./names { Domain }
import ./paging { Listing, Paging, listing }
import ./standings { Standing, Summary }
import ./state { database }

pub fn add_routes(edit router: http.Router<Identity>) {
  router.read("GET /senders", list)
  router.read("GET /senders/:sender", show)
  router.read("GET /senders/:sender/reports/:date", list_reports)
}

fn list(_: Analyst, request: Request, paging: Paging) -> Listing<Summary> {
  today = time.date(Clock.now())
  database.read(request, state => {
    listing(state.ledger.senders.all().page(paging.cursor, paging.limit, (_, known) => {
      some(standings.standing(state.ledger, known.domain, today).summary.value)
    }))
  })
}

// Any domain has a standing, even one that has sent nothing.
fn show(_: Analyst, request: Request, sender: Domain) -> Standing {
  today = time.date(Clock.now())
  database.read(request, state => standings.standing(state.ledger, sender, today))
}

// The reports that were heard on that date and changed a count, oldest first.
fn list_reports(
  _: Analyst,
  request: Request,
  sender: Domain,
  date: Date,
  paging: Paging,
) -> Listing<Event> {
  database.read(request, state => {
    heard = state.ledger.events.all().under((sender.name, date))
    listing(heard.page(paging.cursor, paging.limit, (_, event) => some(copy event)))
  })
}
