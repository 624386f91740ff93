// The analysts' routes.
import time
import server/http { Request }
import server/verbs { Verbs }
import ./access { Analyst, Identity }
import ./names { Domain }
import ./paging { Listing, Paging, listing }
import ./standings { Standing, Summary }
import ./state { database }

pub fn add_routes(edit router: http.Router<Identity>) {
  router.read("GET /senders", list)
  router.read("GET /senders/:sender", show)
}

fn list(_: Analyst, request: Request, paging: Paging) -> Listing<Summary> {
  today = time.date(Clock.now())
  database.read(request, state => {
    listing(state.ledger.senders.all().page(paging.cursor, paging.limit, (_, known) => {
      some(standings.standing(state.ledger, known.domain, today).summary.value)
    }))
  })
}

// Any domain has a standing, even one that has sent nothing.
fn show(_: Analyst, request: Request, sender: Domain) -> Standing {
  today = time.date(Clock.now())
  database.read(request, state => standings.standing(state.ledger, sender, today))
}
