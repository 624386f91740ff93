// The one route for verified senders. It reads only the weeks of the domain that the key is for.
import json { Json }
import time { Date }
import server/http { Request }
import server/verbs { Verbs }
import ./access { Identity, Sender }
import ./paging { Listing, Paging, listing }
import ./state { database }

pub fn add_routes(edit router: http.Router<Identity>) { router.read("GET /totals", list) }

data WeekView { week_of: Date, delivered: Int, bad_addresses: Int, approximate_complaints: Int? }
WeekView is Json { writes_null = true }

fn list(sender: Sender, request: Request, paging: Paging) -> Listing<WeekView> {
  today = time.date(Clock.now())
  database.read(request, state => {
    weeks = state.ledger.weeks.all().under(sender.domain.name).reversed()
    listing(weeks.page(paging.cursor, paging.limit, ((_, monday), week) => {
      some(WeekView {
        week_of: monday,
        delivered: week.delivered,
        bad_addresses: week.bad_addresses,
        approximate_complaints: week.approximate_complaints(today),
      })
    }))
  })
}
