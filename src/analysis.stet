// The analysts' routes.
import error
import time { Date }
import server/http { Request }
import server/verbs { Verbs }
import ./access { Analyst, Identity }
import ./dates
import ./domains { Domain }
import ./events { Event }
import ./history { History }
import ./paging { Listing, Paging, listing }
import ./sender_list
import ./standings { Blamed, Standing, Summary }
import ./state { database }

pub fn add_routes(edit router: http.Router<Identity>) {
  router.read("GET /senders", list)
  router.read("GET /senders/:sender", show)
  router.read("GET /senders/:sender/relatives", list_relatives)
  router.read("GET /senders/:sender/history", show_history)
  router.read("GET /senders/:sender/reports/:date", list_reports)
}

fn list(_: Analyst, request: Request, paging: Paging) -> Listing<Summary> {
  sender_list.page(request, paging)
}

// Any domain has a standing, even one that has sent nothing.
fn show(_: Analyst, request: Request, sender: Domain) -> Standing {
  today = time.date(Clock.now())
  database.read(request, state => standings.standing(state.ledger, state.marks, sender, today))
}

fn list_relatives(_: Analyst, request: Request, sender: Domain) -> Blamed {
  today = time.date(Clock.now())
  database.read(request, state => standings.blamed(state.ledger, state.marks, sender, today))
}

type DayCount = Int where 1 <= it <= 366
data Period is http.Query { until: Date?, days: DayCount = 30 }

fn show_history(_: Analyst, request: Request, sender: Domain, period: Period) -> History {
  today = time.date(Clock.now())
  last = period.until else today
  if last > today or last.year < 1970 { fail error.bad_request("until must be from 1970 to today") }
  first = dates.shifted(last, 1 - period.days)
  database.read(request, state => history.history(state.ledger, state.marks, sender, first, last))
}

// The reports that were heard on that date and changed a count, oldest first.
fn list_reports(
  _: Analyst,
  request: Request,
  sender: Domain,
  date: Date,
  paging: Paging,
) -> Listing<Event> {
  database.read(request, state => {
    heard = state.ledger.events.all().under((sender.name, date))
    listing(heard.page(paging.cursor, paging.limit, (_, event) => some(copy event)))
  })
}
