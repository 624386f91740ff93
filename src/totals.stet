// The one route for verified senders. It reads only the weeks of the domain that the key is for.
import json { Json }
import time { Date }
import server/http { Request }
import server/verbs { Verbs }
import ./access { Identity, Sender }
import ./domains { Domain }
import ./ledger { Ledger }
import ./paging { Listing, Paging }
import ./state { database }
import ./weeks { Week }

pub fn add_routes(edit router: http.Router<Identity>) { router.read("GET /totals", list) }

pub data WeekView is Json { week_of: Date, delivered: Int, bad_addresses: Int }

// privacy.stet proves what `reply` gives away, so keep all of the work in there.
fn list(sender: Sender, request: Request, paging: Paging) -> Listing<WeekView> {
  database.read(request, state => reply(state.ledger, sender.domain, paging))
}

pub fn reply(ledger: Ledger, sender: Domain, paging: Paging) -> Listing<WeekView> {
  page(own_weeks(ledger, sender), paging)
}

spec fn WeekView.shows(self, week: Week) -> Bool {
  @delivered == week.delivered and @bad_addresses == week.bad_addresses
}

// Whether this is each of the sender's weeks and nothing else, newest first.
pub spec fn are_own_weeks(views: [WeekView], ledger: Ledger, sender: Domain) -> Bool {
  are_own = every it in views {
    ledger.weeks.row((sender.name, it.week_of)) is some(week) and it.shows(week)
  }

  are_all = every monday: Date {
    ledger.weeks.row((sender.name, monday)) is none or any it in views { it.week_of == monday }
  }

  are_own and are_all and is_newest_first(views)
}

pub spec fn is_newest_first(views: [WeekView]) -> Bool {
  every i in 0..views.size {
    every j in 0..i { views[j].week_of > views[i].week_of }
  }
}

pub fn own_weeks(ledger: Ledger, sender: Domain) -> List<WeekView> {
  claim are_own_weeks(result, ledger, sender)

  rows = ledger.weeks.all().under(sender.name).reversed().to_list()
  views = rows.map((((_, monday), week)) => view(monday, week))
  prove every i, it in views {
    rows[i].0 == (sender.name, it.week_of) and it.shows(rows[i].1)
  }

  prove is_newest_first(views)

  views
}

fn view(monday: Date, week: Week) -> WeekView {
  WeekView { week_of: monday, delivered: week.delivered, bad_addresses: week.bad_addresses }
}

// A proof can't tell which rows the store's own `page` picks, and a sender has only 52 of these a
// year. The cursor is the last week shown, and as in the store, anything else gets the first page.
pub fn page(weeks: [WeekView], paging: Paging) -> Listing<WeekView> {
  last_shown = Date.parse(paging.cursor)
  rest = weeks.filter(it => if last_shown is some(monday) { it.week_of < monday } else { true })
  next = if rest.size > paging.limit { some("{rest[paging.limit - 1].week_of}") } else { none }
  Listing { items: rest.first_items(paging.limit), next }
}
