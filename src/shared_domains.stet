// The admin's routes, for the domains that strangers live under.
import error
import json { Json }
import time
import server/http { Request, Response }
import server/verbs { Verbs }
import ./access { Admin, Identity }
import ./domains { Domain }
import ./marks { SharedDomain }
import ./paging { Listing, Paging }
import ./state { database }

pub fn add_routes(edit router: http.Router<Identity>) {
  router.write("POST /shared-domains", mark)
  router.read("GET /shared-domains", list)
  router.write("DELETE /shared-domains/:domain", remove_mark)
}

data NewMark is Json { domain: Domain }
data Receipt is Json { domain: Domain, changed: Bool }

fn mark(admin: Admin, request: Request, new: NewMark) -> Response {
  database.write(request, admin.caller, (state, tx) => {
    changed = state.marks.set(new.domain, is_shared: true, today: time.date(tx.now))
    http.json_of(200, Receipt { domain: new.domain, changed })
  })
}

fn list(_: Admin, request: Request, paging: Paging) -> Listing<SharedDomain> {
  database.read(request, state => state.marks.page(paging))
}

fn remove_mark(admin: Admin, request: Request, domain: Domain) -> Response {
  database.write(request, admin.caller, (state, tx) => {
    changed = state.marks.set(domain, is_shared: false, today: time.date(tx.now))
    if not changed { fail error.not_found() }
    http.empty(204)
  })
}
