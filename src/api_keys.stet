// The admin's routes, for the keys that everyone else signs in with.
import codec
import error
import json { Json }
import server/auth
import server/http { Request, Response }
import server/verbs { Verbs }
import ./access { Admin, Identity }
import ./domains { Domain }
import ./paging { Listing, Paging, listing }
import ./state { database, ApiKey, Grant }

pub fn add_routes(edit router: http.Router<Identity>) {
  router.write("POST /keys", issue)
  router.read("GET /keys", list)
  router.write("DELETE /keys/:id", revoke)
}

type Role = reporter | analyst | sender
type KeyName = Text where 1 <= it.size <= 200

data NewKey is Json { name: KeyName, role: Role, domain: Domain? }
data KeyView is Json { id: Text, name: Text, role: Role, domain: Domain? }

fn NewKey.grant(self) -> Grant {
  match (@role, @domain) {
    (:reporter, none) => :reporter
    (:analyst, none) => :analyst
    (:sender, some(domain)) => :sender(domain)
    else => fail error.bad_request("A sender's key needs a domain, and no other key takes one.")
  }
}

fn view(id: Str, key: ApiKey) -> KeyView {
  match key.grant {
    :reporter => KeyView { id, name: key.name, role: :reporter, domain: none }
    :analyst => KeyView { id, name: key.name, role: :analyst, domain: none }
    :sender(domain) => KeyView { id, name: key.name, role: :sender, domain }
  }
}

fn issue(admin: Admin, request: Request, new: NewKey) -> Response {
  token = auth.new_token()
  key = ApiKey { name: new.name, grant: new.grant(), token_hash: codec.hex(token.hash) }
  database.write(request, admin.caller, (state, tx) => {
    id = tx.new_id()
    state.keys.insert(id, key)
    http.json_of(201, view(id, key)).with_token("token", token)
  })
}

fn list(_: Admin, request: Request, paging: Paging) -> Listing<KeyView> {
  database.read(request, state => {
    listing(state.keys.all().page(paging.cursor, paging.limit, (id, key) => some(view(id, key))))
  })
}

fn revoke(admin: Admin, request: Request, id: Str) -> Response {
  database.write(request, admin.caller, (state, tx) => {
    if not state.keys.has(id) { fail error.not_found() }
    tx.allow_when_full()
    state.keys.remove(id)
    http.empty(204)
  })
}
