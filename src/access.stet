// Who is calling, and what they may do. The roles don't nest: each has its own routes, and a
// handler asks for one by the type of its first parameter.
import codec
import error
import server/auth
import server/config
import server/http { SignedIn }
import server/verbs { NoDatabase }
import ./domains { Domain }
import ./state { database, Grant }

// An admin's token comes from the settings, and has no grant.
pub data Identity { id: Text, name: Text, grant: Grant? }

pub fn sign_in(admins: config.Tokens, request: http.SignInRequest) -> auth.SignIn<Identity> {
  if auth.verify_token(request.bearer(), admins) is some(proof) {
    return auth.by_proof_lookup_with_id(
      proof,
      proved => :found(Identity { id: "admin:{proved.id}", name: proved.id, grant: none }, 0),
      identity => identity.id,
    )
  }

  auth.by_hash_with_id(request.bearer(), hash => find_key(codec.hex(hash)), identity => identity.id)
}

fn find_key(token_hash: Str) -> auth.LookupResult<Identity> {
  (id, key) = database.state().keys.find(it => it.token_hash, token_hash) else return :unknown
  :found(Identity { id, name: key.name, grant: key.grant }, 0)
}

// Issues and revokes keys, and marks domains as shared.
pub check Admin { pub caller: SignedIn<Identity> }

pub Admin is verbs.Caller<Identity> {
  checks = ["admin"]

  fn admit(take by: SignedIn<Identity>, _given: (), edit _tx: NoDatabase) -> Admin {
    if by.id.grant is not none { fail error.forbidden() }
    Admin { caller: by }
  }
}

// One of the provider's systems. It posts reports, and reads nothing.
pub check Reporter { pub caller: SignedIn<Identity> }

pub Reporter is verbs.Caller<Identity> {
  checks = ["reporter"]

  fn admit(take by: SignedIn<Identity>, _given: (), edit _tx: NoDatabase) -> Reporter {
    if by.id.grant is not some(:reporter) { fail error.forbidden() }
    Reporter { caller: by }
  }
}

// Reads every sender's standing and evidence.
pub check Analyst {}

pub Analyst is verbs.Caller<Identity> {
  checks = ["analyst"]

  fn admit(take by: SignedIn<Identity>, _given: (), edit _tx: NoDatabase) -> Analyst {
    if by.id.grant is not some(:analyst) { fail error.forbidden() }
    Analyst {}
  }
}

// A verified sender, which reads the totals of this one domain.
pub check Sender { pub readonly domain: Domain }

pub Sender is verbs.Caller<Identity> {
  checks = ["sender"]

  fn admit(take by: SignedIn<Identity>, _given: (), edit _tx: NoDatabase) -> Sender {
    some(:sender(domain)) = by.id.grant else fail error.forbidden()
    Sender { domain }
  }
}
