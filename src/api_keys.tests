import tasks
import server/scenarios { anonymous, count_writes_containing, kill, start, wait }
import ./scenes { admin, analyst, deliver, holder_of, issue_key, issue_sender_key, with_server }

with scenarios

test "only an admin issues keys, and a key survives a crash without its token being saved" {
  with_server(() => {
    key = issue_key("analyst")
    kill()
    start([])
    body = `{"name":"mine","role":"reporter"}`
    expect holder_of(key).post("/keys", body).status() == 403
    expect anonymous().post("/keys", body).status() == 401
    expect count_writes_containing(key.text_at("token")) == 0
  })
}

test "a sender's key has a domain, and no other key does" {
  with_server(() => {
    key = admin().post("/keys", `{"name":"shop","role":"sender","domain":"Shop.Example."}`)
    expect key.text_at("domain") == "shop.example"
    expect admin().post("/keys", `{"name":"a","role":"sender"}`).status() == 400
    expect admin().post("/keys", `{"name":"a","role":"analyst","domain":"a.com"}`).status() == 400
    expect admin().post("/keys", `{"name":"a","role":"admin"}`).status() == 400
  })
}

test "a revoked key no longer signs in, and is no longer listed" {
  with_server(() => {
    (revoked, kept) = (issue_key("analyst"), issue_key("reporter"))
    path = "/keys/{revoked.text_at("id")}"
    expect admin().delete(path).status() == 204
    expect admin().delete(path).status() == 404
    expect holder_of(revoked).get("/keys").status() == 401
    expect holder_of(kept).get("/keys").status() == 403

    listed = admin().get("/keys")
    expect listed.int_at("items.size") == 1 and listed.text_at("items.0.id") == kept.text_at("id")
    expect not listed.contains("token")
  })
}

// A new role won't compile until it has a request here.
fn use_key(role: Role, key: scenarios.Reply) -> scenarios.Reply {
  match role {
    :reporter => deliver(holder_of(key), "b1", "a.example", "2027-02-20", 1)
    :analyst => holder_of(key).get("/senders")
    :sender => holder_of(key).get("/totals")
  }
}

test "a key of any role works until it's revoked, and then gets 401, even after a restart" {
  role = each(Role.all)
  with_server(() => {
    key = if role == :sender { issue_sender_key("a.example") } else { issue_key(role.name) }
    expect use_key(role, key).status() == 200
    expect admin().delete("/keys/{key.text_at("id")}").status() == 204
    expect use_key(role, key).status() == 401
    kill()
    start([])
    expect use_key(role, key).status() == 401
  })
}

// The store refuses the first. After a long body, the server library notices sooner, and turns the
// request away before it starts.
test "a key that's revoked while its report is arriving saves nothing" {
  (upload, status) = each((500ms, 401), (5s, 503))
  with_server(() => {
    key = issue_key("reporter")
    (reply, _) = tasks.all(
      () => deliver(holder_of(key).with_slow_body(upload), "b1", "shop.example", "2027-02-20", 1),
      () => {
        wait(200ms)
        expect admin().delete("/keys/{key.text_at("id")}").status() == 204
      },
    )

    expect reply.status() == status
    expect analyst().get("/senders").int_at("items.size") == 0
  })
}
