import server/scenarios { anonymous, count_writes_containing, kill, start }
import ./scenes { admin, holder_of, issue_key, with_server }

with scenarios

test "only an admin issues keys, and a key survives a crash without its token being saved" {
  with_server(() => {
    key = issue_key("analyst")
    kill()
    start([])
    body = `{"name":"mine","role":"reporter"}`
    expect holder_of(key).post("/keys", body).status() == 403
    expect anonymous().post("/keys", body).status() == 401
    expect count_writes_containing(key.text_at("token")) == 0
  })
}

test "a sender's key has a domain, and no other key does" {
  with_server(() => {
    key = admin().post("/keys", `{"name":"shop","role":"sender","domain":"Shop.Example."}`)
    expect key.text_at("domain") == "shop.example"
    expect admin().post("/keys", `{"name":"a","role":"sender"}`).status() == 400
    expect admin().post("/keys", `{"name":"a","role":"analyst","domain":"a.com"}`).status() == 400
    expect admin().post("/keys", `{"name":"a","role":"admin"}`).status() == 400
  })
}
