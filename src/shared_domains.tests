import tasks
import server/scenarios { day, kill, move_clock, start }
import ./scenes { admin, analyst, changed, deliver, reporter, share, unshare, with_server }

with scenarios

fn listed() -> Text { admin().get("/shared-domains").json_at("items") }

test "a domain is marked once, however it's spelled, until its mark is removed" {
  with_server(() => {
    expect listed() == "[]"
    expect share("HOST.example.").body == `{"domain":"host.example","changed":true}`
    move_clock(day)
    expect share("host.example").body == `{"domain":"host.example","changed":false}`
    expect share("com").status() == 400 and admin().post("/shared-domains", "\{}").status() == 400

    kill()
    start([])
    expect listed() == `[{"domain":"host.example","since":"2027-03-01"}]`
    for other in ["a.host.example", "com"] { expect unshare(other).status() == 404 }
    expect unshare("Host.Example.").status() == 204 and listed() == "[]"
    expect unshare("host.example").status() == 404

    expect changed(share("host.example"))
    expect listed() == `[{"domain":"host.example","since":"2027-03-02"}]`
  })
}

test "shared domains are listed by name, in pages, without those that no longer are" {
  with_server(() => {
    for domain in ["d.com", "b.com", "a.org", "e.com", "c.com"] { _ = share(domain) }
    for domain in ["b.com", "e.com"] { _ = unshare(domain) }

    first = admin().get("/shared-domains?limit=2")
    expect first.text_at("items.0.domain") == "a.org" and first.text_at("items.1.domain") == "c.com"
    expect admin().get("/shared-domains?limit=1&cursor={first.text_at("next")}").body
      == `{"items":[{"domain":"d.com","since":"2027-03-01"}],"next":null}`
  })
}

test "the latest change to a mark wins, even if the clock was set back" {
  with_server(() => {
    move_clock(day)
    _ = share("host.example")
    move_clock(-day)
    expect unshare("host.example").status() == 204
    move_clock(day)
    expect listed() == "[]"

    _ = deliver(reporter(), "b1", "host.example", "2027-02-15", 9000)
    expect analyst().get("/senders/a.host.example/history").int_at("days.0.score") == 100
  })
}

test "of admins who mark a domain at once, or remove its mark, just one changes it" {
  with_server(() => {
    expect tasks.map_index(4, _ => share("host.example")).count(it => changed(it)) == 1
    removals = tasks.map_index(4, _ => unshare("host.example").status())
    expect removals.sorted() == [204, 404, 404, 404]
  })
}

test "whatever fails, a change to a mark that was accepted is kept" {
  set_time_limit(5m)
  with_server(() => {
    _ = share("old.example")
    replies = simulate(() => {
      tasks.map_index(3, i => if i == 0 { unshare("old.example") } else { share("new.example") })
    })

    if replies[0].end is not :status(204) { _ = unshare("old.example") }
    if not replies.any(reply => reply.end is :status(200)) { _ = share("new.example") }
    expect listed() == `[{"domain":"new.example","since":"2027-03-01"}]`
  })
}
