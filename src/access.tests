import server/access_test { Customer }
import server/request_search
import server/scenarios { Reply, TestClient, anonymous, day, move_clock }
import server/two_worlds
import ./scenes {
  admin, analyst, bounce, changed, complain, complain_times, correct, deliver, holder_of,
  issue_sender_key, reporter, retract, sender, share, unshare, with_server,
}

with scenarios

const routes: List<(Text, Text, Text)> = [
  ("admin", "GET", "/keys"),
  ("admin", "POST", "/keys"),
  ("admin", "DELETE", "/keys/1"),
  ("admin", "GET", "/shared-domains"),
  ("admin", "POST", "/shared-domains"),
  ("admin", "DELETE", "/shared-domains/host.example"),
  ("reporter", "POST", "/deliveries"),
  ("reporter", "POST", "/corrections"),
  ("reporter", "POST", "/bad-addresses"),
  ("reporter", "POST", "/complaints"),
  ("reporter", "POST", "/retractions"),
  ("analyst", "GET", "/senders"),
  ("analyst", "GET", "/senders/shop.example"),
  ("analyst", "GET", "/senders/shop.example/relatives"),
  ("analyst", "GET", "/senders/shop.example/history"),
  ("analyst", "GET", "/senders/shop.example/reports/2027-03-01"),
  ("shop.example", "GET", "/totals"),
]

test "each route is for one role" {
  with_server(() => {
    clients = [admin(), reporter(), analyst(), sender("shop.example")]
    for (role, method, path) in routes {
      body = if method == "POST" { "\{}" } else { "" }
      expect anonymous().call(method, path, body).status() == 401
      for client in clients {
        expect (client.call(method, path, body).status() == 403) == (client.name != role)
      }
    }
  })
}

test "anyone may ask whether the server is up" {
  with_server(() => { expect anonymous().get("/healthz").status() == 200 })
}

test "a sender can't tell which recipient complained" {
  two_worlds.run(with_server, worlds => {
    (mta, shop) = (reporter(), sender("shop.example"))
    for name in ["ann", "bo"] {
      _ = deliver(mta, "to {name}", "shop.example", "2027-03-01", 1)
    }

    _ = worlds.secretly_either(
      owner: analyst(),
      outsiders: [shop, anonymous()],
      () => complain(mta, "to ann", "ann@mail.example"),
      () => complain(mta, "to bo", "bo@mail.example"),
    )

    _ = shop.get("/totals")
    move_clock(day * 15)
  })
}

test "a sender can't tell whether anyone complained" {
  two_worlds.run(with_server, worlds => {
    (mta, shop) = (reporter(), sender("shop.example"))
    _ = deliver(mta, "to ann", "shop.example", "2027-03-01", 1)
    _ = worlds.secretly(
      owner: analyst(),
      outsiders: [shop, anonymous()],
      () => complain(mta, "to ann", "ann@mail.example"),
    )

    _ = shop.get("/totals")
    move_clock(day * 15)
  })
}

test "nor can a sender tell who complained, when whole crowds do" {
  set_time_limit(5m)
  two_worlds.run(with_server, worlds => {
    (mta, shop) = (reporter(), sender("shop.example"))
    _ = deliver(mta, "to its own accounts", "shop.example", "2027-02-22", 100)
    _ = deliver(mta, "to the anns", "shop.example", "2027-02-22", 10)
    _ = deliver(mta, "to the bos", "shop.example", "2027-02-28", 10)
    complain_times(mta, "to its own accounts", 60, crowd: "own")
    _ = worlds.secretly_either(
      owner: analyst(),
      outsiders: [shop, anonymous()],
      () => {
        complain_times(mta, "to the anns", 9, crowd: "ann")
        complain(mta, "to the anns", "ann@mail.example")
      },
      () => {
        complain_times(mta, "to the bos", 9, crowd: "bo")
        complain(mta, "to the bos", "bo@mail.example")
      },
    )

    move_clock(day * 9)
    expect shop.get("/totals").int_at("items.0.delivered") == 120
  })
}

// Reports a complaint about each day's mail to `name`, and returns the last reply.
fn complain_daily(mta: TestClient, name: Str) -> Reply {
  for weekday in 1..7 {
    expect changed(complain(mta, "{name} {weekday}", "{name}@mail.example"))
  }

  complain(mta, "{name} 0", "{name}@mail.example")
}

// Its own accounts complain too, so that one more complaint could tip a total that's rounded.
test "nor can it tell by mailing them in different weeks" {
  set_time_limit(5m)
  two_worlds.run(with_server, worlds => {
    (mta, shop) = (reporter(), sender("shop.example"))
    for (name, monday) in [("ann", 15), ("bo", 22)] {
      for weekday in 0..7 {
        _ = deliver(mta, "{name} {weekday}", "shop.example", "2027-02-{monday + weekday}", 17)
      }

      complain_times(mta, "{name} 0", 16, crowd: "own")
    }

    _ = worlds.secretly_either(
      owner: analyst(),
      outsiders: [shop, anonymous()],
      () => complain_daily(mta, "ann"),
      () => complain_daily(mta, "bo"),
    )

    move_clock(day * 9)
  })
}

test "a sender can't tell what other senders did, even its parent and its subdomain" {
  set_time_limit(5m)
  two_worlds.run(with_server, worlds => {
    (mta, shop) = (reporter(), sender("news.shop.example"))
    for date in ["2027-02-15", "2027-02-22"] {
      _ = deliver(mta, date, "news.shop.example", date, 99)
    }

    complain_times(mta, "2027-02-22", 60, crowd: "reader")
    _ = worlds.secretly(owner: analyst(), outsiders: [shop, anonymous()], () => {
      for other in ["shop.example", "a.news.shop.example", "news.shop.example.net"] {
        _ = deliver(mta, other, other, "2027-02-22", 5000)
        _ = correct(mta, other, other, 4000)
        complain_times(mta, other, 30, crowd: "reader")
      }

      bounce(mta, "shop.example", "nobody@mail.example")
    })

    move_clock(day * 9)
    expect shop.get("/totals").int_at("items.0.delivered") == 99
    worlds.also_get(["/totals?limit=1"])
  })
}

// A customer is a sender, and the provider's own people and systems are staff.
fn set_up_sender(name: Str) -> Customer {
  (mta, reader, domain) = (reporter(), analyst(), "{name}.example")
  _ = deliver(mta, name, domain, "2027-02-20", 100)
  _ = correct(mta, name, domain, 90)
  _ = bounce(mta, name, "nobody@mail.example")
  _ = complain(mta, name, "{name}@mail.example")
  _ = retract(mta, name, "{name}@mail.example")
  for path in ["", "/relatives", "/history", "/reports/2027-03-01"] {
    _ = reader.get("/senders/{domain}{path}")
  }

  for host in ["blogs.{domain}", "shops.{domain}"] { _ = share(host) }
  _ = unshare("shops.{domain}")

  spare = issue_sender_key(domain)
  Customer {
    people: [sender(domain)],
    staff: [admin(), mta, reader],
    staff_only: ["/* except /totals /healthz"],
    leavers: [(holder_of(spare), admin().new_request("DELETE", "/keys/{spare.text_at("id")}", ""))],
  }
}

// This finds the routes by itself, so it covers any that are added.
test "senders are kept apart, and from every route but their own" {
  set_time_limit(5m)
  access_test.run(with_server, set_up_sender)
}

fn set_up_everyone(name: Str) -> Customer {
  customer = set_up_sender(name)
  Customer { people: customer.staff + customer.people }
}

test "no sequence of requests breaks a rule or gets a 500" (seed: request_search.Seed) {
  set_time_limit(5m)
  request_search.run(with_server, seed, set_up_everyone)
}
