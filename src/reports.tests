import server/scenarios { kill, start }
import ./scenes { changed, deliver, deliver_at, reporter, with_server }

with scenarios

test "a batch counts once, even after a crash, and can't be reported with other details" {
  with_server(() => {
    mta = reporter()
    expect changed(deliver(mta, "b1", "shop.example", "2027-02-20", 500))
    kill()
    start([])
    expect not changed(deliver(mta, "b1", "SHOP.example.", "2027-02-20", 500))
    expect deliver(mta, "b1", "shop.example", "2027-02-20", 501).status() == 409
    expect deliver(mta, "b1", "shop.example", "2027-02-21", 500).status() == 409
    expect deliver(mta, "b1", "other.example", "2027-02-20", 500).status() == 409
  })
}

test "the day of sending is in UTC" {
  with_server(() => {
    reply = deliver_at(reporter(), "b1", "shop.example", "2027-02-20T23:30:00-05:00", 1)
    expect reply.text_at("sent_on") == "2027-02-21"
  })
}

test "deliveries that can't be true are refused" {
  with_server(() => {
    mta = reporter()
    expect deliver(mta, "b1", "shop.example", "2027-02-20", -1).status() == 400
    expect deliver(mta, "b1", "com", "2027-02-20", 1).status() == 400
    expect deliver(mta, "b1", "a.com", "9999-12-31", 1).text_at("error") == "in_the_future"
    expect deliver(mta, "b1", "a.com", "0000-01-01", 1).text_at("error") == "before_1970"
    expect deliver_at(mta, "b1", "a.com", "2027-03-01T09:06:00Z", 1).status() == 422
    expect changed(deliver_at(mta, "b1", "a.com", "2027-03-01T09:04:00Z", 10_000_000_000))
    expect deliver(mta, "b2", "a.com", "2027-03-01", 1).text_at("error") == "too_many"
  })
}
