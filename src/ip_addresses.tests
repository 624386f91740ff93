// An IP address passes for a domain, but is alone in its family.
import server/scenarios { TestClient, day, move_clock }
import ./scenes {
  analyst, blamed, changed, complain, deliver, five_days_ago, relatives, reporter, score, send,
  share, with_server,
}

with scenarios

fn expect_to_stand_alone(reader: TestClient, name: Str, expected: Int) {
  expect score(reader, name) == expected and relatives(reader, name) == "{name} 0"
  expect not reader.get("/senders/{name}").json_at("inherited").contains("parent")
  expect blamed(reader, name) == ""
  expect reader.get("/senders/{name}/history").int_at("days.0.score") == expected
}

test "an IP address has no parent and no relatives" {
  with_server(() => {
    (mta, reader) = (reporter(), analyst())
    send(mta, "198.51.100.7", five_days_ago, 1000, 100)
    for stranger in ["203.0.100.7", "198.51.100.8", "100.7"] {
      expect_to_stand_alone(reader, stranger, 60)
    }

    expect_to_stand_alone(reader, "198.51.100.7", 3)
    expect deliver(mta, "v6", "2001:db8::7", five_days_ago, 1000).status() == 400
  })
}

// Each ends in a number, and most are above or beside another if they're read as domains.
const numbered: List<Text> = [
  "100.7", "51.100.7", "198.51.100.7", "203.0.100.7", "a.100.7", "100.8",
]

type Numbered = Int where 0 <= it < 6
type Happening = mail(Numbered) | mark(Numbered) | next_day

// All that an analyst can read about how these stand, on every day so far.
fn readings(reader: TestClient, names: [Text]) -> List<Text> {
  names.flat_map(name => {
    ["", "/relatives", "/history?days=9"].map(path => reader.get("/senders/{name}{path}").body)
  })
}

test "nothing about an IP address changes what's shown of another sender" (
  happenings: [Happening; 8],
) {
  with_server(() => {
    (mta, reader) = (reporter(), analyst())
    for batch, happening in happenings {
      match happening {
        :mail(at) => {
          others = numbered.filter(it => it != numbered[at])
          before = readings(reader, others)
          expect changed(deliver(mta, "{batch}", numbered[at], five_days_ago, 100))
          expect changed(complain(mta, "{batch}", "{batch}@mail.example"))
          expect readings(reader, others) == before
        }
        :mark(at) => expect share(numbered[at]).status() == 200
        :next_day => move_clock(day)
      }
    }
  })
}

test "a number elsewhere in a name, or in a mailbox's domain, is nothing special" {
  with_server(() => {
    (mta, reader) = (reporter(), analyst())
    for domain in ["shop.example", "shop.x7"] {
      send(mta, "7.{domain}", five_days_ago, 1000, 100)
      expect reader.get("/senders/8.{domain}").text_at("inherited.parent") == domain
      expect score(reader, "8.{domain}") == 3
    }

    send(mta, "ip.example", five_days_ago, 1000)
    expect changed(complain(mta, "ip.example", "ann@192.0.2.1"))
    expect score(reader, "ip.example") == 71
  })
}
