// Reads the list of senders to its end on the built server, when one spammer has 50,000 subdomains
// and reports about them keep arriving. The pages have to take under ten seconds in all.
import tasks
import ./built { Senders, client_for, deliver, react, start, stop }

const subdomains = 50_000

fn main() {
  server = start()
  (reporter, analyst, now) = (client_for("reporter"), client_for("analyst"), Clock.now())
  _ = tasks.map_index(subdomains, max_tasks: 128, i => {
    deliver(reporter, "{i}", "s{i}.spam.example", now, 10)
  })

  var listed = Set<Text>(), cursor = "", spent = 0s
  loop {
    began = Clock.monotonic()
    page = analyst.get_json<Senders>("/senders?cursor={cursor}")
    spent += Clock.monotonic() - began
    if spent >= 10s {
      panic("only {listed.size} senders were listed in ten seconds")
    }

    is_first = cursor.is_empty()
    for it in page.items {
      if it.score != (if is_first { 60 } else { 23 }) { panic("a score is wrong") }
      if listed.has(it.sender) { panic("a sender is listed twice") }
      listed.add(it.sender)
    }

    if is_first {
      for mailbox in 0..10 { _ = react(reporter, "complaints", "0", mailbox, now) }
    } else {
      deliver(reporter, "after {listed.size}", "s0.spam.example", now, 10)
    }

    cursor = page.next else break
  }

  if listed.size != subdomains { panic("a sender is missing") }
  Console.print("{subdomains} senders of one family: {spent}")
  stop(server)
}
