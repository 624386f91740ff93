// Helpers for the scripts that run the built server.
import exec
import json { Json }
import settings
import time
import web

const admin_token: Literal = "an-admin-token-for-this-script"

pub data Key is Json { token: Text }
pub data Receipt is Json { changed: Bool }

// A standing, or one day of a history.
pub data Scored is Json { score: Int }
pub data History is Json { days: List<Scored> }

// A page of the list, or the relatives that are to blame.
pub data Summary is Json { sender: Text, score: Int }
pub data Senders is Json { items: List<Summary>, next: Text? }

// Starts the server, and waits until it says that it's ready.
pub fn start() -> exec.Child {
  program = settings.program("PROGRAM") else panic("PROGRAM isn't set")
  options = exec.Start {
    output: :pipe,
    settings: [exec.EnvVar { name: "ADMIN_TOKENS", value: "root:{admin_token}" }],
    overrides: exec.any_environment(),
  }

  :started(server) = exec.start(program, options) else panic("the server didn't start")
  if Exec.stream(server, :output)?.next() is none { panic("the server didn't start") }
  server
}

pub fn stop(take server: exec.Child) {
  if exec.stop(server, :term, 10s) is not :exited(0) { panic("the server didn't stop cleanly") }
}

pub fn client(token: Str) -> web.Client {
  url = settings.url("URL") else panic("URL isn't set")
  web.Client { site: web.site(url), auth: web.bearer_from_secret(token, url) }
}

pub fn admin() -> web.Client { client(admin_token) }

pub fn client_for(role: Str) -> web.Client {
  key = json.object().put("name", role).put("role", role).finish()
  client(admin().post_json<Key>("/keys", key).token)
}

pub fn share(domain: Str) {
  _ = admin().post_json<Receipt>("/shared-domains", json.object().put("domain", domain).finish())
}

pub fn deliver(reporter: web.Client, batch: Str, sender: Str, sent_at: Moment, delivered: Int) {
  report = json.object().put("batch", batch).put("sender", sender).put("delivered", delivered)
  _ = reporter.post_json<Receipt>(
    "/deliveries",
    report.put("sent_at", time.format(sent_at)).finish(),
  )
}

pub fn correct(reporter: web.Client, batch: Str, sender: Str, delivered: Int) {
  report = json.object().put("batch", batch).put("sender", sender).put("delivered", delivered)
  _ = reporter.post_json<Receipt>("/corrections", report.finish())
}

pub fn react(reporter: web.Client, route: Str, batch: Str, mailbox: Int, at: Moment) -> Receipt {
  report = json.object().put("batch", batch).put("mailbox", "{mailbox}@mail.example")
  reporter.post_json<Receipt>("/{route}", report.put("at", time.format(at)).finish())
}

pub fn timed<E>(what: Str, f: fn() fails E) {
  began = Clock.monotonic()
  f()
  Console.print("{what}: {Clock.monotonic() - began}")
}
