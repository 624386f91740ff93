// Which addresses are one mailbox. All of its spellings get one digest, so that no rule can be got
// around by writing an address another way.
part mailboxes/old_digests

import sha256
import unicode
import ./domains { Domain }
import ./reactions { Reaction, Reactions }

// A recipient. It can't be printed, sent or saved, and all that it gives out is a digest.
pub type Mailbox { local: Text, domain: Text }

// The address of someone who received mail, so it has a well-formed domain.
pub fn Mailbox.read(text: Str) -> Mailbox? {
  (local, domain) = try split_address(text)
  Mailbox { local, domain: (try Domain.read(domain)).name }
}

// A bad address can be mistyped on either side of its @. A < or a > after it is refused all the
// same, since that's a wrapping which the reporter has to strip.
pub fn Mailbox.read_bad_address(text: Str) -> Mailbox? {
  (local, written) = try split_address(text)
  domain = written.trim_suffix(".").lower_ascii()
  if domain.is_empty() or domain.has('<') or domain.has('>') { return none }
  Mailbox { local, domain }
}

// What's before the last @, which can't be empty, and what's after it.
fn split_address(text: Str) -> (Str, Str)? {
  (local, rest) = text.trim().cut_last('@')
  if local.is_empty() { none } else { (local, unicode.trim(try rest)) }
}

pub type Digest = [u8; 32]

// A prefix, case, a +tag, quotes and the way that an accent is encoded don't make a different
// mailbox. Returns none if there's only a prefix before the @.
pub fn Mailbox.digest(self) -> Digest? { @hash(untagged(plain_name(try @name()))) }

// What's left before the @, without one prefix.
fn Mailbox.name(self) -> Str? {
  name = unicode.trim(@local)
  rest = after_prefix(name) else return name
  if rest.is_empty() { none } else { rest }
}

// A second prefix, or one in quotes, is part of the name. That gets a mark, which keeps its digest
// apart from any that's saved for the name after the prefix.
fn Mailbox.hash(self, name: Str) -> Digest {
  mark = if after_prefix(name) is none { "" } else { `\` }
  sha256.sha256("{mark}{name}@{@domain}")
}

fn after_prefix(name: Str) -> Str? {
  start = name.first_bytes(7)
  if start.lower_ascii() is "mailto:" | "rfc822;" { name[start.size..] } else { none }
}

fn plain_name(local: Str) -> Text {
  unquoted = unicode.trim(local).replace(`"`, "").replace(`\`, "")
  unicode.nfc(unicode.fold_simple(unicode.nfd(unquoted)))
}

// A + that begins a name is part of it, as in a phone number, so the tag starts at the next one.
fn untagged(local: Str) -> Str {
  start = if local.starts_with("+") { 1 } else { 0 }
  local[..start + local[start..].cut('+').0.size]
}
