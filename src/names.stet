// The names that come in from outside. Each has one spelling, so that no rule can be got around by
// writing a name another way.
import sha256
import unicode

const label_characters = ascii_set("abcdefghijklmnopqrstuvwxyz0123456789-_")

// A sender: a domain name of two labels or more, in lower-case ASCII and with no final dot. An IPv4
// address passes for one.
pub type Domain { pub readonly name: Text }

pub Domain is Shown {
  fn text(self) -> Text { copy @name }
}

pub Domain is FromText {
  misfit = "must be a domain name, such as news.example.com"

  fn read(text: Str) -> Domain? {
    name = text.trim_suffix(".").lower_ascii()
    if name.size > 253 or not name.contains(".") or not name.split('.').all(is_label) {
      return none
    }

    Domain { name }
  }
}

pub Domain is Equal

// Whether the last label is all digits, which no top-level domain is.
spec fn ends_in_a_number(name: Str) -> Bool {
  dot = name.bytes.find_last('.') else return false
  every i in dot + 1..name.size { '0' <= name.bytes[i] <= '9' }
}

pub fn Domain.is_ip_address(self) -> Bool {
  claim result == ends_in_a_number(@name)

  @name.cut_last('.').1 is some(label) and label.bytes.all(byte => byte.is_digit())
}

// The name without its first label. A top-level domain is nobody's parent, and an IP address has
// none.
pub spec fn parent_of(name: Str) -> Str? {
  claim if result is some(parent) { parent.size < name.size }

  if ends_in_a_number(name) { return none }
  dot = try name.bytes.find('.')
  if name.bytes[dot + 1..].has('.') { name[dot + 1..] } else { none }
}

// Whether `upper` is `name`, or a domain above it.
pub spec fn is_at_or_above(upper: Str, name: Str) -> Bool {
  spec dot = name.size - upper.size - 1
  name == upper or dot >= 0 and name.bytes[dot] == '.' and name.bytes[dot + 1..] == upper.bytes
}

// This domain, then the one above it, and so on. Marks.lineage stops short of a shared one.
pub fn Domain.lineage(self) -> List<Domain> {
  claim result.size > 0 and result[0] == self
  claim every i in 1..result.size { parent_of(result[i - 1].name) == result[i].name }
  claim parent_of(result[result.size - 1].name) is none

  if @is_ip_address() { return [self] }

  var lineage: List<Domain> = [self], rest: Str = @name
  while rest.cut('.').1 is some(parent) and parent.contains(".") {
    invariant lineage.size > 0 and lineage[0] == self and lineage[lineage.size - 1].name == rest

    lineage.push(Domain { name: parent })
    rest = parent
  }

  lineage
}

// A name from its last character to its first, and then a dot. In this order, a domain and all
// that's under it come together, since they begin the same way.
pub fn backwards(name: Str) -> Text? {
  claim if result is some(key) { key.bytes == name.bytes.reversed() + ['.'] }

  (name.bytes.reversed() + ['.']).into_text()
}

pub fn Domain.backwards(self) -> Text { backwards(@name) else panic("a domain is ASCII") }

pub proof fn backwards_keeps_subdomains_together(upper: Str, name: Str) {
  require is_at_or_above(upper, name)

  claim (upper.bytes.reversed() + ['.']).is_prefix_of(name.bytes.reversed() + ['.'])
}

fn is_label(label: Str) -> Bool {
  1 <= label.size <= 63 and label.bytes.all(byte => label_characters.has(byte))
}

// A recipient. It can't be printed, sent or saved, and all that it gives out is a digest.
pub type Mailbox { local: Text, domain: Text }

// The address of someone who received mail, so it has a well-formed domain.
pub fn Mailbox.read(text: Str) -> Mailbox? {
  mailbox = try Mailbox.read_bad_address(text)

  // Its final dot has gone already, and a second one mustn't be ignored too.
  if Domain.read(mailbox.domain)?.name == mailbox.domain { mailbox } else { none }
}

// A bad address can be mistyped on either side of its @. A < or a > after it is refused all the
// same, since that's a wrapping which the reporter has to strip.
pub fn Mailbox.read_bad_address(text: Str) -> Mailbox? {
  (local, rest) = text.trim().cut_last('@')
  domain = unicode.trim(try rest).trim_suffix(".").lower_ascii()
  if local.is_empty() or domain.is_empty() or domain.has('<') or domain.has('>') { return none }
  Mailbox { local, domain }
}

pub type Digest = [u8; 32]

// A prefix, case, a +tag, quotes and the way that an accent is encoded don't make a different
// mailbox. Returns none if there's only a prefix before the @.
pub fn Mailbox.digest(self) -> Digest? { @hash(untagged(plain_name(try @name()))) }

// The digests that earlier releases gave this spelling, oldest first. The first two kept a prefix,
// and the first only ignored case and a +tag. The third refused a name that's only a prefix.
pub fn Mailbox.old_digests(self) -> [Digest; 3] {
  first = sha256.sha256("{unicode.fold_simple(old_untagged(@local))}@{@domain}")
  second = sha256.sha256("{old_untagged(plain_name(@local))}@{@domain}")
  third = @name().map(name => @hash(old_untagged(plain_name(name))))
  [first, second, third else second]
}

// What's left before the @, without one prefix.
fn Mailbox.name(self) -> Str? {
  name = unicode.trim(@local)
  rest = after_prefix(name) else return name
  if rest.is_empty() { none } else { rest }
}

// A name that still has a prefix is marked, or this would be an old digest of the name after it.
fn Mailbox.hash(self, name: Str) -> Digest {
  mark = if after_prefix(name) is none { "" } else { `\` }
  sha256.sha256("{mark}{name}@{@domain}")
}

fn after_prefix(name: Str) -> Str? {
  start = name.first_bytes(7)
  if start.lower_ascii() is "mailto:" | "rfc822;" { name[start.size..] } else { none }
}

fn plain_name(local: Str) -> Text {
  unquoted = unicode.trim(local).replace(`"`, "").replace(`\`, "")
  unicode.nfc(unicode.fold_simple(unicode.nfd(unquoted)))
}

// A + that begins a name is part of it, as in a phone number, so the tag starts at the next one.
fn untagged(local: Str) -> Str {
  start = if local.starts_with("+") { 1 } else { 0 }
  local[..start + local[start..].cut('+').0.size]
}

// Earlier releases found no tag in a name that begins with a +.
fn old_untagged(local: Str) -> Str {
  if local.starts_with("+") { local } else { local.cut('+').0 }
}

expect Domain.read("News.Example.COM.")?.name == "news.example.com"

test "a lineage stops short of the top-level domain" {
  domain = Domain.read("a.b.c.com") else panic("that's a domain")
  expect domain.lineage().map(it => it.name).join(" ") == "a.b.c.com b.c.com c.com"
}

test "what isn't a domain name is refused" {
  too_long = each("a".repeat(64) + ".com", "a.".repeat(126) + "co")
  malformed = each("", "com", "com.", ".a.com", "a..com", "a.com..", "a b.com", "é.com", "a@b.com")
  expect Domain.read(too_long) is none and Domain.read(malformed) is none
}

test "a mailbox is the same however it's spelled" {
  ann = Mailbox.read("ann@mail.example")?.digest()
  spelling = each("ANN@Mail.Example.", "ann+shop@mail.example", " ann@mail.example\n")
  expect ann is not none and Mailbox.read(spelling)?.digest() == ann
  expect Mailbox.read("ann@other.example")?.digest() != ann
}

expect Mailbox.read("+1@mail.example")?.digest() != Mailbox.read("+2@mail.example")?.digest()
expect Mailbox.read(each("ann", "@mail.example", "ann@", "Ann <ann@mail.example>")) is none
expect Mailbox.read(each("ann@mail.example..", "ann@mail.example .", "ann@mail")) is none
