// The domains that come in from outside. Each has one spelling, so that no rule can be got around
// by writing a name another way.

const label_characters = ascii_set("abcdefghijklmnopqrstuvwxyz0123456789-_")

// A sender: a domain name of two labels or more, in lower-case ASCII and with no final dot. An IPv4
// address passes for one.
pub type Domain { pub readonly name: Text }

pub Domain is Shown {
  fn text(self) -> Text { copy @name }
}

pub Domain is FromText {
  misfit = "must be a domain name, such as news.example.com"

  fn read(text: Str) -> Domain? {
    name = text.trim_suffix(".").lower_ascii()
    if name.size > 253 or not name.contains(".") or not name.split('.').all(is_label) {
      return none
    }

    Domain { name }
  }
}

pub Domain is Equal

// Whether the last label is all digits, which no top-level domain is.
spec fn ends_in_a_number(name: Str) -> Bool {
  dot = name.bytes.find_last('.') else return false
  every i in dot + 1..name.size { '0' <= name.bytes[i] <= '9' }
}

pub fn Domain.is_ip_address(self) -> Bool {
  claim result == ends_in_a_number(@name)

  @name.cut_last('.').1 is some(label) and label.bytes.all(byte => byte.is_digit())
}

// The name without its first label. A top-level domain is nobody's parent, and an IP address has
// none.
pub spec fn parent_of(name: Str) -> Str? {
  claim if result is some(parent) { parent.size < name.size }

  if ends_in_a_number(name) { return none }
  dot = try name.bytes.find('.')
  if name.bytes[dot + 1..].has('.') { name[dot + 1..] } else { none }
}

// Whether `upper` is `name`, or a domain above it.
pub spec fn is_at_or_above(upper: Str, name: Str) -> Bool {
  spec dot = name.size - upper.size - 1
  name == upper or dot >= 0 and name.bytes[dot] == '.' and name.bytes[dot + 1..] == upper.bytes
}

// This domain, then the one above it, and so on, whatever is shared. A sender's line of parents is
// Marks.lineage, which is the part of this that's below any shared domain.
pub fn Domain.self_and_ancestors(self) -> List<Domain> {
  claim result.size > 0 and result[0] == self
  claim every i in 1..result.size { parent_of(result[i - 1].name) == result[i].name }
  claim parent_of(result[result.size - 1].name) is none

  if @is_ip_address() { return [self] }

  var found: List<Domain> = [self], rest: Str = @name
  while rest.cut('.').1 is some(parent) and parent.contains(".") {
    invariant found.size > 0 and found[0] == self and found[found.size - 1].name == rest

    found.push(Domain { name: parent })
    rest = parent
  }

  found
}

// A name from its last character to its first, and then a dot. In this order, a domain and all
// that's under it come together, since they begin the same way.
pub fn backwards(name: Str) -> Text? {
  claim if result is some(key) { key.bytes == name.bytes.reversed() + ['.'] }

  (name.bytes.reversed() + ['.']).into_text()
}

pub fn Domain.backwards(self) -> Text { backwards(@name) else panic("a domain is ASCII") }

pub proof fn backwards_keeps_subdomains_together(upper: Str, name: Str) {
  require is_at_or_above(upper, name)

  claim (upper.bytes.reversed() + ['.']).is_prefix_of(name.bytes.reversed() + ['.'])
}

fn is_label(label: Str) -> Bool {
  1 <= label.size <= 63 and label.bytes.all(byte => label_characters.has(byte))
}

expect Domain.read("News.Example.COM.")?.name == "news.example.com"

test "a domain's ancestors stop short of the top-level domain" {
  domain = Domain.read("a.b.c.com") else panic("that's a domain")
  expect domain.self_and_ancestors().map(it => it.name).join(" ") == "a.b.c.com b.c.com c.com"
}

test "what isn't a domain name is refused" {
  too_long = each("a".repeat(64) + ".com", "a.".repeat(126) + "co")
  malformed = each("", "com", "com.", ".a.com", "a..com", "a.com..", "a b.com", "é.com", "a@b.com")
  expect Domain.read(too_long) is none and Domain.read(malformed) is none
}
