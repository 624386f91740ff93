// The names that come in from outside. Each has one spelling, so that no rule can be got around by
// writing a name another way.

const label_characters = ascii_set("abcdefghijklmnopqrstuvwxyz0123456789-_")

// A sender: a domain name of two labels or more, in lower-case ASCII and with no final dot.
pub type Domain { pub readonly name: Text }

pub Domain is Shown {
  fn text(self) -> Text { copy @name }
}

pub Domain is FromText {
  misfit = "must be a domain name, such as news.example.com"

  fn read(text: Str) -> Domain? {
    name = text.trim_suffix(".").lower_ascii()
    if name.size > 253 or not name.contains(".") or not name.split('.').all(is_label) {
      return none
    }

    Domain { name }
  }
}

pub Domain is Equal

fn is_label(label: Str) -> Bool {
  1 <= label.size <= 63 and label.bytes.all(byte => label_characters.has(byte))
}

expect Domain.read("News.Example.COM.")?.name == "news.example.com"

test "what isn't a domain name is refused" {
  too_long = each("a".repeat(64) + ".com", "a.".repeat(126) + "co")
  malformed = each("", "com", "com.", ".a.com", "a..com", "a.com..", "a b.com", "é.com", "a@b.com")
  expect Domain.read(too_long) is none and Domain.read(malformed) is none
}
