test "a mailbox is the same however it's spelled" {
  ann = Mailbox.read("ann@mail.example")?.digest()
  spelling = each("ANN@Mail.Example.", "ann+shop@mail.example", " ann@mail.example\n")
  expect ann is not none and Mailbox.read(spelling)?.digest() == ann
  expect Mailbox.read("ann@other.example")?.digest() != ann
}

expect Mailbox.read("+1@mail.example")?.digest() != Mailbox.read("+2@mail.example")?.digest()
expect Mailbox.read(each("ann", "@mail.example", "ann@", "Ann <ann@mail.example>")) is none
expect Mailbox.read(each("ann@mail.example..", "ann@mail.example .", "ann@mail")) is none

// The rest writes mailboxes in the ways that mail's standards allow (RFC 3464, 5321, 5322, 6068 and
// 6532).

// Names that differ in any of these are different mailboxes.
table Letter | text: Str | needs_quotes: Bool {
  e          | "e"       | false
  e_acute    | "é"       | false
  e_grave    | "è"       | false
  short_i    | "й"       | false
  hangul     | "한"      | false
  one        | "1"       | false
  circled    | "①"       | false
  dot        | "."       | false
  space      | " "       | true
  at         | "@"       | true
  colon      | ":"       | true
  semicolon  | ";"       | true
  mailto     | "mailto"  | false
  rfc822     | "rfc822"  | false
}

data Written { letter: Letter, is_upper: Bool, is_decomposed: Bool, is_escaped: Bool }

table Tag   | text: Str {
  no_tag    | ""
  empty_tag | "+"
  word      | "+shop"
  two_words | "+shop+1"
}

type Padding = no_padding | ascii | no_break

table Prefix   | text: Str {
  no_prefix    | ""
  mailto       | "mailto:"
  upper_mailto | "MAILTO:  "
  rfc822       | "rfc822; "
  mixed_rfc822 | "Rfc822;"
}

data Spelling {
  prefix: Prefix,
  begins_with_plus: Bool,
  name: [Written; 3],
  is_quoted: Bool,
  tag: Tag,
  padding: Padding,
  has_dot: Bool,
}

fn Spelling.text(self) -> Text {
  is_quoted = @is_quoted or @name.any(it => it.letter.needs_quotes)
  var local = if @begins_with_plus { "+" } else { "" }
  for it in @name {
    cased = if it.is_upper { unicode.upper(it.letter.text) } else { copy it.letter.text }
    if is_quoted and it.is_escaped { local.add(`\`) }
    local.add(if it.is_decomposed { unicode.nfd(cased) } else { cased })
  }

  local.add(@tag.text)

  pad = match @padding {
    :no_padding => ""
    :ascii => " \t"
    :no_break => "\u{a0}"
  }

  quote = if is_quoted { `"` } else { "" }
  domain = if @has_dot { "Mail.Example." } else { "mail.example" }
  "{pad}{@prefix.text}{pad}{quote}{local}{quote}{pad}@{domain}{pad}"
}

fn Spelling.digest(self) -> Digest {
  Mailbox.read(@text())?.digest() else panic("every spelling is an address")
}

test "two spellings are one mailbox just when they have the same letters" (
  a: Spelling,
  b: Spelling,
) {
  // `other` is b's way of writing a's name, with at most one of b's letters, or else b's first +.
  differs_at = each(-1, 0, 1, 2, 3)
  var other = b
  if differs_at != 3 { other.begins_with_plus = a.begins_with_plus }
  for i in 0..3 {
    if i != differs_at { other.name[i].letter = a.name[i].letter }
  }

  is_same = a.name.map(it => it.letter) == other.name.map(it => it.letter)
    and a.begins_with_plus == other.begins_with_plus
  expect (a.digest() == other.digest()) == is_same
}

test "a tag never makes another mailbox, wherever the name and the tag have a +" {
  name = each("+", "1") + each("", "+", "1") + each("", "+", "1")
  tag = each("", "+", "1") + each("", "+", "1")
  plain = Mailbox.read("{name}@mail.example")?.digest()
  expect plain is not none and Mailbox.read("{name}+{tag}@mail.example")?.digest() == plain
}

test "only one prefix is ignored, and only at the start" {
  other = each("mailto:mailto:ann", "rfc822;mailto:ann", `"mailto:ann"`, "xmailto:ann", "<ann")
  ann = Mailbox.read("mailto:ann@mail.example") else panic("that's an address")
  digest = Mailbox.read("{other}@mail.example")?.digest() else panic("so is that")
  expect ann.digest() != digest and not ann.old_digests().has(digest)
}
