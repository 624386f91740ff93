// The domains that have sent mail, and how those under one domain are found.
part of ledger

pub data KnownSender { domain: Domain }

pub data SenderIndexes { name: store.Index<Text> }

pub SenderIndexes is store.Indexes<Text, KnownSender> {
  fn add_keys(edit self, _id: Text, sender: KnownSender) { @name.add(sender.domain.name) }
}

// A sender's key used to be its name.
fn respelled(name: Text) -> Text? { domains.backwards(name) }

// Each sender that's `domain`, or at any depth under it.
pub fn Ledger.senders_under(self, domain: Domain) -> List<Domain> {
  claim every it in result { @lists(it.name) }
  claim if @lists_every_sender() { result.all_distinct(it => it.name) }
  claim every name: Text {
    if @lists_every_sender() and @lists(name) and domains.is_at_or_above(domain.name, name) {
      any it in result { it.name == name }
    }
  }

  prefix = domain.backwards()
  rows = @senders.all().with_prefix(prefix).to_list()
  prove every key: Text {
    if @lists_every_sender()
        and @senders.row(key) is some(it)
        and domains.is_at_or_above(domain.name, it.domain.name) {
      key.starts_with(prefix)
    }
  } by {
    if @senders.row(key) is some(it) and domains.is_at_or_above(domain.name, it.domain.name) {
      domains.backwards_keeps_subdomains_together(domain.name, it.domain.name)
    }
  }

  found = rows.map(((_, known)) => copy known.domain)
  prove every i, it in found {
    @senders.row(rows[i].0) is some(known) and known.domain == it
  }

  prove every i in 0..rows.size {
    every j in 0..i { rows[j].0 < rows[i].0 }
  }

  prove if @lists_every_sender() {
    every i, it in found { rows[i].0.bytes == it.name.bytes.reversed() + ['.'] }
  }

  prove if @lists_every_sender() {
    every i in 0..found.size {
      every j in 0..i { found[j].name != found[i].name }
    }
  }

  prove every key: Text {
    if key.starts_with(prefix) and @senders.row(key) is some(known) { found.has(known.domain) }
  }

  found
}

pub spec fn Ledger.sender_names(self) -> [Text] {
  opaque

  claim every name: Text { result.has(name) == @lists(name) }
  claim if @lists_every_sender() { result.all_distinct(name => name) }

  @senders.entries().map(it => it.1.domain.name)
}

pub spec fn Ledger.lists(self, name: Str) -> Bool {
  any key: Text { @senders.row(key)?.domain.name == name }
}

// Each sender is under its own key, and any that has a day of mail is among them. State.rules
// proves that this stays true.
pub spec fn Ledger.lists_every_sender(self) -> Bool {
  are_in_place = every key: Text {
    if @senders.row(key) is some(it) { key.bytes == it.domain.name.bytes.reversed() + ['.'] }
  }

  are_in_place and every day: SendingDay { @days.row(day) is none or @lists(day.0) }
}
