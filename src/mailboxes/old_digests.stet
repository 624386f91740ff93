// Earlier releases told some spellings apart that are one mailbox today. A digest can't be
// converted, so what they saved stays under the digest that they gave it. This finds it there, so
// that a complaint can still be retracted, and isn't counted again.
part of mailboxes

// A reaction goes under the `current` digest, unless an `earlier` one has a row for it. `saved`
// gives the row under a digest. A spelling that's no longer an address has no current one.
pub fn digest_to_use(
  current: Digest?,
  earlier: [Digest; 3],
  reaction: Reaction,
  saved: fn(Digest) -> Reactions,
) -> Digest? {
  if earlier.all(it => it == current) { return current }

  rows = earlier.map(it => saved(it))
  if reaction is :bad_address {
    return earlier[rows.find_where(it => it.is_bad_address) else return current]
  }

  // A complaint's row comes first, since an old one may only have a retraction that missed it.
  if rows.find_where(it => it.complained_at is not none) is some(at) { return earlier[at] }
  if current is some(digest) and saved(digest).complained_at is not none { return digest }

  earlier[rows.find_where(it => it.retracted_at is not none) else return current]
}

// Oldest first. Each is named for what the release after it began to ignore.
pub fn Mailbox.old_digests(self) -> [Digest; 3] {
  before_prefixes = @digest_before_prefixes()
  [@digest_before_quotes(), before_prefixes, @digest_before_phone_tags() else before_prefixes]
}

// This ignored only case and a +tag.
fn Mailbox.digest_before_quotes(self) -> Digest {
  sha256.sha256("{unicode.fold_simple(old_untagged(@local))}@{@domain}")
}

// This also ignored quotes, spaces around the name and how an accent is encoded.
fn Mailbox.digest_before_prefixes(self) -> Digest {
  sha256.sha256("{old_untagged(plain_name(@local))}@{@domain}")
}

// This also ignored one prefix, and refused a name that's only a prefix.
fn Mailbox.digest_before_phone_tags(self) -> Digest? {
  @hash(old_untagged(plain_name(try @name())))
}

// None of them found a tag in a name that begins with a +.
fn old_untagged(local: Str) -> Str {
  if local.starts_with("+") { local } else { local.cut('+').0 }
}
