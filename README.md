# Sender reputation
This is an HTTP service for an email provider's mailbox team. It keeps a fair record of who sends
unwanted mail. The provider's systems report what each sender delivered, and what recipients made of
it. The service turns that into a score from 0 to 100 for each sender, in which older evidence
fades. A sender with little mail of its own starts from the record of its parent domain and its
other relatives.

SPEC.md is the owner's brief, and NOTES.md has the rules that must always hold.

## The main ideas
- A **sender** is a domain, such as `news.shop.example`.
- A **batch** is mail that one sender began to send at one time. It's reported with an id and the
  number of messages that were delivered. A **correction** lowers that number.
- A **reaction** is what one mailbox made of a batch. It's a **complaint** that the mail was spam, a
  **retraction** of that complaint, or a **bad address** that took no mail. A reaction names its
  batch, so it counts against the day when the mail was sent, however late it comes.
- A **report** is a batch, a correction or a reaction. The **trail** lists each report that changed
  a count, with when it was heard and who sent it. It never says which mailbox one was about.
- A sender's **standing** is its score today, with the evidence for it. Its **history** gives each
  day's score, and why that changed.

Each caller has a token for one of four roles, and can use only that role's routes.
- An **admin** issues and revokes the others' keys, and marks the domains that strangers share.
- A **reporter** is one of the provider's systems. It posts reports, and reads nothing.
- An **analyst** reads standings, histories and the trail.
- A **sender** reads its own weekly totals. The mailbox team verifies it outside this service, and
  an admin then issues a key for that exact domain, which doesn't cover its subdomains. It never
  sees its score or any count of complaints, since those could show it who complained.

## Trying it
Run these steps in one bash shell, at the top of the project. They need `curl` and GNU `date`.

First build the server, and start it on an empty data folder with a new token for the admin. Its
log goes to tmp/server.log, and the last line waits until it's up.

    stet build
    ADMIN=$(od -An -N24 -tx1 /dev/urandom | tr -d ' \n')
    DATA=$(mktemp -d) ADMIN_TOKENS=root:$ADMIN tmp/main > tmp/server.log 2>&1 &
    until curl -sf -o /dev/null 127.0.0.1:8080/healthz; do sleep 1; done

`call` sends a request with a token, and posts its third argument if it has one. As the admin, use
it to issue a key for each of the other roles. Only that reply ever shows a key's token.

    call() { curl -s "127.0.0.1:8080$2" -H "authorization: Bearer $1" ${3:+--json "$3"}; echo; }
    key() { call $ADMIN /keys "$1" | sed 's/.*"token":"\([^"]*\)".*/\1/'; }
    REPORTER=$(key '{"name":"mx1","role":"reporter"}')
    ANALYST=$(key '{"name":"Ada","role":"analyst"}')
    SHOP=$(key '{"name":"Shop","role":"sender","domain":"shop.example"}')

Report that shop.example delivered 5,000 messages five days ago, and that one recipient has just
complained. Each reply names the sender and the day of sending, and has `"changed":true`.

    SENT=$(date -u -d '5 days ago' +%FT%TZ) NOW=$(date -u +%FT%TZ)
    call $REPORTER /deliveries '{"batch":"b1","sender":"shop.example","sent_at":"'$SENT'","delivered":5000}'
    call $REPORTER /complaints '{"batch":"b1","sender":"shop.example","mailbox":"ann@mail.example","at":"'$NOW'"}'

Read the standing as the analyst. One complaint in 5,000 is a risk of 200 in a million, so the reply
begins `{"sender":"shop.example","score":93,"grade":"good","risk":200`. Its subdomain has sent
nothing, so that inherits the same risk and score.

    call $ANALYST /senders/shop.example
    call $ANALYST /senders/news.shop.example

Ask why the score changed. The history shows that today's `reports` added 33 points to a stranger's
60, and the trail lists those two reports, both from `mx1`.

    call $ANALYST '/senders/shop.example/history?days=1'
    call $ANALYST /senders/shop.example/reports/$(date -u +%F)

The sender sees one week with `"delivered":5000` and `"bad_addresses":0`, and nothing of the
complaint. The last line stops the server.

    call $SHOP /totals
    kill $!

## Running it for real
The server listens on `HOST`:`PORT` (127.0.0.1:8080), and keeps its data in the folder `DATA`
(data). `ADMIN_TOKENS` is a list of `name:token` pairs, with commas between. Put TLS in front of it.

**Mark shared domains first.** Strangers live under `co.uk`, or under a blog host, and until an
admin marks that domain they're one family, and answer for each other. None is marked at first.

    call $ADMIN /shared-domains '{"domain":"co.uk"}'

Keep the data folder and its backups private. No recipient's address is saved, logged or shown to
anyone, but the folder has each one's SHA-256, which takes no key to check a guess against.

Only one server can use a folder, and it refuses to start on one that's damaged. While the disk is
full, reports get 507, but reads and revoking a key still work. Take a backup before upgrading from
a release without allowances, since that release then refuses the data.

## Routes
Each route is for one role. Times are RFC 3339, and dates are in UTC.

| Role | Route | What it takes or gives |
|-|-|-|
| admin | `POST /keys` | `name`, `role`, and for a sender its `domain`. The `token` is shown once |
| admin | `GET /keys`, `DELETE /keys/:id` | Lists keys, and revokes one |
| admin | `POST /shared-domains` | Marks a `domain` as shared, at once and for mail already reported. `changed` is false for a repeat |
| admin | `GET /shared-domains`, `DELETE /shared-domains/:domain` | Lists each marked `domain` and the date `since` which it has been, and removes a mark |
| reporter | `POST /deliveries` | `batch` (an id that no other batch has, from any reporter), `sender`, `sent_at`, `delivered` |
| reporter | `POST /corrections` | `batch`, `sender`, and the lower count that was really `delivered` |
| reporter | `POST /bad-addresses` | `batch`, `mailbox`, and optionally `sender` |
| reporter | `POST /complaints`, `POST /retractions` | The same, and `at`, when the recipient acted |
| analyst | `GET /senders` | Each sender's score, by name |
| analyst | `GET /senders/:sender` | Its score, the risk that it `inherited`, its `relatives`' `family` and `risk`, and each day's counts, its weight and how many `complaints` and `bad_addresses` are `waiting` |
| analyst | `GET /senders/:sender/relatives` | The 20 relatives with the most weighted complaints and bad addresses, most first and then by name. Any with none is left out |
| analyst | `GET /senders/:sender/history?days=&until=` | Each day's score, and the points due to `fading`, mail `settling`, new `reports` and the `parent`, all as if every relatives' risk were 0. The rest is due to `relatives`. Up to 366 days, or 30 by default |
| analyst | `GET /senders/:sender/reports/:date` | Each report that changed a count that day, and who sent it |
| sender | `GET /totals` | Its own deliveries and bad addresses, by week. Nothing about complaints |
| anyone | `GET /healthz` | Whether the server is up |

A report's reply has the `sender` and day (`sent_on`) that it was tied to, and whether it `changed`
a count. Any report is safe to send again, so it needs no `idempotency-key`. A reporter that sends
those anyway gets 429 after 100,000 in a day. A reaction or a correction that comes before its batch
gets 409 `unknown_batch`, so **send those again straight after reporting a late batch.**

### Lists
A list takes `limit` (up to 200) and `cursor`, which is the last page's `next`.

Each page of `GET /senders` has the scores of that moment. The first page that meets a family reads
all of it, and later ones read only their own senders and those senders' parents. A family is read
again each day, after a restart or a change to any mark, and at most once for every 50,000 reports.

A standing reads its whole family every time, even the senders whose mail has all faded. That took
0.2 s for a family of 50,000, and over 8 s for one of a million. It's slower when many analysts read
at once.

### Corrections
A correction takes back deliveries, down to 0. The lowest count wins, so it can't be undone, and a
count that's too low is made up by a further batch. That may not restore the score until the day
settles, since what already counts goes on counting. A correction above the count first reported
gets 422 `above_reported`. The difference shows in the trail as a `correction`, and in a history's
`reports` as `corrected`.

### Batch ids
**Send `sender` with every reaction.** If another reporter has used the same batch id for another
sender, the reaction then gets 409 `wrong_sender` and changes nothing. A shared id still goes
unnoticed in two cases.
- A reaction without `sender` counts against whichever batch took the id first. If it's a bad
  address, it shows in that sender's own totals too.
- Two batches of one sender can't be told apart. The second gets 409 `batch_differs`, or is taken
  for a repeat if all its details match, and later reports about it are applied to the first. So a
  sender that reuses an old id has its new complaints counted on the old day, where they weigh less.

### Mailboxes
A `mailbox` may begin with one `mailto:` or `rfc822;`, in any case and with spaces after it. Any
other wrapping is the reporter's to strip, and any alias is the reporter's to resolve. Otherwise it
gets 400, or counts as another mailbox. That goes for a display name, angle brackets, a second
prefix, `utf-8;`, `SMTP:` and percent-encoding. NOTES.md lists the spellings that are one mailbox.

A complaint or a retraction needs a well-formed domain in ASCII, so `ann@bücher.example` gets 400
until the reporter converts it. A bad address needs no such domain, so `ann@gmail,com` counts. After
its last `@`, the case of ASCII letters, the spaces around it and one final dot are ignored, and any
other difference makes another address. It gets 400 if nothing is then left there, or if that part
has `<` or `>`.

## How a standing is worked out
- Each day's mail has a weight that halves every 14 days from the day of sending, and is 0 at 280.
- **Risk** is weighted complaints for each million weighted deliveries. Twenty bad addresses count
  as one complaint.
- Deliveries count only after three whole days, so Monday's count from Friday.
- Until then, a day has an **allowance** of one complaint for each whole 1,000 that its sender
  delivered that day, and one bad address for each whole 50, after corrections and retractions. That
  many wait with the deliveries, and are left out of every risk and of who's to blame. In a history
  they arrive as `settling`. Those beyond the allowance count at once. None of it is lent to the
  other kind, to another day or to a relative.
- What already counts when a further batch is reported is **held**: it goes on counting, and the
  larger allowance is only for later reactions. Otherwise recent mail could improve a standing.
- A sender's **parent** is its name without the first label, unless that's a top-level domain or a
  shared one. A shared domain keeps its own mail, parent and standing.
- A name whose last label is all digits is an **IP address**. It has its own mail and standing, but
  no parent and no relatives, in saved data and on every day of a history too.
- Its **family** is named by the domain where its line of parents ends, and its **relatives** are
  all the other senders in it. Their risk is that of all their mail, pooled, and divided by at least
  1,000 deliveries.
- Its **inherited risk** is what its parent's would be if it had sent nothing itself. With no
  parent, that's a stranger's risk of 2,000.
- With under 1,000 weighted deliveries, it makes up the rest at the higher of those two risks.
- **Score** is 300,000 / (3,000 + risk), rounded down. From 75 it's `good`, from 50 `fair`, and
  below that `poor`. A stranger scores 60.

That has these limits.
- A sender whose volume jumps still looks worse than it is if it goes beyond its allowance, since
  the excess is weighed without the new deliveries. A new one with 100 complaints in a million
  messages scores 60, and then 96. With 1,100 it scores 2, and then 73.
- Until a day settles, the order of its reports matters. So report a day's batches promptly, before
  the reactions to its other batches. A sender with 7 complaints about today's 100 messages scores
  25. If another 7,000 were reported before those complaints, it scores 60 until the day settles.
- Relatives' mail is pooled, so a bad one drags down a new one, and a large clean one waters down a
  bad one. Marking a spammer's own domain as shared lets its fresh subdomains shed its record.
- A bad address that was reported by mistake can't be taken back, and correcting its batch to a
  lower count only makes the score worse.
- Separately registered domains are never related, so a spammer who buys a new one starts at 60.
- Neighboring IP addresses aren't related either, and an IPv6 address gets 400.
- A batch that's reported over three days late counts at once, while the reactions that were refused
  for want of it are still missing. Its sender looks better than it is until they're sent again.

## What's proved
`stet prove` checks these for every input. Four limits apply to all of them.
- The proofs begin once a request has been read, and end before its reply is sent. They trust the
  store, and say nothing of a call that panics or of how long a reply takes.
- Which spellings are one mailbox or one sender is only tested.
- A reaction belongs to the sender of the batch that it names. If two reporters use one batch id,
  that may not be the sender that was meant.
- What's proved of a score is about a standing and the list of senders. Histories are only tested,
  apart from a few facts about the formula for their causes (src/causes.stet).

**Of every route** (src/state.stet). All but the last are also checked at every write.
- A day's complaints and bad addresses never differ from what its mailboxes add up to, at one each
  at most, or its deliveries from what its batches add up to.
- A batch keeps the details that were first reported, and its count can only fall.
- No count moves without a new entry in the trail, under its batch's sender and day of sending. The
  saved counts move by just what that entry says. A complaint or a retraction never moves a sender's
  weekly totals.
- Nothing in the trail is altered, lost, or filed under a day that's over.
- Every domain that has sent mail stays among the senders. The proofs of a standing need that, and
  assume it for data that an earlier release saved.

**Of taking a report** (src/ledger/, src/reactions.stet)
- A report is refused only for the reasons in NOTES.md, for an unknown batch, for naming a sender
  that isn't its batch's, or for correcting a count to more than was first reported. Any other is
  accepted. One that's refused changes nothing, and nor does a repeated batch.
- After a correction is accepted, its batch has the lower of the two counts. That batch's day and
  week fall by the difference, and no count of complaints or bad addresses moves.
- An accepted reaction affects only its own mailbox, for its batch's sender and day. A retraction
  cancels that mailbox's complaint, unless the complaint was made later. Order and repeats don't
  change whether a mailbox has a complaint, though order can change whether that complaint waits.
- When a new batch is reported, just the complaints and bad addresses that already counted that day
  are held. A retraction frees at most one held complaint, and no other report changes what's held.

**Of a mark** (src/marks.stet)
- Adding or removing one takes effect at once, and changes no other domain's mark and no earlier
  day's. A repeat changes nothing.

**Of a standing** (src/standings.stet, src/sender_list.stet, src/fairness.stet, src/scoring.stet,
src/weighing.stet)
- The risk, score and grade of a sender, alone or in the list, are the formula above, applied to
  the saved days of every sender in its family and no others, at their true ages. So are the parent,
  family, inherited risk and relatives' risk that a standing shows.
- The list also relies on sums that earlier pages worked out (src/drift.stet). Each is right when
  it's made, and any report or mark either keeps it right or retires it. That every change is passed
  on, and that a page is given only sums of its own day that haven't been retired, is only tested.
- Recent mail never improves a standing when it's reported: no score moves at all. But its allowance
  covers later reactions to any of its sender's batches that day, so a score may then fall less than
  it would have without that mail.
- A complaint, a bad address or a correction never raises anyone's score, and a retraction never
  lowers one.
- No report changes a score outside the family of its batch's sender. One that names a `sender`
  changes none outside that sender's family.
- An IP address is alone in its family, so no report about one changes another sender's score.
- Once a day has settled, all of its complaints and bad addresses count. Before that, as many wait
  as the allowance covers, apart from those that are held.
- The allowance never lowers anyone's score.
- Relatives never raise a sender's score above what its own and its parents' mail give. Once it has
  1,000 weighted deliveries that have settled, neither its parents nor its relatives matter.
- A sender inherits its parent's risk with its own mail left out, so its own complaints never come
  back to it.
- A subdomain that has sent nothing, or only recent mail with no complaints or bad addresses, has
  the higher of its parent's risk and its relatives'. So it never scores above its parent.
- A day's weight never grows with age, and halves every 14 days. In the formula, more clean mail
  never lowers the sender's own score.

**Of a sender's totals** (src/privacy.stet)
- The reply is the same whoever complained or retracted, and whether anyone did. That holds whatever
  is reported before or after. A bad address is no secret, and shows at once.
- No report about another sender's batch changes the reply.

## What's only tested
`stet test --scripts` tries these on chosen and generated inputs, and nothing proves them.
- That the handlers pass on the right report, caller and date, and send what they're given. That a
  valid report never meets a panic.
- A history and each of its causes, the evidence and the borrowed `percent` that a standing shows,
  the trail as it's served, and which weeks are on a page of totals.
- Which retractions lower what a day holds, so that it's as if their complaints had never been made.
- Which relatives are shown as to blame, in what order and with what scores. Which senders and which
  shared domains are on a page of their lists.
- That rows which earlier releases saved are found by their old spellings, and that their batches
  can be corrected. That their senders count in their families, and their recent mail gets its
  allowance.
- The first 14 days' weights, and that the spellings of a mailbox or a domain that NOTES.md lists
  are one. To the proofs, any other spelling is another mailbox or sender. Which bad addresses are
  accepted, and which of them are one.
- That each role keeps to its routes, and that a sender's replies through the whole server are the
  same whoever complained and whatever other senders did.
- That a revoked key of each role stops working.
- That accepted reports survive crashes and bad disks, and count once when they race or are retried.
  That the lowest of racing corrections wins. That changes to marks survive the same, and race
  safely.

src/model.tests compares the whole server with a plain model, on seven related and look-alike
senders. src/sender_list.tests compares the list with the standings, through reports, marks,
restarts, bad disks and a moving clock.

Four scripts run the built server.
- test/run.stet loads it with a domain 123 levels deep, with 280 days of mail at each level, a
  sender with every week since 1970, 1,000 racing corrections and 1,000 holds.
- test/long_list.stet lists a family of 50,000 while its reports arrive, which took 0.7 s.
- test/list_shapes.stet times other shapes of family against strangers.
- slow/large_family.stet is run by hand. It checks that an analyst's requests take under two seconds
  among 50,000 senders, with a family of 5,000. A standing there took 0.1 s.
