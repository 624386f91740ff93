# Reviews

## 2027-01-09, of bfac585
One small bug, and no lost data or panic.

### Bug: a `+tag` makes another mailbox when the name itself begins with `+`
A phone number used as a mailbox's name is one such.

- **Input.** Report a batch of 1,000 from k.example, sent five days ago. Then post a complaint about
  it from each of `+15551234567@mail.example`, `+15551234567+shop@mail.example` and
  `+15551234567+news@mail.example`.
- **Right answer.** One complaint, and score 71, as with `ann`, `ann+shop` and `ann+news`. NOTES.md
  says that a `+tag` doesn't make a different mailbox, and SPEC.md that a mailbox counts once a day.
- **What it did.** All three got `changed: true`, and the score went 71, 60, 51.
- **A retraction misses too.** After a complaint from `+15551234567+shop@mail.example` alone, one
  from `+15551234567@mail.example` got `changed: false`, and the complaint went on counting.

### For the owner to decide
Each was tried, and could hurt someone. README.md or NOTES.md names all but the first and the last.

1. **Recent mail can shield other recent mail, if it's reported first.** A sender with 7 complaints
   about today's 100 messages scores 25. If it also reported 7,000 more before they came, it scores
   60 until the day settles. The ticket asks for that, but SPEC.md says that recent mail never
   improves a standing. Holding stops only a flood that comes after the complaints.
2. **Holding makes the same counts score differently** (the open question in NOTES.md). With those
   7,000 reported after the complaints, the sender stays at 25, though the ticket's allowance covers
   all 7. A mailbox's retraction and its second complaint also gave 60 in order, and 50 when swapped.
3. **A mistaken correction can't be mended until the day settles.** A sender with 50 complaints in
   today's 100,000 scores 60. Corrected to 0 it scores 5, and still 5 after the further batch that
   README.md advises.
4. **Just beyond the allowance, a score falls steeply.** In a first million, 1,100 complaints score
   2, and then 73 once they settle.
5. **Pooling cuts both ways.** A subdomain with 100 complaints in 1,000 messages puts a new relative
   at 3. That includes a stranger under an unmarked `co.uk`. Ten million clean messages from
   another relative put it back at 60.
6. **A late batch counts before its complaints.** With 5,000 sent five days ago, a sender scored 100
   until its 100 complaints were sent, and then 13.
7. **A shared batch id blames the wrong sender** when a reaction has no `sender`. A bad address
   meant for another sender then shows in the first one's own totals, too.
8. **A bad address with a mistyped domain can't be reported.** `ann@gmail,com`, `ann@gmail..com` and
   `ann@gmail` get 400, so they never count against a sender with a dirty list.

### What else was tried, on the built server
- 40 random runs of 900 steps against a separate model, written in Python. They mixed every kind of
  report with marks, kills and a moving clock. Standings, evidence, relatives, the list, histories
  and their causes all agreed.
- Data saved by each of the five earlier releases, with old spellings of mailboxes. The last release
  still opens the new data unless a day holds something, which is harmless.
- 32 callers racing and repeating reports through four kills, a second server on the same folder,
  and a journal cut short. Counts were exact, and the last two were refused.
- Each role and a stranger on a range of routes, revoked keys, and a search of the data and the log
  for a recipient's address.
- Odd names, ids, numbers, times and cursors, mail dated just past midnight, and a clock set back.
- A family of 5,000 with 280 days of mail each. A standing took 0.3 s, and a year's history 0.6 s.

## 2027-01-09, a second look, of 2763635
One bug, of speed. No wrong count, lost data or panic. The `+tag` bug above is still there.

### Bug: listing the senders takes minutes once one family is large
A spammer can bring that about by using a fresh subdomain for each mailing. Marking its domain as
shared is no remedy, since its fresh subdomains would then shed its record.

- **Input.** Report a batch of 10, sent today, from each of s0.spam.example to s49999.spam.example.
  Then read `GET /senders` to its end, following `next`.
- **Right answer.** The list, in seconds. One standing in that family takes 0.2 s, and the same
  50,000 senders are listed in 0.5 s once spam.example is marked.
- **What it did.** It listed each sender once, but took 164 s, or 35 s with `limit=200`. A page
  averaged under 0.2 s, so the owner's two seconds for a request don't catch this.
- **At other sizes.** A family of 5,000 with 280 days of mail each took 39 s to list. With a million
  subdomains, a single page or standing took over 8 s. It doesn't wear off: with 50,000 whose only
  mail was 400 days old, a page still took 0.2 s.

### For the owner to decide
Each was tried, and could hurt someone. README.md or NOTES.md names all but the third.

1. **Mistaken bad addresses can't be taken back.** If a fault makes a reporter bounce 5,000 of a
   clean 10,000, sent five days ago, the sender goes from 100 to 10. A retraction gets 200 and
   changes nothing, and correcting the batch to 0 makes the score 1.
2. **A sender's reused batch id hides its complaints, even with `sender`.** `news` named a batch of
   1,000 from 120 days ago, so its reuse for 1,000 from five days ago got 409. That mail's 100
   complaints all got 200, and went to the old day. With the batch then reported under a new id,
   the sender scored 81, where it should have 3.
3. **An IP address is taken for a domain, and gets the wrong relatives.** With 100 complaints in
   1,000 from 198.51.100.7, the unrelated 203.0.100.7 scores 3, in the family `100.7`, while
   198.51.100.8 scores 60. Nothing tells the reporter that it sent the wrong kind of name.
4. **Other standard ways to write an address make another mailbox.** A complaint from
   `ann@mail.example` outlives a retraction from `utf-8;ann@mail.example` (RFC 6533),
   `SMTP:ann@mail.example` or `mailto:ann%2Bshop@mail.example`, though each gets 200. One from
   `ann@bücher.example` gets 400, so it's lost unless the reporter converts the domain.
5. **The data folder, or a backup of it, confirms a guess at who complained.** After a complaint from
   `ann@mail.example`, a plain search found pieces of that address's SHA-256 in the journal, and
   none of another address's. It takes no key.

### What else was tried, on the built server
- 1,500 random recent days of batches, corrections and reactions, each beside a twin in which the
  retracted complaints were never made. Risks and what waits agreed, for a relative too. No batch
  moved a risk, and each history ended at its standing's score.
- Up to 16 analysts reading a family of 5,000 while 64 callers posted 680,000 complaints. Nothing
  was refused. The slowest read took 9 s, and the slowest report 0.04 s. The same data was served
  within a memory limit of 256 MB.
- Writes that fail as on a full disk. Reports got 507, reads and revoking a key still worked, and
  the count was exact after room came back and after a kill.
- A copy of a stopped server's folder, which gave the same answers. With a table's file altered, cut
  short or missing, or with no journal, the server refused to start.
- `idempotency-key`. A token isn't shown twice, a refused complaint can be sent again, and another
  caller doesn't get the reply. The library allows a reporter 100,000 such keys a day, and then
  gives 429.
- Time zones, leap seconds and the calendar's ends, repeated JSON fields, a NUL in a batch's id,
  pages of 252-character names, and paging through a trail while it grows. Malformed reports put no
  address in the log.
