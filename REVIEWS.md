# Reviews

## 2027-01-09, of bfac585
One small bug, and no lost data or panic.

### Bug: a `+tag` makes another mailbox when the name itself begins with `+`
A phone number used as a mailbox's name is one such.

- **Input.** Report a batch of 1,000 from k.example, sent five days ago. Then post a complaint about
  it from each of `+15551234567@mail.example`, `+15551234567+shop@mail.example` and
  `+15551234567+news@mail.example`.
- **Right answer.** One complaint, and score 71, as with `ann`, `ann+shop` and `ann+news`. NOTES.md
  says that a `+tag` doesn't make a different mailbox, and SPEC.md that a mailbox counts once a day.
- **What it did.** All three got `changed: true`, and the score went 71, 60, 51.
- **A retraction misses too.** After a complaint from `+15551234567+shop@mail.example` alone, one
  from `+15551234567@mail.example` got `changed: false`, and the complaint went on counting.

### For the owner to decide
Each was tried, and could hurt someone. README.md or NOTES.md names all but the first and the last.

1. **Recent mail can shield other recent mail, if it's reported first.** A sender with 7 complaints
   about today's 100 messages scores 25. If it also reported 7,000 more before they came, it scores
   60 until the day settles. The ticket asks for that, but SPEC.md says that recent mail never
   improves a standing. Holding stops only a flood that comes after the complaints.
2. **Holding makes the same counts score differently** (the open question in NOTES.md). With those
   7,000 reported after the complaints, the sender stays at 25, though the ticket's allowance covers
   all 7. A mailbox's retraction and its second complaint also gave 60 in order, and 50 when swapped.
3. **A mistaken correction can't be mended until the day settles.** A sender with 50 complaints in
   today's 100,000 scores 60. Corrected to 0 it scores 5, and still 5 after the further batch that
   README.md advises.
4. **Just beyond the allowance, a score falls steeply.** In a first million, 1,100 complaints score
   2, and then 73 once they settle.
5. **Pooling cuts both ways.** A subdomain with 100 complaints in 1,000 messages puts a new relative
   at 3. That includes a stranger under an unmarked `co.uk`. Ten million clean messages from
   another relative put it back at 60.
6. **A late batch counts before its complaints.** With 5,000 sent five days ago, a sender scored 100
   until its 100 complaints were sent, and then 13.
7. **A shared batch id blames the wrong sender** when a reaction has no `sender`. A bad address
   meant for another sender then shows in the first one's own totals, too.
8. **A bad address with a mistyped domain can't be reported.** `ann@gmail,com`, `ann@gmail..com` and
   `ann@gmail` get 400, so they never count against a sender with a dirty list.

### What else was tried, on the built server
- 40 random runs of 900 steps against a separate model, written in Python. They mixed every kind of
  report with marks, kills and a moving clock. Standings, evidence, relatives, the list, histories
  and their causes all agreed.
- Data saved by each of the five earlier releases, with old spellings of mailboxes. The last release
  still opens the new data unless a day holds something, which is harmless.
- 32 callers racing and repeating reports through four kills, a second server on the same folder,
  and a journal cut short. Counts were exact, and the last two were refused.
- Each role and a stranger on a range of routes, revoked keys, and a search of the data and the log
  for a recipient's address.
- Odd names, ids, numbers, times and cursors, mail dated just past midnight, and a clock set back.
- A family of 5,000 with 280 days of mail each. A standing took 0.3 s, and a year's history 0.6 s.
