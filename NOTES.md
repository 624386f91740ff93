# Notes

## Open questions
None.

SPEC.md is a short brief, and the owner has decided these readings of it.

1. **"Per day" is the UTC day on which the mail was sent,** and not the day of the complaint. A
   mailbox that complains about three of Monday's mailings counts once, and one retraction cancels
   that one complaint, whichever of Monday's mailings it names, even one that drew no complaint. A
   mailbox that clears out a week's mail in one sitting counts seven times.
2. **A sender's "own totals" have nothing about complaints.** A sender can mail one person and its
   own accounts, so any count names a recipient, and a blurred one does after a few tries. For the
   same reason it never sees its score.
3. **Recent mail may worsen a standing,** but only by the complaints and bad addresses beyond its
   day's allowance, which count at once. The rest wait with its deliveries. The allowance is one
   complaint for each whole 1,000 that the sender delivered that day, and one bad address for each
   whole 50. What's unused isn't lent to the other kind, to another day or to a relative.
4. **A sender's relatives are all the others in its family:** above, below and beside it. A family
   is named by the domain where its line of parents ends. An admin marks a domain such as `co.uk` as
   shared, and it's then nobody's parent.
5. **The mailbox team verifies a sender,** outside this service. An admin then issues a key for that
   one domain.
6. **The half-life, the wait, the allowance, the weights and the grades** are the constants at the
   top of src/scoring.stet.
7. **Evidence is kept for good.**
8. **A batch that's reported late doesn't wait,** since its age goes by when it was sent.
9. **A correction can lower a batch's count,** and nothing else about it.
10. **Reporters share batch ids,** since one system may report a batch and another its complaints.
    A reaction may name its sender too, so that a mismatch is refused.
11. **What already counts when a further batch is reported goes on counting.** The larger allowance
    covers what's heard afterward about any of that sender's batches that day. So the order of
    reports matters until the day settles.

## Rules that must always hold
1. One mailbox counts as at most one complaint against a sender for each day of sending, whatever
   its tag.
2. A retraction cancels exactly that complaint, however late, early or often either is reported.
3. Mail that's too recent to have drawn complaints never improves a standing.
4. A sender never learns which recipient complained, so nothing that it sees depends on complaints
   or retractions. It sees no totals but its own.
5. A day's mail never weighs more as it gets older.
6. A new subdomain starts from its parent's record, or its relatives' if that's worse. So one that
   has sent nothing never scores above its parent. Once it has earned its own, neither matters.
7. A report that was accepted is counted once, on the day of sending, and its trace is never lost.
8. A batch counts once, at the lowest count accepted for it, however reports race or repeat.
9. A correction never raises anyone's score, and never changes a count of complaints or bad
   addresses.
10. A report that names a sender is never counted under another.
11. A revoked key stops working, whatever its role.
12. Relatives never raise a score above what its own and its parents' mail give, and never change
    one that's been earned.
13. No report changes a score outside its sender's family.
14. A sender's own complaints never come back to it through its parent.
15. Once a day's mail has settled, all of its complaints and bad addresses count.
16. The allowance never lowers anyone's score.
17. A complaint or a bad address never raises a score.
18. No report about an IP address changes another sender's score.
19. The list gives each sender the same score as its standing, after every report and mark that has
    been accepted, on any day and after a restart.

## Other rules
- A batch's id is unique across all reporters and senders. Its details are those first reported,
  even once it's corrected. So the same id with other details gets 409, and sending them again
  doesn't restore the count. Later deliveries go in a batch of their own.
- A corrected batch keeps its complaints and bad addresses, and takes more, even at 0.
- A report's `sender` is checked after its batch is found, and before its times or count.
- Names are ASCII, so an international domain is given in its `xn--` form. Case and a final dot are
  ignored, and a sender needs at least two labels.
- Case, a `+tag`, quotes, backslashes, spaces around the name and the encoding of an accent don't
  make a different mailbox. Nor does one leading `mailto:` or `rfc822;`. Other aliases are the
  reporter's to resolve. An address with only that prefix before its @ gets 400.
- A `+` that begins a name is part of it, as in a phone number, and the tag starts at the next `+`.
- A reaction that an earlier release saved under a prefix, quotes, a phone number's tag or the like
  is found only by that spelling, since just its hash was kept. To any other spelling it's another
  mailbox's, so a mailbox that was counted twice stays so until each spelling retracts.
- No recipient's address is saved, logged or shown to anyone. The store keeps its SHA-256, which
  someone who has the data folder could check a guess against.
- A bad address counts once for each sender and day of sending, and can't be retracted.
- Of a mailbox's latest complaint and latest retraction, the later `at` wins, and a retraction wins
  a tie. So a recipient can complain again after retracting.
- A complaint is never too late. It gets the weight of its day of sending.
- A retraction leaves as many complaints waiting as if its own had never been made. One that's made
  again is heard anew, and may use the allowance of the batches since.
- Reports that were saved before there was an allowance get all of their day's, whatever order they
  came in. That goes for a history too.
- These get 422: a time over five minutes ahead of the server's clock, a reaction over five minutes
  before its batch was sent, mail from before 1970, and over ten billion deliveries from one sender
  in a day, after corrections.
- Any domain has a standing, even one that has sent nothing. Only those that have sent are listed.
- A family of 50,000 is listed in under ten seconds at the default page size, even while reports
  about it keep arriving.
- A risk stops at a million. A sender whose evidence fades goes back to borrowing.
- A history shows each day as it was known when that day ended. A late report, a correction or a
  change to a mark affects the day that it was heard, and not the days before.
- If the clock is set back over midnight, a correction is filed no earlier than the other reports of
  that day's deliveries, and a batch no earlier than their corrections.
- A change to a mark counts from the server's date. If the clock has been set back, it replaces that
  domain's changes that were dated later.
- A sender's key covers one exact domain, and not its subdomains.
- A sender's weeks run from Monday, and go by the day of sending. A late report updates its week.
