# Notes

## Open questions
None.

## Rules that must always hold
1. One mailbox counts as at most one complaint against a sender for each day, whatever its tag. That
   is the UTC day on which the mail was sent, and not the day of the complaint.
2. A retraction cancels exactly that complaint, however late, early or often either is reported.
3. Mail that's too recent to have drawn complaints never improves a standing.
4. A sender never learns which recipient complained, so nothing that it sees depends on complaints
   or retractions. It can mail one person and its own accounts, so any count would name a recipient,
   and a blurred one would after a few tries. It sees no totals but its own.
5. A day's mail never weighs more as it gets older.
6. A new subdomain starts from its parent's record, or its relatives' if that's worse. So one that
   has sent nothing never scores above its parent. Relatives never raise a score above what its own
   and its parents' mail give. Once a sender has earned its own record, neither matters.
7. A sender's own complaints never come back to it through its parent.
8. A report that was accepted is counted once, on the day of sending, however reports race or
   repeat. A batch counts at the lowest count accepted for it. The evidence is kept for good.
9. A complaint, a bad address or a correction never raises anyone's score.
10. A correction lowers a batch's count, and changes nothing else about it. It never changes a count
    of complaints or bad addresses.
11. A report that names a sender is never counted under another.
12. No report changes a score outside its sender's family, and an IP address is alone in its family.
13. The allowance never lowers anyone's score. Once a day's mail has settled, all of its complaints
    and bad addresses count.
14. The list gives each sender the same score as its standing, after every report and mark that has
    been accepted, on any day and after a restart.
15. A revoked key stops working, whatever its role.

## Other rules
These are the ones that neither SPEC.md nor README.md gives.

### Reports
- A batch's details are those first reported, even once it's corrected. So sending them again
  doesn't restore the count. Later deliveries go in a batch of their own.
- A corrected batch still takes complaints and bad addresses, even at 0.
- A complaint is never too late. It gets the weight of its day of sending.
- A mailbox that complains about three of Monday's mailings counts once. A retraction cancels that
  complaint whichever of Monday's mailings it names, even one that drew no complaint. A mailbox that
  complains about a week's mail in one sitting counts seven times.
- Of a mailbox's latest complaint and latest retraction, the later `at` wins, and a retraction wins
  a tie. So a recipient can complain again after retracting.
- A retraction leaves as many complaints waiting as if its own had never been made. One that's made
  again is heard anew, and may use the allowance of the batches since.
- A bad address counts once for each sender and day of sending.
- These get 422: a time over five minutes ahead of the server's clock, a reaction over five minutes
  before its batch was sent, mail from before 1970, and over ten billion deliveries from one sender
  in a day, after corrections.
- A report's `sender` is checked after its batch is found, and before its times or count.

### Domains and mailboxes
- Domains are ASCII, so an international one is given in its `xn--` form. Case and a final dot are
  ignored, and a sender needs at least two labels.
- Case, a `+tag`, quotes, backslashes, spaces around the name and the encoding of an accent don't
  make a different mailbox.
- A `+` that begins a name is part of it, as in a phone number, and the tag starts at the next `+`.
- An address with only `mailto:` or `rfc822;` before its @ gets 400.

### Standings and totals
- Any domain has a standing, even one that has sent nothing. Only those that have sent are listed.
- A risk stops at a million. A sender whose evidence fades goes back to borrowing.
- A family of 50,000 is listed in under ten seconds at the default page size, even while reports
  about it keep arriving.
- A history shows each day as it was known when that day ended. A late report, a correction or a
  change to a mark affects the day that it was heard, and not the days before.
- A sender's weeks run from Monday, and go by the day of sending. A late report updates its week.

### If the clock is set back over midnight
- A correction is filed no earlier than the other reports of that day's deliveries, and a batch no
  earlier than their corrections.
- A change to a mark counts from the server's date, and replaces that domain's changes that were
  dated later.

### Data that earlier releases saved
- A reaction that was saved under a prefix, quotes, a phone number's tag or the like is found only
  by that spelling, since just its hash was kept. To any other spelling it's another mailbox's, so a
  mailbox that was counted twice stays so until each spelling retracts.
- Reports that were saved before there was an allowance get all of their day's, whatever order they
  came in. That goes for a history too.
