# Notes

## Open questions
SPEC.md is a short brief. These are the readings that were chosen, for the owner to confirm.

1. **Which day is "per day"?** The UTC day on which the mail was sent, and not the day of the
   complaint. A mailbox that complains about three of Monday's mailings counts once, and one
   retraction cancels that one complaint, whichever of Monday's mailings it names, even one that
   drew no complaint. A mailbox that clears out a week's mail in one sitting counts seven times.
2. **Do a sender's "own totals" include complaints?** No, since the brief says that it can *never*
   learn who complained. A sender can mail one person and its own accounts, so any count names a
   recipient, and a blurred one does after a few tries. For the same reason it never sees its score.
   So an honest sender can't see from here that its mail is unwanted. The other choice is a blurred
   weekly count, and "hard to learn" in place of "never".
3. **May recent mail worsen a standing?** Yes. Its complaints and bad addresses count at once, while
   its deliveries wait. So a sender whose volume jumps looks worse than it is for a few days: a new
   one with 100 complaints in a million messages scores 2, and then 96. The other choice gives a
   spammer those days for free.
4. **Which relatives count?** Only the domains above a sender. A subdomain's mail never touches its
   parent or its siblings, since without a list of public suffixes, strangers under `co.uk` would
   share a record. So fresh subdomains of a parent that never sends each start as a stranger: when
   a.spam.example scores 2, b.spam.example still scores 60.
5. **Who verifies a sender?** The mailbox team, outside this service. An admin then issues a key for
   that one domain.
6. **What are the numbers?** The half-life, the wait, the weights and the grades aren't in the
   brief. They're constants at the top of src/scoring.stet.
7. **How long is evidence kept?** For good. The brief doesn't ask for anything to be deleted.
8. **Should a batch that's reported late wait too?** It doesn't, since its age goes by when it was
   sent. So five-day-old mail counts at once, while its complaints, which got `unknown_batch`, may
   still be waiting to be sent again. The other choice is to count the wait from the report.
9. **Can a batch be corrected?** No. A count that's too high by mistake can lift a score from 2 to
   100 for months, and nobody can take it back. The other choice is a route that voids a batch.
10. **Do reporters share batch ids?** Yes, since one system may report a batch and another its
    complaints. If two of them use one id, the second batch gets 409, or is taken for a repeat if
    its details match, and its complaints count against the first one's sender. The other choice is
    for each reaction to name its sender too, so that a mismatch is refused.

## Rules that must always hold
1. One mailbox counts as at most one complaint against a sender for each day of sending.
2. A retraction cancels exactly that complaint, however late, early or often either is reported.
3. Mail that's too recent to have drawn complaints never improves a standing.
4. A sender never learns which recipient complained, so nothing that it sees depends on complaints
   or retractions. It sees no totals but its own.
5. A day's mail never weighs more as it gets older.
6. A new subdomain starts from its parent's record, and once it has earned its own, the parent's no
   longer matters.
7. A report that was accepted is counted once, on the day of sending, and its trace is never lost.

## Other rules
- A batch's id is unique across all reporters and senders. Its details are final, so the same id
  with other details gets 409. Later deliveries go in a batch of their own.
- Names are ASCII, so an international domain is given in its `xn--` form. Case and a final dot are
  ignored, and a sender needs at least two labels.
- Case, a `+tag`, quotes, backslashes, spaces around the name and the encoding of an accent don't
  make a different mailbox. Other aliases are the reporter's to resolve. It has to send the bare
  address, too, since `mailto:ann@…` would be another mailbox.
- No recipient's address is saved, logged or shown to anyone. The store keeps its SHA-256, which
  someone who has the data folder could check a guess against.
- A bad address counts once for each sender and day of sending, and can't be retracted.
- Of a mailbox's latest complaint and latest retraction, the later `at` wins, and a retraction wins
  a tie. So a recipient can complain again after retracting.
- A complaint is never too late. It gets the weight of its day of sending.
- These get 422: a time over five minutes ahead of the server's clock, a reaction over five minutes
  before its batch was sent, mail from before 1970, and over ten billion deliveries from one sender
  in a day.
- Any domain has a standing, even one that has sent nothing. Only those that have sent are listed.
- A risk stops at a million. A sender whose evidence fades goes back to borrowing its parent's.
- A history shows each day as it was known when that day ended. A late report changes the day that
  it was heard, and not the days before.
- A sender's key covers one exact domain, and not its subdomains.
- A sender's weeks run from Monday, and go by the day of sending. A late report updates its week.
