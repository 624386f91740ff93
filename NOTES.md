# Notes

## Open questions
SPEC.md is a short brief. These are the readings that were chosen, for the owner to confirm.

1. **Which day is "per day"?** The UTC day on which the mail was sent, and not the day of the
   complaint. A mailbox that complains about three of Monday's mailings counts once, and one
   retraction cancels that one complaint, whichever of the three it names.
2. **How much may a sender learn about complaints?** Any exact count names a recipient, since a
   sender can mail one person, or one person and its own test accounts. So a sender gets only a
   blurred figure for a whole week, once, and never its score. The blur makes every figure
   deniable, but it's statistical: a sender that repeats one experiment for many weeks could grow
   more confident. If that's too much, the figure has to go altogether.
3. **May recent mail worsen a standing?** Yes. Its complaints and bad addresses count at once, while
   its deliveries wait. So a sender whose volume jumps looks worse than it is for a few days. The
   other choice gives a spammer those days for free.
4. **Which relatives count?** Only the domains above a sender. A subdomain's mail never touches its
   parent or its siblings, since without a list of public suffixes, strangers under `co.uk` would
   share a record. So fresh subdomains of a parent that never sends each start as a stranger.
5. **Who verifies a sender?** The mailbox team, outside this service. An admin then issues a key for
   that one domain.
6. **What are the numbers?** The half-life, the wait, the weights and the grades aren't in the
   brief. They're constants at the top of src/scoring.stet.
7. **How long is evidence kept?** For good. The brief doesn't ask for anything to be deleted.

## Rules that must always hold
1. One mailbox counts as at most one complaint against a sender for each day of sending.
2. A retraction cancels exactly that complaint, however late, early or often either is reported.
3. Mail that's too recent to have drawn complaints never improves a standing.
4. A sender never learns which recipient complained, and sees no totals but its own.
5. Evidence never weighs more as it gets older.
6. A new subdomain starts from its parent's record, and once it has earned its own, the parent's no
   longer matters.
7. A report that was accepted is counted once, on the day of sending, and its trace is never lost.
