# Sender reputation
An HTTP service that turns deliveries, bad addresses and delayed spam complaints into fading
reputations for mail senders. SPEC.md is the brief. NOTES.md has the open questions and the rules.

## Running it
    stet build
    export ADMIN=$(od -An -N24 -tx1 /dev/urandom | tr -d ' \n')
    ADMIN_TOKENS=root:$ADMIN tmp/main &

It listens on `HOST`:`PORT` (127.0.0.1:8080), and keeps its data in the folder `DATA` (data).
`ADMIN_TOKENS` is a list of `name:token` pairs, with commas between. Put TLS in front of it.

    call() { curl -s "127.0.0.1:8080$2" -H "authorization: Bearer $1" ${3:+--json "$3"}; echo; }
    key() { call $ADMIN /keys "$1" | sed 's/.*"token":"\([^"]*\)".*/\1/'; }
    MTA=$(key '{"name":"mx1","role":"reporter"}')
    ANALYST=$(key '{"name":"Ada","role":"analyst"}')
    SHOP=$(key '{"name":"Shop","role":"sender","domain":"shop.example"}')

    SENT=$(date -u -d '5 days ago' +%FT%TZ) NOW=$(date -u +%FT%TZ)
    call $MTA /deliveries '{"batch":"b1","sender":"shop.example","sent_at":"'$SENT'","delivered":5000}'
    call $MTA /complaints '{"batch":"b1","mailbox":"ann@mail.example","at":"'$NOW'"}'
    call $ANALYST /senders/shop.example          # scores 93
    call $ANALYST /senders/news.shop.example     # inherits that
    call $ANALYST '/senders/shop.example/history?days=1'
    call $SHOP /totals

## Routes
Each is for one role. Times are RFC 3339, and dates are in UTC.

| Role | Route | What it takes or gives |
|-|-|-|
| admin | `POST /keys` | `name`, `role`, and for a sender its `domain`. The `token` is shown once |
| admin | `GET /keys`, `DELETE /keys/:id` | Lists keys, and revokes one |
| reporter | `POST /deliveries` | `batch` (an id of your own), `sender`, `sent_at`, `delivered` |
| reporter | `POST /bad-addresses` | `batch`, `mailbox` |
| reporter | `POST /complaints`, `POST /retractions` | `batch`, `mailbox`, and `at`, when the recipient acted |
| analyst | `GET /senders` | Each sender's score, by name |
| analyst | `GET /senders/:sender` | Its score, what it inherits, and each day's counts and weight |
| analyst | `GET /senders/:sender/history?days=&until=` | Each day's score, and the points due to `fading`, mail `settling`, new `reports` and the `parent`. Up to 366 days, or 30 by default |
| analyst | `GET /senders/:sender/reports/:date` | Each report that changed a count that day, and who sent it |
| sender | `GET /totals` | Its own deliveries, bad addresses and approximate complaints, by week |
| anyone | `GET /healthz` | Whether the server is up |

A report's reply has the `sender` and day (`sent_on`) that it was tied to, and whether it `changed`
a count. Any report is safe to send again. A reaction that comes before its batch gets 409
`unknown_batch`, and should be sent again later. Lists take `limit` (up to 200) and `cursor`, which
is the last page's `next`.

## How a standing is worked out
- Each day's mail has a weight that halves every 14 days from the day of sending, and is 0 at 280.
- **Risk** is weighted complaints for each million weighted deliveries. Twenty bad addresses count
  as one complaint.
- Deliveries count only after three whole days, so Monday's count from Friday. Complaints and bad
  addresses count at once.
- A sender with under 1,000 weighted deliveries makes up the rest at its parent's risk. Above the
  last parent, that's a stranger's risk of 2,000.
- **Score** is 300,000 / (3,000 + risk), rounded down. From 75 it's `good`, from 50 `fair`, and
  below that `poor`. A stranger scores 60.

## What's proved
The proofs take the store's word for how its tables behave.
- No route can make a day's complaints or bad addresses differ from what its mailboxes add up to, at
  one each at most, or its deliveries from what its batches add up to.
- An accepted reaction changes only its mailbox's record for its batch's sender and day. There, a
  retraction cancels all but a later complaint, and order and repeats make no difference.
- No route can change the counts without adding as much to the trail, or alter what's in the trail.
- In the arithmetic of a score:
  - Recent deliveries change nothing, and neither recent mail nor a complaint raises the score of a
    sender or its subdomains. More clean mail never lowers the sender's own.
  - A day's weight never grows with age.
  - A subdomain with no evidence has its parent's risk, and one with 1,000 weighted deliveries owes
    nothing to its parents.
- No route can change a week's figure for complaints once it can be shown, unless the clock is set
  back. Any figure could have come from any number of complaints, with another blur.

## What's only tested
- Finding a sender's days and parents for that arithmetic, and its history. Both are compared with a
  plain model, through the whole server.
- That different spellings of a mailbox or a domain are one.
- That each role keeps to its routes, that a sender sees only its own totals, that its replies are
  the same whichever recipient complained, and that the blur is spread as it should be.
- That accepted reports survive crashes and bad disks, and count once when they race or are retried.
- Size: test/run.stet loads a domain 123 levels deep, with 280 days of mail at each level.
