# Layered Claim Coverage Trials

This is a server for claims staff. It works out how much of each of a business's losses falls on
each of its insurers. One loss can use up coverage that a later one needed, so staff try out a
revision first, see how it changes every later claim and why, and then commit it or roll it back.
They also record what each insurer has paid, see who owes whom, and correct a policy's terms.

## How a loss is shared

A business, which is the *customer*, may have several insurers. Each insurer's policy is a *layer*,
which is offered whatever part of a loss the layer below didn't take. The stack of layers for one
business and one year is a *tower*.

A *claim* records one loss. An *incident* is one event, such as a storm, which may cause several
claims. A claim is an incident by itself unless staff put it in a named one.

Each layer has three *terms*. The customer bears its *deductible*, once for each incident, out of
what reaches that layer. The insurer covers the rest, up to its *incident limit* for one incident
and its *year limit* for the whole year. The customer bears whatever passes the top layer.

The part of a loss that falls on an insurer or on the customer is their *share*. The server finds
the shares by *replaying* the year's claims in order of date, so an earlier claim gets the coverage
first. A share isn't a payment, and *paid* always means money that has changed hands.

## Running it

Build the server and start it. It keeps its data in the folder that `--data` names.

    stet build
    TOKENS=ann:0123456789abcdef tmp/main --listen 127.0.0.1:9000 --data data

TOKENS lists the staff, as comma-separated `name:token` pairs. Make real tokens from 16 random
bytes. All staff may do everything. The connection isn't encrypted, so beyond one machine, put it in
a tunnel.

Connect with a line client such as `nc 127.0.0.1 9000`, and type what follows each `>`. The examples
on this page run one after another, on one connection, starting with no data.

This one loads a tower of two layers. The customer bears the first 10 of an incident. Alpha covers
up to 50 more, and 80 in the year, and beta covers up to 100 above that. Edits are made in a
*session*, which BEGIN opens, and nobody else sees them until they're previewed and committed.

    > AUTH 0123456789abcdef
    OK ann
    > LOAD acme 2026-01-01 alpha 10 50 80 beta 0 100 100
    OK
    > BEGIN acme
    OK
    > ADD fire 2026-02-01 30
    OK
    > ADD flood 2026-05-01 60
    OK
    > PREVIEW
    OK 2
    > COMMIT
    OK

The fire then turns out to cost 70. PREVIEW opens a *cursor* on what would change, and FETCH reads
its rows. Each SHARE row has the old share, the new one and the term behind the change. Here alpha
takes more of the fire, which leaves it too little for the flood.

    > BEGIN acme
    OK
    > REVISE fire 70
    OK
    > PREVIEW
    OK 2
    > FETCH 100
    LOSS fire 2026-02-01 30.00 70.00 - -
    SHARE fire alpha 20.00 50.00 incident-limit alpha
    SHARE fire beta 0.00 10.00 incident-limit alpha
    SHARE flood alpha 50.00 30.00 year-limit alpha
    SHARE flood beta 0.00 20.00 year-limit alpha
    OK end
    > COMMIT
    OK
    > CLAIMS acme
    OK 2
    > FETCH 100
    CLAIM fire 2026-02-01 70.00 - alpha=50.00 beta=10.00 customer=10.00
    CLAIM flood 2026-05-01 60.00 - alpha=30.00 beta=20.00 customer=10.00
    OK end

## Limits to know about

- A script has to stop at its first ERR. Otherwise its later edits can land in the session that's
  still open, which may be on another tower.
- Any name after ADD's amount is taken as an incident, even `200.50` or `USD`.
- A claim's date can't be corrected, and a payment can't be moved to another claim.
- After a crash, a data file that has been cut short opens without its last commits. The data folder
  mustn't be swapped while the server runs.
- Idle cursors, or growth in other towers, can make a full tower's reads `busy`. A commit answers
  only for keeping its own tower readable.

## Memory

The server may use all of its machine's or container's memory, or as much as STET_MEMORY says. Give
it at least 100M, and 1G for a tower of 100,000 claims. That's enough for two or three people on
such a tower, so add 250M for each further one. Four payments need about as much as one claim, so
with 200,000 payments as well, start from 1500M.

100M holds a tower of about 11,000 claims, on up to 16 layers, and fewer if it has payments or other
towers take much of the memory. A preview or a commit is `ERR busy` if its new claims or payments
would leave the tower too large for one person to read and revise. If that goes on when nobody else
is connected, the cure is more memory.

## The protocol

A request is one line of words, over TCP. A reply is any number of rows, and then a line that's
`OK …` or `ERR code explanation`.

| Request | What it does | After `OK` |
|-|-|-|
| `AUTH token` | Signs in. It has to come first | your name |
| `LOAD tower first-day (insurer deductible incident-limit year-limit)...` | Saves a tower, lowest layer first | |
| `POLICIES tower` | Gives a POLICY row for each layer | the first day |
| `CLAIMS tower` | Opens a cursor on the committed claims | how many there are |
| `PAYMENTS tower [claim]` | Opens a cursor on the committed payments, by commit and then as entered | how many there are |
| `DUES tower` | Opens a cursor on the dues that aren't 0, and then each insurer's TOTAL | how many DUE rows |
| `BEGIN tower` | Opens a session | |
| `ADD claim date amount [incident]` | Adds a loss | |
| `REVISE claim amount` | Changes its amount | |
| `GROUP incident claim...` | Moves claims into an incident, to share its deductibles and limits | |
| `UNGROUP claim...` | Makes each an incident by itself again | |
| `PAY reference claim insurer date amount` | Records money from the insurer to the customer | |
| `REFUND reference claim insurer date amount` | Records money that was returned | |
| `AMEND insurer deductible incident-limit year-limit` | Replaces that insurer's terms, for the whole year | |
| `UNDO claim` | Forgets this session's edits to a claim, and its payments on it | |
| `PREVIEW` | Replays the year with the edits, and opens a cursor on the changes | how many claims change |
| `FETCH rows` | Reads up to that many rows, at most 1,000 | `more` or `end` |
| `COMMIT` | Saves what was previewed, and ends the session | |
| `ROLLBACK` | Ends the session, as disconnecting does | |

The rows are these, with `-` for nothing:

    POLICY insurer deductible incident-limit year-limit coverage-used
    CLAIM claim date amount incident insurer=share... customer=share
    TERMS insurer old-deductible new-deductible old-incident-limit new-incident-limit old-year-limit new-year-limit
    LOSS claim date old-amount new-amount old-incident new-incident
    SHARE claim party old-share new-share cause insurer
    PAYMENT reference claim insurer date amount who
    BALANCE claim insurer old-paid new-paid old-due new-due
    DUE claim insurer share paid due
    TOTAL insurer share paid owed overpaid

A POLICY's `coverage-used` is the sum of that insurer's shares for the year. It isn't money paid.

A SHARE's cause is the `deductible`, `incident-limit` or `year-limit` of the insurer that's named
last. It's `loss -` if no term moved the share, and the loss shrank or grew without meeting a limit.

`ERR stale` means that someone else's commit has changed what your preview relied on. Your edits are
kept, so PREVIEW again. After `ERR busy` or `ERR not-saved`, try again later. After `ERR unsure` or
no reply, a write may have been saved, so look before you repeat it. The server says `BYE reason` if
it's full or stopping, or if a client is idle or sends too long a line. NOTES.md has the finer
rules.

### Incidents

An incident exists while any claim is in it, and naming it after a claim doesn't put that claim in
it. So PREVIEW is `ERR outside-incident fire …` if the edits would leave the claim `fire` outside an
incident named `fire`, whichever came first. `GROUP fire fire` joins them. If they aren't one
incident, give the incident another name. A claim that's already outside in saved data doesn't
count, and keeps its shares.

### Payments

An insurer's *paid* on a claim is its PAYs less its REFUNDs. Its *due* is its share less its paid,
with a minus sign if it has overpaid. Payments never move a share, and a committed one never changes
or goes away. A reference is used once in a tower, and a repeat is `ERR payment-exists`. An unknown
insurer, an amount of 0 or a date before the claim's is `ERR bad-payment`.

PREVIEW judges all of a session's edits together. It's rejected with the first of these that applies
anywhere, followed by the claim and the insurer, as in `ERR over-share fire beta …`:

1. `over-refunded`: a paid would be below 0.
2. `over-share`: the session raises a paid, and it would be above its new share.
3. `over-limit`: the session raises a paid, and that insurer's total paid would be above its limit
   for that claim's incident, or for the year.

A revision or a grouping that leaves earlier payments too high is accepted. A claim with a new
payment counts as changed. After its LOSS and SHARE rows come its new payments, where a refund has a
minus sign. Then comes a BALANCE for each insurer whose paid changes, or whose share changes while
its paid isn't 0.

Going on from the first example, alpha pays part of its share of the fire, and beta pays all of its
share of the flood.

    > BEGIN acme
    OK
    > PAY p1 fire alpha 2026-03-01 20
    OK
    > PAY p2 flood beta 2026-06-01 20
    OK
    > PREVIEW
    OK 2
    > FETCH 100
    PAYMENT p1 fire alpha 2026-03-01 20.00 ann
    BALANCE fire alpha 0.00 20.00 50.00 30.00
    PAYMENT p2 flood beta 2026-06-01 20.00 ann
    BALANCE flood beta 0.00 20.00 20.00 0.00
    OK end
    > COMMIT
    OK
    > DUES acme
    OK 3
    > FETCH 100
    DUE fire alpha 50.00 20.00 30.00
    DUE fire beta 10.00 0.00 10.00
    DUE flood alpha 30.00 0.00 30.00
    TOTAL alpha 80.00 20.00 60.00 0.00
    TOTAL beta 30.00 20.00 10.00 0.00
    OK end

A TOTAL's `owed` sums the insurer's positive dues, and `overpaid` its negative ones, unsigned.

### Amendments

AMEND replaces an insurer's three terms as if the tower had been loaded with them. The insurers'
names, their order and the first day can't change. An unknown insurer is `ERR no-insurer`. A second
AMEND of the same insurer replaces the first. To take an amendment back, give the terms that are
committed at that moment, which leaves the session with no amendment of that insurer. Like any edit,
that needs a new preview. UNDO is only for claims.

A preview begins with a TERMS row for each policy that would change, lowest layer first, and these
aren't in its count. Old shares are by the committed terms, and new shares by the amended ones. The
session's payments are judged by the amended terms too.

Going on from the payments above, alpha's year limit should have been 100. Alpha then covers more of
the flood, so beta has overpaid 20, which the customer returns.

    > BEGIN acme
    OK
    > AMEND alpha 10 50 100
    OK
    > PREVIEW
    OK 1
    > FETCH 100
    TERMS alpha 10.00 10.00 50.00 50.00 80.00 100.00
    SHARE flood alpha 30.00 50.00 year-limit alpha
    SHARE flood beta 20.00 0.00 year-limit alpha
    BALANCE flood beta 20.00 20.00 0.00 -20.00
    OK end
    > REFUND r1 flood beta 2026-07-01 20
    OK
    > PREVIEW
    OK 1
    > COMMIT
    OK
    > PAYMENTS acme flood
    OK 2
    > FETCH 100
    PAYMENT p2 flood beta 2026-06-01 20.00 ann
    PAYMENT r1 flood beta 2026-07-01 -20.00 ann
    OK end

An amendment may leave earlier payments above a share or an incident limit. But a year limit can't
go below that insurer's total paid. PREVIEW is then `ERR over-limit - alpha …`, with `-` for the
claim, until the session refunds the excess or amends the limit again.

## What's proved

`stet prove` checks these for every input, and not just for examples.

**Shares** follow these rules for any policies and any list of losses:

- The insurers' shares and the customer's add up to each loss, to the cent.
- No layer's shares come to more than its limit for an incident, or its limit for the year.
- At each layer, a loss first meets what's left of its incident's deductible. The insurer's share is
  all of the rest that the losses before it have left room for.

**Previews** follow these rules for any saved claims and any edits:

- An edit that's accepted records just what was asked, and one that's rejected records nothing. An
  AMEND that gives the committed terms leaves no amendment of that insurer.
- A preview replays each of the tower's claims and each new one once, with the edits, by date.
  Within a day the saved claims keep their order, and the new ones follow as they were added.
- It lists just the claims that are new, have a new amount or incident, have a new payment or have a
  share that moves, and it finds every share that moves. Old shares are the committed ones, and new
  shares follow all of the edits, amendments included.
- It lists each policy whose terms would change, lowest layer first, and no other.
- Each of the session's payments is listed under its claim, as entered. A listed claim has just the
  balances that Payments describes, with the right paids and dues.
- It's rejected exactly when someone else has added one of its new claims, one of its references is
  found to be used, the tower would be too full, a paid that it changes breaks one of the three
  rules under Payments, an insurer's total paid would be above its year limit, or a claim would
  newly be outside the incident that has its name. Finding the used references is only tested.

**Causes** are named by these rules:

- If any term moved a share, the one that's nearest to that share in the tower is named. A term
  counts if it runs out on that claim either before or after the edits, and takes more in the other
  case. For the customer's share, it also has to shift money to or from the insurers.
- If no term moved it, the share rose or fell with the loss. The cause is then `loss`, or the term
  that a larger loss ran into, by the rule in NOTES.md.
- If a claim's amount is the same, its cause is a term that had a different amount left for it,
  after any amendment and the earlier claims. It's never `loss`.

**Commits** follow these rules, whatever has been committed since the preview:

- A commit goes through exactly when a new preview would list the same terms and the same claims,
  with the same losses, shares, causes, payments and balances. Otherwise it saves nothing.
- The claims and shares then change just as the preview showed. The claims are saved in the order
  that was replayed, and no other tower changes.
- The tower then has the terms that the preview showed. Its insurers, their order and its first day
  stay the same, and so does each policy that the session has no amendment of. Every share is what a
  replay of its claims under those terms gives, as it is for a tower that was loaded with them.
- The tower's payments are then the earlier ones followed by the session's, each once, and those are
  the ones that the preview showed.
- No commit leaves an insurer's total paid past its year limit, amended or not. None takes a paid
  below 0, or raises a paid above its share or past its incident's limit. But a revision, a grouping
  or an amendment may leave an earlier payment above either of those two.
- No commit leaves a claim outside an incident that has its name, unless it already was.
- COMMIT uses the session's own edits and preview, and says OK only if that preview still holds and
  the change has been accepted for saving.
- No request but LOAD and COMMIT writes. Loading a tower changes no claim, no payment and no other
  tower.

**Dues** follow these rules for any committed claims and payments:

- Each due that isn't 0 is listed, in replay order and lowest layer first, and no other is.
- Each total is the sum over all of the tower's claims, and an insurer's shares equal its paid, plus
  owed, less overpaid, to the cent.

The proofs cover working out shares, previews and dues, and what a commit hands to the *store*, the
library that keeps the data on disk. They don't cover reading a request or writing its reply, and
they trust the store. A request can still get `busy` or end in a panic, and a write can still fail
on the disk.

The proofs about committed claims also need the numbers that order a day's claims to be intact.
Every change is proved to keep them so. Data that's read from disk gets only the store's own check
for damaged files.

## What's checked on every write

The store refuses to remove a tower, or to change anything of it but its terms. It refuses to remove
a claim or move it in its year, or to add one outside that year. It refuses to change or remove a
payment, or to add one that repeats a reference, is for 0, has no claim or insurer, or is dated
before its claim. Each preview and commit also checks that the session's payments still have their
claims.

## What's only tested

`stet test --scripts` runs the tests. These parts are tested, but not proved:

- The server signs staff in, parses each request, passes it to the right code and decides which
  edits to accept. That includes where a tower's year ends and whether a reference is used, which
  the store's checks rely on too.
- It turns a preview or a listing into rows, pages through them, counts the DUE rows and picks out
  one claim's PAYMENTS. It chooses which rule and claim a rejected preview names. For POLICIES, it
  sums the coverage used, as of the same moment as the terms.
- COMMIT checks the preview that you were last shown, and an edit discards that preview.
- Commits take turns and survive a crash, and the server keeps to its memory, its quotas and its
  time limits. That a commit leaves its tower readable rests on measured sizes, with some to spare.

Random sessions of two people are compared with a model that hands out each cent, and that says
exactly which cause or fault is named and which commit is stale. Commits are simulated with races,
crashes and bad disks, and the examples on this page are run as they are written. test/largest.py
runs 100,000 claims and 200,000 payments through 16 layers, where a preview or a commit takes up to
about a second, even of an amendment that moves every share. test/memory.py crowds a server that has
too little memory, and test/growth.py reads and revises towers that have grown until they were
refused. slow/pauses.py, which is run by hand, pauses on real sockets.
