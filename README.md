# Layered Claim Coverage Trials

A claims server that runs a business's losses through deductibles and stacked policy limits. Staff
try out a revision in a session, see how it changes the shares of every later claim and which limit
is behind each change, and then commit it or roll it back.

## Running it

    stet build
    TOKENS=ann:0123456789abcdef tmp/main --listen 127.0.0.1:9000 --data data

TOKENS lists the staff, as comma-separated `name:token` pairs. Make real tokens from 16 random
bytes. All staff may do everything. The connection isn't encrypted, so beyond one machine, put it in
a tunnel.

The server may use all of its machine's or container's memory, or as much as STET_MEMORY says. Give
it at least 100M, and 1G for a tower of 100,000 claims. That's enough for two or three people on
such a tower, so add 250M for each further one.

Connect with a line client such as `nc 127.0.0.1 9000`, and type the lines that are marked `>`. Here
the customer pays the first 10 of an incident. Alpha pays up to 50 more, and 80 in the year, and
beta covers the layer above. Raising the fire from 30 to 70 leaves alpha too little for the flood.

    > AUTH 0123456789abcdef
    OK ann
    > LOAD acme 2026-01-01 alpha 10 50 80 beta 0 100 100
    OK
    > BEGIN acme
    OK
    > ADD fire 2026-02-01 30
    OK
    > ADD flood 2026-05-01 60
    OK
    > PREVIEW
    OK 2
    > COMMIT
    OK
    > BEGIN acme
    OK
    > REVISE fire 70
    OK
    > PREVIEW
    OK 2
    > FETCH 100
    LOSS fire 2026-02-01 30.00 70.00 - -
    SHARE fire alpha 20.00 50.00 incident-limit alpha
    SHARE fire beta 0.00 10.00 incident-limit alpha
    SHARE flood alpha 50.00 30.00 year-limit alpha
    SHARE flood beta 0.00 20.00 year-limit alpha
    OK end
    > COMMIT
    OK
    > CLAIMS acme
    OK 2
    > FETCH 100
    CLAIM fire 2026-02-01 70.00 - alpha=50.00 beta=10.00 customer=10.00
    CLAIM flood 2026-05-01 60.00 - alpha=30.00 beta=20.00 customer=10.00
    OK end

## The protocol

A request is one line of words, over TCP. A reply is any number of rows, and then a line that's
`OK …` or `ERR code explanation`. A *tower* is one business's stack of policies for one year.

| Request | What it does | After `OK` |
|-|-|-|
| `AUTH token` | Signs in. It has to come first | your name |
| `LOAD tower first-day (insurer deductible incident-limit year-limit)...` | Saves a tower, lowest layer first | |
| `POLICIES tower` | Gives a POLICY row for each layer | the first day |
| `CLAIMS tower` | Opens a cursor on the committed claims | how many there are |
| `BEGIN tower` | Opens a session | |
| `ADD claim date amount [incident]` | Adds a loss | |
| `REVISE claim amount` | Changes its amount | |
| `GROUP incident claim...` | Moves claims into an incident, to share its deductibles and limits | |
| `UNGROUP claim...` | Makes each an incident by itself again | |
| `UNDO claim` | Forgets this session's edits to a claim | |
| `PREVIEW` | Replays the year with the edits, and opens a cursor on the changes | how many claims change |
| `FETCH rows` | Reads up to that many rows, at most 1,000 | `more` or `end` |
| `COMMIT` | Saves what was previewed, and ends the session | |
| `ROLLBACK` | Ends the session, as disconnecting does | |

The rows are these, with `-` for nothing:

    POLICY insurer deductible incident-limit year-limit coverage-used
    CLAIM claim date amount incident insurer=share... customer=share
    LOSS claim date old-amount new-amount old-incident new-incident
    SHARE claim party old-share new-share cause insurer

A POLICY's `coverage-used` is the sum of that insurer's shares for the year. It isn't money paid.

A SHARE's cause is the `deductible`, `incident-limit` or `year-limit` of the insurer that's named
last. It's `loss -` if no term moved the share, and the loss shrank or grew without meeting a limit.

`ERR stale` means that someone else's commit has changed what your preview relied on. Your edits are
kept, so PREVIEW again. After `ERR busy` or `ERR not-saved`, try again later. After `ERR unsure` or
no reply, a write may have been saved, so look before you repeat it. The server says `BYE reason` if
it's full or stopping, or if a client is idle or sends too long a line. NOTES.md has the finer rules.

## What's proved

**Shares,** for any policies and any list of losses:

- The insurers' shares and the customer's add up to each loss, to the cent.
- No layer pays more than its limit for an incident, or its limit for the year.
- At each layer, a loss first meets what's left of its incident's deductible. The insurer then pays
  all of the rest that the losses before it have left room for.

**Previews,** for any saved claims and any edits:

- An edit that's accepted records just what was asked, and one that's rejected records nothing.
- A preview replays each of the tower's claims and each new one once, with the edits, by date.
  Within a day the saved claims keep their order, and the new ones follow as they were added.
- It lists each claim that's new, is edited to something else or has a share that moves, and no
  other. It finds each of those shares, and the old amounts are those of the committed year.
- It's rejected only if someone else has added one of the same claims, or the tower would be too
  full.

**Causes:**

- If any term moved a share, the nearest one that did is named. Such a term ran out in one version
  of the claim, and took more than that in the other. For the customer's share, it also shifted
  money to or from the insurers.
- Otherwise the loss moved the same way as the share. The cause is then `loss`, or the term that a
  larger loss ran into, by the rule in NOTES.md.
- If a claim's amount is the same, its cause is a term that earlier claims left a different amount
  of, and never `loss`.

**Commits,** whatever has been committed since the preview:

- A commit goes through exactly when a new preview would list the same claims, with the same losses,
  shares and causes. Otherwise it saves nothing.
- The preview is then the whole difference between the committed year just before and just after.
  The claims are saved in the order that was replayed, and no policy or other tower changes.
- No request but LOAD and COMMIT writes. Loading a tower changes no claim and no other tower. COMMIT
  uses the session's own edits and preview, and succeeds only if they passed that comparison and
  the store accepted the change.

**Where the proofs stop.** They cover calls that return, from a session's edits to its list of
changes and the rows that it saves, and take the store's word for what its tables do. A request can
still get `busy`, and a write can still fail on the disk. Those about the committed year need a
tower's claims to have different numbers, all below their count. That's proved of a new server and
kept by every change, but isn't checked of data that's read from disk, beyond the store's own check
for damaged files.

**Checked on every write:** the store refuses to change a tower, to remove a claim or move it in its
year, or to add one outside that year.

**Only tested:** parsing, which edits are accepted, passing each request to the right edit, the text
of the rows, the cursor, that an edit discards the preview, sign-in, `busy`, and that commits take
turns and survive a crash. So are the quotas and the hour's idle limit.

Random sessions of two people are compared with a model that hands out each cent, and that says
exactly which cause is named and which commit is stale. Commits are simulated with races, crashes
and bad disks. test/largest.py runs 100,000 claims through 16 layers, where a preview or a commit
takes about half a second. test/memory.py crowds a server that has too little memory.
