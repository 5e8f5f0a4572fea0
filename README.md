# Layered Claim Coverage Trials

A claims server that runs a business's losses through deductibles and stacked policy limits. Staff
try out a revision in a session, see how it changes the shares of every later claim and which limit
is behind each change, and then commit it or roll it back.

## Running it

    stet build
    TOKENS=ann:0123456789abcdef tmp/main --listen 127.0.0.1:9000 --data data

TOKENS lists the staff, as comma-separated `name:token` pairs. Make real tokens from 16 random
bytes. All staff may do everything. The connection isn't encrypted, so beyond one machine, put it in
a tunnel.

Connect with a line client such as `nc 127.0.0.1 9000`, and type the lines that are marked `>`. Here
the customer pays the first 10 of an incident. Alpha pays up to 50 more, and 80 in the year, and
beta covers the layer above. Raising the fire from 30 to 70 leaves alpha too little for the flood.

    > AUTH 0123456789abcdef
    OK ann
    > LOAD acme 2026-01-01 alpha 10 50 80 beta 0 100 100
    OK
    > BEGIN acme
    OK
    > ADD fire 2026-02-01 30
    OK
    > ADD flood 2026-05-01 60
    OK
    > PREVIEW
    OK 2
    > COMMIT
    OK
    > BEGIN acme
    OK
    > REVISE fire 70
    OK
    > PREVIEW
    OK 2
    > FETCH 100
    LOSS fire 2026-02-01 30.00 70.00 - -
    SHARE fire alpha 20.00 50.00 incident-limit alpha
    SHARE fire beta 0.00 10.00 incident-limit alpha
    SHARE flood alpha 50.00 30.00 year-limit alpha
    SHARE flood beta 0.00 20.00 year-limit alpha
    OK end
    > COMMIT
    OK
    > CLAIMS acme
    OK 2
    > FETCH 100
    CLAIM fire 2026-02-01 70.00 - alpha=50.00 beta=10.00 customer=10.00
    CLAIM flood 2026-05-01 60.00 - alpha=30.00 beta=20.00 customer=10.00
    OK end

## The protocol

A request is one line of words, over TCP. A reply is any number of rows, and then a line that's
`OK …` or `ERR code explanation`. A *tower* is one business's stack of policies for one year.

| Request | What it does | After `OK` |
|-|-|-|
| `AUTH token` | Signs in. It has to come first | your name |
| `LOAD tower first-day (insurer deductible incident-limit year-limit)...` | Saves a tower, lowest layer first | |
| `POLICIES tower` | Gives a POLICY row for each layer | the first day |
| `CLAIMS tower` | Opens a cursor on the committed claims | how many there are |
| `BEGIN tower` | Opens a session | |
| `ADD claim date amount [incident]` | Adds a loss | |
| `REVISE claim amount` | Changes its amount | |
| `GROUP incident claim...` | Moves claims into an incident, to share its deductibles and limits | |
| `UNGROUP claim...` | Makes each an incident by itself again | |
| `UNDO claim` | Forgets this session's edits to a claim | |
| `PREVIEW` | Replays the year with the edits, and opens a cursor on the changes | how many claims change |
| `FETCH rows` | Reads up to that many rows, at most 1,000 | `more` or `end` |
| `COMMIT` | Saves what was previewed, and ends the session | |
| `ROLLBACK` | Ends the session, as disconnecting does | |

The rows are these, with `-` for nothing:

    POLICY insurer deductible incident-limit year-limit paid-this-year
    CLAIM claim date amount incident insurer=share... customer=share
    LOSS claim date old-amount new-amount old-incident new-incident
    SHARE claim party old-share new-share cause insurer

A SHARE's cause is the `deductible`, `incident-limit` or `year-limit` of the insurer that's named
last. It's `loss -` if the loss itself shrank, or grew without meeting a limit.

`ERR stale` means that someone else's commit has changed what your preview relied on. Your edits are
kept, so PREVIEW again. After `ERR busy` or `ERR not-saved`, try again later. After `ERR unsure` or
no reply, a write may have been saved, so look before you repeat it. The server says `BYE reason` if
it's full or stopping, or if a client is idle or sends too long a line. NOTES.md has the finer rules.

## What's proved

For any policies and any list of losses:

- The insurers' shares and the customer's add up to each loss, to the cent.
- No layer pays more than its limit for an incident, or its limit for the year.
- At each layer, a loss first meets what's left of its incident's deductible. The insurer then pays
  all of the rest that the losses before it have left room for.
- Comparing two versions of a year finds every share that differs, with its old and new amounts, and
  no other share.
- A deductible or limit that's named as a cause did apply to that claim, before or after. A claim
  whose amount is unchanged never gets `loss` as its cause.

**Checked on every commit:** the edits are replayed on the latest data, and are saved only if they
make exactly the changes that were previewed. The store also refuses to change a tower, or to remove
a claim or move it in its year.

**Only tested:** putting the saved claims in date order and applying a session's edits to them,
which of the limits that applied is named, parsing, the text of the rows, the cursor, sign-in, and
that a commit saves its edits whole and survives a crash. Random sessions of two people are compared
with a model that hands out each cent, and commits are simulated with races, crashes and bad disks.
test/largest.py runs 100,000 claims through 16 layers, where a preview or a commit takes about half
a second.
