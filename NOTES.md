# Notes

## Open questions
There are none.

## What must always hold
1. The insurers' shares and the customer's share add up to each loss, to the cent.
2. No insurer's shares come to more than its limit for one incident, or its limit for the year.
3. The customer isn't left with a cent that a layer has room for, apart from deductibles, and an
   earlier loss gets the coverage before a later one.
4. Once an amendment is committed, every share is what a tower loaded with those terms would give
   the same claims.
5. A preview lists every share that would change, with the limit behind it, and no other share.
6. A commit saves exactly what its preview showed, with each payment once, or saves nothing. So it
   changes no terms that its session has taken back, and it's refused if someone else has since used
   coverage that the preview relied on.
7. Nobody sees a revision until it's committed. A confirmed commit is never lost, and a committed
   payment never changes or goes away.
8. However many people commit at once, no insurer's total paid passes its year limit, no paid is
   below 0, and none is raised above its share or its incident limit.
9. Each insurer's shares equal its paid, plus owed, less overpaid, to the cent.
10. No commit newly leaves a claim outside an incident that has its name, however many people commit
    at once.
11. A confirmed commit leaves its own tower readable by someone who is alone on the server, with the
    same memory. It doesn't answer for any other tower.

## Other rules

### Towers and claims
- A name has 1 to 64 letters, digits, `-`, `_` or `.`, and begins with a letter or a digit. Case
  matters, in commands too. Claims and incidents belong to one tower. A tower's insurers have
  different names, and none is named `customer`.
- An amount is written as `1200` or `1200.50`, is from 0 to a trillion, and is never rounded.
- A tower's year runs from its first day to the day before its anniversary. A loss outside it is
  rejected, and dates aren't compared with today's. To correct a tower's first day or insurers, load
  it under another name. To withdraw a claim, revise it to 0.
- A deductible doesn't count toward its layer's limits, and still applies once they have run out.
- Claims are replayed by their own dates, even within an incident. Payments' dates don't affect any
  sum or order.
- A saved claim that's already outside the incident of its name doesn't stop an edit that adds to
  that incident. It counts again once a commit has joined them or emptied the incident.

### Causes
- If a layer's two limits run out on the same cent, the year's is named.
- In finding the nearest term, the customer's deductibles and uncovered loss count as one share,
  which is at the top. A term that only shifts money between those parts, or between two insurers,
  hasn't moved it.
- A share that no term moved, and that grew with its loss, names the insurer's own limit if the loss
  passes that, and otherwise the limit just below, if there is one. The customer's names the top
  limit if the loss passes that, and otherwise the highest deductible that takes more.

### Sessions
- A preview starts from the latest commit, and not from the one at BEGIN. Its cursor doesn't have to
  be read before a commit.
- A preview relies on its rows, causes included, and on the loss and every share, before and after,
  of each claim that it changes, even if it only pays that claim. It doesn't rely on a paid that has
  no BALANCE row, unless that would now get it rejected. So someone else's amendment stops a commit
  only if it changes one of those rows or shares, or would get it rejected.
- A rejected request changes nothing and leaves the session open, with its other edits. The one
  exception is that a rejected PREVIEW still discards the one before it.
- A payment is checked for `payment-exists`, then `no-claim`, `bad-payment` and the session's quota.
- PREVIEW checks for `claim-exists`, `payment-exists` and the tower's quotas before it judges any
  paid. If several paids break the same rule, it names the first in replay order, and then the
  lowest layer. A year limit that's amended to below the total paid is judged next, lowest layer
  first, and then `outside-incident`, which names the first such claim in replay order.
- If two sessions add the same claim, the second's commit is refused, and so are its previews until
  it says UNDO for that claim. The same goes for a payment's reference, which UNDO frees.
- A session raises a paid if its PAYs for that claim and insurer come to more than its REFUNDs. If
  they cancel out, they're still listed and saved.
- An AMEND that differed from the committed terms when it was entered stays in its session, even if
  someone else goes on to commit the same terms.
- A connection has one session and one cursor. A cursor shows the moment when it was opened, and
  closes at its end or when another opens. A preview's also closes at an edit or the session's end.
- A session isn't saved. It's lost at a restart, or after an hour of silence, even partway through a
  line, or an hour of leaving a reply unread. Someone who hasn't signed in has a minute to finish
  their first line once it's begun.

### Quotas, turns and memory
- The quotas are 100,000 towers, 16 layers and 100,000 claims in a tower, 10,000 claims edited in a
  session, and 65,536 bytes in a line. Payments have their own, of 10,000 in a session and 200,000
  in a tower. Neither payments nor amendments count as claims edited.
- Replays of over 1,000 claims run one at a time, and smaller reads take turns beside them. A
  request gets `busy` if it waits 30 seconds for its turn. For turns and for memory, four of a
  tower's payments count as one claim, and so does each of a session's. PAYMENTS counts as a replay.
- A replay or an edit gets `busy` if it could take the server past 60% of its memory, counting
  everyone's edits and cursors, since nobody has a quota of their own. UNDO and ROLLBACK still work,
  and FETCH gives 10 rows at a time. Within that 60%:
  - A cursor opens only if it leaves room for a commit that replays as many claims. So even someone
    who's alone on a full tower may have to read one cursor to its end before opening another.
  - A session may add claims, payments or refunds only while a read of the grown tower would fit
    with 6 MB and 2% of the memory to spare. That's judged after a preview's other rejections and
    after `stale`. A commit goes by the memory that its preview found, less what's been saved since,
    so a new PREVIEW may find more.
