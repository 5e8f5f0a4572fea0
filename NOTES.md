# Notes

## Open questions
SPEC.md is a short brief. These are the readings that I chose, and the owner may want others.

1. **When a layer's limit for the year runs out, does the layer above drop down?** Here it does: a
   layer is offered whatever the one below didn't take. With fixed attachment points, the customer
   would pay that gap instead.
2. **Whose is the deductible?** Here each policy has its own, which the customer pays once for each
   incident, out of what reaches that layer. Give the upper layers 0 for a single deductible. It
   doesn't count toward the layer's limits, and still applies once they have run out.
3. **What has a preview "relied on"?** Here it's every share, before and after, of every claim that
   it changes. Someone else's commit refuses mine if mine would now do anything else. If there's
   enough coverage for both, both go through, with one exception: mine is also refused if a row
   would now name another cause for the same amounts, since rule 5 covers all that a preview showed.
4. **Should each person have a share of the server's memory?** Here nobody has a quota, and a cursor
   that isn't read to its end stays open while its client does. So a few idle cursors on a very
   large tower can make its previews `busy` for everyone, and open edits or other towers' cursors
   can do that to its commits. The alternatives are a quota, or closing idle cursors sooner.

## What must always hold
1. The insurers' shares and the customer's share add up to each loss, to the cent.
2. No insurer pays more than its limit for one incident, or more than its limit for the year.
3. The customer isn't left with a cent that a layer has room for, apart from deductibles, and an
   earlier loss gets the coverage before a later one.
4. A preview lists every share that would change, with the limit behind it, and no other share.
5. A commit does exactly what its preview showed, or nothing. So it's refused if someone else has
   since used coverage that the preview relied on.
6. Nobody sees a revision until it's committed, and a confirmed commit is never lost.

## Other rules
- A tower's year runs from its first day to the day before its anniversary. A loss outside it is
  rejected, and dates aren't compared with today's.
- Claims are replayed by their own dates, even within an incident. Claims of one day go in the order
  that they were committed, and within a commit in the order that they were added.
- A tower's policies and a claim's date never change, and nothing is removed. To correct a tower,
  load it under another name. To withdraw a claim, revise it to 0.
- A tower's insurers have different names, and none is named `customer`.
- A name has 1 to 64 letters, digits, `-`, `_` or `.`, and begins with a letter or a digit. Case
  matters, in commands too. Claims and incidents belong to one tower.
- An amount is written as `1200` or `1200.50`, is from 0 to a trillion, and is never rounded.
- If a layer's two limits run out on the same cent, the year's is named.
- If several terms moved a share, the one that's nearest to it in the tower is named. The customer's
  deductibles and uncovered loss count as one share, which is at the top. A term that only shifts
  money between those parts, or between two insurers, hasn't moved it.
- If no term moved a share, the loss did. A share that grew with it names the insurer's own limit if
  the loss passes that, and otherwise the limit just below, if there is one. The customer's names
  the top limit if the loss passes that, and otherwise the highest deductible that takes more.
- A preview starts from the latest commit, and not from the one at BEGIN. A commit needs a preview
  since the last edit, but its cursor doesn't have to be read.
- A rejected request changes nothing and leaves the session open, with its other edits. The one
  exception is that a rejected PREVIEW still discards the one before it.
- If two sessions add the same claim, the second's commit is refused, and so are its previews until
  it says UNDO for that claim.
- A connection has one session and one cursor. A cursor shows the moment when it was opened, and
  closes at its end or when another opens. A preview's also closes at an edit or the session's end.
- A session isn't saved. It's lost at a restart, or after an hour of silence.
- The quotas are 100,000 towers, 16 layers and 100,000 claims in a tower, 10,000 claims edited in a
  session, and 65,536 bytes in a line.
- Replays of over 1,000 claims run one at a time, and smaller reads take turns beside them. A
  request gets `busy` if it waits 30 seconds for its turn.
- A replay or an edit also gets `busy` if it could take the server past 60% of its memory, counting
  everyone's edits and cursors. UNDO and ROLLBACK still work, and FETCH gives 10 rows at a time.
  A cursor opens only if it leaves room for a commit that replays as many claims.
