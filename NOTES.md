# Notes

## Open questions
SPEC.md is a short brief. These are the readings that I chose, and the owner may want others.

1. **When a layer's limit for the year runs out, does the layer above drop down?** Here it does: a
   layer is offered whatever the one below didn't take. With fixed attachment points, the customer
   would pay that gap instead.
2. **Whose is the deductible?** Here each policy has its own, which the customer pays once for each
   incident, out of what reaches that layer. Give the upper layers 0 for a single deductible. It
   doesn't count toward the layer's limits, and still applies once they have run out.
3. **What has a preview "relied on"?** Here it's every share, before and after, of every claim that
   it changes. Someone else's commit refuses mine if mine would now do anything else. If there's
   enough coverage for both, both go through.

## What must always hold
1. The insurers' shares and the customer's share add up to each loss, to the cent.
2. No insurer pays more than its limit for one incident, or more than its limit for the year.
3. The customer isn't left with a cent that a layer has room for, apart from deductibles, and an
   earlier loss gets the coverage before a later one.
4. A preview lists every share that would change, with the limit behind it, and no other share.
5. A commit does exactly what its preview showed, or nothing. So it's refused if someone else has
   since used coverage that the preview relied on.
6. Nobody sees a revision until it's committed, and a confirmed commit is never lost.
