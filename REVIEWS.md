# Reviews

## 2027-01-07, of 34d75d2

**No bug found.**

### What was tried, on the built server
- **Random sessions of three people,** against a separate model in Python: 53,000 previews and
  37,000 commits on 890 towers, with amendments and payments of a cent to a trillion, and 22 kills.
  Every row, rejection and stale commit agreed. The model doesn't work out a SHARE's cause.
- **Twelve clients at once,** adding, paying and amending on a small tower and on one of over 3,000
  claims, with SIGKILL or SIGTERM while they were busy. No confirmed commit was lost or half saved,
  and the total paid stayed within the year limit.
- **Odd input:** strangers and wrong tokens, repeats, February 29, the years 0000 and 9999, amounts
  at and past the limit, names such as `OK`, bad UTF-8, the longest line, and a LOAD that's cut off.
- **The data folder:** each file removed, cut short or damaged, a second server on it (through a
  link too), a disk that fills and recovers, and data from before payments and before amendments.
- **The largest tower,** with its dates out of order and every share amended. A preview or a commit
  took 0.5 to 1.3 s. With the memory that README.md advises, two people could hold such a preview,
  and a third got `busy`. Payments of a trillion in and out, 120,000 times, didn't overflow.

### For the owner to decide
Each of these was seen. An owner could fairly accept them, but each could hurt a user.

1. **A year limit that was typed too high can't always be corrected** (the open question in
   NOTES.md). With `a 0 500 800` and 500 paid on one claim, `AMEND a 0 500 80` is
   `ERR over-limit - a …` at PREVIEW. Until the money is back, the wrong limit keeps setting shares,
   unless staff enter a refund that didn't happen. Yet `AMEND a 0 50 800` commits, and leaves 500
   paid against an incident limit of 50, which DUES shows as overpaid. Should the two differ?
2. **An amendment can't be withdrawn without losing the whole session.** On `a 0 50 800`, Ann says
   `AMEND a 0 5 800` by mistake, types the old terms back, and adds a claim. Bob commits
   `AMEND a 0 50 900`. Her PREVIEW is `OK 1` and her COMMIT is `OK`, and the year limit is 800
   again. Only a TERMS row warns her, which isn't in the count and doesn't have to be fetched.
3. **A half-sent line loses the session after a minute.** `REVISE x` with no line end got `BYE idle`
   after 60 s, and the session's edits went with it. NOTES.md mentions only an hour of silence. It
   matters with a terminal that sends each key as it's typed.
4. **One person's idle cursors can stop everyone.** At 100M, with three unread CLAIMS cursors on a
   tower of 10,000 claims and 16 layers, someone else's PREVIEW and POLICIES were `busy` until one
   of those connections closed. No request just closes such a cursor.
5. **LOAD can fill the server until nothing can be read.** It goes on past the 60% of memory at
   which replays and edits stop. At 100M, after 30,000 towers of 16 layers with the longest
   insurers' names, POLICIES and a previewed COMMIT were `busy`, and LOAD took 8,000 more. A restart
   didn't help, and towers can't be removed. At 200M it worked again.
6. **A tower with 200,000 payments takes no refund** (`ERR too-many`). So an overpayment there stays
   for good, and so does the year limit of item 1.
7. **After a crash, a data file that's been cut short opens without its last commits.** With the
   second half of `state.1` gone, the server started with 16 of 50 confirmed claims, and logged only
   that it had dropped 65 bytes. After a clean stop, it refuses the same damage. So a bad copy of a
   crashed server's folder can go unnoticed.

## 2027-01-07, again, of 3020ce9

**No bug found.** The code is the same as above, so this looked where that review didn't.

### What was tried, on the built server
- **Causes:** 1.1 million SHARE rows from 300,000 random previews, on 1 to 16 layers with many ties.
  Every amount agreed with a separate model. No cause named a layer above the share, `loss` always
  moved the share its own way, and an unrevised loss always named a term whose room had changed.
- **Connections:** 600 clients that hung up or reset straight after COMMIT, all saved whole; 2,700
  strangers at once, who evicted no session and kept no staff out; up to 20,000 requests sent
  without waiting, which held up another client for 0.2 s at most; the server's own rows sent back
  to it; and odd names and tokens in TOKENS.
- **The disk, while the server ran:** syncs that failed, and ones that took 40 s. Nobody saw a
  commit before it was on disk, and a COMMIT that was repeated after `ERR unsure` was saved once.
  Also the folder or its file removed, moved or replaced (item 14). The release from before payments
  refused today's data, and left it unharmed.
- **Size and wear:** 100,000 towers, and an amendment at that quota; twelve towers of 100,000 claims
  in 1G; and 60 commits that each moved every share of one, with no growth in memory. Servers that
  were filled with claims and payments until `busy` restarted in the same memory, with all of them.

### For the owner to decide
These go on from the seven above. Each was seen, and could hurt a user.

8. **A script can put one tower's claims in another, for good.** Sent together after a preview on A,
   `COMMIT`, `BEGIN B`, `ADD two …`, `PREVIEW` and `COMMIT` got `ERR stale`, `ERR in-session` and
   then three OKs. A had `two`, and the edits that had just been refused were saved at new shares.
   No edit or preview names its tower, so a client has to stop at its first ERR.
9. **Any word after ADD's amount is taken as an incident.** `ADD h 2026-03-01 1 200.50` is a loss of
   1.00 in the incident `200.50`. On `a 10 5000 80000`, losses of `1200 USD` and `4500 USD` shared
   one limit, so the customer had 690 of the second, and not 10. The preview's rows do show it.
10. **Naming a claim as the incident doesn't join that claim.** On the same terms, after
    `ADD fire … 4000` and `ADD smoke … 4000 fire`, the insurer has 7,980 against an incident limit
    of 5,000, since `fire` is still by itself. `GROUP fire smoke` reads the same way. Nothing warns.
11. **A cause can account for a cent of the change.** On `alpha 0 1000 1000 beta 0 5000 5000`, raise
    an early loss from 0 to 0.01, and a later one, `z`, from 1500 to 4000. The row is
    `SHARE z beta 500.00 3000.01 year-limit alpha`, though the change in that limit's room moved only
    0.01. This follows NOTES.md: the nearest term is named, however little it moved.
12. **A paid claim with the wrong date can't be put right without a refund that didn't happen.** On
    `a 0 50 50`, with 50 paid, revise it to 0 and add it again. DUES then has 50 overpaid and 50
    owed, and paying the new claim is `ERR over-limit`. A date can't change, nor a payment move.
13. **A commit can leave its tower unreadable.** At 100M, one person added to a tower of one layer
    until it had 12,683 claims. CLAIMS and DUES were then `busy` with nobody else connected, even
    after a restart, when the process held 13 MB. README.md gives no size between 100M and 1G.
14. **Swapping the data folder under a running server can strand a confirmed commit.** Just after
    `data` was renamed and a copy put in its place, one COMMIT was `OK`, and later ones were refused.
    That commit was only in the renamed folder, so a restart on `data` didn't have it.
15. **A minute of not reading loses the session,** as with item 3. A client asked for all 170,000
    rows of a preview, and paused for 75 s, as a pager might. It was reset with no BYE, and its
    10,000 edits were gone.
