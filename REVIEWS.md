# Reviews

## 2027-01-07, of 34d75d2

**No bug found.**

### What was tried, on the built server
- **Random sessions of three people,** against a separate model in Python: 53,000 previews and
  37,000 commits on 890 towers, with amendments and payments of a cent to a trillion, and 22 kills.
  Every row, rejection and stale commit agreed. The model doesn't work out a SHARE's cause.
- **Twelve clients at once,** adding, paying and amending on a small tower and on one of over 3,000
  claims, with SIGKILL or SIGTERM while they were busy. No confirmed commit was lost or half saved,
  and the total paid stayed within the year limit.
- **Odd input:** strangers and wrong tokens, repeats, February 29, the years 0000 and 9999, amounts
  at and past the limit, names such as `OK`, bad UTF-8, the longest line, and a LOAD that's cut off.
- **The data folder:** each file removed, cut short or damaged, a second server on it (through a
  link too), a disk that fills and recovers, and data from before payments and before amendments.
- **The largest tower,** with its dates out of order and every share amended. A preview or a commit
  took 0.5 to 1.3 s. With the memory that README.md advises, two people could hold such a preview,
  and a third got `busy`. Payments of a trillion in and out, 120,000 times, didn't overflow.

### For the owner to decide
Each of these was seen. An owner could fairly accept them, but each could hurt a user.

1. **A year limit that was typed too high can't always be corrected** (the open question in
   NOTES.md). With `a 0 500 800` and 500 paid on one claim, `AMEND a 0 500 80` is
   `ERR over-limit - a …` at PREVIEW. Until the money is back, the wrong limit keeps setting shares,
   unless staff enter a refund that didn't happen. Yet `AMEND a 0 50 800` commits, and leaves 500
   paid against an incident limit of 50, which DUES shows as overpaid. Should the two differ?
2. **An amendment can't be withdrawn without losing the whole session.** On `a 0 50 800`, Ann says
   `AMEND a 0 5 800` by mistake, types the old terms back, and adds a claim. Bob commits
   `AMEND a 0 50 900`. Her PREVIEW is `OK 1` and her COMMIT is `OK`, and the year limit is 800
   again. Only a TERMS row warns her, which isn't in the count and doesn't have to be fetched.
3. **A half-sent line loses the session after a minute.** `REVISE x` with no line end got `BYE idle`
   after 60 s, and the session's edits went with it. NOTES.md mentions only an hour of silence. It
   matters with a terminal that sends each key as it's typed.
4. **One person's idle cursors can stop everyone.** At 100M, with three unread CLAIMS cursors on a
   tower of 10,000 claims and 16 layers, someone else's PREVIEW and POLICIES were `busy` until one
   of those connections closed. No request just closes such a cursor.
5. **LOAD can fill the server until nothing can be read.** It goes on past the 60% of memory at
   which replays and edits stop. At 100M, after 30,000 towers of 16 layers with the longest
   insurers' names, POLICIES and a previewed COMMIT were `busy`, and LOAD took 8,000 more. A restart
   didn't help, and towers can't be removed. At 200M it worked again.
6. **A tower with 200,000 payments takes no refund** (`ERR too-many`). So an overpayment there stays
   for good, and so does the year limit of item 1.
7. **After a crash, a data file that's been cut short opens without its last commits.** With the
   second half of `state.1` gone, the server started with 16 of 50 confirmed claims, and logged only
   that it had dropped 65 bytes. After a clean stop, it refuses the same damage. So a bad copy of a
   crashed server's folder can go unnoticed.
