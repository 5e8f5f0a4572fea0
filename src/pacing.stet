// Keeps the replays of large towers from stalling other clients or using up the server's memory.
import cores
import server/config
import server/slots
import ./rejection { Rejection }
import ./state { database, State }

const max_quick_claims = 1_000  // A replay of this many takes a few milliseconds.
const max_wait = 30s

// The most memory that a preview takes for one claim: two settlements, and a copy of each.
const bytes_per_claim = 3_000

// Runs work that replays this many claims, or fails with `busy`. Large replays go one at a time.
pub fn in_turn<R, E>(claims: Size, work: fn() -> R fails E) -> R {
  if claims <= max_quick_claims {
    check_memory(claims)
    return work()
  }

  finished = slots.run_when_free("replays", () => 1, max_wait, () => {
    check_memory(claims)
    work()
  })

  finished else fail Rejection.busy
}

// The same for work that only reads, which lets other clients be served while it runs. It's given
// the state as it is when its turn comes, since it may have waited behind a commit.
pub fn read_in_turn<R: Copy + Owned>(claims: Size, work: pure fn(State) -> R fails Rejection) -> R {
  in_turn(claims, () => {
    state = database.state()
    cores.compute(() => work(state)) else fail Rejection.busy
  })
}

// Cursors stay in memory while they're open. Refusing more work is better than running out, which
// would close connections and lose their edits.
fn check_memory(claims: Size) {
  if not config.has_memory_for_growth(claims * bytes_per_claim) { fail Rejection.busy }
}
