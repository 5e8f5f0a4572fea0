// Keeps requests from stalling other clients or using up the server's memory.
import cores
import runtime
import server/slots
import ./rejection { Rejection }
import ./state { database, Growth, State }
import ./values { Name }

const max_quick_claims = 1_000  // A replay of this many takes a few milliseconds.
const max_wait = 30s

// Bytes for each claim, with some to spare, when every claim of a 16-layer tower changes.
const commit_bytes = 3_300
const cursor_bytes = 1_400

// A read replays no more than a commit does, and may keep a cursor. So what it keeps leaves room
// for a commit of the same size.
const read_bytes = commit_bytes + cursor_bytes

// From about 65% of the memory limit, the runtime closes the connections that are using the most,
// which loses their edits.
const max_memory_percent = 60

// A tower stops growing this far short of what a read needs, since the memory in use drifts.
// Buffers and half-empty pages were measured at up to 7 MB, and GROUP lengthens saved rows.
const spare_bytes = 6 << 20
const spare_percent = 2

// Runs a replay that only reads, and lets other clients be served meanwhile. It's given the state
// and the budget as they are when its turn comes, since it may have waited behind a commit.
pub fn read_in_turn<R: Copy + Owned>(
  claims: fn(State) -> Size,
  work: pure fn(State, Budget) -> R fails Rejection,
) -> R {
  // Quick ones take turns too, or they could all find the same memory free.
  queue: Str = if is_quick(claims(database.state())) { "quick replays" } else { "replays" }
  in_turn(queue, () => {
    state = database.state()
    check_memory(claims(state) * read_bytes)
    budget = Budget.measure(state)
    cores.compute(() => work(state, budget)) else fail Rejection.busy
  })
}

// Runs a commit. A quick one doesn't hold up any reads, since the store runs one change at a time.
pub fn commit_in_turn<E>(claims: fn(State) -> Size, work: fn() fails E) {
  if is_quick(claims(database.state())) {
    check_memory(claims(database.state()) * commit_bytes)
    return work()
  }

  in_turn("replays", () => {
    check_memory(claims(database.state()) * commit_bytes)
    work()
  })
}

fn is_quick(claims: Size) -> Bool { claims <= max_quick_claims }

fn in_turn<R, E>(queue: Str, work: fn() -> R fails E) -> R {
  slots.run_when_free(queue, () => 1, max_wait, work) else fail Rejection.busy
}

// This counts all memory. config.has_memory_for_growth would leave out edits and unsent replies.
pub fn has_memory(bytes: Int) -> Bool {
  limit = runtime.read(:memory_limit) else return true
  used = runtime.read(:memory) else return true
  used + bytes <= limit / 100 * max_memory_percent
}

pub fn check_memory(bytes: Int) {
  if not has_memory(bytes) { fail Rejection.busy }
}

// ## Growing a tower

// The memory that the saved rows and one read may take between them. A preview measures it for its
// commit, since by then the preview itself is taking memory.
pub type Budget { bytes: Int? = none }

pub const unlimited: Budget = Budget {}

fn Budget.measure(state: State) -> Budget {
  limit = runtime.read(:memory_limit) else return unlimited
  used = runtime.read(:memory) else return unlimited

  // `used` includes edits and cursors, which are gone once a reader is alone, and `max_bytes` takes
  // every name to be the longest. Each is too high for the rows, so go by the lower.
  overestimate = max(state.max_bytes() - used, 0)
  Budget { bytes: limit / 100 * (max_memory_percent - spare_percent) - spare_bytes + overestimate }
}

// Whether someone who's alone could still read and revise the tower after this growth.
pub fn Budget.allows(self, state: State, tower: Name, growth: Growth) -> Bool {
  bytes = @bytes else return true
  growth == Growth {}
    or state.max_bytes(growth) + state.replay_size(tower, growth) * read_bytes <= bytes
}
