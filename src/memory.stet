// How much memory each kind of work takes, and whether the server has room for it.
import runtime
import ./draft { Draft, Growth }
import ./rejection { Rejection }
import ./state { RowCounts, State }
import ./values { Name }

// From about 65% of the memory limit, the runtime closes the connections that are using the most,
// which loses their edits.
const max_memory_percent = 60

// ## The size of a replay
// It measures both time and memory, and is counted in claims.

// Reading this many saved payments takes no more time or memory than replaying one claim.
const payments_per_claim = 4

// The size of POLICIES, CLAIMS, PAYMENTS or DUES, once any growth has been saved.
pub fn listing_size(state: State, tower: Name, growth: Growth = Growth {}) -> Size {
  payments = state.payment_count(tower) + growth.payments
  state.claim_count(tower) + growth.claims + payments / payments_per_claim
}

// The size of a PREVIEW or a COMMIT. Until a payment is saved, it counts as a whole claim, as an
// edited claim does, since each has to be listed and then written.
pub fn revision_size(state: State, draft: Draft) -> Size {
  listing_size(state, draft.tower) + draft.row_count()
}

// ## Room for a request

const edit_bytes = 2 << 20       // A GROUP can edit thousands of claims.
const fetched_row_bytes = 5_000  // The longest CLAIM row, and its copies on the way to the client.
const few_rows = 10

// Bytes for each claim, with some to spare, when every claim of a 16-layer tower changes.
const commit_bytes = 3_300
const cursor_bytes = 1_400

// A read is a listing or a preview. It replays no more than a commit does, and may keep a cursor.
// So what it keeps leaves room for a commit of the same size.
const read_bytes = commit_bytes + cursor_bytes

pub fn check_room_to_edit() { check_room(edit_bytes) }
pub fn check_room_to_read(size: Size) { check_room(size * read_bytes) }
pub fn check_room_to_commit(size: Size) { check_room(size * commit_bytes) }

// A FETCH is never refused, since reading a cursor to its end is how a client frees its memory.
pub fn affordable_rows(wanted: Size) -> Size {
  if has_room(wanted * fetched_row_bytes) { wanted } else { min(wanted, few_rows) }
}

fn check_room(bytes: Int) {
  if not has_room(bytes) { fail Rejection.busy }
}

// This counts all memory. config.has_memory_for_growth would leave out edits and unsent replies.
fn has_room(bytes: Int) -> Bool {
  limit = runtime.read(:memory_limit) else return true
  used = runtime.read(:memory) else return true
  used + bytes <= limit / 100 * max_memory_percent
}

// ## Room for a tower to grow

// The memory that a saved row takes, with the longest names and some to spare.
const tower_bytes = 2_500
const claim_bytes = 250
const payment_bytes = 600

// A tower stops growing this far short of what a read needs, since the memory in use drifts.
// Buffers and half-empty pages were measured at up to 7 MB, and GROUP lengthens saved rows.
const spare_bytes = 6 << 20
const spare_percent = 2

// A preview measures this for its commit, since by then the preview itself is taking memory.
pub type Budget {
  free: Int?,  // what someone who's alone would have had, or none if the memory has no limit
  saved: Int,  // the saved_bytes at that moment
}

pub fn Budget.measure(state: State) -> Budget {
  saved = saved_bytes(state)
  limit = runtime.read(:memory_limit) else return Budget { free: none, saved }
  used = runtime.read(:memory) else return Budget { free: none, saved }
  usable = limit / 100 * (max_memory_percent - spare_percent) - spare_bytes

  // Someone who's alone shares it with just the saved rows. `used` also has edits and cursors, and
  // `saved` takes every name to be the longest. Each is too high, so go by the lower.
  Budget { free: usable - min(used, saved), saved }
}

// Whether someone who's alone could still read and revise the tower after this growth.
pub fn Budget.allows(self, state: State, tower: Name, growth: Growth) -> Bool {
  free = @free else return true
  if growth == Growth {} { return true }

  saved_since = saved_bytes(state, growth) - @saved
  saved_since + listing_size(state, tower, growth) * read_bytes <= free
}

// The most memory that the rows of all of the towers could take, once any growth has been saved.
fn saved_bytes(state: State, growth: Growth = Growth {}) -> Int {
  RowCounts { towers, claims, payments } = state.row_counts()
  towers * tower_bytes
    + (claims + growth.claims) * claim_bytes
    + (payments + growth.payments) * payment_bytes
}
