// Has replays take turns, so that they don't stall other clients or all find the same memory free.
import cores
import server/slots
import ./memory { check_room_to_commit, check_room_to_read }
import ./rejection { Rejection }
import ./state { database, State }

const max_quick_size = 1_000  // A replay of this many claims takes a few milliseconds.
const max_wait = 30s

// Runs a replay that only reads. It's given the state as it is when its turn comes, since it may
// have waited behind a commit.
pub fn read_in_turn<R: Owned>(size: fn(State) -> Size, work: fn(State) -> R fails Rejection) -> R {
  // Quick ones take turns too, or they could all find the same memory free.
  queue: Str = if is_quick(size(database.state())) { "quick replays" } else { "replays" }
  in_turn(queue, () => {
    state = database.state()
    check_room_to_read(size(state))
    work(state)
  })
}

// Lets other clients be served while the long part of a read runs.
pub fn without_stalling<R: Copy + Owned>(work: pure fn() -> R fails Rejection) -> R {
  cores.compute(work) else fail Rejection.busy
}

// Runs a commit. A quick one doesn't hold up any reads, since the store runs one change at a time.
pub fn commit_in_turn<E>(size: fn(State) -> Size, work: fn() fails E) {
  if is_quick(size(database.state())) {
    check_room_to_commit(size(database.state()))
    return work()
  }

  in_turn("replays", () => {
    check_room_to_commit(size(database.state()))
    work()
  })
}

fn is_quick(size: Size) -> Bool { size <= max_quick_size }

fn in_turn<R, E>(queue: Str, work: fn() -> R fails E) -> R {
  slots.run_when_free(queue, () => 1, max_wait, work) else fail Rejection.busy
}
