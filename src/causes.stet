// Names the limit behind a share that moved.
//
// It compares the settlement in which the party pays less with the one in which it pays more, and
// looks down the tower from that party for the nearest term that accounts for the difference. That
// can be a lower layer's, since what one layer has no room for falls on those above it.
import ./changes { Change }
import ./settlement { Limit, Party, reaching, Settlement }

pub type Cause =
  | deductible(layer: Size)
  | limit(layer: Size, limit: Limit)
  | loss  // The loss itself grew or shrank, and no limit came into it.

// The party's share has to have moved.
pub fn cause_of(change: Change, party: Party) -> Cause {
  // The term that's named really did bite on this claim, before the revision or after it.
  claim result is :loss or bites(change.before, result) or bites(change.after, result)

  // A claim whose amount wasn't revised always gets a limit for its cause.
  claim if result is :loss { change.before.loss.amount != change.after.loss.amount }

  require change.before.share_of(party) != change.after.share_of(party)

  has_grown = change.after.share_of(party) > change.before.share_of(party)
  moved = if has_grown {
    moved_limit(change.before, change.after, party)
  } else {
    moved_limit(change.after, change.before, party)
  }

  if moved is some(cause) { return cause }

  // No term has more or less room than it had, so the loss itself has changed.
  if has_grown { limit_met(change.before, change.after, party) else :loss } else { :loss }
}

spec fn bites(settlement: Settlement, cause: Cause) -> Bool {
  match cause {
    :deductible(layer) => settlement.layers.get(layer) is some(share) and share.deductible > 0
    :limit(layer, limit) => settlement.layers.get(layer) is some(share) and share.capped_by == limit
    :loss => false
  }
}

fn moved_limit(less: Settlement, more: Settlement, party: Party) -> Cause? {
  require less.layers.size == more.layers.size
  require less.share_of(party) < more.share_of(party)
  claim if result is some(cause) { bites(less, cause) or bites(more, cause) }
  claim if result is none { less.loss.amount < more.loss.amount }

  match party {
    :insurer(layer) => {
      if cap_at(less, layer) is some(cause) { return cause }
      if less.layers[layer].deductible > more.layers[layer].deductible { return :deductible(layer) }

      moved_below(less, more, layer)
    }
    :customer => moved_to_customer(less, more)
  }
}

// Finds the highest term that shifted money from the insurers to the customer. A term that only
// shifts it between two insurers, or between two of the customer's own parts, is passed over.
fn moved_to_customer(less: Settlement, more: Settlement) -> Cause? {
  require less.layers.size == more.layers.size

  // Whether, above the term in hand, the customer could take more and an insurer could take less.
  var customer_is_open = less.uncovered > 0 or more.uncovered > 0, insurer_is_open = false
  for layer in reverse 0..more.layers.size {
    (low, high) = (less.layers[layer], more.layers[layer])
    if high.capped_by is some(limit) {
      if customer_is_open and high.paid < low.paid { return :limit(layer, limit) }
    } else if low.paid > 0 or high.paid > 0 {
      insurer_is_open = true
    }

    if low.paid > 0 or low.capped_by is not none {
      if insurer_is_open and high.deductible > low.deductible { return :deductible(layer) }
    } else if low.deductible > 0 or high.deductible > 0 {
      customer_is_open = true
    }
  }

  none
}

// Finds the nearest term below `top` that took less, and so let more through.
fn moved_below(less: Settlement, more: Settlement, top: Size) -> Cause? {
  require top <= less.layers.size and top <= more.layers.size
  claim if result is some(cause) { bites(less, cause) or bites(more, cause) }
  claim if result is none {
    less.loss.amount - reaching(less.loss.amount, less.layers, top)
      <= more.loss.amount - reaching(more.loss.amount, more.layers, top)
  }

  for layer in reverse 0..top {
    if more.layers[layer].paid < less.layers[layer].paid {
      return cap_at(more, layer) else panic("a layer that lets some through is capped")
    }

    if more.layers[layer].deductible < less.layers[layer].deductible { return :deductible(layer) }
  }

  none
}

// A loss that has grown may have run into the party's own limit, or overflowed the one below.
fn limit_met(before: Settlement, after: Settlement, party: Party) -> Cause? {
  match party {
    :insurer(0) => cap_at(after, 0)
    :insurer(layer) => cap_at(after, layer) else cap_at(after, layer - 1)
    :customer => {
      if cap_at(after, after.layers.size - 1) is some(cause) { return cause }
      for layer in reverse 0..after.layers.size {
        if after.layers[layer].deductible > before.layers[layer].deductible {
          return :deductible(layer)
        }
      }

      none
    }
  }
}

fn cap_at(settlement: Settlement, layer: Size) -> Cause? {
  :limit(layer, try settlement.layers[layer].capped_by)
}
