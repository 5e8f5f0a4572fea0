// Names the term behind a share that moved. A *term* is a deductible or a limit.
//
// It compares the settlement in which the party bears less with the one in which it bears more, and
// looks down the tower from that party for the nearest term that accounts for the difference. That
// can be a lower layer's, since what one layer has no room for falls on those above it.
import ./changes { Change }
import ./settlement { Limit, Party, reaching, Room, settle, Settlement, Share }
import ./values { Money }

pub type Cause =
  | deductible(layer: Size)
  | limit(layer: Size, limit: Limit)
  | loss  // The loss itself grew or shrank, and no term came into it.

// The party's share has to have moved.
pub fn cause_of(change: Change, party: Party) -> Cause {
  spec has_risen = change.after.share_of(party) > change.before.share_of(party)
  spec less = if has_risen { change.before } else { change.after }
  spec more = if has_risen { change.after } else { change.before }

  // **The nearest term.** If any term moved the share, the one that's named did, and none is
  // nearer.
  claim is_nearest(result, less, more, party)

  // Otherwise the loss moved the same way as the share, and a term is named only if it grew.
  claim if not has_moved(result, less, more, party) {
    less.loss.amount < more.loss.amount
      and if has_risen { is_met_by_growth(result, less, more, party) } else { result is :loss }
  }

  // The term that's named really did bite on this claim, before the revision or after it.
  claim result is :loss or bites(change.before, result) or bites(change.after, result)

  // A claim whose amount wasn't revised always gets a term for its cause.
  claim if result is :loss { change.before.loss.amount != change.after.loss.amount }

  require change.before.share_of(party) != change.after.share_of(party)

  has_grown = change.after.share_of(party) > change.before.share_of(party)
  moved = if has_grown {
    moved_term(change.before, change.after, party)
  } else {
    moved_term(change.after, change.before, party)
  }

  if moved is some(cause) { return cause }

  // No term has more or less room than it had, so the loss itself has changed.
  if has_grown { term_met(change.before, change.after, party) else :loss } else { :loss }
}

// **No bystander is blamed.** If a claim's amount is the same, the term that's named is one that
// had a different amount left for it, after any amendment and the earlier claims.
pub proof fn named_term_has_changed(change: Change, party: Party, was: [Room], now: [Room]) {
  require change.before == settle(change.before.loss, was),
    change.after == settle(change.after.loss, now)
  require change.before.loss.amount == change.after.loss.amount
  require if party is :insurer(layer) { layer < was.size }
  require change.before.share_of(party) != change.after.share_of(party)

  claim match cause_of(change, party) {
    :deductible(layer) => was[layer].deductible != now[layer].deductible
    :limit(layer, :incident_limit) => was[layer].incident != now[layer].incident
    :limit(layer, :year_limit) => was[layer].year != now[layer].year
    :loss => false
  }

  // Once every insurer reaches its limit, a deductible makes no difference to anyone.
  claim if change.before.uncovered > 0 and change.after.uncovered > 0 {
    cause_of(change, party) is :limit(_, _)
  }

  all_capped_if_uncovered(change.before)
  all_capped_if_uncovered(change.after)
}

proof fn all_capped_if_uncovered(settlement: Settlement) {
  claim if settlement.uncovered > 0 {
    every share in settlement.layers { share.capped_by is not none }
  }

  prove every layer in 0..=settlement.layers.size {
    reaching(settlement.loss.amount, settlement.layers, layer) >= settlement.uncovered
  }
}

fn moved_term(less: Settlement, more: Settlement, party: Party) -> Cause? {
  require less.layers.size == more.layers.size
  require less.share_of(party) < more.share_of(party)
  claim if result is some(cause) { has_moved(cause, less, more, party) }
  claim is_nearest(result else :loss, less, more, party)
  claim if result is none { less.loss.amount < more.loss.amount }

  match party {
    :insurer(layer) => {
      if cap_at(less, layer) is some(cause) { return cause }
      if less.layers[layer].deductible > more.layers[layer].deductible { return :deductible(layer) }

      moved_below(less, more, layer)
    }
    :customer => moved_to_customer(less, more)
  }
}

// Finds the highest term that shifted money from the insurers to the customer. A term that only
// shifts it between two insurers, or between two of the customer's own parts, is passed over.
fn moved_to_customer(less: Settlement, more: Settlement) -> Cause? {
  require less.layers.size == more.layers.size
  claim if result is some(cause) { has_moved(cause, less, more, :customer) }
  claim is_nearest(result else :loss, less, more, :customer)
  claim if result is none and less.customer_share() < more.customer_share() {
    less.loss.amount < more.loss.amount
  }

  // Whether, above the term in hand, the customer could take more and an insurer could take less.
  var customer_is_open = less.uncovered > 0 or more.uncovered > 0, insurer_is_open = false
  for layer in reverse 0..more.layers.size {
    invariant customer_is_open == falls_on_customer(less, more, layer)
    invariant insurer_is_open == spares_an_insurer(less, more, layer)
    invariant every other: Cause {
      height(other) < 2 * layer or not has_moved(other, less, more, :customer)
    }

    // With no such term so far, the customer bears no more up here, or the insurers bear no less.
    invariant customer_is_open or customer_from(more, layer) <= customer_from(less, layer)
    invariant insurer_is_open or insurers_from(less, layer) <= insurers_from(more, layer)
    invariant customer_from(more, layer) <= customer_from(less, layer)
      or insurers_from(less, layer) <= insurers_from(more, layer)
    invariant customer_is_open
      or insurer_is_open
      or customer_from(less, layer)
          + insurers_from(less, layer)
          + customer_from(more, layer)
          + insurers_from(more, layer)
        == 0
    invariant customer_from(less, layer) + insurers_from(less, layer)
      == reaching(less.loss.amount, less.layers, layer)
    invariant customer_from(more, layer) + insurers_from(more, layer)
      == reaching(more.loss.amount, more.layers, layer)

    (low, high) = (less.layers[layer], more.layers[layer])
    if high.capped_by is some(limit) {
      if customer_is_open and high.covered < low.covered { return :limit(layer, limit) }
    } else if low.covered > 0 or high.covered > 0 {
      insurer_is_open = true
    }

    if low.covered > 0 or low.capped_by is not none {
      if insurer_is_open and high.deductible > low.deductible { return :deductible(layer) }
    } else if low.deductible > 0 or high.deductible > 0 {
      customer_is_open = true
    }
  }

  none
}

// Finds the nearest term below `top` that took less, and so let more through.
fn moved_below(less: Settlement, more: Settlement, top: Size) -> Cause? {
  require top <= less.layers.size and top <= more.layers.size
  proved require reaching(more.loss.amount, more.layers, top) > 0
  claim if result is some(cause) {
    ran_out_sooner(cause, more, less) and height(cause) < 2 * top
  }

  claim every other: Cause {
    if height(other) < 2 * top and ran_out_sooner(other, more, less) {
      height(other) <= height(result else :loss)
    }
  }

  claim if result is none {
    less.loss.amount - reaching(less.loss.amount, less.layers, top)
      <= more.loss.amount - reaching(more.loss.amount, more.layers, top)
  }

  for layer in reverse 0..top {
    if more.layers[layer].covered < less.layers[layer].covered {
      return cap_at(more, layer) else panic("a layer that lets some through is capped")
    }

    if more.layers[layer].deductible < less.layers[layer].deductible { return :deductible(layer) }
  }

  none
}

// A loss that has grown may have run into an insurer's own limit, or overflowed the one below. For
// the customer, it may have passed the top limit, or gone further into a deductible.
fn term_met(before: Settlement, after: Settlement, party: Party) -> Cause? {
  require before.layers.size == after.layers.size
  require before.share_of(party) < after.share_of(party)
  claim is_met_by_growth(result else :loss, before, after, party)

  match party {
    :insurer(0) => cap_at(after, 0)
    :insurer(layer) => cap_at(after, layer) else cap_at(after, layer - 1)
    :customer => {
      if after.layers.last()?.capped_by is some(limit) {
        return :limit(after.layers.size - 1, limit)
      }

      for layer in reverse 0..after.layers.size {
        if after.layers[layer].deductible > before.layers[layer].deductible {
          return :deductible(layer)
        }
      }

      none
    }
  }
}

fn cap_at(settlement: Settlement, layer: Size) -> Cause? {
  :limit(layer, try settlement.layers[layer].capped_by)
}

// ## What the claims mean

// Whether a term accounts for the party's bearing more in one settlement than in the other. It has
// to have run out in one of them, and taken more than that in the other. So it had a different
// amount left, and a term that applied equally to both never counts.
spec fn has_moved(cause: Cause, less: Settlement, more: Settlement, party: Party) -> Bool {
  match (party, cause) {
    (_, :loss) => false
    (:insurer(own), :deductible(layer)) => layer <= own and ran_out_sooner(cause, more, less)
    (:insurer(own), :limit(layer, _)) => if layer == own {
      ran_out_sooner(cause, less, more)
    } else {
      layer < own and ran_out_sooner(cause, more, less)
    }
    (:customer, :deductible(layer)) =>
      ran_out_sooner(cause, less, more) and spares_an_insurer(less, more, layer)
    (:customer, :limit(layer, _)) =>
      ran_out_sooner(cause, more, less) and falls_on_customer(less, more, layer + 1)
  }
}

spec fn ran_out_sooner(cause: Cause, tight: Settlement, roomy: Settlement) -> Bool {
  match cause {
    :deductible(layer) => tight.layers.get(layer) is some(share)
      and roomy.layers.get(layer) is some(other)
      and passes_deductible(share)
      and share.deductible < other.deductible
    :limit(layer, limit) => tight.layers.get(layer) is some(share)
      and roomy.layers.get(layer) is some(other)
      and share.capped_by == limit
      and share.covered < other.covered
    :loss => false
  }
}

spec fn passes_deductible(share: Share) -> Bool { share.covered > 0 or share.capped_by is not none }

// From this layer up, the loss reaches an insurer that has room for all that it's offered in
// `more`.
spec fn spares_an_insurer(less: Settlement, more: Settlement, lowest: Int) -> Bool {
  any layer in max(lowest, 0)..min(less.layers.size, more.layers.size) {
    more.layers[layer].capped_by is none
      and (less.layers[layer].covered > 0 or more.layers[layer].covered > 0)
  }
}

// From this layer up, the loss is uncovered or reaches a deductible that `less` doesn't get past.
spec fn falls_on_customer(less: Settlement, more: Settlement, lowest: Int) -> Bool {
  less.uncovered > 0
    or more.uncovered > 0
    or any layer in max(lowest, 0)..min(less.layers.size, more.layers.size) {
      not passes_deductible(less.layers[layer])
        and (less.layers[layer].deductible > 0 or more.layers[layer].deductible > 0)
    }
}

// No term above a party moves its share, so the nearest is the highest.
spec fn is_nearest(cause: Cause, less: Settlement, more: Settlement, party: Party) -> Bool {
  every other: Cause {
    if has_moved(other, less, more, party) {
      has_moved(cause, less, more, party) and height(other) <= height(cause)
    }
  }
}

spec fn height(cause: Cause) -> Int {
  match cause {
    :loss => -1
    :deductible(layer) => 2 * layer
    :limit(layer, _) => 2 * layer + 1
  }
}

// The nearest term that a larger loss ran into, on its way to this party or past it.
spec fn is_met_by_growth(
  cause: Cause,
  before: Settlement,
  after: Settlement,
  party: Party,
) -> Bool {
  match party {
    :insurer(own) => if after.layers.get(own)?.capped_by is not none {
      is_cap(cause, after, own)
    } else if own > 0 {
      is_cap(cause, after, own - 1)
    } else {
      cause is :loss
    }
    :customer if after.layers.is_empty() => cause is :loss
    :customer => if after.uncovered > 0 {
      is_cap(cause, after, after.layers.size - 1)
    } else {
      cause is :deductible(layer)
        and takes_more(before, after, layer)
        and every above in layer + 1..after.layers.size { not takes_more(before, after, above) }
    }
  }
}

spec fn is_cap(cause: Cause, settlement: Settlement, layer: Int) -> Bool {
  cause is :limit(at, _) and at == layer and bites(settlement, cause)
}

spec fn takes_more(before: Settlement, after: Settlement, layer: Int) -> Bool {
  before.layers.get(layer) is some(was)
    and after.layers.get(layer) is some(now)
    and was.deductible < now.deductible
}

spec fn bites(settlement: Settlement, cause: Cause) -> Bool {
  match cause {
    :deductible(layer) => settlement.layers.get(layer) is some(share) and share.deductible > 0
    :limit(layer, limit) => settlement.layers.get(layer) is some(share) and share.capped_by == limit
    :loss => false
  }
}

// What each side bears, from this layer up.
spec fn customer_from(settlement: Settlement, layer: Int) -> Money {
  settlement.layers[layer..].sum(share => share.deductible) + settlement.uncovered
}

spec fn insurers_from(settlement: Settlement, layer: Int) -> Money {
  settlement.layers[layer..].sum(share => share.covered)
}
